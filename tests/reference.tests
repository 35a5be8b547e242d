// Compares the package with the answers in reference.txt, which make_reference.py worked out by
// another method. Each line has two radii, two latitudes and the second longitude, and then the
// answers, in thousandths of a millimeter or of a nanodegree.
import globe { Globe, Point, degree }

const reference: [u8] = embed "reference.txt"

// Rounding costs 500 thousandths, and the reference's own rounding may add one.
fn is_nearest(answer: Int, thousandths: i128) -> Bool {
  (i128(answer) * 1000 - thousandths).abs() <= 501
}

fn is_nearest_angle(answer: Int, thousandths: i128) -> Bool {
  [-360, 0, 360].any(turn => is_nearest(answer + turn * degree, thousandths))
}

fn agrees(line: Str) -> Bool {
  [equatorial, polar, latitude1, latitude2, longitude, length, start, final] =
    line.words().map(word => i128.parse(word)) else panic("each line has eight numbers")
  planet = Globe(Int(equatorial), Int(polar))
  leg = planet.leg(Point(Int(latitude1), 0), Point(Int(latitude2), Int(longitude)))

  is_nearest(leg.length_mm, length)
    and is_nearest_angle(leg.start_heading, start)
    and is_nearest_angle(leg.final_heading, final)
}

test "lengths and headings are the nearest whole numbers to the reference's" {
  lines = reference.utf8_lossy().lines()
  expect lines.size >= 400
  expect lines.filter(line => not agrees(line)) == []
}
