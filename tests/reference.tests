// Compares the package with the answers in reference.txt, which make_reference.py worked out by
// another method. Each line has two radii, two latitudes and the second longitude, and then the
// answers, in thousandths of a millimeter or of a nanodegree.
import globe { Globe, Point, degree }

const reference: [u8] = embed "reference.txt"

// Rounding costs 500 thousandths, and the reference's own rounding may add one.
fn is_nearest(answer: Int, thousandths: i128, slack: Int = 1) -> Bool {
  (i128(answer) * 1000 - thousandths).abs() <= 500 + slack
}

fn is_nearest_angle(answer: Int, thousandths: i128, slack: Int = 1) -> Bool {
  [-360, 0, 360].any(turn => is_nearest(answer + turn * degree, thousandths, slack))
}

fn agrees(line: Str) -> Bool {
  numbers = line.words().map(word => i128.parse(word))
  [equatorial, polar, latitude1, latitude2, gap, length, start, final, latitude, longitude] =
    numbers else panic("each line has ten numbers")
  planet = Globe(Int(equatorial), Int(polar))
  from = Point(Int(latitude1), 0)
  to = Point(Int(latitude2), Int(gap))
  leg = planet.leg(from, to)
  third = planet.waypoints(from, to, 3)[1]

  // Meridians crowd together at the poles, so a longitude may be further off there, by up to a
  // thousandth of a nanodegree of the ground.
  slack = 1.0 / (F64(Int(latitude)) / 1e12).to_radians().cos().abs()

  is_nearest(leg.length_mm, length)
    and is_nearest_angle(leg.start_heading, start)
    and is_nearest_angle(leg.final_heading, final)
    and is_nearest(third.latitude, latitude)
    and is_nearest_angle(third.longitude, longitude, slack: Int(slack))
}

test "lengths, headings and waypoints are the nearest whole numbers to the reference's" {
  lines = reference.utf8_lossy().lines()
  expect lines.size >= 500
  expect lines.filter(line => not agrees(line)) == []
}
