// Compares the package with the answers in reference.txt, which make_reference.py worked out by
// another method. Each line has two radii, two latitudes and the second longitude, and then the
// answers, in thousandths of a millimeter or of a nanodegree.
import globe { Globe, Limit, Point, degree }

const reference: [u8] = embed "reference.txt"

// make_passages.py wrote these. Each line also has a limit, and 1 if it's northern or else -1.
const passages: [u8] = embed "passages.txt"

// Rounding costs 500 thousandths, and the reference's own rounding may add one.
fn is_nearest(answer: Int, thousandths: i128, slack: Int = 1) -> Bool {
  (i128(answer) * 1000 - thousandths).abs() <= 500 + slack
}

fn is_nearest_angle(answer: Int, thousandths: i128, slack: Int = 1) -> Bool {
  [-360, 0, 360].any(turn => is_nearest(answer + turn * degree, thousandths, slack))
}

fn is_nearest_point(point: Point, latitude: i128, longitude: i128) -> Bool {
  // Meridians crowd together at the poles, so a longitude may be further off there, by up to a
  // thousandth of a nanodegree of the ground.
  slack = 1.0 / (F64(Int(latitude)) / 1e12).to_radians().cos().abs()

  is_nearest(point.latitude, latitude)
    and is_nearest_angle(point.longitude, longitude, slack: Int(slack))
}

fn agrees(line: Str) -> Bool {
  numbers = line.words().map(word => i128.parse(word))
  [equatorial, polar, latitude1, latitude2, gap, length, start, final, latitude, longitude] =
    numbers else panic("each line has ten numbers")
  planet = Globe(Int(equatorial), Int(polar))
  from = Point(Int(latitude1), 0)
  to = Point(Int(latitude2), Int(gap))
  leg = planet.leg(from, to)
  third = planet.waypoints(from, to, 3)[1]

  is_nearest(leg.length_mm, length)
    and is_nearest_angle(leg.start_heading, start)
    and is_nearest_angle(leg.final_heading, final)
    and is_nearest_point(third, latitude, longitude)
}

test "lengths, headings and waypoints are the nearest whole numbers to the reference's" {
  lines = reference.utf8_lossy().lines()
  expect lines.size >= 500
  expect lines.filter(line => not agrees(line)) == []
}

fn passage_agrees(line: Str) -> Bool {
  numbers = line.words().map(word => i128.parse(word))
  [equatorial, polar, latitude1, latitude2, gap, parallel, side] = numbers[..7] else never
  [south, north, length, first, last, start, final, joins, leaves] = numbers[7..16] else never
  planet = Globe(Int(equatorial), Int(polar))
  from = Point(Int(latitude1), 0)
  to = Point(Int(latitude2), Int(gap))
  limit = Limit(if side > 0 { :north } else { :south }, Int(parallel))
  reach = planet.reach(from, to)
  passage = planet.passage(from, to, limit)
  stretches = passage.stretches else return false
  points = planet.passage_waypoints(from, to, limit, 3)

  // Both are rounded down if the run would be negative. Rounding down is rounding from 500 lower.
  drop = if (first + 500) / 1000 + (last + 500) / 1000 > passage.length_mm { 500 } else { 0 }

  is_nearest(reach.southernmost, south)
    and is_nearest(reach.northernmost, north)
    and is_nearest(passage.length_mm, length)
    and is_nearest(stretches.first_mm, first - drop)
    and is_nearest(stretches.last_mm, last - drop)
    and is_nearest_angle(passage.start_heading, start)
    and is_nearest_angle(passage.final_heading, final)
    and is_nearest_point(stretches.joins, parallel * 1000, joins)
    and is_nearest_point(stretches.leaves, parallel * 1000, leaves)
    and is_nearest_point(points[1], numbers[16], numbers[17])
    and is_nearest_point(points[2], numbers[18], numbers[19])
}

test "reaches and passages are the nearest whole numbers to the reference's" {
  lines = passages.utf8_lossy().lines()
  expect lines.size >= 300
  expect lines.filter(line => not passage_agrees(line)) == []
}
