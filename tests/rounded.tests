import globe { BadDecimals, Globe, Limit, Point, degree, earth }
import ./places { ambrose_light, at, bishop_rock, fremantle, good_hope, japan, juan_de_fuca }
import ./shifts { expect_shifted, shift_east }
import ./voyages { Voyage }

fn atlantic(decimals: Int) -> List<Point> {
  earth.rounded_waypoints(bishop_rock, ambrose_light, 4, decimals)
}

fn halfway(from: Point, to: Point, decimals: Int) -> Point {
  earth.rounded_waypoints(from, to, 2, decimals)[1]
}

test "a leg's waypoints are rounded, and its ends are left alone" {
  expect atlantic(4)[1..4] == [at(51.5985, -24.7611), at(50.3678, -43.2739), at(46.4343, -59.9083)]
  expect atlantic(0) == [bishop_rock, at(52, -25), at(50, -43), at(46, -60), ambrose_light]
}

test "nine decimals gives the full waypoints" {
  expect atlantic(9)[1] == Point(51_598_547_050, -24_761_143_154)
  expect atlantic(9) == earth.waypoints(bishop_rock, ambrose_light, 4)
}

test "any other number of decimals is refused, even with nothing to round" {
  decimals = each(-1, 10, Int.min_value(), Int.max_value())
  expect earth.rounded_waypoints(
    bishop_rock,
    ambrose_light,
    each(1, 4),
    decimals,
  ) fails BadDecimals { .. }
}

expect atlantic(10) fails BadDecimals { decimals: 10 }
expect "{BadDecimals { decimals: -1 }}" == "a waypoint can have 0 to 9 decimals, not -1"

test "a tie goes north or east" {
  expect halfway(at(0, 0), at(0, 3), 0) == at(0, 2)
  expect halfway(at(0, 0), at(0, -3), 0) == at(0, -1)
  expect halfway(at(-10.25, 20.25), at(-10.25, 20.25), 1) == at(-10.2, 20.3)
  expect halfway(Point(5, -5), Point(5, -5), 8) == Point(10, 0)
  expect halfway(Point(4, -6), Point(4, -6), 8) == Point(0, -10)
}

test "a longitude that rounds to 180 degrees is given as -180" {
  expect earth.rounded_waypoints(at(0, 179), at(0, 180.92), 2, 1)
    == [at(0, 179), at(0, -180), at(0, 180.92)]
}

test "a latitude may round to a pole" {
  expect halfway(at(89.5, 10.2), at(89.5, 10.2), 0) == Point(90 * degree, 10 * degree)
  expect halfway(at(-89.6, 10.2), at(-89.6, 10.2), 0) == Point(-90 * degree, 10 * degree)
}

test "neighbors that round to the same place are all kept" {
  expect earth.rounded_waypoints(at(1.1, 2.1), at(1.2, 2.2), 3, 0)
    == [at(1.1, 2.1), at(1, 2), at(1, 2), at(1.2, 2.2)]
}

fn pacific(limit: Int, decimals: Int) -> List<Point> {
  earth.rounded_passage_waypoints(japan, juan_de_fuca, Limit(:north, limit), 4, decimals)
}

fn indian(limit: Int, decimals: Int) -> List<Point> {
  earth.rounded_passage_waypoints(fremantle, good_hope, Limit(:south, limit), 4, decimals)
}

test "a passage's waypoints are rounded, and may touch the limit" {
  expect pacific(50 * degree, 2)
    == [japan, at(44.17, 158.72), at(49.42, -177.42), at(50, -150.97), juan_de_fuca]
  expect indian(-40 * degree, 3)[1..4]
    == [at(-38.402, 92.835), at(-40, 67.649), at(-39.455, 42.227)]
}

test "a latitude is never rounded past the limit" {
  expect pacific(49_600_000_000, 1)[3].latitude == 49_600_000_000
  expect pacific(each(49_500_000_000, 49_600_000_000, 50 * degree - 1), 0)[3].latitude
    == 49 * degree
  expect pacific(50 * degree - 1, 8)[3].latitude == 50 * degree - 10
  expect indian(-39_960_000_000, 1)[2].latitude == -39_900_000_000
}

test "the limit comes first even if the passage is its leg" {
  limit = Limit(:north, 51_700_000_000)
  expect earth.passage(bishop_rock, ambrose_light, limit).stretches is none
  expect earth.rounded_passage_waypoints(bishop_rock, ambrose_light, limit, 4, 0)
    == [bishop_rock, at(51, -25), at(50, -43), at(46, -60), ambrose_light]

  touched = Limit(:north, 52 * degree)
  expect earth.rounded_passage_waypoints(bishop_rock, ambrose_light, touched, 4, 0) == atlantic(0)
}

test "a southern limit comes first too" {
  (from, to) = (at(-49.55, 0), at(-49.55, 0.5))
  limit = Limit(:south, -49_600_000_000)
  expect halfway(from, to, 0) == at(-50, 0)
  expect earth.passage(from, to, limit).stretches is none
  expect earth.rounded_passage_waypoints(from, to, limit, 2, 0)[1] == at(-49, 0)
}

test "between equal latitudes that are 180 degrees apart, the way back is on the other side" {
  limit = Limit(:north, 75_500_000_000)
  (from, to, middle) =
    each((at(60, 0), at(60, 180), at(75, 90)), (at(60, 180), at(60, 0), at(75, -90)))
  expect earth.rounded_passage_waypoints(from, to, limit, 2, 0)[1] == middle
  expect earth.passage(from, to, limit).length_mm == 7_414_732_641
}

test "a passage's waypoints are rounded on Saturn too" {
  saturn = Globe(60_268_000_000, 54_364_000_000)
  limit = Limit(:north, 49_960_000_000)
  expect saturn.passage(japan, juan_de_fuca, limit).length_mm == 74_826_464_268
  expect saturn.rounded_passage_waypoints(japan, juan_de_fuca, limit, 4, 1)[1..4]
    == [at(44.8, 159.3), at(49.7, -176.6), at(49.9, -150.6)]
}

test "a passage refuses bad decimals first, and then an end that's beyond the limit" {
  expect pacific(each(30, 50) * degree, each(-1, 10)) fails BadDecimals { .. }
  expect pacific(30 * degree, 2) fails :start
  expect pacific(40 * degree, 2) fails :end
}

test "the way back has the same waypoints, and a shift with no more decimals moves them by as much" {
  decimals = each(0..10)
  limit = Limit(:north, each(50 * degree - 1, 60 * degree))
  points = pacific(limit.latitude, decimals)
  expect earth.rounded_passage_waypoints(juan_de_fuca, japan, limit, 4, decimals)
    == points.reversed()

  shift = 400 * degree + 10.pow(9 - decimals)
  voyage = Voyage { planet: earth, from: japan, to: juan_de_fuca }
  Voyage { from, to, .. } = shift_east(voyage, shift)
  expect_shifted(points, earth.rounded_passage_waypoints(from, to, limit, 4, decimals), shift)
}
