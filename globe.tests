import ./tests/places { Degrees, at }

fn leg_of(length_mm: Int, start_heading: Int, final_heading: Int) -> Leg {
  Leg { length_mm, start_heading: start_heading * degree, final_heading: final_heading * degree }
}

// These are WGS 84's published 10,018,754.171 m and 10,001,965.729 m.
const quarter_equator = 10_018_754_171
const quarter_meridian = 10_001_965_729

// Vincenty's formulae are often checked with this leg, from Flinders Peak to Buninyong. Geoscience
// Australia gives 54,972.271 m, at 306°52'05.37", and 127°10'25.07" for the way back.
test "a published leg" {
  leg = earth.leg(Point(-37_951_033_417, 144_424_867_889), Point(-37_652_821_139, 143_926_495_528))
  expect leg.length_mm == 54_972_271
  expect (leg.start_heading - 306_868_158_333).abs() < 1_500
  expect (leg.final_heading - 307_173_630_556).abs() < 1_500
}

test "legs along the equator and a meridian" {
  expect earth.leg(at(0, 0), at(0, 90)) == leg_of(quarter_equator, 90, 90)
  expect earth.leg(at(0, -135), at(0, 135)) == leg_of(quarter_equator, 270, 270)
  expect earth.leg(at(0, 20), at(90, 20)) == leg_of(quarter_meridian, 0, 0)
  expect earth.leg(at(0, 20), at(-90, 20)) == leg_of(quarter_meridian, 180, 180)
}

test "a heading at a pole is the one just short of it, on the meridian that it was given with" {
  expect earth.leg(at(90, 0), at(0, 30)) == leg_of(quarter_meridian, 150, 180)
  expect earth.leg(at(-90, 0), at(0, 30)) == leg_of(quarter_meridian, 30, 0)
  expect earth.leg(at(0, 30), at(90, 0)) == leg_of(quarter_meridian, 0, 330)
  expect earth.leg(at(-90, 0), at(90, 30)) == leg_of(2 * quarter_meridian, 0, 30)
  expect earth.leg(at(90, 30), at(-90, 0)) == leg_of(2 * quarter_meridian, 210, 180)
}

test "exactly opposite points are joined over the north pole" {
  latitude: Degrees = each(0, 1, -45, 89)
  expect earth.leg(at(latitude, 10), at(-latitude, -170)) == leg_of(2 * quarter_meridian, 0, 180)
}

test "identical points are zero apart" {
  (from, to) = each(
    (at(12, 34), at(12, 34)),
    (at(12, 180), at(12, -180)),
    (at(90, 0), at(90, 77)),
    (at(-90, -10), at(-90, 170)),
  )

  expect earth.leg(from, to) == leg_of(0, 0, 0)
  expect earth.distance_mm(from, to) == 0
}

test "points that are under half a millimeter apart still have headings" {
  expect earth.leg(Point(0, 0), Point(0, -1)) == leg_of(0, 270, 270)
  expect earth.leg(Point(5, 0), Point(4, 0)) == leg_of(0, 180, 180)
  expect earth.leg(Point(90 * degree - 1, 0), Point(90 * degree - 1, 2))
    == Leg { length_mm: 0, start_heading: 90 * degree - 1, final_heading: 90 * degree + 1 }
}

test "any Int is a longitude" {
  from = Point(degree, Int.min_value())
  to = Point(0, Int.max_value())
  expect earth.leg(from, to)
    == earth.leg(Point(degree, -316_854_775_808), Point(0, 316_854_775_807))
}

expect Point(90 * degree + 1, 0) fails BadLatitude { latitude: 90_000_000_001 }
expect Point(Int.min_value(), 0) fails BadLatitude { .. }

test "radii are checked" {
  expect Globe(0, 0) fails :not_positive
  expect Globe(10, Int.min_value()) fails :not_positive
  expect Globe(max_radius_mm + 1, max_radius_mm) fails :too_large
  expect Globe(1000, 1001) fails :not_slightly_flattened
  expect Globe(1000, 899) fails :not_slightly_flattened
  expect Globe(1000, 900).polar_radius_mm == 900
}

expect "{BadRadii.not_slightly_flattened}"
  == "the polar radius has to be 90% to 100% of the equatorial one"

test "the smallest and largest globes are measured to the millimeter" {
  expect Globe(1, 1).distance_mm(at(0, 0), at(0, 180)) == 3

  // This is pi * 2^61.
  largest = Globe(max_radius_mm, max_radius_mm)
  expect largest.distance_mm(at(0, 0), at(0, 180)) == 7_244_019_458_077_122_842
}

// Karney's "Algorithms for geodesics" works this leg in its section 5. It's 19,989,832.828 m there,
// and half a millimeter shorter here because the polar radius is rounded down.
test "a published leg between nearly opposite points" {
  leg = earth.leg(at(-30, 0), Point(29_900_000_000, 179_800_000_000))
  expect leg.length_mm == 19_989_832_827
  expect (leg.start_heading - 161_890_524_736).abs() < 500
  expect (leg.final_heading - 18_090_737_246).abs() < 500
}

test "the equator is the shortest path up to 1 - f of a half turn, and then the path turns north" {
  flattest = Globe(10_000_000_000, 9_000_000_000)
  expect flattest.leg(at(0, 0), at(0, 162)) == leg_of(28_274_333_882, 90, 90)

  beyond = flattest.leg(at(0, 0), Point(0, 162 * degree + 1))
  expect beyond.length_mm == 28_274_333_882
  expect beyond.start_heading < 90 * degree
  expect beyond.final_heading == 180 * degree - beyond.start_heading
}

test "of two paths that are equally short, both directions take the northern one" {
  from = at(each(0, -30), 0)
  to = Point(-from.latitude, 179_800_000_000)
  expect earth.leg(from, to).start_heading < 90 * degree
  expect earth.leg(to, from).start_heading > 270 * degree
}

test "waypoints along the equator cross the date line" {
  eastward = [at(0, 160), at(0, 170), at(0, -180), at(0, -170), at(0, 200)]
  expect earth.waypoints(at(0, 160), at(0, 200), 4) == eastward
  expect earth.waypoints(at(0, 200), at(0, 160), 4) == eastward.reversed()
}

test "waypoints along a meridian are spaced by length, and not by latitude" {
  halfway = earth.waypoints(at(0, 7), at(90, 0), 2)[1]
  expect halfway == Point(45_144_317_708, 7 * degree)  // From mpmath.
  expect earth.distance_mm(at(0, 7), halfway) == earth.distance_mm(halfway, at(90, 0))
}

test "waypoints pass over a pole" {
  sphere = Globe(1_000_000, 1_000_000)
  side: Degrees = each(1, -1)
  points = sphere.waypoints(at(side * 70, 10), at(side * 70, -170), 4)
  expect points[1] == at(side * 80, 10) and points[3] == at(side * 80, -170)
  expect points[2].latitude == (side * 90).units
}

// On this leg the arithmetic lands on the axis itself, where a place has no direction to measure.
test "halfway between opposite points on the equator is the north pole" {
  expect earth.waypoints(at(0, 10), at(0, -170), 2)[1] == at(90, 10)
}

test "waypoints from pole to pole follow the south pole's meridian" {
  expect earth.waypoints(at(-90, 20), at(90, 50), 2)[1] == at(0, 20)
  expect earth.waypoints(at(90, 50), at(-90, 20), 2)[1] == at(0, 20)
}

test "between equal latitudes, a waypoint that's a tie rounds the same way on the way back" {
  west = at(40, 0)
  east = Point(40 * degree, 10_000_000_001)
  expect earth.waypoints(west, east, 2)[1].longitude == 5 * degree
  expect earth.waypoints(east, west, 2) == earth.waypoints(west, east, 2).reversed()
}

test "between equal latitudes, a heading that's a tie rounds the same way on the way back" {
  west = Point(90 * degree - each(1, 1_000), 0)
  east = Point { ..west, longitude: each(1, 90 * degree + 1, 179 * degree + 1, 180 * degree - 1) }
  turn = earth.leg(east, west).start_heading - earth.leg(west, east).final_heading
  expect turn.abs() == 180 * degree
}

test "straight across a pole, the way back differs only in the pole's own longitude" {
  sphere = Globe(1_000_000, 1_000_000)
  from = Point(each(1, -162_084_025, 40 * degree + 1), 0)
  to = Point { ..from, longitude: 180 * degree }
  out = sphere.waypoints(from, to, 4)
  back = sphere.waypoints(to, from, 4)
  expect out[1] == back[3] and out[3] == back[1]
  expect out[2].latitude == back[2].latitude == 90 * degree * from.latitude.sign()
}

test "one part has only its ends, and identical points repeat" {
  expect earth.waypoints(at(1, 2), at(3, 400), 1) == [at(1, 2), at(3, 400)]
  expect earth.waypoints(at(90, 361), at(90, 5), 3)
    == [at(90, 361), at(90, 1), at(90, 1), at(90, 5)]
}

// These radii were tuned to put the gap just past the one where the paths part. The headings are
// from tests/make_reference.py.
test "headings are right near the poles, where two shortest paths have only just parted" {
  (equatorial, polar, latitude, gap, heading) = each(
    (8_412_247_859, 7_901_354_569, 89_999_999_990, 179_999_999_998, 89_999_999_663),
    (8_580_269_412, 8_059_171_824, 89_999_999_990, 179_999_999_998, 89_999_994_583),
    (8_586_075_536, 7_985_666_048, 89_999_999_000, 179_999_999_768, 89_999_999_498),
  )

  leg = Globe(equatorial, polar).leg(Point(-latitude, 0), Point(latitude, gap))
  expect leg.start_heading == heading
}

// The answers are from tests/make_reference.py.
test "headings and waypoints are right on a near-sphere, where two paths have only just parted" {
  (planet, latitude, gap, heading, third) = each(
    (
      Globe(6_371_000_000, 6_370_999_999),
      17_127_845_425,
      179_999_999_973,
      89_999_856_692,
      Point(-8_467_612_627, 61_112_478_964),
    ),
    (
      Globe(989_615_769_577, 989_615_769_562),
      42_857_408_509,
      179_999_999_998,
      89_999_990_430,
      Point(-19_882_233_294, 67_060_655_796),
    ),
  )

  from = Point(-latitude, 0)
  to = Point(latitude, gap)
  expect planet.leg(from, to).start_heading == heading
  expect planet.waypoints(from, to, 3)[1] == third
}
