import globe { BadLatitude, Globe, Limit, Passage, Point, Stretches, degree, earth }
import ./places { Degrees, at, fremantle, good_hope, japan, juan_de_fuca }

fn north(degrees: Int) -> Limit { Limit(:north, degrees * degree) }

fn south(degrees: Int) -> Limit { Limit(:south, degrees * degree) }

fn stretches_of(passage: Passage) -> Stretches {
  passage.stretches else panic("the passage should have stretches")
}

fn Stretches.lengths(self) -> (Int, Int, Int) { (@first_mm, @run_mm, @last_mm) }

fn expect_leg(from: Point, to: Point, limit: Limit) {
  globe.Leg { length_mm, start_heading, final_heading } = earth.leg(from, to)
  expect earth.passage(from, to, limit)
    == Passage { length_mm, start_heading, final_heading, stretches: none }
  expect earth.passage_waypoints(from, to, limit, 7) == earth.waypoints(from, to, 7)
}

expect Limit(:north, 90 * degree + 1) fails BadLatitude { latitude: 90_000_000_001 }
expect Limit(:south, Int.min_value()) fails BadLatitude { .. }

test "a leg that only touches the limit is the passage" {
  expect_leg(japan, juan_de_fuca, Limit(:north, 54_235_148_785))
  expect_leg(japan, juan_de_fuca, Limit(:south, 34_900_000_000))
  expect earth.passage(japan, juan_de_fuca, Limit(:north, 54_235_148_784)).stretches is not none
}

test "a limit may be at a pole, or on the far side of the equator" {
  expect_leg(at(60, 0), at(70, 180), north(90))
  expect_leg(at(-90, 0), at(90, 10), each(north(90), south(-90)))
  expect_leg(at(-20, 0), at(-20, 170), north(-20))
  expect_leg(at(-90, 0), at(-90, 10), north(-90))
  expect_leg(at(90, 0), at(90, 10), south(90))
}

test "an end that's beyond the limit is refused, and the start is named first" {
  expect earth.passage(japan, juan_de_fuca, Limit(:north, 48_499_999_999)) fails :end
  expect earth.passage(japan, juan_de_fuca, north(30)) fails :start
  expect earth.passage(japan, juan_de_fuca, south(40)) fails :start
  expect earth.passage(juan_de_fuca, japan, south(40)) fails :end
  expect earth.passage(japan, japan, south(40)) fails :start
}

test "a refusal says which end is beyond the limit" {
  expect earth.passage(japan, juan_de_fuca, north(40)) fails :end
  expect "{globe.BeyondLimit.end}" == "the end of the passage is beyond its limit"
}

test "a passage south of the Aleutians" {
  expect earth.passage(japan, juan_de_fuca, north(50)) == Passage {
    length_mm: 7_613_314_849,
    start_heading: 51_667_551_217,
    final_heading: 104_033_512_761,
    stretches: Stretches {
      joins: Point(50 * degree, -165_918_757_309),
      leaves: Point(50 * degree, -143_254_652_542),
      first_mm: 4_638_001_668,
      run_mm: 1_624_920_072,
      last_mm: 1_350_393_109,
    },
  }

  back = earth.passage(juan_de_fuca, japan, north(50))
  expect back.start_heading == 284_033_512_761 and back.final_heading == 231_667_551_217
}

test "a passage westward, with a southern limit" {
  expect earth.passage(fremantle, good_hope, south(-40)) == Passage {
    length_mm: 8_703_697_603,
    start_heading: 244_649_333_222,
    final_heading: 291_594_573_244,
    stretches: Stretches {
      joins: Point(-40 * degree, 73_721_204_617),
      leaves: Point(-40 * degree, 53_435_630_435),
      first_mm: 3_833_300_102,
      run_mm: 1_732_263_420,
      last_mm: 3_138_134_081,
    },
  }
}

test "ends that are on the limit have stretches of zero" {
  passage = earth.passage(at(45, each(-10, 350)), at(45, -60), north(45))
  expect passage.start_heading == passage.final_heading == 270 * degree
  stretches = stretches_of(passage)
  expect stretches.joins == at(45, -10) and stretches.leaves == at(45, -60)
  expect stretches.lengths() == (0, 3_942_341_755, 0)
}

test "if only the start is on the limit, the passage joins it there" {
  expect earth.passage(at(50, -170), juan_de_fuca, north(50)) == Passage {
    length_mm: 3_267_920_951,
    start_heading: 90 * degree,
    final_heading: 104_033_512_761,
    stretches: Stretches {
      joins: at(50, -170),
      leaves: Point(50 * degree, -143_254_652_542),
      first_mm: 0,
      run_mm: 1_917_527_842,
      last_mm: 1_350_393_109,
    },
  }
}

test "ends that are 180 degrees apart are joined eastward from the southern one" {
  out = earth.passage(at(60, 0), at(70, 180), north(75))
  expect out.length_mm == 6_597_410_868
  expect out.start_heading == 31_195_315_880 and out.final_heading == 130_811_519_247
  expect stretches_of(out).joins == Point(75 * degree, 62_324_991_783)
  expect stretches_of(out).leaves == Point(75 * degree, 137_419_055_384)

  back = stretches_of(earth.passage(at(70, 180), at(60, 0), north(75)))
  expect back.joins == stretches_of(out).leaves and back.leaves == stretches_of(out).joins

  // This is the mirror image, but its southern end is the other one.
  expect stretches_of(earth.passage(at(-60, 0), at(-70, 180), south(-75))).joins
    == Point(-75 * degree, -62_324_991_783)
}

test "with equal latitudes too, they're joined eastward from the start" {
  side: Degrees = each(1, -1)
  limit = if side > 0 { north(75) } else { south(-75) }
  expect stretches_of(earth.passage(at(side * 60, 0), at(side * 60, 180), limit)).joins
    == Point(limit.latitude, 62_324_991_783)
  expect stretches_of(earth.passage(at(side * 60, 180), at(side * 60, 0), limit)).joins
    == Point(limit.latitude, 62_324_991_783 - 180 * degree)
}

test "opposite points keep to three stretches, though the way over the south pole is shorter" {
  expect earth.passage(at(30, 0), at(-30, 180), north(35)) == Passage {
    length_mm: 20_026_508_512,
    start_heading: 288_892_825_945,
    final_heading: 251_107_174_055,
    stretches: Stretches {
      joins: Point(35 * degree, -34_377_247_436),
      leaves: Point(35 * degree, -34_872_019_633),
      first_mm: 3_261_504_760,
      run_mm: 45_166_848,
      last_mm: 16_719_836_904,
    },
  }
}

test "the equator is a limit" {
  to = Point(0, 179_800_000_000)
  expect_leg(at(0, 0), to, south(0))
  expect earth.passage(at(0, 0), to, south(0)).length_mm == 20_000_239_437

  passage = earth.passage(at(0, 0), to, north(0))
  expect passage.start_heading == passage.final_heading == 90 * degree
  expect stretches_of(passage).lengths() == (0, 20_015_244_445, 0)
}

test "the outer stretches are rounded down if the run would be negative" {
  passage = earth.passage(at(20, 0), at(20, 120), Limit(:north, 36_174_753_827))
  expect passage.length_mm == 12_130_298_579
  stretches = stretches_of(passage)
  expect stretches.joins.longitude == 59_999_999_999
    and stretches.leaves.longitude == 60_000_000_001
  expect stretches.lengths() == (6_065_149_289, 1, 6_065_149_289)
}

// This is pi * 2^61.
test "between opposite points on a sphere, the run is nothing" {
  largest = Globe(globe.max_radius_mm, globe.max_radius_mm)
  latitude = each(0, 1, 30 * degree, 90 * degree - 2)
  limit = Limit(:north, each(latitude, latitude + 1, 90 * degree - 1))
  passage = largest.passage(Point(-latitude, 0), Point(latitude, 180 * degree), limit)
  expect passage.length_mm == 7_244_019_458_077_122_842

  // Rounding may leave it a millimeter, and along the equator it's the whole way.
  stretches = stretches_of(passage)
  if limit.latitude > 0 {
    expect stretches.joins == stretches.leaves and 0 <= stretches.run_mm <= 1
  }
}

test "waypoints south of the Aleutians" {
  points = [
    japan,
    Point(44_165_689_270, 158_722_833_810),
    Point(49_424_847_072, -177_422_927_294),
    Point(50 * degree, -150_966_902_921),
    juan_de_fuca,
  ]

  expect earth.passage_waypoints(japan, juan_de_fuca, north(50), 4) == points
  expect earth.passage_waypoints(juan_de_fuca, japan, north(50), 4) == points.reversed()
}

test "the shortest path between two of those waypoints passes the limit" {
  from = Point(49_424_847_072, -177_422_927_294)
  to = Point(50 * degree, -150_966_902_921)
  expect earth.leg(from, to).length_mm == 1_899_174_658
  expect earth.reach(from, to)
    == globe.Reach { southernmost: 49_424_847_072, northernmost: 50_500_692_291 }
}

test "between nearly opposite points, halfway may be on the last stretch" {
  (from, to) = (at(1, 0), at(-0.99, 179.9))
  passage = earth.passage(from, to, north(5))
  expect passage.length_mm == 20_026_070_867
  expect stretches_of(passage).lengths() == (8_703_756_505, 68_478_465, 11_253_835_897)
  expect earth.passage_waypoints(from, to, north(5), 2)[1] == Point(4_904_824_793, 90_034_537_294)
}

test "a halfway point on the run has the limit's latitude" {
  (from, to, limit, halfway) = each(
    (fremantle, good_hope, south(-40), Point(-40 * degree, 67_648_768_983)),
    (at(45, -10), at(45, -60), north(45), at(45, -35)),
    (at(60, 0), at(70, 180), north(75), Point(75 * degree, 74_975_495_427)),
  )

  expect earth.passage_waypoints(from, to, limit, 2) == [from, halfway, to]
  expect earth.passage_waypoints(to, from, limit, 2) == [to, halfway, from]
}

test "between equal latitudes that are 180 degrees apart, every waypoint is east of the start" {
  expect earth.passage_waypoints(at(60, 0), at(60, 180), north(60), 4)
    == [at(60, 0), at(60, 45), at(60, 90), at(60, 135), at(60, 180)]
  expect earth.passage_waypoints(at(60, 180), at(60, 0), north(60), 4)
    == [at(60, 180), at(60, -135), at(60, -90), at(60, -45), at(60, 0)]
}

test "a run that's a nanodegree from the pole is still cut evenly" {
  latitude = 90 * degree - 1
  from = Point(latitude, 0)
  points = earth.passage_waypoints(from, Point(latitude, 150 * degree), Limit(:north, latitude), 3)
  expect points[1] == Point(latitude, 50 * degree) and points[2] == Point(latitude, 100 * degree)
}

test "one part has only its ends, just as they were given" {
  expect earth.passage_waypoints(at(45, 350), at(45, -420), north(45), 1)
    == [at(45, 350), at(45, -420)]
}

test "waypoints are refused for an end that's beyond the limit" {
  expect earth.passage_waypoints(japan, juan_de_fuca, north(40), 1) fails :end
  expect earth.passage_waypoints(japan, juan_de_fuca, north(30), 4) fails :start
}

// Half the way around this sphere is all but a tie, and every passage here is just that long.
test "a passage that's a tie isn't rounded below its leg" {
  sphere = Globe(661_178_242_695_774_572, 661_178_242_695_774_572)
  from = at(-30, 0)
  to = at(30, 180)
  expect sphere.passage(from, to, north(each(30..90))).length_mm == sphere.distance_mm(from, to)
}
