import globe { Globe, Point, Reach, degree, earth }
import random
import ./places { fremantle, good_hope, japan, juan_de_fuca }
import ./voyages { Voyage }

// Takes degrees, and returns the reach in nanodegrees.
fn reach(from_latitude: Int, to_latitude: Int, gap: Int) -> (Int, Int) {
  found = earth.reach(Point(from_latitude * degree, 0), Point(to_latitude * degree, gap * degree))
  (found.southernmost, found.northernmost)
}

test reach {
  20, 20, 120    => (20 * degree, 36_174_753_828)
  -20, -20, -120 => (-36_174_753_828, -20 * degree)
  40, -10, 30    => (-10 * degree, 40 * degree)
  0, 0, 179      => (0, 0)
  60, 70, 180    => (60 * degree, 90 * degree)
  60, -70, 180   => (-90 * degree, 60 * degree)
  30, -30, 180   => (-30 * degree, 90 * degree)
  -90, 10, 170   => (-90 * degree, 10 * degree)
  10, 90, 170    => (10 * degree, 90 * degree)
  90, -90, 50    => (-90 * degree, 90 * degree)
  12, 12, 360    => (12 * degree, 12 * degree)
  -90, -90, 77   => (-90 * degree, -90 * degree)
}

test "the reach of three ocean crossings" {
  expect earth.reach(japan, juan_de_fuca)
    == Reach { southernmost: 34_900_000_000, northernmost: 54_235_148_785 }
  expect earth.reach(fremantle, good_hope)
    == Reach { southernmost: -44_793_259_932, northernmost: -32 * degree }
  expect earth.reach(Point(0, 0), Point(0, 179_800_000_000))
    == Reach { southernmost: 0, northernmost: 70_691_499_720 }
}

// These legs come half as close to the pole as their ends, which is a tie for an odd distance.
test "a reach that's a tie takes in the halfway point" {
  planet = each(earth, Globe(10, 9), Globe(1, 1))
  side = each(1, -1)
  for distance in 1..2_000 by 2 {
    from = Point(side * (90 * degree - distance), 0)
    to = Point { ..from, longitude: 120 * degree }
    found = planet.reach(from, to)
    expect found.southernmost <= planet.waypoints(from, to, 2)[1].latitude <= found.northernmost
  }
}

test "the reach takes in every waypoint, and some waypoint comes close to each side" (seed: u64) {
  var rng = random.new(seed)
  planet = voyages.draw_globe(edit rng, 6_378_137_000)
  Voyage { from, to, .. } = voyages.draw_hard(edit rng, planet)
  found = planet.reach(from, to)
  expect planet.reach(to, from) == found

  // No place is over half a part from a waypoint, and a nanodegree of latitude is at least 0.09 mm.
  slack = planet.distance_mm(from, to) / 200 * 100 / 9 + 20
  latitudes = planet.waypoints(from, to, 100).map(point => point.latitude)
  expect latitudes.min() is some(lowest) and 0 <= lowest - found.southernmost <= slack
  expect latitudes.max() is some(highest) and 0 <= found.northernmost - highest <= slack
}
