// The laws that compare two calls. This file is only here for its proofs, and users can't import
// it.
import ./globe { Globe, Point, degree }

pub proof fn same_length_both_ways(planet: Globe, a: Point, b: Point) {
  claim if planet.distance_mm(a, b) returns out and planet.distance_mm(b, a) returns back {
    out == back
  }

  claim if planet.distance_mm(a, b) succeeds { planet.distance_mm(b, a) succeeds }
}

pub proof fn leg_has_that_length(planet: Globe, a: Point, b: Point) {
  claim if planet.leg(a, b) returns leg and planet.distance_mm(a, b) returns length {
    leg.length_mm == length
  }
}

spec fn is_shifted(a: Point, b: Point, new_a: Point, new_b: Point) -> Bool {
  new_a.latitude == a.latitude
    and new_b.latitude == b.latitude
    and ((new_a.longitude - a.longitude) - (new_b.longitude - b.longitude)) % (360 * degree) == 0
}

pub proof fn shift_changes_nothing(planet: Globe, a: Point, b: Point, new_a: Point, new_b: Point) {
  require is_shifted(a, b, new_a, new_b)

  claim if planet.distance_mm(a, b) returns length
      and planet.distance_mm(new_a, new_b) returns shifted {
    shifted == length
  }

  claim if planet.leg(a, b) returns leg and planet.leg(new_a, new_b) returns shifted {
    shifted == leg
  }

  claim if planet.leg(a, b) succeeds { planet.leg(new_a, new_b) succeeds }

  prove (new_b.longitude - new_a.longitude).floor_mod(360 * degree)
    == (b.longitude - a.longitude).floor_mod(360 * degree)
  prove (new_a.longitude - new_b.longitude).floor_mod(360 * degree)
    == (a.longitude - b.longitude).floor_mod(360 * degree)
}
