// The laws that compare two calls. This file is only here for its proofs, and users can't import
// it.
import ./globe { Globe, Limit, Parts, Point, degree, is_shifted, is_shifted_passage, is_way_back }

pub proof fn same_length_both_ways(planet: Globe, a: Point, b: Point) {
  claim if planet.distance_mm(a, b) returns out and planet.distance_mm(b, a) returns back {
    out == back
  }

  claim if planet.distance_mm(a, b) succeeds { planet.distance_mm(b, a) succeeds }
}

// Such a leg's return is the same leg, shifted by half a turn.
spec fn is_across_pole(a: Point, b: Point) -> Bool {
  a.latitude == b.latitude and (b.longitude - a.longitude).floor_mod(360 * degree) == 180 * degree
}

spec fn is_one_pole(a: Point, b: Point) -> Bool {
  a.latitude == b.latitude and (a.latitude == 90 * degree or a.latitude == -90 * degree)
}

spec fn is_one_point(a: Point, b: Point) -> Bool {
  a.latitude == b.latitude and (b.longitude - a.longitude) % (360 * degree) == 0
}

spec fn are_opposite(a: Int, b: Int) -> Bool { a - b == 180 * degree or b - a == 180 * degree }

pub proof fn opposite_headings_both_ways(planet: Globe, a: Point, b: Point) {
  require not is_one_point(a, b), not is_one_pole(a, b), not is_across_pole(a, b)

  claim if planet.leg(a, b) returns out and planet.leg(b, a) returns back {
    are_opposite(back.start_heading, out.final_heading)
      and are_opposite(back.final_heading, out.start_heading)
  }

  globe.way_back_is_reversed(a, b)
}

pub proof fn same_waypoints_both_ways(planet: Globe, a: Point, b: Point, parts: Parts, i: Int) {
  require 0 <= i <= parts

  claim if planet.waypoints(a, b, parts) returns out
      and planet.waypoints(b, a, parts) returns back {
    out[i].latitude == back[parts - i].latitude
      and (out[i] == back[parts - i]
        or is_one_pole(a, b)
        or (is_across_pole(a, b) and 2 * i == parts))
  }
}

pub proof fn leg_has_that_length(planet: Globe, a: Point, b: Point) {
  claim if planet.leg(a, b) returns leg and planet.distance_mm(a, b) returns length {
    leg.length_mm == length
  }
}

pub proof fn shift_changes_nothing(planet: Globe, a: Point, b: Point, new_a: Point, new_b: Point) {
  require is_shifted(a, b, new_a, new_b)

  claim if planet.distance_mm(a, b) returns length
      and planet.distance_mm(new_a, new_b) returns shifted {
    shifted == length
  }

  claim if planet.leg(a, b) returns leg and planet.leg(new_a, new_b) returns shifted {
    shifted == leg
  }

  claim if planet.leg(a, b) succeeds { planet.leg(new_a, new_b) succeeds }

  globe.shift_keeps_layout(a, b, new_a, new_b)
}

pub proof fn shift_moves_waypoints(
  planet: Globe,
  a: Point,
  b: Point,
  new_a: Point,
  new_b: Point,
  parts: Parts,
  i: Int,
) {
  require is_shifted(a, b, new_a, new_b), 0 <= i <= parts

  claim if planet.waypoints(a, b, parts) returns points
      and planet.waypoints(new_a, new_b, parts) returns shifted {
    is_shifted(a, points[i], new_a, shifted[i])
  }

  globe.shift_keeps_layout(a, b, new_a, new_b)
}

pub proof fn same_reach_both_ways(planet: Globe, a: Point, b: Point) {
  claim if planet.reach(a, b) returns out and planet.reach(b, a) returns back { out == back }
}

pub proof fn same_passage_length_both_ways(planet: Globe, a: Point, b: Point, limit: Limit) {
  claim if planet.passage(a, b, limit) returns out and planet.passage(b, a, limit) returns back {
    out.length_mm == back.length_mm and (out.stretches is none) == (back.stretches is none)
  }

  // Neither direction fails unless both do.
  claim if planet.passage(a, b, limit) succeeds and planet.passage(b, a, limit) fails { false }

  if planet.passage(a, b, limit) returns out and planet.passage(b, a, limit) returns back {
    globe.passage_sails_both_ways(planet, a, b, limit, out, back)
  }
}

pub proof fn passage_is_reversed_on_way_back(planet: Globe, a: Point, b: Point, limit: Limit) {
  require not is_across_pole(a, b)

  claim if planet.passage(a, b, limit) returns out
      and out.stretches is not none
      and planet.passage(b, a, limit) returns back {
    is_way_back(out, back)
  }

  if planet.passage(a, b, limit) returns out and planet.passage(b, a, limit) returns back {
    globe.passage_sails_both_ways(planet, a, b, limit, out, back)
  }
}

pub proof fn same_passage_waypoints_both_ways(
  planet: Globe,
  a: Point,
  b: Point,
  limit: Limit,
  parts: Parts,
  i: Int,
) {
  require not is_across_pole(a, b), not is_one_pole(a, b), 0 <= i <= parts

  claim if planet.passage_waypoints(a, b, limit, parts) returns out
      and planet.passage_waypoints(b, a, limit, parts) returns back {
    out[i] == back[parts - i]
  }

  if planet.passage_waypoints(a, b, limit, parts) returns out
      and planet.passage_waypoints(b, a, limit, parts) returns back
      and 0 < i < parts
      and not is_one_point(a, b) {
    globe.passage_waypoint_is_on_way_back(planet, a, b, limit, out[i], back[parts - i], parts, i)
  }
}

pub proof fn passage_within_limit_has_legs_waypoints(
  planet: Globe,
  a: Point,
  b: Point,
  limit: Limit,
  parts: Parts,
  i: Int,
) {
  require 0 <= i <= parts

  claim if planet.passage(a, b, limit) returns passage
      and passage.stretches is none
      and planet.passage_waypoints(a, b, limit, parts) returns points
      and planet.waypoints(a, b, parts) returns along_leg {
    points[i] == along_leg[i]
  }
}

pub proof fn shift_only_moves_passage(
  planet: Globe,
  a: Point,
  b: Point,
  new_a: Point,
  new_b: Point,
  limit: Limit,
) {
  require is_shifted(a, b, new_a, new_b)

  claim if planet.reach(a, b) returns reach and planet.reach(new_a, new_b) returns shifted {
    shifted == reach
  }

  claim if planet.passage(a, b, limit) returns passage
      and planet.passage(new_a, new_b, limit) returns shifted {
    is_shifted_passage(a, passage, new_a, shifted)
  }

  globe.shift_keeps_layout(a, b, new_a, new_b)
  if planet.passage(a, b, limit) returns passage
      and planet.passage(new_a, new_b, limit) returns shifted {
    globe.shift_moves_passage(planet, a, b, passage, new_a, new_b, shifted, limit)
  }
}

pub proof fn shift_moves_passage_waypoints(
  planet: Globe,
  a: Point,
  b: Point,
  new_a: Point,
  new_b: Point,
  limit: Limit,
  parts: Parts,
  i: Int,
) {
  require is_shifted(a, b, new_a, new_b), 0 <= i <= parts

  claim if planet.passage_waypoints(a, b, limit, parts) returns points
      and planet.passage_waypoints(new_a, new_b, limit, parts) returns shifted {
    is_shifted(a, points[i], new_a, shifted[i])
  }

  globe.shift_keeps_layout(a, b, new_a, new_b)
  globe.shift_keeps_route(planet, a, b, new_a, new_b, limit)
}

pub proof fn nine_decimals_changes_nothing(
  planet: Globe,
  a: Point,
  b: Point,
  limit: Limit,
  parts: Parts,
  i: Int,
) {
  require 0 <= i <= parts

  claim if planet.rounded_waypoints(a, b, parts, 9) returns rounded
      and planet.waypoints(a, b, parts) returns full {
    rounded[i] == full[i]
  }

  claim if planet.rounded_passage_waypoints(a, b, limit, parts, 9) returns rounded
      and planet.passage_waypoints(a, b, limit, parts) returns full {
    rounded[i] == full[i]
  }
}
