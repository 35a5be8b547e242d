// The steps of proved.stet's laws that need to see a leg's layout.

part of globe

internal proof fn shift_keeps_layout(a: Point, b: Point, new_a: Point, new_b: Point) {
  require is_shifted(a, b, new_a, new_b)
  claim lay_out(new_a, new_b) == lay_out(a, b)
}

internal proof fn shift_moves_waypoint(
  planet: Globe,
  a: Point,
  b: Point,
  point: Point,
  new_a: Point,
  new_b: Point,
  new_point: Point,
  parts: Parts,
  step: Int,
) {
  require is_shifted(a, b, new_a, new_b), 0 <= step <= parts
  require planet.is_waypoint(point, a, b, parts, step),
    planet.is_waypoint(new_point, new_a, new_b, parts, step)
  claim is_shifted(a, point, new_a, new_point)

  shift_keeps_layout(a, b, new_a, new_b)
}

internal proof fn way_back_is_reversed(a: Point, b: Point) {
  claim if lay_out(a, b) is some(out) and not out.is_across_pole() {
    lay_out(b, a) == Layout { ..out, is_reversed: not out.is_reversed }
  }
}

// Says that two passages with stretches differ only in being sailed the opposite way.
internal spec fn is_way_back(out: Passage, back: Passage) -> Bool {
  out.stretches is some(there)
    and back.stretches is some(home)
    and (back.start_heading - out.final_heading).abs() == 180 * degree
    and (back.final_heading - out.start_heading).abs() == 180 * degree
    and (home.joins, home.leaves) == (there.leaves, there.joins)
    and (home.first_mm, home.run_mm, home.last_mm) == (there.last_mm, there.run_mm, there.first_mm)
}

proof fn route_is_same_both_ways(planet: Globe, a: Point, b: Point, limit: Limit) {
  claim if planet.route(a, b, limit) returns out and planet.route(b, a, limit) returns back {
    out?.way == back?.way
  }

  // Both directions have one span, and that's all that the reach and the detour depend on.
  prove lay_out(b, a)?.span == lay_out(a, b)?.span
}

proof fn route_sails_both_ways(planet: Globe, out: Route, back: Route, leg_mm: Int) {
  require back.way == out.way

  claim if planet.passage_along(out, leg_mm) returns there
      and planet.passage_along(back, leg_mm) returns home {
    there.length_mm == home.length_mm
      and if back.origin == out.origin
          and back.layout == (Layout { ..out.layout, is_reversed: not out.layout.is_reversed }) {
            is_way_back(there, home)
          }
  }
}

internal proof fn passage_sails_both_ways(
  planet: Globe,
  a: Point,
  b: Point,
  limit: Limit,
  out: Passage,
  back: Passage,
) {
  require planet.is_passage(out, a, b, limit), planet.is_passage(back, b, a, limit)
  claim out.length_mm == back.length_mm, (out.stretches is none) == (back.stretches is none)
  claim if out.stretches is not none
      and lay_out(a, b) is some(layout)
      and not layout.is_across_pole() {
    is_way_back(out, back)
  }

  route_is_same_both_ways(planet, a, b, limit)
  if planet.route(a, b, limit) returns found
      and planet.route(b, a, limit) returns found_back
      and planet.leg(a, b) returns leg
      and planet.leg(b, a) returns leg_back {
    prove leg_back.length_mm == leg.length_mm
    if found is some(route) and found_back is some(route_back) {
      route_sails_both_ways(planet, route, route_back, leg.length_mm)
    }
  }
}

internal proof fn passage_waypoint_is_on_way_back(
  planet: Globe,
  a: Point,
  b: Point,
  limit: Limit,
  out: Point,
  back: Point,
  parts: Parts,
  step: Int,
) {
  require 0 <= step <= parts, lay_out(a, b) is some(layout) and not layout.is_across_pole()
  require planet.is_passage_waypoint(out, a, b, limit, parts, step),
    planet.is_passage_waypoint(back, b, a, limit, parts, parts - step)
  claim out == back

  route_is_same_both_ways(planet, a, b, limit)
  way_back_is_reversed(a, b)
}

proof fn shift_keeps_route(
  planet: Globe,
  a: Point,
  b: Point,
  new_a: Point,
  new_b: Point,
  limit: Limit,
) {
  require is_shifted(a, b, new_a, new_b)
  claim if planet.route(a, b, limit) returns found
      and planet.route(new_a, new_b, limit) returns shifted {
    (found is none) == (shifted is none)
      and if found is some(route) and shifted is some(moved) {
        moved.layout == route.layout
          and moved.way == route.way
          and is_shifted(a, route.origin, new_a, moved.origin)
      }
  }

  shift_keeps_layout(a, b, new_a, new_b)
}

// Says that two passages differ only in their turning points, which have moved as their starts did.
internal spec fn is_shifted_passage(
  a: Point,
  passage: Passage,
  new_a: Point,
  shifted: Passage,
) -> Bool {
  Passage { ..shifted, stretches: passage.stretches } == passage
    and (shifted.stretches is none) == (passage.stretches is none)
    and if passage.stretches is some(stretches) and shifted.stretches is some(moved) {
      Stretches { ..moved, joins: stretches.joins, leaves: stretches.leaves } == stretches
        and is_shifted(a, stretches.joins, new_a, moved.joins)
        and is_shifted(a, stretches.leaves, new_a, moved.leaves)
    }
}

proof fn shift_moves_turns(
  planet: Globe,
  a: Point,
  route: Route,
  new_a: Point,
  moved: Route,
  leg_mm: Int,
) {
  require moved.layout == route.layout,
    moved.way == route.way,
    is_shifted(a, route.origin, new_a, moved.origin)
  claim if planet.passage_along(route, leg_mm) returns passage
      and planet.passage_along(moved, leg_mm) returns shifted {
    is_shifted_passage(a, passage, new_a, shifted)
  }
}

internal proof fn shift_moves_passage(
  planet: Globe,
  a: Point,
  b: Point,
  passage: Passage,
  new_a: Point,
  new_b: Point,
  new_passage: Passage,
  limit: Limit,
) {
  require is_shifted(a, b, new_a, new_b)
  require planet.is_passage(passage, a, b, limit),
    planet.is_passage(new_passage, new_a, new_b, limit)
  claim is_shifted_passage(a, passage, new_a, new_passage)

  shift_keeps_layout(a, b, new_a, new_b)
  shift_keeps_route(planet, a, b, new_a, new_b, limit)
  if planet.route(a, b, limit) returns found
      and planet.route(new_a, new_b, limit) returns shifted
      and planet.leg(a, b) returns leg
      and planet.leg(new_a, new_b) returns new_leg {
    prove new_leg == leg
    if found is some(route) and shifted is some(moved) {
      shift_moves_turns(planet, a, route, new_a, moved, leg.length_mm)
    }
  }
}

internal proof fn shift_moves_passage_waypoint(
  planet: Globe,
  a: Point,
  b: Point,
  point: Point,
  new_a: Point,
  new_b: Point,
  new_point: Point,
  limit: Limit,
  parts: Parts,
  step: Int,
) {
  require is_shifted(a, b, new_a, new_b), 0 <= step <= parts
  require planet.is_passage_waypoint(point, a, b, limit, parts, step),
    planet.is_passage_waypoint(new_point, new_a, new_b, limit, parts, step)
  claim is_shifted(a, point, new_a, new_point)

  shift_keeps_route(planet, a, b, new_a, new_b, limit)
  if planet.route(a, b, limit) returns found and found is none {
    shift_moves_waypoint(planet, a, b, point, new_a, new_b, new_point, parts, step)
  }
}
