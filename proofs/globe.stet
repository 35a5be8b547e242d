// The steps of proved.stet's laws that need to see what's private: a leg's layout, and a passage's
// route. Those for the way back come first, and then those for a shift.

part of globe

internal proof fn way_back_is_reversed(a: Point, b: Point) {
  claim if lay_out(a, b) is some(out) and not out.is_across_pole() {
    lay_out(b, a) == Layout { ..out, is_reversed: not out.is_reversed }
  }
}

proof fn route_is_same_both_ways(planet: Globe, a: Point, b: Point, limit: Limit) {
  claim if planet.route(a, b, limit) returns out and planet.route(b, a, limit) returns back {
    (out is :diverted(_, _)) == (back is :diverted(_, _))
      and if out is :diverted(course, detour) and back is :diverted(course_back, detour_back) {
        course_back.attempt == course.attempt and detour_back == detour
      }
  }

  // Both directions have one span, and that's all that the reach and the detour depend on.
  prove lay_out(b, a)?.span == lay_out(a, b)?.span
}

proof fn detour_sails_both_ways(
  planet: Globe,
  out: Course,
  back: Course,
  detour: Detour,
  origin: Point,
  origin_back: Point,
) {
  require back.attempt == out.attempt

  claim if planet.with_stretches(out, detour, origin) returns there
      and planet.with_stretches(back, detour, origin_back) returns home {
    there.length_mm == home.length_mm
      and if origin_back == origin
          and back.layout == (Layout { ..out.layout, is_reversed: not out.layout.is_reversed }) {
            is_way_back(there, home)
          }
  }
}

internal proof fn passage_sails_both_ways(
  planet: Globe,
  a: Point,
  b: Point,
  limit: Limit,
  out: Passage,
  back: Passage,
) {
  require planet.is_passage(out, a, b, limit), planet.is_passage(back, b, a, limit)
  claim out.length_mm == back.length_mm, (out.stretches is none) == (back.stretches is none)
  claim if out.stretches is not none
      and lay_out(a, b) is some(layout)
      and not layout.is_across_pole() {
    is_way_back(out, back)
  }

  route_is_same_both_ways(planet, a, b, limit)
  if planet.route(a, b, limit) returns :diverted(course, detour)
      and planet.route(b, a, limit) returns :diverted(course_back, _) {
    detour_sails_both_ways(
      planet,
      course,
      course_back,
      detour,
      course.layout.origin(a, b),
      course_back.layout.origin(b, a),
    )
  }
}

internal proof fn passage_waypoint_is_on_way_back(
  planet: Globe,
  a: Point,
  b: Point,
  limit: Limit,
  out: Point,
  back: Point,
  parts: Parts,
  step: Int,
) {
  require 0 <= step <= parts, lay_out(a, b) is some(layout) and not layout.is_across_pole()
  require planet.is_passage_waypoint(out, a, b, limit, parts, step),
    planet.is_passage_waypoint(back, b, a, limit, parts, parts - step)
  claim out == back

  route_is_same_both_ways(planet, a, b, limit)
  way_back_is_reversed(a, b)
}

internal proof fn shift_keeps_layout(a: Point, b: Point, new_a: Point, new_b: Point) {
  require is_shifted(a, b, new_a, new_b)
  claim lay_out(new_a, new_b) == lay_out(a, b)
}

internal proof fn shift_keeps_route(
  planet: Globe,
  a: Point,
  b: Point,
  new_a: Point,
  new_b: Point,
  limit: Limit,
) {
  require is_shifted(a, b, new_a, new_b)
  claim if planet.route(a, b, limit) returns found
      and planet.route(new_a, new_b, limit) returns shifted {
    shifted == found
  }

  shift_keeps_layout(a, b, new_a, new_b)
}

proof fn shift_moves_turns(
  planet: Globe,
  a: Point,
  b: Point,
  new_a: Point,
  new_b: Point,
  course: Course,
  detour: Detour,
) {
  require is_shifted(a, b, new_a, new_b)
  claim if planet.with_stretches(course, detour, course.layout.origin(a, b)) returns passage
      and planet.with_stretches(
        course,
        detour,
        course.layout.origin(new_a, new_b),
      ) returns shifted {
    is_shifted_passage(a, passage, new_a, shifted)
  }
}

internal proof fn shift_moves_passage(
  planet: Globe,
  a: Point,
  b: Point,
  passage: Passage,
  new_a: Point,
  new_b: Point,
  new_passage: Passage,
  limit: Limit,
) {
  require is_shifted(a, b, new_a, new_b)
  require planet.is_passage(passage, a, b, limit),
    planet.is_passage(new_passage, new_a, new_b, limit)
  claim is_shifted_passage(a, passage, new_a, new_passage)

  shift_keeps_layout(a, b, new_a, new_b)
  shift_keeps_route(planet, a, b, new_a, new_b, limit)
  if planet.route(a, b, limit) returns :diverted(course, detour) {
    shift_moves_turns(planet, a, b, new_a, new_b, course, detour)
  }
}
