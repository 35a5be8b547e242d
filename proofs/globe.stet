// The steps of proved.stet's laws that need to see a leg's layout.

part of globe

internal proof fn shift_keeps_layout(a: Point, b: Point, new_a: Point, new_b: Point) {
  require is_shifted(a, b, new_a, new_b)
  claim lay_out(new_a, new_b) == lay_out(a, b)
}

internal proof fn shift_moves_waypoint(
  planet: Globe,
  a: Point,
  b: Point,
  point: Point,
  new_a: Point,
  new_b: Point,
  new_point: Point,
  parts: Parts,
  step: Int,
) {
  require is_shifted(a, b, new_a, new_b), 0 <= step <= parts
  require planet.is_waypoint(point, a, b, parts, step),
    planet.is_waypoint(new_point, new_a, new_b, parts, step)
  claim is_shifted(a, point, new_a, new_point)

  shift_keeps_layout(a, b, new_a, new_b)
}

internal proof fn way_back_is_reversed(a: Point, b: Point) {
  claim if lay_out(a, b) is some(out) and not out.is_across_pole() {
    lay_out(b, a) == Layout { ..out, is_reversed: not out.is_reversed }
  }
}
