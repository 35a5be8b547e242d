// How far north and south a leg reaches, and passages that keep within a limiting latitude.
//
// `route` checks a passage's ends, searches for its leg and decides whether it needs a detour. Then
// `passage` measures that route, or `passage_waypoints` cuts it into parts.

part of globe

pub data Reach { southernmost: Latitude, northernmost: Latitude }

// Returns the lowest and highest latitudes of the shortest path, counting its ends, to the nearest
// nanodegree.
pub fn Globe.reach(self, from: Point, to: Point) -> Reach fails Unsettled {
  claim never allocates
  claim terminates
  claim succeeds == @finds_path(from, to)
  claim if succeeds {
    every end in [from, to] { result.southernmost <= end.latitude <= result.northernmost }
  }

  layout = lay_out(from, to)
    else return Reach { southernmost: from.latitude, northernmost: from.latitude }
  @reach_along(@solve(layout))
}

fn Globe.reach_along(self, course: Course) -> Reach {
  Span { south, north, .. } = course.layout.span
  vertex = shortest.vertex_latitude(@shape, course.attempt.found)
    else return Reach { southernmost: south, northernmost: north }
  Reach { southernmost: min(south, vertex), northernmost: max(north, vertex) }
}

pub type Side = north | south

// A passage never goes north of a northern limit, or south of a southern one, but it may touch it.
pub data Limit { side: Side, latitude: Latitude }

// Makes a limit from a number that hasn't been checked.
pub fn Limit.new(side: Side, latitude: Int) -> Limit fails BadLatitude {
  claim succeeds == (-90 * degree <= latitude <= 90 * degree)
  claim if succeeds { result.side == side and result.latitude == latitude }

  Limit { side, latitude: Latitude.of(latitude) else fail BadLatitude { latitude } }
}

fn Limit.allows(self, latitude: Latitude) -> Bool {
  match @side {
    :north => latitude <= @latitude
    :south => latitude >= @latitude
  }
}

spec fn is_beyond(latitude: Int, limit: Limit) -> Bool {
  (limit.side == :north and latitude > limit.latitude)
    or (limit.side == :south and latitude < limit.latitude)
}

spec fn Reach.is_within(self, limit: Limit) -> Bool {
  not is_beyond(@southernmost, limit) and not is_beyond(@northernmost, limit)
}

// Says which end of a passage is beyond its limit. It's the start if both are.
pub type BeyondLimit = start | end

BeyondLimit is Shown {
  fn text(self) -> Text { "the {@name} of the passage is beyond its limit" }
}

// A passage has no stretches if its leg keeps within the limit, and then it's that leg.
pub data Passage {
  length_mm: Int,
  start_heading: Heading,
  final_heading: Heading,
  stretches: Stretches?,
}

// Where a passage joins and leaves its limit, with longitudes from -180 degrees up to 180, and its
// lengths before, between and after those points. The three add up to the passage's length.
pub data Stretches { joins: Point, leaves: Point, first_mm: Int, run_mm: Int, last_mm: Int }

spec fn Stretches.add_up_to(self, length_mm: Int) -> Bool {
  @first_mm >= 0 and @run_mm >= 0 and @last_mm >= 0 and @first_mm + @run_mm + @last_mm == length_mm
}

spec fn is_turning_point(point: Point, parallel: Latitude) -> Bool {
  point.latitude == parallel and -180 * degree <= point.longitude < 180 * degree
}

spec fn Passage.runs_along(self, parallel: Latitude) -> Bool {
  @stretches is some(stretches)
    and stretches.add_up_to(@length_mm)
    and is_turning_point(stretches.joins, parallel)
    and is_turning_point(stretches.leaves, parallel)
}

// Returns the leg if its reach is within the limit. Otherwise the passage takes the shortest path
// that joins the limit heading due east or west, runs along it, and leaves it in the same manner.
// Between nearly opposite points, a way around the other pole may be shorter.
pub fn Globe.passage(self, from: Point, to: Point, limit: Limit) -> Passage
    fails BeyondLimit | Unsettled {
  claim never allocates
  claim terminates
  claim (fails BeyondLimit.start) == is_beyond(from.latitude, limit)
  claim (fails BeyondLimit.end)
    == (is_beyond(to.latitude, limit) and not is_beyond(from.latitude, limit))

  claim if succeeds {
    @leg(from, to) returns leg and result.length_mm >= leg.length_mm
  }

  claim if @reach(from, to) returns reach and reach.is_within(limit) {
    succeeds
      and @leg(from, to) returns leg
      and result == Passage {
        length_mm: leg.length_mm,
        start_heading: leg.start_heading,
        final_heading: leg.final_heading,
        stretches: none,
      }
  }

  claim if succeeds and @reach(from, to) returns reach and not reach.is_within(limit) {
    result.runs_along(limit.latitude)
  }

  claim if succeeds { @is_passage(result, from, to, limit) }
  claim if @route(from, to, limit) returns _ { succeeds }

  match @route(from, to, limit) {
    :same_place => without_stretches(zero_leg)
    :direct(course) => without_stretches(@leg_along(course))
    :diverted(course, detour) => @with_stretches(course, detour, course.layout.origin(from, to))
  }
}

// Which way a passage goes. It's diverted if its leg's course would go beyond the limit.
type Route = same_place | direct(Course) | diverted(Course, Detour)

fn Globe.route(self, from: Point, to: Point, limit: Limit) -> Route {
  if not limit.allows(from.latitude) { fail BeyondLimit.start }
  if not limit.allows(to.latitude) { fail BeyondLimit.end }

  layout = lay_out(from, to) else return :same_place
  course = @solve(layout)
  reach = @reach_along(course)
  if limit.allows(reach.southernmost) and limit.allows(reach.northernmost) {
    return :direct(course)
  }

  :diverted(course, detour.find(@shape, layout.span, limit.latitude) else fail Unsettled {})
}

fn without_stretches(leg: Leg) -> Passage {
  Leg { length_mm, start_heading, final_heading } = leg
  Passage { length_mm, start_heading, final_heading, stretches: none }
}

// Turns a detour, which starts from the origin, into the passage as it's sailed.
fn Globe.with_stretches(self, course: Course, detour: Detour, origin: Point) -> Passage {
  claim result.length_mm >= @length_mm(course.attempt)
  claim result.runs_along(detour.limit)

  Course { layout, attempt } = course

  // A detour may be so little longer than its leg that a near tie rounds them the wrong way around.
  total_mm = max(fixed.round_product(detour.length, @equatorial_radius_mm), @length_mm(attempt))
  (south_mm, north_mm) = @outer_stretches_mm(detour, total_mm)

  (joins, leaves) =
    layout.in_order(layout.point(origin, detour.joins()), layout.point(origin, detour.leaves()))
  (first_mm, last_mm) = layout.in_order(south_mm, north_mm)
  (start, final) =
    layout.in_order(layout.heading(detour.departure()), layout.heading(detour.arrival()))
  Passage {
    length_mm: total_mm,
    start_heading: start,
    final_heading: final,
    stretches: Stretches {
      joins,
      leaves,
      first_mm,
      run_mm: total_mm - first_mm - last_mm,
      last_mm,
    },
  }
}

// Rounds the stretches at a detour's southern and northern ends to the nearest millimeter, or else
// down, if that would leave less than nothing for the run.
fn Globe.outer_stretches_mm(self, detour: Detour, total_mm: Int) -> (Int, Int) {
  proved require total_mm >= fixed.round_product(detour.length, @equatorial_radius_mm)
  claim result.0 >= 0, result.1 >= 0, result.0 + result.1 <= total_mm

  radius_mm = @equatorial_radius_mm
  south_mm = fixed.round_product(detour.south.length, radius_mm)
  north_mm = fixed.round_product(detour.north.length, radius_mm)
  if south_mm <= total_mm - north_mm { return (south_mm, north_mm) }
  (
    fixed.floor_product(detour.south.length, radius_mm),
    fixed.floor_product(detour.north.length, radius_mm),
  )
}

// Says that a passage follows its route. The laws in proved.stet are proved from this.
spec fn Globe.is_passage(self, passage: Passage, from: Point, to: Point, limit: Limit) -> Bool {
  @route(from, to, limit) returns _ and @route(from, to, limit) returns route and match route {
    :same_place => passage == without_stretches(zero_leg)
    :direct(course) =>
      @leg_along(course) returns _ and passage == without_stretches(@leg_along(course))
    :diverted(course, detour) => {
      origin = course.layout.origin(from, to)
      @with_stretches(course, detour, origin) returns _
        and passage == @with_stretches(course, detour, origin)
    }
  }
}

// Cuts a passage into parts of equal length as sailed, as `waypoints` cuts a leg. The points on the
// run have exactly the limit's latitude.
pub fn Globe.passage_waypoints(
  self,
  from: Point,
  to: Point,
  limit: Limit,
  parts: Parts,
) -> List<Point> fails BeyondLimit | Unsettled {
  claim terminates
  claim (fails BeyondLimit.start) == is_beyond(from.latitude, limit)
  claim (fails BeyondLimit.end)
    == (is_beyond(to.latitude, limit) and not is_beyond(from.latitude, limit))

  claim if succeeds {
    result.size == parts + 1 and result[0] == from and result[parts] == to
  }

  claim if succeeds {
    every i in 1..parts { -180 * degree <= result[i].longitude < 180 * degree }
  }

  claim if succeeds {
    every point in result { not is_beyond(point.latitude, limit) }
  }

  claim if succeeds {
    every i in 1..parts { @is_passage_waypoint(result[i], from, to, limit, parts, i) }
  }

  points = match @route(from, to, limit) {
    :same_place => @waypoints(from, to, parts)
    :direct(course) => @waypoints_along(course, from, to, parts)
    :diverted(course, detour) => @detour_waypoints(course.layout, detour, from, to, parts)
  }

  // Rounding never takes a point past the limit, so only a search that had gone astray could.
  if not points.all(point => limit.allows(point.latitude)) { fail Unsettled {} }
  points
}

fn Globe.detour_waypoints(
  self,
  layout: Layout,
  detour: Detour,
  from: Point,
  to: Point,
  parts: Parts,
) -> List<Point> {
  claim if succeeds {
    result.size == parts + 1 and result[0] == from and result[parts] == to
  }

  claim if succeeds {
    every i in 1..parts {
      @is_detour_waypoint(result[i], layout, detour, layout.origin(from, to), parts, i)
    }
  }

  origin = layout.origin(from, to)
  var points: List<Point> = [from]
  for step in 1..parts {
    // Each point so far is the detour's.
    invariant every i in 1..step {
      @is_detour_waypoint(points[i], layout, detour, origin, parts, i)
    }

    steps = if layout.is_reversed { parts - step } else { step }
    place = detour.place(@shape, steps, parts) else fail Unsettled {}
    points.push(layout.point(origin, place))
  }

  points.push(to)
  points
}

// Says that a point is the one that's this many parts along a passage.
spec fn Globe.is_passage_waypoint(
  self,
  point: Point,
  from: Point,
  to: Point,
  limit: Limit,
  parts: Parts,
  step: Int,
) -> Bool {
  require 0 <= step <= parts

  @route(from, to, limit) returns _
    and @route(from, to, limit) returns route
    and if route is :diverted(Course { layout, .. }, detour) {
      @is_detour_waypoint(point, layout, detour, layout.origin(from, to), parts, step)
    } else {
      @is_waypoint(point, from, to, parts, step)
    }
}

spec fn Globe.is_detour_waypoint(
  self,
  point: Point,
  layout: Layout,
  detour: Detour,
  origin: Point,
  parts: Parts,
  step: Int,
) -> Bool {
  require 0 <= step <= parts

  detour.place(@shape, if layout.is_reversed { parts - step } else { step }, parts) is some(place)
    and point == layout.point(origin, place)
}

// Returns the end that the span starts from.
fn Layout.origin(self, from: Point, to: Point) -> Point {
  if @is_reversed { to } else { from }
}

// Puts two things that are in the span's order into the order in which they're sailed.
fn Layout.in_order<T: Plain>(self, earlier: T, later: T) -> (T, T) {
  if @is_reversed { (later, earlier) } else { (earlier, later) }
}

// Says that two passages with stretches differ only in being sailed the opposite way.
internal spec fn is_way_back(out: Passage, back: Passage) -> Bool {
  out.stretches is some(there)
    and back.stretches is some(home)
    and (back.start_heading - out.final_heading).abs() == 180 * degree
    and (back.final_heading - out.start_heading).abs() == 180 * degree
    and (home.joins, home.leaves) == (there.leaves, there.joins)
    and (home.first_mm, home.run_mm, home.last_mm) == (there.last_mm, there.run_mm, there.first_mm)
}

// Says that two passages differ only in their turning points, which have moved as their starts did.
internal spec fn is_shifted_passage(
  a: Point,
  passage: Passage,
  new_a: Point,
  shifted: Passage,
) -> Bool {
  Passage { ..shifted, stretches: passage.stretches } == passage
    and (shifted.stretches is none) == (passage.stretches is none)
    and if passage.stretches is some(stretches) and shifted.stretches is some(moved) {
      Stretches { ..moved, joins: stretches.joins, leaves: stretches.leaves } == stretches
        and is_shifted(a, stretches.joins, new_a, moved.joins)
        and is_shifted(a, stretches.leaves, new_a, moved.leaves)
    }
}
