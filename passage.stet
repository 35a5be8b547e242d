// How far north and south a leg reaches, and passages that keep within a limiting latitude.

part of globe

pub data Reach { southernmost: Latitude, northernmost: Latitude }

// Returns the lowest and highest latitudes of the shortest path, counting its ends, to the nearest
// nanodegree.
pub fn Globe.reach(self, from: Point, to: Point) -> Reach fails Unsettled {
  claim never allocates
  claim terminates
  claim succeeds == @finds_path(from, to)
  claim if succeeds {
    every end in [from, to] { result.southernmost <= end.latitude <= result.northernmost }
  }

  ends = Reach {
    southernmost: min(from.latitude, to.latitude),
    northernmost: max(from.latitude, to.latitude),
  }

  layout = lay_out(from, to) else return ends
  vertex = shortest.vertex_latitude(@shape, @solve(layout.span).found) else return ends
  Reach {
    southernmost: min(ends.southernmost, vertex),
    northernmost: max(ends.northernmost, vertex),
  }
}

pub type Side = north | south

// A passage never goes north of a northern limit, or south of a southern one, but it may touch it.
pub data Limit { side: Side, latitude: Latitude }

// Makes a limit from a number that hasn't been checked.
pub fn Limit.new(side: Side, latitude: Int) -> Limit fails BadLatitude {
  claim succeeds == (-90 * degree <= latitude <= 90 * degree)
  claim if succeeds { result.side == side and result.latitude == latitude }

  Limit { side, latitude: Latitude.of(latitude) else fail BadLatitude { latitude } }
}

fn Limit.allows(self, latitude: Latitude) -> Bool {
  match @side {
    :north => latitude <= @latitude
    :south => latitude >= @latitude
  }
}

spec fn is_beyond(latitude: Int, limit: Limit) -> Bool {
  (limit.side == :north and latitude > limit.latitude)
    or (limit.side == :south and latitude < limit.latitude)
}

spec fn Reach.is_within(self, limit: Limit) -> Bool {
  not is_beyond(@southernmost, limit) and not is_beyond(@northernmost, limit)
}

// Says which end of a passage is beyond its limit. It's the start if both are.
pub type BeyondLimit = start | end

BeyondLimit is Shown {
  fn text(self) -> Text { "the {@name} of the passage is beyond its limit" }
}

// A passage has no stretches if its leg keeps within the limit, and then it's that leg.
pub data Passage {
  length_mm: Int,
  start_heading: Heading,
  final_heading: Heading,
  stretches: Stretches?,
}

// Where a passage joins and leaves its limit, with longitudes from -180 degrees up to 180, and its
// lengths before, between and after those points. The three add up to the passage's length.
pub data Stretches { joins: Point, leaves: Point, first_mm: Int, run_mm: Int, last_mm: Int }

spec fn Stretches.add_up_to(self, length_mm: Int) -> Bool {
  @first_mm >= 0 and @run_mm >= 0 and @last_mm >= 0 and @first_mm + @run_mm + @last_mm == length_mm
}

spec fn is_turning_point(point: Point, limit: Limit) -> Bool {
  point.latitude == limit.latitude and -180 * degree <= point.longitude < 180 * degree
}

// Returns the leg if its reach is within the limit. Otherwise the passage takes the shortest path
// that joins the limit heading due east or west, runs along it, and leaves it in the same manner.
// Between nearly opposite points, a way around the other pole may be shorter.
pub fn Globe.passage(self, from: Point, to: Point, limit: Limit) -> Passage
    fails BeyondLimit | Unsettled {
  claim never allocates
  claim terminates
  claim (fails BeyondLimit.start) == is_beyond(from.latitude, limit)
  claim (fails BeyondLimit.end)
    == (is_beyond(to.latitude, limit) and not is_beyond(from.latitude, limit))

  claim if succeeds {
    @leg(from, to) returns leg and result.length_mm >= leg.length_mm
  }

  claim if @reach(from, to) returns reach and reach.is_within(limit) {
    succeeds
      and @leg(from, to) returns leg
      and result == Passage {
        length_mm: leg.length_mm,
        start_heading: leg.start_heading,
        final_heading: leg.final_heading,
        stretches: none,
      }
  }

  claim if succeeds and @reach(from, to) returns reach and not reach.is_within(limit) {
    result.stretches is some(stretches)
      and stretches.add_up_to(result.length_mm)
      and is_turning_point(stretches.joins, limit)
      and is_turning_point(stretches.leaves, limit)
  }

  claim if succeeds { @is_passage(result, from, to, limit) }
  claim if @route(from, to, limit) returns _ { succeeds }

  found = @route(from, to, limit)
  Leg { length_mm, start_heading, final_heading } = @leg(from, to)
  route = found else return Passage { length_mm, start_heading, final_heading, stretches: none }
  @passage_along(route, length_mm)
}

// Says that a passage has stretches just if there's a route, and then follows it.
spec fn Globe.is_passage(self, passage: Passage, from: Point, to: Point, limit: Limit) -> Bool {
  @route(from, to, limit) returns _
    and @leg(from, to) returns _
    and @route(from, to, limit) returns found
    and @leg(from, to) returns leg
    and if found is some(route) {
      @passage_along(route, leg.length_mm) returns _
        and passage == @passage_along(route, leg.length_mm)
    } else {
      passage == Passage {
        length_mm: leg.length_mm,
        start_heading: leg.start_heading,
        final_heading: leg.final_heading,
        stretches: none,
      }
    }
}

fn Globe.passage_along(self, route: Route, leg_mm: Int) -> Passage {
  Route { layout, origin, way } = route

  // A detour may be so little longer than its leg that a near tie rounds them the wrong way around.
  total_mm = max(fixed.round_product(way.length, @equatorial_radius_mm), leg_mm)
  (south_mm, north_mm) = @outer_stretches_mm(way, total_mm)

  (joins, leaves) =
    layout.in_order(layout.point(origin, way.joins()), layout.point(origin, way.leaves()))
  (first_mm, last_mm) = layout.in_order(south_mm, north_mm)
  (start, final) = layout.in_order(layout.heading(way.departure()), layout.heading(way.arrival()))
  Passage {
    length_mm: total_mm,
    start_heading: start,
    final_heading: final,
    stretches: Stretches {
      joins,
      leaves,
      first_mm,
      run_mm: total_mm - first_mm - last_mm,
      last_mm,
    },
  }
}

// Cuts a passage into parts of equal length as sailed, as `waypoints` cuts a leg. The points on the
// run have exactly the limit's latitude.
pub fn Globe.passage_waypoints(
  self,
  from: Point,
  to: Point,
  limit: Limit,
  parts: Parts,
) -> List<Point> fails BeyondLimit | Unsettled {
  claim terminates
  claim (fails BeyondLimit.start) == is_beyond(from.latitude, limit)
  claim (fails BeyondLimit.end)
    == (is_beyond(to.latitude, limit) and not is_beyond(from.latitude, limit))

  claim if succeeds {
    result.size == parts + 1 and result[0] == from and result[parts] == to
  }

  claim if succeeds {
    every i in 1..parts { -180 * degree <= result[i].longitude < 180 * degree }
  }

  claim if succeeds {
    every point in result { not is_beyond(point.latitude, limit) }
  }

  claim if succeeds {
    every i in 1..parts { @is_passage_waypoint(result[i], from, to, limit, parts, i) }
  }

  points = if @route(from, to, limit) is some(route) {
    @route_waypoints(route, from, to, parts)
  } else {
    @waypoints(from, to, parts)
  }

  // Rounding never takes a point past the limit, so only a search that had gone astray could.
  if not points.all(point => limit.allows(point.latitude)) { fail Unsettled {} }
  points
}

fn Globe.route_waypoints(self, route: Route, from: Point, to: Point, parts: Parts) -> List<Point> {
  claim if succeeds {
    result.size == parts + 1 and result[0] == from and result[parts] == to
  }

  claim if succeeds {
    every i in 1..parts { route.has_waypoint(@shape, result[i], parts, i) }
  }

  var points: List<Point> = [from]
  for step in 1..parts {
    invariant points.size == step, points[0] == from

    // Each point so far is the detour's.
    invariant every i in 1..step { route.has_waypoint(@shape, points[i], parts, i) }

    steps = if route.layout.is_reversed { parts - step } else { step }
    place = route.way.place(@shape, steps, parts) else fail Unsettled {}
    points.push(route.layout.point(route.origin, place))
  }

  points.push(to)
  points
}

// Says that a point is the one that's this many parts along a passage.
spec fn Globe.is_passage_waypoint(
  self,
  point: Point,
  from: Point,
  to: Point,
  limit: Limit,
  parts: Parts,
  step: Int,
) -> Bool {
  require 0 <= step <= parts

  @route(from, to, limit) returns _
    and @route(from, to, limit) returns found
    and if found is some(route) {
      route.has_waypoint(@shape, point, parts, step)
    } else {
      @is_waypoint(point, from, to, parts, step)
    }
}

spec fn Route.has_waypoint(self, shape: Ellipsoid, point: Point, parts: Parts, step: Int) -> Bool {
  require 0 <= step <= parts

  @way.place(shape, if @layout.is_reversed { parts - step } else { step }, parts) is some(place)
    and point == @layout.point(@origin, place)
}

// A detour, how to turn it into the passage, and the end of the passage that it starts from.
data Route { layout: Layout, origin: Point, way: Detour }

// Returns none if the leg keeps within the limit.
fn Globe.route(self, from: Point, to: Point, limit: Limit) -> Route? {
  if not limit.allows(from.latitude) { fail BeyondLimit.start }
  if not limit.allows(to.latitude) { fail BeyondLimit.end }

  reach = @reach(from, to)
  if limit.allows(reach.southernmost) and limit.allows(reach.northernmost) { return none }

  layout = lay_out(from, to) else never  // Identical points reach no further than themselves.
  way = detour.find(@shape, layout.span, limit.latitude) else fail Unsettled {}
  Route { layout, origin: if layout.is_reversed { to } else { from }, way }
}

// Rounds a detour's first and last stretches to the nearest millimeter, or else down, if that would
// leave less than nothing for the run.
fn Globe.outer_stretches_mm(self, way: Detour, total_mm: Int) -> (Int, Int) {
  proved require total_mm >= fixed.round_product(way.length, @equatorial_radius_mm)
  claim result.0 >= 0, result.1 >= 0, result.0 + result.1 <= total_mm

  radius_mm = @equatorial_radius_mm
  first_mm = fixed.round_product(way.first.length, radius_mm)
  last_mm = fixed.round_product(way.last.length, radius_mm)
  if first_mm <= total_mm - last_mm { return (first_mm, last_mm) }
  (
    fixed.floor_product(way.first.length, radius_mm),
    fixed.floor_product(way.last.length, radius_mm),
  )
}

// Puts two things that are in the span's order into the order in which they're sailed.
fn Layout.in_order<T: Plain>(self, earlier: T, later: T) -> (T, T) {
  if @is_reversed { (later, earlier) } else { (earlier, later) }
}
