// How far north and south a leg reaches, and passages that keep within a limiting latitude.

part of globe

pub data Reach { southernmost: Latitude, northernmost: Latitude }

// Returns the lowest and highest latitudes of the shortest path, counting its ends, to the nearest
// nanodegree.
pub fn Globe.reach(self, from: Point, to: Point) -> Reach fails Unsettled {
  ends = Reach {
    southernmost: min(from.latitude, to.latitude),
    northernmost: max(from.latitude, to.latitude),
  }

  layout = lay_out(from, to) else return ends
  vertex = shortest.vertex_latitude(@shape, @solve(layout.span).found) else return ends
  Reach {
    southernmost: min(ends.southernmost, vertex),
    northernmost: max(ends.northernmost, vertex),
  }
}

pub type Side = north | south

// A passage never goes north of a northern limit, or south of a southern one, but it may touch it.
pub data Limit { side: Side, latitude: Latitude }

// Makes a limit from a number that hasn't been checked.
pub fn Limit.new(side: Side, latitude: Int) -> Limit fails BadLatitude {
  Limit { side, latitude: Latitude.of(latitude) else fail BadLatitude { latitude } }
}

fn Limit.allows(self, latitude: Latitude) -> Bool {
  match @side {
    :north => latitude <= @latitude
    :south => latitude >= @latitude
  }
}

// Says which end of a passage is beyond its limit. It's the start if both are.
pub type BeyondLimit = start | end

BeyondLimit is Shown {
  fn text(self) -> Text { "the {@name} of the passage is beyond its limit" }
}

// A passage has no stretches if its leg keeps within the limit, and then it's that leg.
pub data Passage {
  length_mm: Int,
  start_heading: Heading,
  final_heading: Heading,
  stretches: Stretches?,
}

// Where a passage joins and leaves its limit, with longitudes from -180 degrees up to 180, and its
// lengths before, between and after those points. The three add up to the passage's length.
pub data Stretches { joins: Point, leaves: Point, first_mm: Int, run_mm: Int, last_mm: Int }

// Returns the leg if its reach is within the limit. Otherwise the passage takes the shortest path
// that joins the limit heading due east or west, runs along it, and leaves it in the same manner.
// Between nearly opposite points, a way around the other pole may be shorter.
pub fn Globe.passage(self, from: Point, to: Point, limit: Limit) -> Passage
    fails BeyondLimit | Unsettled {
  route = @route(from, to, limit)
  Leg { length_mm, start_heading, final_heading } = @leg(from, to)
  Route { layout, origin, way } = route
    else return Passage { length_mm, start_heading, final_heading, stretches: none }

  // A detour may be so little longer than its leg that a near tie rounds them the wrong way around.
  total_mm = max(fixed.round_product(way.length, @equatorial_radius_mm), length_mm)
  (south_mm, north_mm) = @outer_stretches_mm(way, total_mm)

  (joins, leaves) =
    layout.in_order(layout.point(origin, way.joins()), layout.point(origin, way.leaves()))
  (first_mm, last_mm) = layout.in_order(south_mm, north_mm)
  (start, final) = layout.in_order(layout.heading(way.departure()), layout.heading(way.arrival()))
  Passage {
    length_mm: total_mm,
    start_heading: start,
    final_heading: final,
    stretches: Stretches {
      joins,
      leaves,
      first_mm,
      run_mm: total_mm - first_mm - last_mm,
      last_mm,
    },
  }
}

// Cuts a passage into parts of equal length as sailed, as `waypoints` cuts a leg. The points on the
// run have exactly the limit's latitude.
pub fn Globe.passage_waypoints(
  self,
  from: Point,
  to: Point,
  limit: Limit,
  parts: Parts,
) -> List<Point> fails BeyondLimit | Unsettled {
  points = if @route(from, to, limit) is some(route) {
    @route_waypoints(route, from, to, parts)
  } else {
    @waypoints(from, to, parts)
  }

  // Rounding never takes a point past the limit, so only a search that had gone astray could.
  if not points.all(point => limit.allows(point.latitude)) { fail Unsettled {} }
  points
}

fn Globe.route_waypoints(self, route: Route, from: Point, to: Point, parts: Parts) -> List<Point> {
  var points: List<Point> = [from]
  for step in 1..parts {
    steps = if route.layout.is_reversed { parts - step } else { step }
    place = route.way.place(@shape, steps, parts) else fail Unsettled {}
    points.push(route.layout.point(route.origin, place))
  }

  points.push(to)
  points
}

// A detour, how to turn it into the passage, and the end of the passage that it starts from.
data Route { layout: Layout, origin: Point, way: Detour }

// Returns none if the leg keeps within the limit.
fn Globe.route(self, from: Point, to: Point, limit: Limit) -> Route? {
  if not limit.allows(from.latitude) { fail BeyondLimit.start }
  if not limit.allows(to.latitude) { fail BeyondLimit.end }

  reach = @reach(from, to)
  if limit.allows(reach.southernmost) and limit.allows(reach.northernmost) { return none }

  layout = lay_out(from, to) else never  // Identical points reach no further than themselves.
  way = detour.find(@shape, layout.span, limit.latitude) else fail Unsettled {}
  Route { layout, origin: if layout.is_reversed { to } else { from }, way }
}

// Rounds a detour's first and last stretches to the nearest millimeter, or else down, if that would
// leave less than nothing for the run.
fn Globe.outer_stretches_mm(self, way: Detour, total_mm: Int) -> (Int, Int) {
  proved require total_mm >= fixed.round_product(way.length, @equatorial_radius_mm)
  claim result.0 >= 0, result.1 >= 0, result.0 + result.1 <= total_mm

  radius_mm = @equatorial_radius_mm
  proof mul_monotonic(way.first.length + way.last.length, way.length, radius_mm)
  first_mm = fixed.round_product(way.first.length, radius_mm)
  last_mm = fixed.round_product(way.last.length, radius_mm)
  if first_mm <= total_mm - last_mm { return (first_mm, last_mm) }
  (
    fixed.floor_product(way.first.length, radius_mm),
    fixed.floor_product(way.last.length, radius_mm),
  )
}

// Puts two things that are in the span's order into the order in which they're sailed.
fn Layout.in_order<T: Plain>(self, earlier: T, later: T) -> (T, T) {
  if @is_reversed { (later, earlier) } else { (earlier, later) }
}
