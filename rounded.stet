// Waypoints to fewer decimals of a degree, for chart plotters and written plans.

part of globe

type Decimals = Int where 0 <= it <= 9

pub data BadDecimals { decimals: Int }

BadDecimals is Shown {
  fn text(self) -> Text { "a waypoint can have 0 to 9 decimals, not {@decimals}" }
}

// Returns `waypoints`, with those between the ends rounded to the nearest value that has this many
// decimals of a degree, from 0 to 9. A tie goes north or east. They're still in nanodegrees.
pub fn Globe.rounded_waypoints(
  self,
  from: Point,
  to: Point,
  parts: Parts,
  decimals: Int,
) -> List<Point> fails BadDecimals | Unsettled {
  places = Decimals.of(decimals) else fail BadDecimals { decimals }
  var points = @waypoints(from, to, parts)
  for i in 1..parts { points[i] = round_point(points[i], places) }
  points
}

// Returns `passage_waypoints`, rounded as `rounded_waypoints` rounds a leg's. But a latitude whose
// nearest value is beyond the limit is rounded the other way, even if the passage is its leg.
pub fn Globe.rounded_passage_waypoints(
  self,
  from: Point,
  to: Point,
  limit: Limit,
  parts: Parts,
  decimals: Int,
) -> List<Point> fails BadDecimals | BeyondLimit | Unsettled {
  places = Decimals.of(decimals) else fail BadDecimals { decimals }
  var points = @passage_waypoints(from, to, limit, parts)
  for i in 1..parts { points[i] = round_within(points[i], limit, places) }
  points
}

// The point is within the limit, so at least one of the two latitudes that it's between is too.
fn round_within(point: Point, limit: Limit, decimals: Decimals) -> Point {
  nearest = round_point(point, decimals)
  if limit.allows(nearest.latitude) { return nearest }

  latitude = match limit.side {
    :north => nearest.latitude - last_place(decimals)
    :south => nearest.latitude + last_place(decimals)
  }

  Point { ..nearest, latitude }
}

fn round_point(point: Point, decimals: Decimals) -> Point {
  longitude = round_angle(point.longitude, decimals)
  Point {
    latitude: round_angle(point.latitude, decimals),
    longitude: if longitude == half_turn { -half_turn } else { longitude },
  }
}

// Rounds to the nearest value, and a tie upward.
fn round_angle(angle: Int, decimals: Decimals) -> Int {
  unit = last_place(decimals)
  (angle + unit / 2).floor_div(unit) * unit
}

// Returns what one in the last decimal is worth, in nanodegrees.
fn last_place(decimals: Decimals) -> Int { 10.pow(9 - decimals) }
