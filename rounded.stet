// Waypoints to fewer decimals of a degree, for chart plotters and written plans.

part of globe

type Decimals = Int where 0 <= it <= 9

pub data BadDecimals { decimals: Int }

BadDecimals is Shown {
  fn text(self) -> Text { "a waypoint can have 0 to 9 decimals, not {@decimals}" }
}

// Returns `waypoints`, with those between the ends rounded to the nearest value that has this many
// decimals of a degree, from 0 to 9. A tie goes north or east. They're still in nanodegrees.
pub fn Globe.rounded_waypoints(
  self,
  from: Point,
  to: Point,
  parts: Parts,
  decimals: Int,
) -> List<Point> fails BadDecimals | Unsettled {
  places = Decimals.of(decimals) else fail BadDecimals { decimals }
  var points = @waypoints(from, to, parts)
  for i in 1..parts { points[i] = round_point(points[i], places) }
  points
}

fn round_point(point: Point, decimals: Decimals) -> Point {
  longitude = round_angle(point.longitude, decimals)
  Point {
    latitude: round_angle(point.latitude, decimals),
    longitude: if longitude == half_turn { -half_turn } else { longitude },
  }
}

// Rounds to the nearest value, and a tie upward.
fn round_angle(angle: Int, decimals: Decimals) -> Int {
  unit = last_place(decimals)
  (angle + unit / 2).floor_div(unit) * unit
}

// Returns what one in the last decimal is worth, in nanodegrees.
fn last_place(decimals: Decimals) -> Int { 10.pow(9 - decimals) }
