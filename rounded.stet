// Waypoints to fewer decimals of a degree, for chart plotters and written plans.

part of globe

type Decimals = Int where 0 <= it <= 9

pub data BadDecimals { decimals: Int }

BadDecimals is Shown {
  fn text(self) -> Text { "a waypoint can have 0 to 9 decimals, not {@decimals}" }
}

// Returns `waypoints`, with those between the ends rounded to the nearest value that has this many
// decimals of a degree, from 0 to 9. A tie goes north or east. They're still in nanodegrees.
pub fn Globe.rounded_waypoints(
  self,
  from: Point,
  to: Point,
  parts: Parts,
  decimals: Int,
) -> List<Point> fails BadDecimals | Unsettled {
  claim terminates
  claim (fails BadDecimals) == (decimals < 0 or decimals > 9)
  claim succeeds == (0 <= decimals <= 9 and @waypoints(from, to, parts) succeeds)
  claim if succeeds {
    result.size == parts + 1 and result[0] == from and result[parts] == to
  }

  claim if succeeds and @waypoints(from, to, parts) returns full {
    every i in 1..parts {
      is_close(result[i], full[i], decimals) and is_nearest(result[i], full[i], decimals)
    }
  }

  places = Decimals.of(decimals) else fail BadDecimals { decimals }
  var points = @waypoints(from, to, parts)
  for i in 1..parts { points[i] = round_point(points[i], places) }
  points
}

// Returns `passage_waypoints`, rounded as `rounded_waypoints` rounds a leg's. But a latitude whose
// nearest value is beyond the limit is rounded the other way, even if the passage is its leg.
pub fn Globe.rounded_passage_waypoints(
  self,
  from: Point,
  to: Point,
  limit: Limit,
  parts: Parts,
  decimals: Int,
) -> List<Point> fails BadDecimals | BeyondLimit | Unsettled {
  claim terminates
  claim (fails BadDecimals) == (decimals < 0 or decimals > 9)
  claim succeeds == (0 <= decimals <= 9 and @passage_waypoints(from, to, limit, parts) succeeds)
  claim if 0 <= decimals <= 9 {
    (fails BeyondLimit.start) == is_beyond(from.latitude, limit)
      and (fails BeyondLimit.end)
        == (is_beyond(to.latitude, limit) and not is_beyond(from.latitude, limit))
  }

  claim if succeeds {
    result.size == parts + 1 and result[0] == from and result[parts] == to
  }

  claim if succeeds {
    every point in result { not is_beyond(point.latitude, limit) }
  }

  claim if succeeds and @passage_waypoints(from, to, limit, parts) returns full {
    every i in 1..parts {
      is_close(result[i], full[i], decimals)
        and is_nearest_within(result[i], full[i], limit, decimals)
    }
  }

  places = Decimals.of(decimals) else fail BadDecimals { decimals }
  var points = @passage_waypoints(from, to, limit, parts)
  for i in 1..parts { points[i] = round_within(points[i], limit, places) }
  points
}

// The point is within the limit, so at least one of the two latitudes that it's between is too.
fn round_within(point: Point, limit: Limit, decimals: Decimals) -> Point {
  proved require -half_turn <= point.longitude < half_turn, not is_beyond(point.latitude, limit)
  claim not is_beyond(result.latitude, limit)
  claim is_close(result, point, decimals), is_nearest_within(result, point, limit, decimals)

  nearest = round_point(point, decimals)
  if limit.allows(nearest.latitude) { return nearest }

  latitude = match limit.side {
    :north => nearest.latitude - last_place(decimals)
    :south => nearest.latitude + last_place(decimals)
  }

  Point { ..nearest, latitude }
}

fn round_point(point: Point, decimals: Decimals) -> Point {
  proved require -half_turn <= point.longitude < half_turn
  claim is_close(result, point, decimals), is_nearest(result, point, decimals)

  longitude = round_angle(point.longitude, decimals)
  Point {
    latitude: round_angle(point.latitude, decimals),
    longitude: if longitude == half_turn { -half_turn } else { longitude },
  }
}

// Rounds to the nearest value, and a tie upward.
fn round_angle(angle: Int, decimals: Decimals) -> Int {
  proved require -half_turn <= angle <= half_turn

  unit = last_place(decimals)
  (angle + unit / 2).floor_div(unit) * unit
}

// Returns what one in the last decimal is worth, in nanodegrees.
table last_place(decimals: Decimals) -> Int {
  0 => 1_000_000_000
  1 => 100_000_000
  2 => 10_000_000
  3 => 1_000_000
  4 => 100_000
  5 => 10_000
  6 => 1_000
  7 => 100
  8 => 10
  9 => 1
}

// Says that a point has no more than this many decimals, and is less than one in the last of them
// from the full waypoint, apart from a whole turn.
spec fn is_close(point: Point, full: Point, decimals: Decimals) -> Bool {
  unit = 10.pow(9 - decimals)
  eastward = point.longitude - full.longitude
  point.latitude % unit == 0
    and point.longitude % unit == 0
    and -180 * degree <= point.longitude < 180 * degree
    and -unit < point.latitude - full.latitude < unit
    and (-unit < eastward < unit or -unit < eastward + 360 * degree < unit)
}

spec fn nearest_to(angle: Int, decimals: Decimals) -> Int {
  unit = 10.pow(9 - decimals)
  excess = angle.floor_mod(unit)
  if 2 * excess < unit { angle - excess } else { angle - excess + unit }
}

// Of the two values that an angle is between, this is the one that isn't the nearest.
spec fn other_way(angle: Int, decimals: Decimals) -> Int {
  unit = 10.pow(9 - decimals)
  nearest = nearest_to(angle, decimals)
  if nearest > angle { nearest - unit } else { nearest + unit }
}

spec fn is_nearest(point: Point, full: Point, decimals: Decimals) -> Bool {
  point.latitude == nearest_to(full.latitude, decimals)
    and has_nearest_longitude(point, full, decimals)
}

// Says the same, except that a latitude whose nearest value is beyond the limit is rounded the
// other way.
spec fn is_nearest_within(point: Point, full: Point, limit: Limit, decimals: Decimals) -> Bool {
  nearest = nearest_to(full.latitude, decimals)
  latitude = if is_beyond(nearest, limit) { other_way(full.latitude, decimals) } else { nearest }
  point.latitude == latitude and has_nearest_longitude(point, full, decimals)
}

spec fn has_nearest_longitude(point: Point, full: Point, decimals: Decimals) -> Bool {
  (point.longitude - nearest_to(full.longitude, decimals)) % (360 * degree) == 0
}
