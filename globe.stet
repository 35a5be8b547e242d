// Distances, headings and waypoints on a slightly flattened globe. Lengths are in millimeters and
// angles are in nanodegrees. Only integers are used, so every machine gives the same digits.

pub module

part passage, rounded, proofs/globe

must not panic

import ./geodesic/detour { Detour }
import ./geodesic/ellipsoid { Ellipsoid }
import ./geodesic/shortest { Attempt, Span }
import ./geodesic/track { Place, Track }
import ./math/fixed
import ./math/trig

// The number of nanodegrees in a degree.
pub const degree = trig.degree

const half_turn = 180 * degree
const full_turn = 360 * degree

// An Int from -90 to 90 degrees. North is positive.
pub type Latitude = ellipsoid.Latitude

// Clockwise from north.
pub type Heading = Int where 0 <= it < 360 * degree

// A longitude is positive to the east, and may be any number of turns around.
pub data Point { latitude: Latitude, longitude: Int }

spec fn is_same_place(a: Point, b: Point) -> Bool {
  is_pole = a.latitude == 90 * degree or a.latitude == -90 * degree
  a.latitude == b.latitude and (is_pole or (a.longitude - b.longitude) % full_turn == 0)
}

// Says that two points have both moved east by the same angle, apart from whole turns.
internal spec fn is_shifted(a: Point, b: Point, new_a: Point, new_b: Point) -> Bool {
  new_a.latitude == a.latitude
    and new_b.latitude == b.latitude
    and ((new_a.longitude - a.longitude) - (new_b.longitude - b.longitude)) % (360 * degree) == 0
}

pub data BadLatitude { latitude: Int }

BadLatitude is Shown {
  fn text(self) -> Text { "a latitude of {@latitude} nanodegrees is past the pole" }
}

// Makes a point from numbers that haven't been checked.
pub fn Point.new(latitude: Int, longitude: Int) -> Point fails BadLatitude {
  claim succeeds == (-90 * degree <= latitude <= 90 * degree)
  claim if succeeds {
    result.latitude == latitude and result.longitude == longitude
  }

  Point { latitude: Latitude.of(latitude) else fail BadLatitude { latitude }, longitude }
}

// Half the way around a globe of this radius still fits in an Int.
pub const max_radius_mm = 1 << 61

pub type BadRadii = not_positive | too_large | not_slightly_flattened

BadRadii is Shown {
  fn text(self) -> Text {
    match self {
      :not_positive => "both radii have to be more than 0"
      :too_large => "a radius can be at most {max_radius_mm} mm"
      :not_slightly_flattened => "the polar radius has to be 90% to 100% of the equatorial one"
    }
  }
}

pub type Globe {
  pub readonly equatorial_radius_mm: Int,
  pub readonly polar_radius_mm: Int,
  shape: Ellipsoid,
} where 0 < equatorial_radius_mm <= max_radius_mm

// This works out the globe's series, so make a globe once and keep it.
pub fn Globe.new(equatorial_radius_mm: Int, polar_radius_mm: Int) -> Globe fails BadRadii {
  claim succeeds
    == (0 < polar_radius_mm <= equatorial_radius_mm <= 1 << 61
      and 10 * polar_radius_mm >= 9 * equatorial_radius_mm)
  claim if succeeds {
    result.equatorial_radius_mm == equatorial_radius_mm
      and result.polar_radius_mm == polar_radius_mm
  }

  if min(equatorial_radius_mm, polar_radius_mm) <= 0 { fail BadRadii.not_positive }
  if max(equatorial_radius_mm, polar_radius_mm) > max_radius_mm { fail BadRadii.too_large }
  if not ellipsoid.is_slightly_flattened(equatorial_radius_mm, polar_radius_mm) {
    fail BadRadii.not_slightly_flattened
  }

  shape = Ellipsoid(equatorial_radius_mm, polar_radius_mm)
  Globe { equatorial_radius_mm, polar_radius_mm, shape }
}

// WGS 84, with its polar radius rounded to a whole millimeter.
pub const earth: Globe = Globe(6_378_137_000, 6_356_752_314) catch _ { panic("Earth is a globe") }

// The shortest way from one point to another. The final heading is the way that you face as you
// arrive. Between identical points, all three numbers are 0.
pub data Leg { length_mm: Int, start_heading: Heading, final_heading: Heading }

// The search for a path didn't settle, or a passage failed its checks, so there's no answer. No
// input is known to cause this.
pub data Unsettled {}

Unsettled is Shown {
  fn text(self) -> Text { "the search for the shortest path didn't settle" }
}

// Returns the length of the shortest path, to the nearest millimeter.
pub fn Globe.distance_mm(self, from: Point, to: Point) -> Int fails Unsettled {
  claim never allocates
  claim terminates
  claim if is_same_place(from, to) { succeeds and result == 0 }
  claim succeeds == @finds_path(from, to)
  claim if succeeds { @is_length(result, from, to) }

  layout = lay_out(from, to) else return 0
  @length_mm(@solve(layout).attempt)
}

// Returns the length of the shortest path, and its headings to the nearest nanodegree.
pub fn Globe.leg(self, from: Point, to: Point) -> Leg fails Unsettled {
  claim never allocates
  claim never panics  // The claims of `passage` need to know that this returns.
  claim terminates
  claim if is_same_place(from, to) {
    succeeds and result == Leg { length_mm: 0, start_heading: 0, final_heading: 0 }
  }

  claim succeeds == @finds_path(from, to)
  claim if succeeds { @is_length(result.length_mm, from, to) }

  layout = lay_out(from, to) else return zero_leg
  @leg_along(@solve(layout))
}

const zero_leg = Leg { length_mm: 0, start_heading: 0, final_heading: 0 }

fn Globe.leg_along(self, course: Course) -> Leg {
  Course { layout, attempt } = course
  at_south = layout.heading(shortest.heading(attempt.found.departure))
  at_north = layout.heading(shortest.heading(attempt.found.arrival))

  Leg {
    length_mm: @length_mm(attempt),
    start_heading: if layout.is_reversed { at_north } else { at_south },
    final_heading: if layout.is_reversed { at_south } else { at_north },
  }
}

// Says that the search for a leg's path settles, or that none is needed.
spec fn Globe.finds_path(self, from: Point, to: Point) -> Bool {
  layout = lay_out(from, to) else return true
  shortest.find(@shape, layout.span) is not none
}

// Says that a length is that of a path whose search has settled.
spec fn Globe.is_length(self, length_mm: Int, from: Point, to: Point) -> Bool {
  layout = lay_out(from, to) else return length_mm == 0
  shortest.find(@shape, layout.span) is some(attempt)
    and shortest.has_arrived(attempt)
    and length_mm == @length_mm(attempt)
}

pub type Parts = Int where it >= 1

// Cuts the shortest path into parts of equal length, and returns the parts + 1 points at their
// ends. The first is `from` and the last is `to`, just as they were given. The others are rounded
// to the nearest nanodegree, and their longitudes are from -180 degrees up to 180. Right beside a
// pole, where a nanodegree of longitude is next to no distance, a longitude may be further off.
pub fn Globe.waypoints(self, from: Point, to: Point, parts: Parts) -> List<Point> fails Unsettled {
  claim terminates
  claim if succeeds {
    result.size == parts + 1 and result[0] == from and result[parts] == to
  }

  claim if succeeds {
    every i in 1..parts { -180 * degree <= result[i].longitude < 180 * degree }
  }

  claim if succeeds {
    every i in 1..parts { @is_waypoint(result[i], from, to, parts, i) }
  }

  claim if fails { not @finds_waypoints(from, to, parts) }

  if lay_out(from, to) is some(layout) { return @waypoints_along(@solve(layout), from, to, parts) }

  var points: List<Point> = [from]
  points.grow_by(parts - 1, Point { ..from, longitude: east_of(from, 0) })
  points.push(to)
  points
}

fn Globe.waypoints_along(
  self,
  course: Course,
  from: Point,
  to: Point,
  parts: Parts,
) -> List<Point> {
  proved require lay_out(from, to) == course.layout
  proved require shortest.find(@shape, course.layout.span) == course.attempt

  Course { layout, attempt } = course
  track = Track(@shape, attempt, parts)
  var points: List<Point> = [from]
  for step in 1..parts {
    invariant points.size == step, points[0] == from
    invariant every i in 1..step { @is_waypoint(points[i], from, to, parts, i) }

    is_from_end = layout.counts_from_end(step, parts)
    (start, steps) = if is_from_end { (to, parts - step) } else { (from, step) }
    place = track.place(@shape, steps) else fail Unsettled {}
    points.push(layout.point(start, place))
  }

  points.push(to)
  points
}

// Says that a point is the one that's this many parts along a leg. It can't be, unless the search
// for the path and the search along it both settle.
spec fn Globe.is_waypoint(
  self,
  point: Point,
  from: Point,
  to: Point,
  parts: Parts,
  step: Int,
) -> Bool {
  require 0 <= step <= parts

  layout = lay_out(from, to) else return point == Point { ..from, longitude: east_of(from, 0) }
  attempt = shortest.find(@shape, layout.span) else return false
  (start, steps) = if layout.counts_from_end(step, parts) {
    (to, parts - step)
  } else {
    (from, step)
  }

  Track(@shape, attempt, parts).place(@shape, steps) is some(place)
    and point == layout.point(start, place)
}

// Says that the search for a leg's path settles, and so does each search along it.
spec fn Globe.finds_waypoints(self, from: Point, to: Point, parts: Parts) -> Bool {
  layout = lay_out(from, to) else return true
  attempt = shortest.find(@shape, layout.span) else return false
  every steps in 1..parts {
    Track(@shape, attempt, parts).place(@shape, steps) is not none
  }
}

// Returns the longitude that's this far east of a point, from -180 degrees up to 180.
fn east_of(point: Point, eastward: Int) -> Int {
  require -full_turn <= eastward <= full_turn
  claim -half_turn <= result < half_turn, (result - point.longitude - eastward) % full_turn == 0

  (point.longitude.floor_mod(full_turn) + eastward + half_turn).floor_mod(full_turn) - half_turn
}

// A leg's layout, and the path that the search found for its span.
type Course { layout: Layout, attempt: Attempt }
  claim shortest.has_arrived(@attempt)

fn Globe.solve(self, layout: Layout) -> Course {
  Course { layout, attempt: shortest.find(@shape, layout.span) else fail Unsettled {} }
}

fn Globe.length_mm(self, attempt: Attempt) -> Int {
  proved require shortest.has_arrived(attempt)

  fixed.round_product(shortest.length(@shape, attempt), @equatorial_radius_mm)
}

// A leg as a span, which runs north and east, and how to turn the span's path back into the leg's.
// A leg, its return and its shifted copies all have one span, and so they have one length.
data Layout { span: Span, is_reversed: Bool, is_mirrored: Bool }

// Returns none if the points are the same place.
fn lay_out(from: Point, to: Point) -> Layout? {
  // Only the difference of the longitudes matters.
  spec east = (to.longitude - from.longitude).floor_mod(full_turn)
  spec west = (from.longitude - to.longitude).floor_mod(full_turn)

  claim (result is none) == is_same_place(from, to)
  claim if result is some(layout) {
    layout.span.south == min(from.latitude, to.latitude)
      and layout.span.north == max(from.latitude, to.latitude)
      and layout.span.gap == min(east, west)
      and layout.is_reversed
        == (from.latitude > to.latitude or (from.latitude == to.latitude and west < east))
      and layout.is_mirrored == ((if layout.is_reversed { west } else { east }) > half_turn)
  }

  // Between equal latitudes, the span starts at the western point.
  is_reversed = from.latitude > to.latitude
    or (from.latitude == to.latitude and eastward_gap(from, to) > half_turn)
  (south, north) = if is_reversed { (to, from) } else { (from, to) }
  eastward = eastward_gap(south, north)
  if south.latitude == north.latitude and (eastward == 0 or south.latitude.abs() == 90 * degree) {
    return none
  }

  gap = min(eastward, full_turn - eastward)
  span = Span { south: south.latitude, north: north.latitude, gap }
  Layout { span, is_reversed, is_mirrored: eastward > half_turn }
}

fn eastward_gap(from: Point, to: Point) -> Int {
  (to.longitude.floor_mod(full_turn) - from.longitude.floor_mod(full_turn)).floor_mod(full_turn)
}

fn Layout.is_across_pole(self) -> Bool { @span.south == @span.north and @span.gap == half_turn }

// Says whether a waypoint is measured from the leg's end. Both directions have to measure it from
// the same point, or they could round it differently. Straight across a pole, neither point is the
// southern or the western one, so the nearer is used.
fn Layout.counts_from_end(self, step: Int, parts: Parts) -> Bool {
  if @is_across_pole() { step > parts / 2 } else { @is_reversed }
}

// Turns a place along the span's path into a point along the leg.
fn Layout.point(self, start: Point, place: Place) -> Point {
  eastward = if @is_mirrored { -place.eastward } else { place.eastward }
  Point { latitude: place.latitude, longitude: east_of(start, eastward) }
}

// Turns a heading along the span's path into one along the leg.
fn Layout.heading(self, along_span: Int) -> Heading {
  require -half_turn <= along_span <= half_turn

  forward = (if @is_mirrored { -along_span } else { along_span }).floor_mod(full_turn)
  if @is_reversed { (forward + half_turn) % full_turn } else { forward }
}
