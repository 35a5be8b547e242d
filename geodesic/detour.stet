// A way between a span's ends that keeps to a limiting latitude. It has three stretches: a path
// that joins the limit heading due east, a run along the limit, and a path that leaves it likewise.
// Like its span, it runs from the southern end to the northern one, whichever way it's sailed.

must not panic

import ../math/fixed { Fixed, Sine, Vector, mul, one }
import ../math/trig { degree }
import ./ellipsoid { Ellipsoid, Latitude }
import ./shortest { Path, Span }
import ./tangent { Tangent }
import ./track { Place }

// An angle in radians, or a length in equatorial radii. Neither a detour nor any part of one is
// more than half the way around, and this has a little room for rounding.
pub type Extent = Fixed where 0 <= it <= one / 20 * 63

// A path that leads east from one of the span's latitudes to the limit, and how much longitude it
// crosses. The stretch to the northern end is the mirror image of one.
pub data Approach { path: Path, length: Extent, gap: Extent }

pub type Detour {
  span: Span,
  pub readonly limit: Latitude,
  pub readonly south: Approach,
  pub readonly north: Approach,
  run_radius: Sine,
  leaving_gap: Extent,  // The longitude that's crossed by the end of the run.
  pub readonly length: Extent,
} where south.length + north.length <= length

// Returns none if three stretches don't fit between the span's ends. They always should, when the
// ends are within the limit and the shortest path isn't.
pub fn find(shape: Ellipsoid, span: Span, limit: Latitude) -> Detour? {
  claim if result is some(detour) { detour.limit == limit }

  south = try approach(shape, span.south, limit)
  north = try approach(shape, span.north, limit)

  // The run may be nothing at all, as between opposite points on a sphere, so rounding may leave a
  // little less than no room for it.
  room = trig.radians(span.gap) - south.gap - north.gap
  if room < -(one >> 50) { return none }
  run_gap = max(room, 0)
  run_radius = shape.sphere_latitude(limit).x
  run_length = try Extent.of(mul(run_radius, run_gap))

  length = try Extent.of(south.length + run_length + north.length)
  Detour { span, limit, south, north, run_radius, leaving_gap: south.gap + run_gap, length }
}

fn approach(shape: Ellipsoid, latitude: Latitude, limit: Latitude) -> Approach? {
  Tangent { path, sphere_gap } = try tangent.find(shape, latitude, limit)
  Approach {
    path,
    length: try Extent.of(shape.length(path.arc)),
    gap: try Extent.of(sphere_gap - shape.lag(path.arc)),
  }
}

// The headings at the span's two ends, in nanodegrees.
pub fn Detour.departure(self) -> Int { shortest.heading(@south.path.departure) }

pub fn Detour.arrival(self) -> Int {
  mirrored = @north.path.departure
  shortest.heading(Vector { ..mirrored, x: -mirrored.x })
}

// Where the run starts and ends.
pub fn Detour.joins(self) -> Place { @on_run(@south.gap) }

pub fn Detour.leaves(self) -> Place { @on_run(@leaving_gap) }

fn Detour.on_run(self, eastward: Extent) -> Place {
  Place { latitude: @limit, eastward: trig.to_nanodegrees(eastward) }
}

// Cuts the detour into equal parts, and returns the place that's a number of them along. Returns
// none if the search for it doesn't settle.
pub fn Detour.place(self, shape: Ellipsoid, steps: Int, parts: Int) -> Place? {
  require 0 <= steps <= parts, parts >= 1
  claim if result is some(place) { @has_place(shape, place, @length / parts * steps) }

  behind = @length / parts * steps
  ahead = @length - behind
  if behind < @south.length { return @south.place(shape, behind) }
  if ahead < @north.length {
    mirrored = try @north.place(shape, ahead)
    return Place { ..mirrored, eastward: (@span.gap - mirrored.eastward) % (360 * degree) }
  }

  past_joining = try fixed.rough_mul_div(behind - @south.length, one, @run_radius)
  @on_run(try Extent.of(@south.gap + past_joining))
}

// Says that a place is on the limit if it's part of the run, and otherwise comes from a search that
// has settled on this length from the detour's start.
spec fn Detour.has_place(self, shape: Ellipsoid, place: Place, length: Int) -> Bool {
  if length < @south.length { return track.is_along(place, shape, @south.path, length) }
  if @length - length >= @north.length { return place.latitude == @limit }
  any mirrored: Place {
    track.is_along(mirrored, shape, @north.path, @length - length)
      and place.latitude == mirrored.latitude
      and (place.eastward + mirrored.eastward - @span.gap) % (360 * degree) == 0
  }
}

// A path's sweep is at most a ninth more than its length, so the length will do as a first guess.
fn Approach.place(self, shape: Ellipsoid, length: Extent) -> Place? {
  track.place_along(shape, @path, length, length)
}
