// Finds places along a shortest path, such as evenly spaced ones.

must not panic

import ../math/fixed { Fixed, Vector, mul, mul3, one, within }
import ../math/search { Angle, Guess, Trial }
import ../math/trig
import ./ellipsoid { Arc, Ellipsoid, Latitude, Station }
import ./proofs/sphere
import ./shortest { Attempt, Length, Path }

// A path that's cut into parts of equal length.
pub type Track { path: Path, pub readonly parts: Int, part_length: Fixed, mean_part_sweep: Fixed }
  claim shortest.min_length <= @part_length * @parts <= shortest.max_length
  claim min(@path.arc.sweep, 0) <= @mean_part_sweep * @parts <= max(@path.arc.sweep, 0)

// A latitude, and how far east it is of the path's start, in nanodegrees.
pub data Place { latitude: Latitude, eastward: Int }
  where -360 * trig.degree <= eastward <= 360 * trig.degree

// The start of a path as far as some place, and the cosine (x) and sine (y) of its sweep.
data Portion { arc: Arc, sweep: Vector }

// In equatorial radii. On the ground, it's 1/80,000 of a nanodegree.
const tolerance: Fixed = one >> 52

pub fn Track.new(shape: Ellipsoid, attempt: Attempt, parts: Int) -> Track {
  require parts >= 1
  proved require shortest.has_arrived(attempt)
  claim result.parts == parts

  Track {
    path: attempt.found,
    parts,
    part_length: shortest.length(shape, attempt) / parts,
    mean_part_sweep: attempt.found.arc.sweep / parts,
  }
}

// Returns the place that's a number of parts along, or none if the search for it doesn't settle.
pub fn Track.place(self, shape: Ellipsoid, steps: Int) -> Place? {
  require 0 <= steps <= @parts
  claim if result is some(place) { is_along(place, shape, @path, @part_length * steps) }

  proof fewer_is_nearer_zero(@part_length, steps, @parts)
  proof fewer_is_nearer_zero(@mean_part_sweep, steps, @parts)
  place_along(shape, @path, @part_length * steps, @mean_part_sweep * steps)
}

// A portion's search has settled if the portion, measured afresh, is within 2^-52 radii of the
// length that was asked for.
spec fn has_settled(shape: Ellipsoid, portion: Portion, length: Int) -> Bool {
  -(one >> 52) <= shape.length(portion.arc) - length <= one >> 52
}

// Says that a place is at the end of a portion of the path, whose search has settled on a length.
pub spec fn is_along(place: Place, shape: Ellipsoid, path: Path, length: Int) -> Bool {
  any sweep: Angle {
    has_settled(shape, portion_of(path, sweep), length)
      and place == end_of(shape, path, portion_of(path, sweep))
  }
}

// Returns the place that's a length along a path, or none if the search for it doesn't settle. The
// search starts from a rough idea of the sweep.
pub fn place_along(shape: Ellipsoid, path: Path, length: Length, rough_sweep: Angle) -> Place? {
  claim if result is some(place) { is_along(place, shape, path, length) }

  height = portion_of(path, rough_sweep).arc.end.height
  guess = Guess { at: rough_sweep, inverse_slope: shape.rough_stretch(one - mul(height, height)) }
  trial = try search.solve(guess, 0, path.arc.sweep, sweep => {
    portion = portion_of(path, sweep)
    Trial { found: portion, miss: shape.length(portion.arc) - length, tolerance }
  })

  end_of(shape, path, trial.found)
}

proof fn fewer_is_nearer_zero(part: Int, steps: Int, parts: Int) {
  require 0 <= steps <= parts
  claim min(part * parts, 0) <= part * steps <= max(part * parts, 0)
}

// Says that a portion ends at the height that the path has after the portion's sweep.
spec fn reaches(path: Path, portion: Portion) -> Bool {
  start = path.arc.start
  height = start.height * portion.sweep.x + start.climb * portion.sweep.y
  portion.sweep.is_unit() and within(portion.arc.end.height * one - height, 4 * one)
}

fn portion_of(path: Path, angle: Angle) -> Portion {
  claim reaches(path, result)

  start = path.arc.start
  sweep = trig.direction_of(angle)
  proof sphere.circle_stays_small(path.start_latitude, path.departure, start.climb, sweep)
  end = Station {
    height: mul(start.height, sweep.x) + mul(start.climb, sweep.y),
    climb: mul(start.climb, sweep.x) - mul(start.height, sweep.y),
  }

  Portion { arc: Arc { ..path.arc, end, sweep: angle }, sweep }
}

fn end_of(shape: Ellipsoid, path: Path, portion: Portion) -> Place {
  proved require reaches(path, portion)

  // This is the place as seen from above the north pole, with the start's meridian along x.
  latitude = path.start_latitude
  departure = path.departure
  from_axis = Vector {
    x: mul(latitude.x, portion.sweep.x) - mul3(latitude.y, departure.x, portion.sweep.y),
    y: mul(departure.y, portion.sweep.y),
  }

  height = portion.arc.end.height
  proof {
    spec climb_error = path.arc.start.climb * one - latitude.x * departure.x
    fixed.product_within(climb_error, portion.sweep.y, 2 * one, fixed.about_one)

    // The start is to the sweep and the heading as the pole is to a latitude and a longitude.
    spec rise = Vector { x: portion.sweep.y, y: portion.sweep.x }
    sphere.is_on_sphere(latitude, rise, departure, from_axis.x, from_axis.y, height)
    sphere.is_not_at_center(from_axis.x, from_axis.y, height)
  }

  polar = from_axis.polar()
    else return Place { latitude: 90 * trig.degree * Int(height.sign()), eastward: 0 }

  proof trig.short_fits_table(polar.direction)
  Place {
    latitude: shape.latitude(Vector { x: polar.length, y: height }),
    eastward: trig.to_nanodegrees(trig.angle_of(polar.direction) - shape.lag(portion.arc)),
  }
}
