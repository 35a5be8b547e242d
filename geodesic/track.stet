// Finds evenly spaced places along a shortest path.
import ../math/fixed { Fixed, Vector, mul, one }
import ../math/search { Guess, Trial }
import ../math/trig
import ./ellipsoid { Arc, Ellipsoid, Station }
import ./shortest { Attempt, Path }

// A path that's cut into parts of equal length.
pub type Track { path: Path, part_length: Fixed, mean_part_sweep: Fixed }

// A latitude, and how far east it is of the path's start, in nanodegrees.
pub data Place { latitude: Int, eastward: Int }

// The start of a path as far as some place, and the cosine (x) and sine (y) of its sweep.
data Portion { arc: Arc, sweep: Vector }

// In equatorial radii. On the ground, it's 1/80,000 of a nanodegree.
const tolerance: Fixed = one >> 52

pub fn Track.new(shape: Ellipsoid, attempt: Attempt, parts: Int) -> Track {
  require parts >= 1
  proved require shortest.has_arrived(attempt)

  Track {
    path: attempt.found,
    part_length: shortest.length(shape, attempt) / parts,
    mean_part_sweep: attempt.found.arc.sweep / parts,
  }
}

// A portion's search has settled if the portion, measured afresh, is within 2^-52 radii of its
// share of the path.
spec fn Track.has_settled(self, shape: Ellipsoid, portion: Portion, parts: Int) -> Bool {
  -(one >> 52) <= shape.length(portion.arc) - @part_length * parts <= one >> 52
}

// Returns the place that's a number of parts along, or none if the search for it doesn't settle.
pub fn Track.place(self, shape: Ellipsoid, parts: Int) -> Place? {
  claim if result is some(place) {
    @find_portion(shape, parts) is some(portion)
      and @has_settled(shape, portion, parts)
      and place == @end_of(shape, portion)
  }

  @end_of(shape, try @find_portion(shape, parts))
}

fn Track.find_portion(self, shape: Ellipsoid, parts: Int) -> Portion? {
  claim if result is some(portion) { @has_settled(shape, portion, parts) }

  length = @part_length * parts
  mean_sweep = @mean_part_sweep * parts
  height = @portion(mean_sweep).arc.end.height
  guess = Guess { at: mean_sweep, inverse_slope: shape.rough_stretch(one - mul(height, height)) }
  trial = try search.solve(guess, 0, @path.arc.sweep, sweep => {
    portion = @portion(sweep)
    Trial { found: portion, miss: shape.length(portion.arc) - length, tolerance }
  })

  trial.found
}

fn Track.portion(self, angle: Fixed) -> Portion {
  start = @path.arc.start
  sweep = trig.direction_of(angle)
  end = Station {
    height: mul(start.height, sweep.x) + mul(start.climb, sweep.y),
    climb: mul(start.climb, sweep.x) - mul(start.height, sweep.y),
  }

  Portion { arc: Arc { ..@path.arc, end, sweep: angle }, sweep }
}

fn Track.end_of(self, shape: Ellipsoid, portion: Portion) -> Place {
  // This is the place as seen from above the north pole, with the start's meridian along x.
  latitude = @path.start_latitude
  departure = @path.departure
  from_axis = Vector {
    x: mul(latitude.x, portion.sweep.x) - mul(mul(latitude.y, departure.x), portion.sweep.y),
    y: mul(departure.y, portion.sweep.y),
  }

  height = portion.arc.end.height
  polar = from_axis.polar()
    else return Place { latitude: 90 * trig.degree * Int(height.sign()), eastward: 0 }

  Place {
    latitude: shape.latitude(Vector { x: polar.length, y: height }),
    eastward: trig.to_nanodegrees(trig.angle_of(polar.direction) - shape.lag(portion.arc)),
  }
}
