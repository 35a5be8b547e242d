// Finds the shortest path between two places, by finding its great circle on the auxiliary sphere
// (see ellipsoid.stet). The circle has to cover more longitude than the path does, to make up for
// the lag, and the search is for how much more. Any arc of up to a half turn that gets the
// longitude right is a shortest path.
import ../math/fixed { Fixed, Vector, mul, one }
import ../math/search { Guess, Trial }
import ../math/trig { degree }
import ./ellipsoid { Arc, Ellipsoid, Station }

// All that a path depends on, in nanodegrees. It runs from the southern latitude to the northern
// one, and eastward by the gap.
pub data Span { south: Int, north: Int, gap: Int }
  where -90 * degree <= south <= north <= 90 * degree and 0 <= gap <= 180 * degree

// In a heading's vector, x points north and y east. Only the departure's has length 1.
pub data Path { arc: Arc, departure: Vector, arrival: Vector }

// A path, and the longitude by which it passes the span's end.
pub type Attempt = Trial<Path>

// A span on the auxiliary sphere. Each latitude is its cosine (x) and sine (y).
data Ends { south: Vector, north: Vector, gap: Fixed }

const due_north = Vector { x: one, y: 0 }
const due_east = Vector { x: 0, y: one }

// A miss turns the headings by about miss / sin(sweep), so a path has settled when that's under
// 2^-52 radians, or 1/80,000 of a nanodegree. Where the sine is tiny, the miss only has to be under
// 2^-80, which is as well as the series know it.
fn tolerance(sweep_sine: Fixed) -> Fixed { max(sweep_sine >> 52, one >> 80) }

// Whatever its own tolerance, a path that has settled ends within 2^-51 radians of the right
// longitude.
pub spec fn has_arrived(attempt: Attempt) -> Bool {
  attempt.is_settled() and -(one >> 51) <= attempt.miss <= one >> 51
}

// Returns the shortest path, or none if the search doesn't settle. The span's ends have to be two
// different places.
pub fn find(shape: Ellipsoid, span: Span) -> Attempt? {
  claim if result is some(attempt) { has_arrived(attempt) }

  ends = Ends {
    south: shape.sphere_latitude(span.south),
    north: shape.sphere_latitude(span.north),
    gap: trig.radians(span.gap),
  }

  if span.south == -90 * degree and span.north == 90 * degree { return pole_to_pole(shape, ends) }

  if span.south == -span.north and needs_half_turn(shape, ends) {
    // Two paths are equally short, and this finds the northern one, by its angle north of east.
    return search.bracket(0, trig.quarter_turn, angle => {
      bearing = trig.direction_of(angle)
      try_half_turn(shape, ends, Vector { x: bearing.y, y: bearing.x })
    })
  }

  // Between nearly opposite points, a small change in the gap swings the circle right around. There
  // the iteration stalls, and the search falls back on bracketing.
  search.solve(
    guess(shape, ends),
    ends.gap,
    trig.half_turn,
    gap => try_sphere_gap(shape, ends, gap),
  )
}

// On a short leg, the sphere's gap is the span's stretched. The lag then fades toward a half turn,
// where the path crosses a pole.
fn guess(shape: Ellipsoid, ends: Ends) -> Guess {
  stretch = shape.rough_stretch(mul(ends.south.x, ends.north.x))
  lag = mul(stretch - one, min(ends.gap, trig.half_turn - ends.gap))
  Guess { at: ends.gap + lag, inverse_slope: stretch }
}

// Between opposite latitudes, the circles that cover less than a half turn get no further than the
// half circle that leaves due east. Any longer gap takes a half circle with another heading.
fn needs_half_turn(shape: Ellipsoid, ends: Ends) -> Bool {
  due_east_attempt = try_half_turn(shape, ends, due_east)
  due_east_attempt.miss <= due_east_attempt.tolerance
}

// Every meridian is a shortest path, and this is the one that the south pole was given with.
fn pole_to_pole(shape: Ellipsoid, ends: Ends) -> Attempt {
  arc = try_half_turn(shape, ends, due_north).found.arc
  path = Path { arc, departure: due_north, arrival: trig.direction_of(ends.gap) }
  Trial { found: path, miss: 0, tolerance: 0 }
}

// Tries the great circle between the two latitudes that covers this much longitude on the sphere.
fn try_sphere_gap(shape: Ellipsoid, ends: Ends, sphere_gap: Fixed) -> Attempt {
  south = ends.south
  north = ends.north
  turn = trig.direction_of(sphere_gap)
  cosine_sine = mul(south.x, north.y)
  sine_cosine = mul(south.y, north.x)

  // This points along the circle, and its length is the sine of the sweep.
  course = Vector { x: denoised(cosine_sine - mul(sine_cosine, turn.x)), y: mul(north.x, turn.y) }
  polar = course.polar() else return try_half_turn(shape, ends, due_east)
  sweep = Vector { x: mul(south.y, north.y) + mul(mul(south.x, north.x), turn.x), y: polar.length }
  climb = mul(south.x, polar.direction.x)
  arc = Arc {
    start: Station { height: south.y, climb },
    end: Station { height: north.y, climb: mul(climb, sweep.x) - mul(south.y, sweep.y) },
    sweep: trig.angle_of(sweep),
    clairaut: mul(south.x, polar.direction.y),
  }

  arrival = Vector { x: denoised(mul(cosine_sine, turn.x) - sine_cosine), y: mul(south.x, turn.y) }
  Trial {
    found: Path { arc, departure: polar.direction, arrival },
    miss: sphere_gap - shape.lag(arc) - ends.gap,
    tolerance: tolerance(sweep.y),
  }
}

// Between opposite places on the sphere, a course has almost no length, and products that ought to
// cancel would steer it by their rounding.
fn denoised(difference: Fixed) -> Fixed {
  if difference.abs() <= 8 { 0 } else { difference }
}

// Tries the half circle that leaves at this heading. The latitudes have to be exactly opposite, so
// that every half circle from one ends at the other.
fn try_half_turn(shape: Ellipsoid, ends: Ends, departure: Vector) -> Attempt {
  climb = mul(ends.south.x, departure.x)
  arc = Arc {
    start: Station { height: ends.south.y, climb },
    end: Station { height: ends.north.y, climb: -climb },
    sweep: trig.half_turn,
    clairaut: mul(ends.south.x, departure.y),
  }

  // Near the poles the whole lag is tiny, so the tolerance has to shrink with it to pin the
  // heading.
  Trial {
    found: Path { arc, departure, arrival: Vector { x: -departure.x, y: departure.y } },
    miss: trig.half_turn - shape.lag(arc) - ends.gap,
    tolerance: mul(tolerance(0), ends.south.x),
  }
}

// Returns a path's length in equatorial radii. Taking off the little by which it passes the end
// keeps that right to the millimeter on a globe of any size.
pub fn length(shape: Ellipsoid, attempt: Attempt) -> Fixed {
  proved require has_arrived(attempt)

  arc = attempt.found.arc
  shape.length(arc) - mul(arc.clairaut, attempt.miss)
}

// Returns the angle of a heading's vector in nanodegrees.
pub fn heading(course: Vector) -> Int {
  polar = course.polar() else panic("a path between two different places has a direction")
  trig.to_nanodegrees(trig.angle_of(polar.direction))
}
