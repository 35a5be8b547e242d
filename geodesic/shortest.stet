// Finds the shortest path between two places, by finding its great circle on the auxiliary sphere
// (see ellipsoid.stet). The circle has to cover more longitude than the path does, to make up for
// the lag, and the search is for how much more. Any arc of up to a half turn that gets the
// longitude right is a shortest path.
//
// After the search come its results: a path's length, its headings and its vertex.

must not panic

import ../math/fixed { Factor, Fixed, Sine, Vector, mul, mul3, one, within }
import ../math/search { Angle, Guess, Trial }
import ../math/trig { degree }
import ./ellipsoid { Arc, Ellipsoid, Latitude, Station }
import ./proofs/sphere

// All that a path depends on, in nanodegrees. It runs from the southern latitude to the northern
// one, and eastward by the gap.
pub data Span { south: Latitude, north: Latitude, gap: Int }
  where south <= north and 0 <= gap <= 180 * degree

// In a heading's vector, x points north and y east. Only the departure's has length 1.
pub type Path {
  pub readonly arc: Arc,
  pub readonly start_latitude: Vector,  // On the auxiliary sphere.
  pub readonly departure: Vector,
  pub readonly arrival: Vector,
}
  claim @start_latitude.is_unit(), @departure.is_unit(), is_course(@departure), is_course(@arrival)
  claim @arc.start.height == @start_latitude.y
  claim fixed.is_product(@arc.start.climb, @start_latitude.x, @departure.x)

// Makes a path that was found without a search.
pub fn Path.new(arc: Arc, start_latitude: Vector, departure: Vector, arrival: Vector) -> Path {
  proved require start_latitude.is_unit(), departure.is_unit()
  proved require is_course(departure), is_course(arrival)
  proved require arc.start.height == start_latitude.y
  proved require fixed.is_product(arc.start.climb, start_latitude.x, departure.x)

  Path { arc, start_latitude, departure, arrival }
}

pub spec fn is_course(vector: Vector) -> Bool {
  within(vector.x, fixed.about_one)
    and within(vector.y, fixed.about_one)
    and (vector.x != 0 or vector.y != 0)
}

// A path, and the longitude by which it passes the span's end.
pub type Attempt = Trial<Path>

// A span on the auxiliary sphere. Each latitude is its cosine (x) and sine (y).
type Ends { south: Vector, north: Vector, gap: Fixed } where 0 <= gap <= trig.half_turn
  claim @south.is_unit(), @north.is_unit()

const due_north = Vector { x: one, y: 0 }
pub const due_east = Vector { x: 0, y: one }

// A miss turns the headings by about miss / sin(sweep), so a path has settled when that's under
// 2^-52 radians, or 1/80,000 of a nanodegree. Where the sine is tiny, the miss only has to be under
// 2^-80, which is as well as the series know it.
fn tolerance(sweep_sine: Fixed) -> Fixed { max(sweep_sine >> 52, one >> 80) }

// Whatever its own tolerance, a path that has settled ends within 2^-51 radians of the right
// longitude.
pub spec fn has_arrived(attempt: Attempt) -> Bool {
  attempt.is_settled() and -(one >> 51) <= attempt.miss <= one >> 51
}

// Returns the shortest path, or none if the search doesn't settle. The span's ends have to be two
// different places.
pub fn find(shape: Ellipsoid, span: Span) -> Attempt? {
  claim if result is some(attempt) { has_arrived(attempt) }

  ends = Ends {
    south: shape.sphere_latitude(span.south),
    north: shape.sphere_latitude(span.north),
    gap: trig.radians(span.gap),
  }

  if span.south == -90 * degree and span.north == 90 * degree { return pole_to_pole(shape, ends) }

  if span.south == -span.north and needs_half_turn(shape, ends) {
    // Two paths are equally short, and this finds the northern one, by its angle north of east.
    return search.bracket(0, trig.quarter_turn, angle => {
      bearing = trig.direction_of(angle)
      try_half_turn(shape, ends, Vector { x: bearing.y, y: bearing.x })
    })
  }

  // Between nearly opposite points, a small change in the gap swings the circle right around. There
  // the iteration stalls, and the search falls back on bracketing.
  search.solve(
    guess(shape, ends),
    ends.gap,
    trig.half_turn,
    gap => try_sphere_gap(shape, ends, gap),
  )
}

// On a short leg, the sphere's gap is the span's stretched. The lag then fades toward a half turn,
// where the path crosses a pole.
fn guess(shape: Ellipsoid, ends: Ends) -> Guess {
  stretch = shape.rough_stretch(mul(ends.south.x, ends.north.x))
  room = min(ends.gap, trig.half_turn - ends.gap)
  proof fixed.product_within(stretch - one, room, one / 2, room)
  lag = mul(stretch - one, room)
  Guess { at: ends.gap + lag, inverse_slope: stretch }
}

// Between opposite latitudes, the circles that cover less than a half turn get no further than the
// half circle that leaves due east. Any longer gap takes a half circle with another heading.
fn needs_half_turn(shape: Ellipsoid, ends: Ends) -> Bool {
  due_east_attempt = try_half_turn(shape, ends, due_east)
  due_east_attempt.miss <= due_east_attempt.tolerance
}

// Every meridian is a shortest path, and this is the one that the south pole was given with.
fn pole_to_pole(shape: Ellipsoid, ends: Ends) -> Attempt {
  meridian = try_half_turn(shape, ends, due_north).found
  path = Path { ..meridian, arrival: trig.direction_of(ends.gap) }
  Trial { found: path, miss: 0, tolerance: 0 }
}

// Tries the great circle between the two latitudes that covers this much longitude on the sphere.
fn try_sphere_gap(shape: Ellipsoid, ends: Ends, sphere_gap: Angle) -> Attempt {
  triangle = solve_triangle(ends, trig.direction_of(sphere_gap))
    else return try_half_turn(shape, ends, due_east)
  Triangle { departure, arrival, sweep } = triangle
  south = ends.south
  climb = mul(south.x, departure.x)
  proof sphere.circle_stays_small(south, departure, climb, sweep)
  arc = Arc {
    start: Station { height: south.y, climb },
    end: Station { height: ends.north.y, climb: mul(climb, sweep.x) - mul(south.y, sweep.y) },
    sweep: trig.angle_of(sweep),
    clairaut: clairaut(south, departure),
  }

  Trial {
    found: Path { arc, start_latitude: south, departure, arrival },
    miss: sphere_gap - shape.lag(arc) - ends.gap,
    tolerance: tolerance(sweep.y),
  }
}

// The headings at both ends of a great circle's arc, and the cosine (x) and sine (y) of its sweep.
type Triangle { departure: Vector, arrival: Vector, sweep: Vector }
  claim @departure.is_unit(), is_course(@departure), is_course(@arrival)
  claim @sweep.y >= 0, fixed.is_short(@sweep.x, @sweep.y), trig.fits_table(@sweep)

// Solves the triangle that the ends make with the north pole, from its angle there. Returns none if
// the ends are opposite, so that there's no one circle between them.
fn solve_triangle(ends: Ends, turn: Vector) -> Triangle? {
  proved require turn.is_unit()

  south = ends.south
  north = ends.north
  cosine = mul(south.y, north.y) + mul3(south.x, north.x, turn.x)

  // These point along the circle, and the length of each is the sine of the sweep.
  course = Vector {
    x: denoised(mul(south.x, north.y) - mul3(south.y, north.x, turn.x)),
    y: mul(north.x, turn.y),
  }

  arrival = Vector {
    x: denoised(mul3(south.x, north.y, turn.x) - mul(south.y, north.x)),
    y: mul(south.x, turn.y),
  }

  proof sphere.is_on_sphere(south, north, turn, course.x, course.y, cosine)
  proof sphere.is_on_sphere(north, south, turn, -arrival.x, arrival.y, cosine)
  if arrival.x == 0 and arrival.y == 0 { return none }
  polar = try course.polar()
  sweep = Vector { x: cosine, y: polar.length }
  proof sphere.sweep_is_short(course, sweep)
  proof trig.short_fits_table(sweep)
  Triangle { departure: polar.direction, arrival, sweep }
}

fn clairaut(latitude: Vector, course: Vector) -> Sine {
  proved require latitude.is_unit(), course.is_unit()

  proof sphere.product_of_parts(latitude.x, latitude.y, course.y, course.x)
  mul(latitude.x, course.y)
}

// Between opposite places on the sphere, a course has almost no length, and products that ought to
// cancel would steer it by their rounding.
fn denoised(difference: Factor) -> Fixed {
  if difference.abs() <= 8 { 0 } else { difference }
}

// Tries the half circle that leaves at this heading. The latitudes have to be exactly opposite, so
// that every half circle from one ends at the other.
fn try_half_turn(shape: Ellipsoid, ends: Ends, departure: Vector) -> Attempt {
  proved require departure.is_unit()

  climb = mul(ends.south.x, departure.x)
  proof sphere.product_of_parts(ends.south.x, ends.south.y, departure.x, departure.y)
  arc = Arc {
    start: Station { height: ends.south.y, climb },
    end: Station { height: ends.north.y, climb: -climb },
    sweep: trig.half_turn,
    clairaut: clairaut(ends.south, departure),
  }

  // Only the lag pins the heading, and near due east an error of e in it turns the heading by up to
  // sqrt(2e / lag). The lag is tiny near the poles and on a near-sphere, so it has to be right in
  // proportion to its size.
  needed_lag = trig.half_turn - ends.gap
  Trial {
    found: Path {
      arc,
      start_latitude: ends.south,
      departure,
      arrival: Vector { x: -departure.x, y: departure.y },
    },
    miss: needed_lag - shape.fine_lag(arc),
    tolerance: needed_lag >> 80,
  }
}

// No path is more than pi radii long, but the proofs only know the looser bounds that
// `Ellipsoid.length` claims. These are a little wider, to leave room for taking off a miss. They're
// still within 4 of those, so that the miss of a search along a path is a `Factor`.
pub const min_length: Fixed = -one / 3
pub const max_length: Fixed = one / 3 * 11

// In equatorial radii.
pub type Length = Fixed where min_length <= it <= max_length

// Returns a path's length. Taking off the little by which it passes the end
// keeps that right to the millimeter on a globe of any size.
pub fn length(shape: Ellipsoid, attempt: Attempt) -> Length {
  proved require has_arrived(attempt)

  arc = attempt.found.arc
  shape.length(arc) - mul(arc.clairaut, attempt.miss)
}

// Returns the angle of a heading's vector in nanodegrees.
pub fn heading(course: Vector) -> Int {
  proved require is_course(course)
  claim within(result, 180 * degree)

  polar = course.polar() else never
  trig.to_nanodegrees(trig.angle_of(polar.direction))
}

// Returns the latitude at which a path turns from north to south or from south to north, to the
// nearest nanodegree. Returns none if it doesn't turn between its ends.
pub fn vertex_latitude(shape: Ellipsoid, path: Path) -> Latitude? {
  start = path.arc.start
  if start.climb.sign() * path.arc.end.climb.sign() >= 0 { return none }
  peak = Vector { x: start.height, y: start.climb }.polar() else never
  proof sphere.peak_is_sine(path.start_latitude, path.departure, start.climb, peak.length)

  // A waypoint at the vertex is worked out another way, and mustn't round to a higher latitude. So
  // this leans toward the pole by more than either's error, which only matters in a near tie.
  vertex = Vector {
    x: max(path.arc.clairaut.abs() - trig.rounding, 0),
    y: peak.length + trig.rounding,
  }

  shape.latitude(vertex) * Int(start.climb.sign())
}
