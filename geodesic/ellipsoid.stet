// A globe's shape, and the two series that measure a path on it.
//
// A shortest path on the globe matches a great circle on an auxiliary sphere of radius 1, as Bessel
// showed. Headings are the same on both. Latitudes differ a little, and the path's length and
// longitude are integrals along the circle. With z as the height above the sphere's equator, a and
// b as the radii, and w = b/a * sqrt(1 + (a^2/b^2 - 1) * z^2):
// - the length is a times the integral of w
// - the longitude lags behind the sphere's by the integral of (1 - w) / (1 - z^2), times the cosine
//   of the highest latitude that the circle reaches.
import ../math/fixed { Fixed, Vector, mul, narrow, narrow_mul, one }
import ../math/trig

// Terms that are smaller than this are left out. It's 2^-19 mm around the largest globe.
const negligible: Fixed = one >> 82

// The flattest globe needs 35 terms, and Earth needs 11.
const max_terms = 40

// Most terms are so small that an Int holds all the bits of them that matter. A term under this is
// kept without its lowest few bits, as a count of 2^-87.
const small: Fixed = one >> 25
const dropped_bits = 35

type Terms = [Fixed; max_terms]

// A polynomial in z^2, with the constant first. The terms from wide_size on are in small_terms.
type Series { terms: Terms, small_terms: [Int; max_terms], wide_size: Int, size: Int }
  where 1 <= wide_size <= size <= max_terms

// A place on a great circle: its z, and the rate at which z grows along the circle.
pub data Station { height: Fixed, climb: Fixed }

// A part of a great circle.
pub data Arc {
  start: Station,
  end: Station,
  sweep: Fixed,     // The angle from start to end.
  clairaut: Fixed,  // cos(latitude) * sin(heading), which is the same all along a great circle.
}

// Entry j is 1 / 2j, apart from the first.
const half_reciprocals: List<Fixed> = List.filled_by(max_terms, j => one / max(2 * j, 1))
const narrow_half_reciprocals: List<Int> = half_reciprocals.map(x => narrow(x))

// Integrates the polynomial along an arc. Each power's integral I(j) follows from the one below:
//   2j * I(j) = (2j - 1) * peak * I(j - 1) - [z^(2j - 1) * climb] from start to end
// where peak is the largest z^2 on the circle. Unlike the usual Fourier series, this needs no
// division by the peak, so the equator isn't a special case.
fn Series.integral(self, arc: Arc) -> Fixed {
  peak = one - mul(arc.clairaut, arc.clairaut)
  start_square = mul(arc.start.height, arc.start.height)
  end_square = mul(arc.end.height, arc.end.height)

  // The two loops take the same steps, but a narrow step costs a quarter as much.
  var small_carry = 0, small_at_start = 0, small_at_end = 0
  for j in reverse @wide_size..@size {
    weight = @small_terms[j] + small_carry
    share = narrow_mul(weight, narrow_half_reciprocals[j])
    small_at_start = narrow_mul(small_at_start, narrow(start_square)) + share
    small_at_end = narrow_mul(small_at_end, narrow(end_square)) + share
    small_carry = narrow_mul(weight - share, narrow(peak))
  }

  var carry = i128(small_carry) << dropped_bits
  var at_start = i128(small_at_start) << dropped_bits, at_end = i128(small_at_end) << dropped_bits
  for j in reverse 1..@wide_size {
    weight = @terms[j] + carry
    share = mul(weight, half_reciprocals[j])
    at_start = mul(at_start, start_square) + share
    at_end = mul(at_end, end_square) + share
    carry = mul(weight - share, peak)
  }

  mul(@terms[0] + carry, arc.sweep)
    + mul(at_start, mul(arc.start.height, arc.start.climb))
    - mul(at_end, mul(arc.end.height, arc.end.climb))
}

pub type Ellipsoid { axis_ratio: Fixed, length_series: Series, lag_series: Series }

// The polar radius may be up to a tenth shorter than the equatorial one.
pub fn is_slightly_flattened(equatorial: Int, polar: Int) -> Bool {
  0 < polar <= equatorial and equatorial - polar <= equatorial / 10
}

pub fn Ellipsoid.new(equatorial: Int, polar: Int) -> Ellipsoid {
  require is_slightly_flattened(equatorial, polar)

  axis_ratio = fixed.ratio(polar, equatorial)
  inverse_ratio = fixed.ratio(equatorial, polar)
  bulge = mul(inverse_ratio, inverse_ratio) - one

  length_terms = binomial_terms(axis_ratio, bulge)
  lag_terms = lag_terms_of(length_terms)
  Ellipsoid { axis_ratio, length_series: trimmed(length_terms), lag_series: trimmed(lag_terms) }
}

// Returns the series of axis_ratio * sqrt(1 + bulge * z^2), which is w.
fn binomial_terms(axis_ratio: Fixed, bulge: Fixed) -> Terms {
  var terms = [Fixed(0); max_terms], term = axis_ratio
  for j in 0..max_terms {
    terms[j] = term
    term = mul(term, bulge) * (1 - 2 * j) / (2 * j + 2)
  }

  terms
}

// Returns the series of (1 - w) / (1 - z^2). Each term is 1 less the total of w's terms so far. As
// w is 1 at a pole, that's also the total of its later terms, which is sure to shrink as they do.
fn lag_terms_of(length_terms: Terms) -> Terms {
  var terms = [Fixed(0); max_terms]
  for j in reverse 1..max_terms - 1 { terms[j] = length_terms[j + 1] + terms[j + 1] }
  terms[0] = one - length_terms[0]
  terms
}

fn trimmed(terms: Terms) -> Series {
  var wide_size = 1
  while terms[wide_size].abs() >= small { wide_size += 1 }

  var size = wide_size, small_terms = [0; max_terms]
  while terms[size].abs() >= negligible {
    small_terms[size] = Int(terms[size] >> dropped_bits)
    size += 1
  }

  Series { terms, small_terms, wide_size, size }
}

// Returns the length of the path that matches an arc, in equatorial radii.
pub fn Ellipsoid.length(self, arc: Arc) -> Fixed { @length_series.integral(arc) }

// Returns how much less longitude the path covers than the arc does.
pub fn Ellipsoid.lag(self, arc: Arc) -> Fixed { mul(arc.clairaut, @lag_series.integral(arc)) }

// Returns about 1 / w, from the square of the cosine of a latitude on the sphere. That's how much
// larger a small angle there is on the sphere than on the globe. It's only good enough for a guess.
pub fn Ellipsoid.rough_stretch(self, cosine_square: Fixed) -> Fixed {
  x = narrow_mul(narrow(one - mul(@axis_ratio, @axis_ratio)), narrow(cosine_square))
  square = narrow_mul(x, x)
  one + (i128(x / 2 + square / 8 * 3 + narrow_mul(square, x) / 16 * 5) << fixed.half_bits)
}

// Returns the cosine (x) and sine (y) of the sphere's latitude that matches one in nanodegrees.
// Opposite latitudes give exactly opposite sines.
pub fn Ellipsoid.sphere_latitude(self, latitude: Int) -> Vector {
  normal = trig.direction_of(trig.radians(latitude.abs()))
  squashed = Vector { x: normal.x, y: mul(normal.y, @axis_ratio) }
  polar = squashed.polar() else panic("a sine and its cosine aren't both 0")
  Vector { x: polar.direction.x, y: polar.direction.y * latitude.sign() }
}

// Undoes sphere_latitude, to the nearest nanodegree.
pub fn Ellipsoid.latitude(self, on_sphere: Vector) -> Int {
  normal = Vector { x: mul(on_sphere.x, @axis_ratio), y: on_sphere.y }
  polar = normal.polar() else panic("a sine and its cosine aren't both 0")
  trig.to_nanodegrees(trig.angle_of(polar.direction))
}
