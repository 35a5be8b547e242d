// A globe's shape, and the two series that measure a path on it.
//
// A shortest path on the globe matches a great circle on an auxiliary sphere of radius 1, as Bessel
// showed. Headings are the same on both. Latitudes differ a little, and the path's length and
// longitude are integrals along the circle. With z as the height above the sphere's equator, a and
// b as the radii, and w = b/a * sqrt(1 + (a^2/b^2 - 1) * z^2):
// - the length is a times the integral of w
// - the longitude lags behind the sphere's by the integral of (1 - w) / (1 - z^2), times the cosine
//   of the highest latitude that the circle reaches.

part proofs/ellipsoid

must not panic

import ../math/fixed {
  Factor, Fixed, Sine, Vector, magnitude, mul, narrow, narrow_mul, one, within,
}
import ../math/search { Angle }
import ../math/trig

// In nanodegrees. North is positive.
pub type Latitude = Int where -90 * trig.degree <= it <= 90 * trig.degree

// Terms that are smaller than this are left out. It's 2^-19 mm around the largest globe.
const negligible: Fixed = one >> 82

// The flattest globe needs 35 terms, and Earth needs 11.
const max_terms = 40

// Most terms are so small that an Int holds all the bits of them that matter. A term under this is
// kept without its lowest few bits, as a count of 2^-87.
const small: Fixed = one >> 25
const dropped_bits = 35

type Terms = [Fixed; max_terms]

// A polynomial in z^2, with the constant first. The terms from wide_size on are in small_terms.
type Series { terms: Terms, small_terms: [Int; max_terms], wide_size: Int, size: Int }
  where 1 <= wide_size <= size <= max_terms
  claim shrinks(@terms)
  claim every j in @wide_size..@size {
    within(@terms[j], small) and @small_terms[j] == @terms[j] >> dropped_bits
  }

// A place on a great circle: its z, and the rate at which z grows along the circle.
pub data Station { height: Sine, climb: Sine }

// A part of a great circle.
pub data Arc {
  start: Station,
  end: Station,
  sweep: Angle,    // The angle from start to end.
  clairaut: Sine,  // cos(latitude) * sin(heading), which is the same all along a great circle.
}

type Fraction = Fixed where 0 <= it <= one / 2
type NarrowFraction = Int where 0 <= it <= 1 << (fixed.half_bits - 1)

// Entry j is 1 / 2j, apart from the first.
const half_reciprocals: List<Fraction> = List.filled_by(max_terms, j => one / max(2 * j, 2))
const narrow_half_reciprocals: List<NarrowFraction> = half_reciprocals.map(x => narrow(x))

// Integrates the polynomial along an arc. Each power's integral I(j) follows from the one below:
//   2j * I(j) = (2j - 1) * peak * I(j - 1) - [z^(2j - 1) * climb] from start to end
// where peak is the largest z^2 on the circle. Unlike the usual Fourier series, this needs no
// division by the peak, so the equator isn't a special case.
fn Series.integral(self, arc: Arc) -> Fixed {
  claim if @terms[0] >= one / 2 { -one / 4 <= result <= one / 8 * 29 }
  claim if @terms[0] <= one / 9 { within(result, one / 5 * 4) }

  squares = arc.squares()

  // The two loops take the same steps, but a narrow step costs a quarter as much.
  var small_sums = SmallSums { carry: 0, at_start: 0, at_end: 0 }
  for j in reverse @wide_size..@size {
    invariant small_sums.widened().are_bounded(@terms, j)

    next = small_sums.plus(@small_terms[j], narrow_half_reciprocals[j], squares)
    proof step_keeps_bounds(
      @terms,
      j,
      @small_terms[j] << dropped_bits,
      small_sums.widened(),
      next.widened(),
    )
    small_sums = next
  }

  var sums = small_sums.widened()
  for j in reverse 1..@wide_size {
    invariant sums.are_bounded(@terms, j)

    proof terms_are_small(@terms, j)
    sums = sums.plus(@terms[j], half_reciprocals[j], squares)
  }

  along = mul(@terms[0] + sums.carry, arc.sweep)
  along + arc.start.share(sums.at_start) - arc.end.share(sums.at_end)
}

// The largest z^2 on an arc's circle, and the z^2 at each end of the arc.
data Squares { peak: Fixed, start: Fixed, end: Fixed }
  where -one <= peak <= one + 1
    and -one <= start <= one + one / 127
    and -one <= end <= one + one / 127

fn Arc.squares(self) -> Squares {
  Squares {
    peak: one - mul(@clairaut, @clairaut),
    start: mul(@start.height, @start.height),
    end: mul(@end.height, @end.height),
  }
}

// What the higher powers pass down: a multiple of the next integral, and a polynomial at each end.
data Sums { carry: Fixed, at_start: Fixed, at_end: Fixed }

// The same, without their lowest bits.
data SmallSums { carry: Int, at_start: Int, at_end: Int }

fn Sums.plus(self, term: Fixed, half_reciprocal: Fraction, squares: Squares) -> Sums {
  proved require within(term, one), @are_within(one, one)
  claim @grow_slowly(term, result)
  claim if half_reciprocal == one / 2 { within(2 * result.carry, magnitude(term + @carry) + 32) }

  weight = term + @carry
  share = mul(weight, half_reciprocal)
  proof products_are_bounded(one, weight, half_reciprocal, share, squares.peak)
  proof fixed.product_within(weight - share, squares.peak, magnitude(weight - share), one + 1)
  proof fixed.product_within(@at_start, squares.start, magnitude(@at_start), one + one / 127)
  proof fixed.product_within(@at_end, squares.end, magnitude(@at_end), one + one / 127)
  Sums {
    carry: mul(weight - share, squares.peak),
    at_start: mul(@at_start, squares.start) + share,
    at_end: mul(@at_end, squares.end) + share,
  }
}

fn SmallSums.plus(self, term: Int, half_reciprocal: NarrowFraction, squares: Squares) -> SmallSums {
  proved require within(term << dropped_bits, small),
    @widened().are_within(small / 8 * 7, small + small / 64)
  claim @widened().grow_slowly(term << dropped_bits, result.widened())

  spec unit = 1 << fixed.half_bits
  weight = term + @carry
  share = narrow_mul(weight, half_reciprocal)
  proof products_are_bounded(unit, weight, half_reciprocal, share, narrow(squares.peak))
  proof fixed.product_within(
    @at_start,
    narrow(squares.start),
    magnitude(@at_start),
    unit + unit / 127,
  )
  proof fixed.product_within(@at_end, narrow(squares.end), magnitude(@at_end), unit + unit / 127)
  SmallSums {
    carry: narrow_mul(weight - share, narrow(squares.peak)),
    at_start: narrow_mul(@at_start, narrow(squares.start)) + share,
    at_end: narrow_mul(@at_end, narrow(squares.end)) + share,
  }
}

fn SmallSums.widened(self) -> Sums {
  Sums {
    carry: i128(@carry) << dropped_bits,
    at_start: i128(@at_start) << dropped_bits,
    at_end: i128(@at_end) << dropped_bits,
  }
}

// Returns the part of an integral that comes from this end of its arc.
fn Station.share(self, sum: Fixed) -> Fixed {
  proved require within(sum, one / 11)
  claim within(result, one / 10)

  mul(sum, mul(@height, @climb))
}

pub type Ellipsoid {
  axis_ratio: Fixed,
  length_series: Series,
  lag_series: Series,
  fine_lag_series: Series,
} where one / 9 * 8 <= axis_ratio <= one
  claim @length_series.terms[0] >= one / 2
  claim @lag_series.terms[0] <= one / 9, @fine_lag_series.terms[0] <= one / 9

// The polar radius may be up to a tenth shorter than the equatorial one.
pub fn is_slightly_flattened(equatorial: Int, polar: Int) -> Bool {
  0 < polar <= equatorial and equatorial - polar <= equatorial / 10
}

pub fn Ellipsoid.new(equatorial: Int, polar: Int) -> Ellipsoid {
  require is_slightly_flattened(equatorial, polar)

  axis_ratio = fixed.ratio(polar, equatorial)
  inverse_ratio = fixed.ratio(equatorial, polar)
  proof ratios_are_near_one(equatorial, polar, axis_ratio, inverse_ratio)
  bulge = mul(inverse_ratio, inverse_ratio) - one

  length_terms = binomial_terms(axis_ratio, bulge)
  proof binomial_terms_shrink(length_terms)
  lag_terms = lag_terms_of(length_terms)
  Ellipsoid {
    axis_ratio,
    length_series: trimmed(length_terms),
    lag_series: trimmed(lag_terms),
    fine_lag_series: finely_trimmed(lag_terms),
  }
}

// This is a^2/b^2 - 1, which is 19/81 on the flattest globe.
type Bulge = Fixed where -max_bulge <= it <= max_bulge

const max_bulge: Fixed = one / 200 * 47

// Returns the series of axis_ratio * sqrt(1 + bulge * z^2), which is w.
fn binomial_terms(axis_ratio: Fixed, bulge: Bulge) -> Terms {
  require 0 <= axis_ratio <= one
  claim result[0] == axis_ratio, are_binomial(result, max_terms)

  var terms = [Fixed(0); max_terms]
  terms[0] = axis_ratio
  for j in 1..max_terms {
    invariant terms[0] == axis_ratio, are_binomial(terms, j)

    terms[j] = binomial_term(j, terms[j - 1], bulge)
  }

  terms
}

fn binomial_term(j: Int, previous: Fixed, bulge: Bulge) -> Fixed {
  require 1 <= j < max_terms, -one <= previous <= one
  claim is_next_binomial(j, previous, result)

  proof fixed.product_within(previous, bulge, magnitude(previous), max_bulge)
  mul(previous, bulge) * (3 - 2 * j) / (2 * j)
}

// Returns the series of (1 - w) / (1 - z^2). Each term is 1 less the total of w's terms so far. As
// w is 1 at a pole, that's also the total of its later terms, which is sure to shrink as they do.
fn lag_terms_of(length_terms: Terms) -> Terms {
  proved require 0 <= length_terms[0] <= one, are_binomial(length_terms, max_terms)
  claim result[0] == one - length_terms[0], shrinks(result)

  var terms = [Fixed(0); max_terms]
  for j in reverse 1..max_terms - 1 {
    invariant terms[max_terms - 1] == 0, is_tail(j, length_terms[j], terms[j])
    invariant if j <= 2 { is_tail(2, length_terms[2], terms[2]) }
    invariant every i in j..max_terms - 1 { follows(terms[i], terms[i + 1]) }

    terms[j] = length_terms[j + 1] + terms[j + 1]
  }

  terms[0] = one - length_terms[0]
  terms
}

fn trimmed(terms: Terms) -> Series {
  proved require shrinks(terms)
  claim result.terms == terms

  // The last term is negligible, so both loops stop by then.
  var wide_size = 1
  while terms[wide_size].abs() >= small {
    decreases max_terms - wide_size

    wide_size += 1
  }

  var size = wide_size, small_terms = [0; max_terms]
  while terms[size].abs() >= negligible {
    decreases max_terms - size

    small_terms[size] = Int(terms[size] >> dropped_bits)
    size += 1
  }

  Series { terms, small_terms, wide_size, size }
}

// Keeps all the bits of each term, down to terms that are 2^-84 of the first.
fn finely_trimmed(terms: Terms) -> Series {
  proved require shrinks(terms)
  claim result.terms == terms

  var size = 1
  while size < max_terms and terms[size].abs() > terms[0] >> 84 { size += 1 }
  Series { terms, small_terms: [0; max_terms], wide_size: size, size }
}

// Returns the length of the path that matches an arc, in equatorial radii.
pub fn Ellipsoid.length(self, arc: Arc) -> Fixed {
  claim -one / 4 <= result <= one / 8 * 29

  @length_series.integral(arc)
}

// Returns how much less longitude the path covers than the arc does.
pub fn Ellipsoid.lag(self, arc: Arc) -> Fixed {
  claim within(result, one / 16 * 13)

  mul(arc.clairaut, @lag_series.integral(arc))
}

// The same, but slower. Where `lag` is right to about 2^-80 radians, this is right to 2^-80 of
// itself, for a lag of a nanodegree or more.
pub fn Ellipsoid.fine_lag(self, arc: Arc) -> Fixed {
  claim within(result, one / 16 * 13)

  mul(arc.clairaut, @fine_lag_series.integral(arc))
}

// Returns about 1 / w, from the square of the cosine of a latitude on the sphere. That's how much
// larger a small angle there is on the sphere than on the globe. It's only good enough for a guess.
pub fn Ellipsoid.rough_stretch(self, cosine_square: Fixed) -> Fixed {
  require -one / 4 * 9 <= cosine_square <= one / 4 * 9
  claim within(result - one, one / 2)

  eccentricity_square = one - mul(@axis_ratio, @axis_ratio)
  prove within(eccentricity_square, one / 32 * 7)
  x = narrow_mul(narrow(eccentricity_square), narrow(cosine_square))
  prove within(x, 1 << 60)
  square = narrow_mul(x, x)
  prove within(square, 1 << 59)
  one + (i128(x / 2 + square / 8 * 3 + narrow_mul(square, x) / 16 * 5) << fixed.half_bits)
}

// Returns the cosine (x) and sine (y) of the sphere's latitude that matches one in nanodegrees.
// Opposite latitudes give exactly opposite sines.
pub fn Ellipsoid.sphere_latitude(self, latitude: Latitude) -> Vector {
  claim result.is_unit()

  normal = trig.direction_of(trig.radians(latitude.abs()))
  squashed = Vector { x: normal.x, y: mul(normal.y, @axis_ratio) }

  // A sine and its cosine aren't both small.
  proof fixed.has_large_part(normal)
  polar = squashed.polar() else never
  if latitude < 0 { Vector { ..polar.direction, y: -polar.direction.y } } else { polar.direction }
}

// Undoes sphere_latitude, to the nearest nanodegree.
pub fn Ellipsoid.latitude(self, on_sphere: Vector) -> Latitude {
  require 0 <= on_sphere.x < 2 * one, -fixed.about_one <= on_sphere.y <= fixed.about_one
  require on_sphere.x >= 8 or on_sphere.y != 0  // It has a direction, even after rounding.

  normal = Vector { x: mul(on_sphere.x, @axis_ratio), y: on_sphere.y }
  polar = normal.polar() else never
  proof trig.short_fits_table(polar.direction)
  trig.to_nanodegrees(trig.angle_of(polar.direction))
}
