// Arithmetic on 128-bit fixed-point numbers. It uses only integers, so every machine gives the
// same bits.

part proofs/fixed

must not panic

// A count of 2^-122, which the comments call a unit. Use + and - as on any integer.
pub type Fixed = i128

// A number from -4 to 4 splits into two Ints of this many fraction bits each.
pub const half_bits = 61
pub const fraction_bits = 2 * half_bits
pub const one: Fixed = 1 << fraction_bits

// A sine or a cosine, with room for rounding.
pub type Sine = Fixed where -about_one <= it <= about_one

pub const about_one: Fixed = one + one / 256

// A number that can be multiplied.
pub type Factor = Fixed where -4 * one <= it < 4 * one

pub spec fn magnitude(x: Int) -> Int { max(x, -x) }

pub spec fn within(x: Int, limit: Int) -> Bool { -limit <= x <= limit }

const low_mask: i128 = (1 << half_bits) - 1

// Returns the high half of a number from -4 up to 4, which has 61 fraction bits.
pub inline fn narrow(x: Factor) -> Int { Int(x >> half_bits) }

pub spec fn is_product(product: Int, a: Int, b: Int) -> Bool {
  product * one <= a * b < (product + 2) * one
}

// Multiplies two numbers from -4 up to 4. The result is less than two units too low, since the
// product of the low halves is left out. Multiplying by 0, 1 or -1 is exact.
pub fn mul(a: Factor, b: Factor) -> Fixed {
  claim is_product(result, a, b)
  claim if a >= 0 and b >= 0 { result >= 0 }

  // These follow from the first claim, and save each caller from working them out.
  claim within(result, 17 * one)
  claim if within(a, about_one) and within(b, about_one) { within(result, one + one / 127) }

  a_high = narrow(a)
  b_high = narrow(b)
  crossed = i128(a_high) * Int(b & low_mask) + i128(b_high) * Int(a & low_mask)
  prove within(a_high * b_high, 16 * one)
  i128(a_high) * b_high + (crossed >> half_bits)
}

// Multiplies three sines, from left to right.
pub fn mul3(a: Sine, b: Sine, c: Sine) -> Fixed {
  claim within(result * one * one - a * b * c, 5 * one * one), within(result, 2 * one)

  proof product_within(mul(a, b) * one - a * b, c, 2 * one, about_one)
  mul(mul(a, b), c)
}

// Returns numerator / denominator, rounded down. It has to be less than 4.
pub fn ratio(numerator: Int, denominator: Int) -> Fixed {
  require numerator >= 0, denominator > 0, numerator / 4 < denominator
  claim result * denominator <= numerator * one < (result + 1) * denominator

  shifted = i128(numerator) << half_bits
  ((shifted / denominator) << half_bits) + ((shifted % denominator) << half_bits) / denominator
}

// Returns the whole number that's nearest to x * n.
pub fn round_product(x: Fixed, n: Int) -> Int {
  require -one * 31 / 8 <= x <= one * 31 / 8, 0 <= n <= 1 << half_bits
  claim -one / 2 - (1 << 62) <= result * one - x * n <= one / 2
  claim if x >= 0 { result >= 0 }

  product = mul(x, i128(n) << half_bits)
  Int((product + (1 << (half_bits - 1))) >> half_bits)
}

// Returns x * n, rounded down to a whole number.
pub fn floor_product(x: Fixed, n: Int) -> Int {
  require -one * 31 / 8 <= x <= one * 31 / 8, 0 <= n <= 1 << half_bits
  claim -one - (1 << 62) <= result * one - x * n <= 0
  claim if x >= 0 { result >= 0 }

  Int(mul(x, i128(n) << half_bits) >> half_bits)
}

// Returns the number of bits in the magnitude of x.
inline fn bit_width(x: i128) -> Int {
  require x > i128.min_value()
  claim 0 <= result <= 127, (result == 0) == (x == 0)
  claim if x != 0 { 1 << (result - 1) <= x.abs() < 1 << result }

  size = x.abs()
  high = u64(size >> 64)
  if high != 0 { 64 + high.bit_width() } else { u64(size).bit_width() }
}

// Multiplies by 2^bits, where bits may be negative.
inline fn shifted(x: i128, bits: Int) -> i128 {
  if bits >= 0 { x << bits } else { x >> min(-bits, 127) }
}

// Returns x * numerator / denominator to about 58 significant bits, however small the three are.
// That's enough to aim a search's next step. Returns none if the denominator is 0, and may if the
// answer is over 4.
pub fn rough_mul_div(x: Fixed, numerator: Fixed, denominator: Fixed) -> Fixed? {
  require min(x, min(numerator, denominator)) > i128.min_value()
  claim if result is some(quotient) { within(quotient, 16 * one) }

  if denominator == 0 { return none }
  if x == 0 or numerator == 0 { return 0 }

  width = bit_width(x) + bit_width(numerator) - bit_width(denominator)
  if width > fraction_bits + 3 { return none }

  product = i128(leading_bits(x)) * leading_bits(numerator)
  proof product_within(leading_bits(x), leading_bits(numerator), 1 << 61, 1 << 61)
  quotient = product / leading_bits(denominator)
  prove within(quotient, 1 << 62)
  proof if width >= half_bits {
    product_within(quotient, 1 << (width - half_bits), 1 << 62, 1 << 64)
  }

  shifted(quotient, width - half_bits)
}

// Returns x, scaled by a power of two to be 61 bits wide.
fn leading_bits(x: i128) -> Int {
  require x != 0, x > i128.min_value()
  claim within(result, 1 << 61), not within(result, (1 << 60) - 1)

  scaled = shifted(x, half_bits - bit_width(x))

  // For each width, the shift is by a constant.
  prove within(scaled, 1 << 61) and not within(scaled, (1 << 60) - 1) by { cases bit_width(x) }
  Int(scaled)
}

pub data Vector { x: Fixed, y: Fixed }

pub spec fn Vector.square(self) -> Int { @x * @x + @y * @y }

// The real error is far smaller, but this is close enough to show that nothing overflows.
pub spec fn Vector.is_unit(self) -> Bool {
  within(@square() - one * one, one * one / 4096)
    and within(@x, about_one)
    and within(@y, about_one)
}

// No longer than about 1. This leaves room for the errors of several unit vectors.
pub spec fn is_short(x: Int, y: Int) -> Bool { x * x + y * y <= one * one + one * one / 512 }

// A vector as a length, and a vector of length 1 in the same direction.
pub data Polar { length: Fixed, direction: Vector }

// Splits a vector, whose parts are between -2 and 2, into its length and direction. Returns none
// for the zero vector.
pub fn Vector.polar(self) -> Polar? {
  require -2 * one < @x < 2 * one, -2 * one < @y < 2 * one
  claim (result is none) == (@x == 0 and @y == 0)
  claim if result is some(polar) { polar.direction.is_unit() }
  claim if result is some(polar) and @x >= 0 { polar.direction.x >= 0 }
  claim if result is some(polar) and @y >= 0 { polar.direction.y >= 0 }
  claim if result is some(polar) {
    0 <= polar.length and 4096 * polar.length * polar.length <= 4097 * @square()
  }

  claim if result is some(polar) {
    within(@x, 8 * (polar.length + 1)) and within(@y, 8 * (polar.length + 1))
  }

  largest = max(@x.abs(), @y.abs())
  if largest == 0 { return none }

  // The larger part is scaled to at least 1/2, or squaring a short vector would lose its digits.
  scale = fraction_bits + 1 - bit_width(largest)
  prove one <= largest << scale < 2 * one
  prove within(@x << scale, largest << scale), within(@y << scale, largest << scale)
  x = (@x << scale) >> 1
  y = (@y << scale) >> 1
  prove within(x, one), within(y, one), not within(x, one / 2 - 1) or not within(y, one / 2 - 1)
  prove one * one / 4 <= x * x + y * y <= 2 * one * one
  square = mul(x, x) + mul(y, y)
  inverse = inverse_sqrt(square)
  root = mul(square, inverse)
  proof root_is_not_too_long(square, inverse, root)
  length = (root << 1) >> scale
  direction = Vector { x: mul(x, inverse), y: mul(y, inverse) }
  proof direction_is_unit(x, y, square, inverse, direction.x, direction.y)
  proof length_scales_back(@x, @y, 1 << scale, x, y, root, length)
  Polar { length, direction }
}

// Returns the square root of a number from 0 to about 1.
pub fn sqrt(x: Fixed) -> Fixed {
  require 0 <= x <= about_one
  claim 0 <= result <= about_one

  if x == 0 { return 0 }

  // Scaling by an even power of two brings x to at least 1/4, and is easy to undo.
  scale = max(fraction_bits - bit_width(x), 0) / 2
  square = x << (2 * scale)
  prove one / 4 <= square <= about_one by { cases bit_width(x) }
  inverse = inverse_sqrt(square)
  root = mul(square, inverse)
  proof root_is_not_too_long(square, inverse, root)
  proof parts_within(root, 0, about_one)
  root >> scale
}

// Entry i is 2^11 / sqrt((i + 1/2) / 256).
const inverse_sqrt_seeds: List<u16> =
  List.filled_by(513, i => u16(((1 << 31) / (2 * i + 1)).isqrt()))

// Returns 1 / sqrt(x), for x from about 1/4 to 2. Each of Newton's steps doubles the number of
// correct bits, so only the last has to be wide.
fn inverse_sqrt(x: Fixed) -> Fixed {
  require one / 4 - 4 <= x <= 2 * one
  claim is_inverse_sqrt(result, x, 8192)

  narrow_x = narrow(x)
  proof seed_is_close(x, narrow_x >> (half_bits - 8))
  var root = Int(inverse_sqrt_seeds[narrow_x >> (half_bits - 8)]) << (half_bits - 11)
  for _ in 0..3 {
    invariant is_inverse_sqrt(root << half_bits, x, 100)

    // The low half of x barely matters here.
    proof product_within(x - (narrow_x << half_bits), root, 1 << half_bits, 3 << half_bits)
    once = narrow_mul(narrow_x, root)
    proof next_product_fits(x, root << half_bits, once << half_bits)
    twice = narrow_mul(once, root)
    shortfall = (1 << half_bits) - twice
    proof shortfall_is_close(x, root << half_bits, once << half_bits, twice << half_bits)
    next = root + (narrow_mul(root, shortfall) >> 1)
    proof newton_step(x, root << half_bits, shortfall << half_bits, next << half_bits)
    root = next
  }

  wide_root = i128(root) << half_bits
  shortfall = one - mul(mul(x, wide_root), wide_root)
  proof shortfall_is_close(x, wide_root, mul(x, wide_root), one - shortfall)
  proof newton_step(x, wide_root, shortfall, wide_root + (mul(wide_root, shortfall) >> 1))
  wide_root + (mul(wide_root, shortfall) >> 1)
}

// Multiplies an Int by a high half. The result has the Int's scale.
pub inline fn narrow_mul(a: Int, b: Int) -> Int {
  require -4 * one <= a * b < 4 * one

  Int((i128(a) * b) >> half_bits)
}
