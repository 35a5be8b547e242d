// Arithmetic on 128-bit fixed-point numbers. It uses only integers, so every machine gives the
// same bits.

// A count of 2^-122, which the comments call a unit. Use + and - as on any integer.
pub type Fixed = i128

// A number from -4 to 4 splits into two Ints of this many fraction bits each.
pub const half_bits = 61
pub const fraction_bits = 2 * half_bits
pub const one: Fixed = 1 << fraction_bits

const low_mask: i128 = (1 << half_bits) - 1

// Returns the high half of a number from -4 up to 4, which has 61 fraction bits.
pub inline fn narrow(x: Fixed) -> Int { Int(x >> half_bits) }

// Multiplies two numbers from -4 up to 4. The result is less than two units too low, since the
// product of the low halves is left out. Multiplying by 0, 1 or -1 is exact.
pub inline fn mul(a: Fixed, b: Fixed) -> Fixed {
  a_high = narrow(a)
  b_high = narrow(b)
  crossed = i128(a_high) * Int(b & low_mask) + i128(b_high) * Int(a & low_mask)
  i128(a_high) * b_high + (crossed >> half_bits)
}

// Returns numerator / denominator, rounded down. It has to be less than 4.
pub fn ratio(numerator: Int, denominator: Int) -> Fixed {
  require numerator >= 0, denominator > 0

  shifted = i128(numerator) << half_bits
  ((shifted / denominator) << half_bits) + ((shifted % denominator) << half_bits) / denominator
}

// Returns the whole number that's nearest to x * n.
pub fn round_product(x: Fixed, n: Int) -> Int {
  product = mul(x, i128(n) << half_bits)
  Int((product + (1 << (half_bits - 1))) >> half_bits)
}

// Returns the number of bits in the magnitude of x.
inline fn bit_width(x: i128) -> Int {
  magnitude = x.abs()
  high = u64(magnitude >> 64)
  if high != 0 { 64 + high.bit_width() } else { u64(magnitude).bit_width() }
}

// Multiplies by 2^bits, where bits may be negative.
inline fn shifted(x: i128, bits: Int) -> i128 {
  if bits >= 0 { x << bits } else { x >> min(-bits, 127) }
}

// Returns x * numerator / denominator to about 58 significant bits, however small the three are.
// That's enough to aim a search's next step. Returns none if the denominator is 0, and may if the
// answer is over 4.
pub fn rough_mul_div(x: Fixed, numerator: Fixed, denominator: Fixed) -> Fixed? {
  if denominator == 0 { return none }
  if x == 0 or numerator == 0 { return 0 }

  width = bit_width(x) + bit_width(numerator) - bit_width(denominator)
  if width > fraction_bits + 3 { return none }

  product = i128(leading_bits(x)) * leading_bits(numerator)
  shifted(product / leading_bits(denominator), width - half_bits)
}

// Returns x, scaled by a power of two to be 61 bits wide.
inline fn leading_bits(x: i128) -> Int { Int(shifted(x, half_bits - bit_width(x))) }

pub data Vector { x: Fixed, y: Fixed }

// A vector as a length, and a vector of length 1 in the same direction.
pub data Polar { length: Fixed, direction: Vector }

// Splits a vector, whose parts are between -2 and 2, into its length and direction. Returns none
// for the zero vector.
pub fn Vector.polar(self) -> Polar? {
  largest = max(@x.abs(), @y.abs())
  if largest == 0 { return none }

  // The larger part is scaled to at least 1/2, or squaring a short vector would lose its digits.
  scale = fraction_bits + 1 - bit_width(largest)
  x = (@x << scale) >> 1
  y = (@y << scale) >> 1
  square = mul(x, x) + mul(y, y)
  inverse = inverse_sqrt(square)

  Polar {
    length: (mul(square, inverse) << 1) >> scale,
    direction: Vector { x: mul(x, inverse), y: mul(y, inverse) },
  }
}

// Entry i is 2^11 / sqrt((i + 1/2) / 256).
const inverse_sqrt_seeds: List<u16> =
  List.filled_by(513, i => u16(((1 << 31) / (2 * i + 1)).isqrt()))

// Returns 1 / sqrt(x), for x from about 1/4 to 2. Each of Newton's steps doubles the number of
// correct bits, so only the last has to be wide.
inline fn inverse_sqrt(x: Fixed) -> Fixed {
  narrow_x = narrow(x)
  var root = Int(inverse_sqrt_seeds[narrow_x >> (half_bits - 8)]) << (half_bits - 11)
  for _ in 0..3 {
    shortfall = (1 << half_bits) - narrow_mul(narrow_mul(narrow_x, root), root)
    root += narrow_mul(root, shortfall) >> 1
  }

  wide_root = i128(root) << half_bits
  wide_root + (mul(wide_root, one - mul(mul(x, wide_root), wide_root)) >> 1)
}

// Multiplies an Int by a high half. The result has the Int's scale.
pub inline fn narrow_mul(a: Int, b: Int) -> Int { Int((i128(a) * b) >> half_bits) }
