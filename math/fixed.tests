// Each operation is compared with exact arithmetic on big integers.
import big { Integer }
import random

fn exact(x: i128) -> Integer { Integer.from_i128(x) }

fn is_within(a: Integer, b: Integer, tolerance: i128) -> Bool {
  a.sub(b).abs().compare(exact(tolerance)) <= 0
}

// Returns a number of either sign, whose width is anything up to max_bits.
fn draw(edit rng: random.Rng, max_bits: Int) -> Fixed {
  bits = (i128(rng.next() >> 1) << 64) + rng.next()
  magnitude = bits >> (127 - if rng.below(2) == 0 { max_bits } else { rng.below(max_bits) })
  if rng.below(2) == 0 { magnitude } else { -magnitude }
}

test "a product is less than two units too low" (seed: u64) {
  var rng = random.new(seed)
  a = draw(edit rng, 124)
  b = draw(edit rng, 124)
  shortfall = exact(a).mul(exact(b)).shr(fraction_bits).sub(exact(mul(a, b))).to_int()
  expect shortfall == 0 or shortfall == 1
  expect mul(a, 0) == 0 and mul(a, one) == a and mul(-one, a) == -a
}

expect mul(-4 * one, -4 * one) == 16 * one

expect ratio(0, 7) == 0
expect ratio(1, 3) == one / 3
expect ratio(7, 2) == 3 * one + one / 2
expect ratio(Int.max_value(), Int.max_value()) == one
expect ratio((1 << 61) - 1, 1 << 61) == one - (1 << 61)

expect round_product(one / 3, 10) == 3
expect round_product(2 * one / 3, 10) == 7
expect round_product(-2 * one / 3, 10) == -7
expect round_product(-1, 1 << 61) == 0
expect round_product(3 * one, 1 << 61) == 3 << 61

expect floor_product(2 * one / 3, 10) == 6
expect floor_product(one / 2, 10) == 5
expect floor_product(3 * one, 1 << 61) == 3 << 61

test "a rough quotient has 58 good bits" (seed: u64) {
  var rng = random.new(seed)
  x = draw(edit rng, 124)
  numerator = draw(edit rng, 124)
  denominator = draw(edit rng, 124)
  answer = rough_mul_div(x, numerator, denominator)
  expected = exact(x).mul(exact(numerator)).div_rounded(exact(denominator), :half_even) else {
    expect answer is none
    return
  }

  if answer is some(quotient) {
    expect is_within(exact(quotient), expected, (quotient.abs() >> 58) + 2)
  } else {
    expect expected.abs().compare(exact(4 * one)) > 0
  }
}

expect rough_mul_div(one, one, 0) is none
expect rough_mul_div(1, 1, one) == 0

// These are all but 32, which is too large to hold, or to add to a search's position.
expect rough_mul_div(1 - 4 * one, 1 - 4 * one, one / 2) is none
expect rough_mul_div(4 * one - 1, 4 * one - 1, one / 2) is none

fn expect_polar(vector: Vector) {
  polar = vector.polar() else panic("only the zero vector has no direction")

  // The length is worked out with 122 more bits, to judge the direction of a short vector.
  square = exact(vector.x).pow(2).add(exact(vector.y).pow(2))
  length = square.magnitude.shl(2 * fraction_bits).sqrt().to_integer()
  expect is_within(exact(polar.length), length.shr(fraction_bits), 64)

  for (part, found) in [(vector.x, polar.direction.x), (vector.y, polar.direction.y)] {
    expected = exact(part).shl(2 * fraction_bits).div_rounded(length, :half_even)
    expect expected is some(value) and is_within(exact(found), value, 64)
  }
}

test "a length and a direction are right to 64 units" (seed: u64) {
  var rng = random.new(seed)
  vector = Vector { x: draw(edit rng, 123), y: draw(edit rng, 123) }
  if vector != (Vector { x: 0, y: 0 }) { expect_polar(vector) }
}

test "the shortest and longest vectors have directions" {
  parts = [1, -1, one / 2, -one, 2 * one - 1, 1 - 2 * one]
  for x in parts {
    expect_polar(Vector { x, y: 0 })
    for y in parts { expect_polar(Vector { x, y }) }
  }

  expect Vector { x: 0, y: 0 }.polar() is none
}

fn expect_root(x: Fixed) {
  expected = exact(x).magnitude.shl(fraction_bits).sqrt().to_integer()
  expect is_within(exact(sqrt(x)), expected, 64)
}

test "a square root is right to 64 units" (seed: u64) {
  var rng = random.new(seed)
  expect_root(draw(edit rng, fraction_bits).abs())
}

test "a square root is right on both sides of each power of two" {
  for bits in 0..=fraction_bits {
    expect_root(i128(1) << bits)
    expect_root((i128(1) << bits) - 1)
  }

  expect_root(about_one)
  expect sqrt(0) == 0
}

test "each seed of the square root is good enough at both ends of its range" {
  for i in 64..512 {
    for x in [i128(i) << 114, (i128(i + 1) << 114) - 1] {
      root = inverse_sqrt(x)
      expect (mul(mul(x, root), root) - one).abs() <= 64
    }
  }
}
