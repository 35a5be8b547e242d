// Why a vector's direction has a length of about 1.

part of fixed

// The error of a product that was worked out from high halves alone.
spec fn narrow_error() -> Int { one << 66 }

// x * root^2 is 1, to one part in this many.
spec fn is_inverse_sqrt(root: Int, x: Int, parts: Int) -> Bool {
  one / 3 * 2 <= root <= one / 4 * 9
    and within(parts * (x * root * root - one * one * one), one * one * one)
}

// Rounding a number barely changes its square.
pub proof fn square_of_rounded(rounded: Int, exact: Int) {
  require within(rounded, 4 * one), within(rounded * one - exact, 20 * one)
  claim within(rounded * rounded * one * one - exact * exact, 256 * one * one * one)

  product_within(rounded * one - exact, rounded * one + exact, 20 * one, 9 * one * one)
}

pub proof fn product_within(a: Int, b: Int, a_limit: Int, b_limit: Int) {
  require within(a, a_limit), within(b, b_limit)
  claim within(a * b, a_limit * b_limit)
}

fn is_good_seed(i: Int, seed: u16) -> Bool {
  require 0 <= i <= 512

  square = Int(seed) * seed
  1400 <= seed <= 4200 and 100 * i * square >= 99 << 30 and 100 * (i + 1) * square <= 101 << 30
}

const seeds_are_good: Bool = every i in 63..513 { is_good_seed(i, inverse_sqrt_seeds[i]) }

proof fn seed_is_close(x: Int, i: Int) {
  require 63 <= i <= 512, i * one <= 256 * x < (i + 1) * one
  claim is_inverse_sqrt(Int(inverse_sqrt_seeds[i]) * (one >> 11), x, 100)

  spec seed = Int(inverse_sqrt_seeds[i])
  prove seeds_are_good
  prove is_good_seed(i, inverse_sqrt_seeds[i])
  mul_monotonic(i * one, 256 * x, seed * seed)
}

proof fn next_product_fits(x: Int, root: Int, once: Int) {
  require is_inverse_sqrt(root, x, 100), within(once * one - x * root, narrow_error())
  claim within(once * root, 2 * one * one)

  product_within(once * one - x * root, root, narrow_error(), 3 * one)
}

proof fn shortfall_is_close(x: Int, root: Int, once: Int, twice: Int) {
  require within(root, 3 * one)
  require within(once * one - x * root, narrow_error()),
    within(twice * one - once * root, narrow_error())
  claim within(twice * one * one - x * root * root, 4 * one * narrow_error())

  product_within(once * one - x * root, root, narrow_error(), 3 * one)
}

// If x * root^2 is 1 - s, a step makes it (1 - s) * (1 + s/2)^2, which is about 1 - 3/4 * s^2.
proof fn newton_step(x: Int, root: Int, shortfall: Int, next: Int) {
  require one / 4 - 4 <= x <= 2 * one, is_inverse_sqrt(root, x, 100)
  require within((one - shortfall) * one * one - x * root * root, 4 * one * narrow_error())
  require within(2 * one * (next - root) - root * shortfall, narrow_error())
  claim is_inverse_sqrt(next, x, 8192)

  spec gain = 2 * one + shortfall
  spec step_error = 2 * one * next - root * gain
  spec sum = 2 * one * next + root * gain
  spec error = (one - shortfall) * one * one - x * root * root
  prove within(shortfall, one / 99)
  product_within(step_error, sum, narrow_error(), 16 * one * one)
  product_within(error, gain * gain, 4 * one * narrow_error(), 9 * one * one)
  product_within(shortfall * shortfall, 3 * one + shortfall, one * one / 9800, 4 * one)
  prove within(8192 * (x * next * next - one * one * one), one * one * one)
}

proof fn direction_is_unit(x: Int, y: Int, square: Int, inverse: Int, unit_x: Int, unit_y: Int) {
  require within(x, one), within(y, one), within(square * one - (x * x + y * y), 4 * one)
  require is_inverse_sqrt(inverse, square, 8192)
  require is_product(unit_x, x, inverse), is_product(unit_y, y, inverse)
  claim within(unit_x * unit_x + unit_y * unit_y - one * one, one * one / 4096)
  claim within(unit_x, about_one), within(unit_y, about_one)

  square_of_rounded(unit_x, x * inverse)
  square_of_rounded(unit_y, y * inverse)
  product_within(square * one - (x * x + y * y), inverse * inverse, 4 * one, 9 * one * one)
  parts_within(unit_x, unit_y, about_one)
}

// Neither part of a vector is longer than the whole.
pub proof fn parts_within(x: Int, y: Int, limit: Int) {
  require limit >= 0, x * x + y * y <= limit * limit
  claim within(x, limit), within(y, limit)
}

pub proof fn has_large_part(vector: Vector) {
  require vector.is_unit()
  claim not within(vector.x, one / 2) or not within(vector.y, one / 2)
}

proof fn root_is_not_too_long(square: Int, inverse: Int, root: Int) {
  require one / 4 - 4 <= square <= 2 * one, is_inverse_sqrt(inverse, square, 8192)
  require is_product(root, square, inverse)
  claim one / 8 <= root <= 5 * one, 8192 * root * root <= 8193 * square * one

  product_grows(root * one, root * one, square * inverse, square * inverse)
}

proof fn length_scales_back(
  x: Int,
  y: Int,
  factor: Int,
  scaled_x: Int,
  scaled_y: Int,
  root: Int,
  length: Int,
) {
  require factor >= 1, within(x * factor, 2 * one), within(y * factor, 2 * one)
  require within(2 * scaled_x - x * factor, 1), within(2 * scaled_y - y * factor, 1)
  require root >= one / 8, 8192 * root * root <= 8193 * (scaled_x * scaled_x + scaled_y * scaled_y)
  require length * factor <= 2 * root < (length + 1) * factor
  claim 0 <= length, 4096 * length * length <= 4097 * (x * x + y * y)
  claim within(x, 8 * (length + 1)), within(y, 8 * (length + 1))

  square_of_rounded(2 * scaled_x, x * factor * one)
  square_of_rounded(2 * scaled_y, y * factor * one)
  product_grows(length * factor, length * factor, 2 * root, 2 * root)
  product_grows(one / 8, one / 8, root, root)
}
