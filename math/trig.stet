// Sines, cosines and their inverse in fixed point, to within 2^-85. Each looks up the nearest of
// 1,024 angles in a table, and covers the rest of the way with a short series.

part proofs/trig

must not panic

import ./fixed { Factor, Fixed, Vector, about_one, mul, one, within }

// In nanodegrees.
pub const degree = 1_000_000_000

// In radians. Every other angle here is an exact multiple of it, so sums of nanodegrees stay exact,
// and a pole's cosine is exactly 0.
const nanodegree: Fixed = 92_797_620_144_528_363_529_486_144

pub const half_turn: Fixed = nanodegree * 180 * degree
pub const quarter_turn: Fixed = half_turn / 2

// What the claims about angles allow for rounding.
pub const rounding: Fixed = one >> 80

pub fn radians(nanodegrees: Int) -> Fixed {
  require -360 * degree <= nanodegrees <= 360 * degree

  nanodegree * nanodegrees
}

// Rounds an angle from -4 up to 4 radians to the nearest nanodegree.
pub fn to_nanodegrees(angle: Factor) -> Int {
  claim within(angle - result * nanodegree, nanodegree / 2 + rounding)

  scaled = mul(angle, nanodegrees_per_radian)
  Int((scaled + (1 << 85)) >> 86)
}

// This is scaled by 2^-36, to be less than 4.
const nanodegrees_per_radian: Fixed = 4_433_046_221_331_975_914_027_316_535_953_325_599

const steps_per_turn = 1024
const step: Fixed = half_turn / (steps_per_turn / 2)
const sines: List<Fixed> = List.filled_by(steps_per_turn, i => slow_sine_of_steps(i))

fn slow_sine_of_steps(steps: Size) -> Fixed {
  within_half_turn = steps % (steps_per_turn / 2)
  angle = step * min(within_half_turn, steps_per_turn / 2 - within_half_turn)
  sine = if angle <= quarter_turn / 2 { taylor(angle, 1) } else { taylor(quarter_turn - angle, 0) }
  if steps < steps_per_turn / 2 { sine } else { -sine }
}

// Sums the series of the sine if first_power is 1, or of the cosine if it's 0.
fn taylor(angle: Fixed, first_power: Int) -> Fixed {
  require -quarter_turn <= angle <= quarter_turn, 0 <= first_power <= 1
  claim within(result, 6 * one)

  square = mul(angle, angle)
  prove within(square, one / 2 * 5)
  var term = if first_power == 1 { angle } else { one }, sum: Fixed = 0
  for power in first_power..36 by 2 {
    invariant power >= 0
    invariant if power == 0 { term == one and sum == 0 }
    invariant sum.abs() + 2 * term.abs() <= 5 * one + 4 * power

    sum += term
    term = -mul(term, square) / ((power + 1) * (power + 2))
  }

  sum
}

inline fn direction_of_steps(steps: Int) -> Vector {
  Vector {
    x: sines[(steps + steps_per_turn / 4) & (steps_per_turn - 1)],
    y: sines[steps & (steps_per_turn - 1)],
  }
}

// Returns the cosine of an angle as x, and its sine as y.
pub fn direction_of(angle: Fixed) -> Vector {
  require -2 * half_turn <= angle <= 2 * half_turn
  claim result.is_unit()

  steps = Int((angle + step / 2) >> 64).floor_div(Int(step >> 64))
  rest = small_direction(angle - step * steps)
  near = direction_of_steps(steps)
  x = mul(near.x, rest.x) - mul(near.y, rest.y)
  y = mul(near.y, rest.x) + mul(near.x, rest.y)
  proof small_turn_keeps_length(steps, rest.x, rest.y, x, y)
  Vector { x, y }
}

fn small_direction(angle: Fixed) -> Vector {
  require -one / 320 <= angle <= one / 320
  claim within(result.x - one, one / 100_000), within(result.y, one / 300)

  square = mul(angle, angle)
  prove within(square, one / 100_000)
  cube = mul(angle, square)
  fourth_power = mul(square, square)
  prove within(cube, one / 1_000_000), within(fourth_power, one / 1_000_000)

  sine_tail = mul(square, one / 120 - mul(square, one / 5040)) - one / 6
  cosine_tail = one / 24 + mul(square, mul(square, one / 40320) - one / 720)
  prove within(sine_tail, one), within(cosine_tail, one)
  Vector {
    x: one - (square >> 1) + mul(fourth_power, cosine_tail),
    y: angle + mul(cube, sine_tail),
  }
}

// Entry i is the number of steps whose sine is nearest to (i + 1/2) / 1024, up to an eighth of a
// turn.
const steps_by_sine: List<u8> =
  List.filled_by(725, i => nearest_steps(i128(2 * i + 1) * (one >> 11)))

fn nearest_steps(sine: Factor) -> u8 {
  var steps: u8 = 0
  while steps < steps_per_turn / 8 and sines[steps] + sines[steps + 1] < 2 * sine { steps += 1 }
  steps
}

// Says that an angle is in the same quadrant as a vector, or no further outside it than a margin.
pub spec fn is_in_quadrant(angle: Int, direction: Vector, margin: Int) -> Bool {
  upper = if direction.y < 0 { -angle } else { angle }
  -margin <= (if direction.x < 0 { half_turn - upper } else { upper }) <= quarter_turn + margin
}

// Says that a vector isn't too long for angle_of's table.
pub fn fits_table(direction: Vector) -> Bool {
  limit = (one >> 10) * steps_by_sine.size
  -about_one <= direction.x <= about_one
    and -about_one <= direction.y <= about_one
    and (-limit < direction.x < limit or -limit < direction.y < limit)
}

// Returns the angle of a vector of length 1, from minus a half turn to a half turn.
pub fn angle_of(direction: Vector) -> Fixed {
  require fits_table(direction)
  claim is_in_quadrant(result, direction, rounding)

  // What's left after turning back by these steps is small enough for the arcsine's series.
  steps = steps_of(direction)
  near = direction_of_steps(steps)
  step * steps + small_arcsine(mul(direction.y, near.x) - mul(direction.x, near.y))
}

// Returns about the angle of a vector of length 1, in steps.
fn steps_of(direction: Vector) -> Int {
  require fits_table(direction)
  claim within(result, steps_per_turn / 2)
  claim is_near(direction, result)

  across = direction.x.abs()
  up = direction.y.abs()
  entry = Int(min(across, up) >> (fixed.fraction_bits - 10))
  var steps = Int(steps_by_sine[entry])
  proof entry_is_near(entry, max(across, up), min(across, up))
  proof reflections_are_near(max(across, up), min(across, up), steps)
  if up > across { steps = steps_per_turn / 4 - steps }
  proof reflections_are_near(across, up, steps)
  if direction.x < 0 { steps = steps_per_turn / 2 - steps }
  proof reflections_are_near(direction.x, up, steps)
  if direction.y < 0 { steps = -steps }
  steps
}

fn small_arcsine(sine: Fixed) -> Fixed {
  require -one / 7 * 4 <= sine <= one / 7 * 4
  claim min(0, sine * 5 / 4) - 16 <= result <= max(0, sine * 5 / 4) + 16

  square = mul(sine, sine)
  prove -1 <= square <= one / 3
  tail = one / 40 * 3 + mul(square, one / 112 * 5 + mul(square, one / 1152 * 35))
  prove within(tail, one / 8)
  proof fixed.product_within(sine, square, sine.abs(), one / 2)
  proof fixed.product_within(
    mul(sine, square),
    one / 6 + mul(square, tail),
    sine.abs() / 2 + 3,
    one / 2,
  )
  sine + mul(mul(sine, square), one / 6 + mul(square, tail))
}
