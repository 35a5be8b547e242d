// Sines, cosines and their inverse in fixed point, to within 2^-85. Each looks up the nearest of
// 1,024 angles in a table, and covers the rest of the way with a short series.
import ./fixed { Fixed, Vector, mul, one }

// In nanodegrees.
pub const degree = 1_000_000_000

// In radians. Every other angle here is an exact multiple of it, so sums of nanodegrees stay exact,
// and a pole's cosine is exactly 0.
const nanodegree: Fixed = 92_797_620_144_528_363_529_486_144

pub const half_turn: Fixed = nanodegree * 180 * degree
pub const quarter_turn: Fixed = half_turn / 2

pub fn radians(nanodegrees: Int) -> Fixed { nanodegree * nanodegrees }

// Rounds an angle from -4 up to 4 radians to the nearest nanodegree.
pub fn to_nanodegrees(angle: Fixed) -> Int {
  scaled = mul(angle, nanodegrees_per_radian)
  Int((scaled + (1 << 85)) >> 86)
}

// This is scaled by 2^-36, to be less than 4.
const nanodegrees_per_radian: Fixed = 4_433_046_221_331_975_914_027_316_535_953_325_599

const steps_per_turn = 1024
const step: Fixed = half_turn / (steps_per_turn / 2)
const sines: List<Fixed> = List.filled_by(steps_per_turn, i => slow_sine_of_steps(i))

fn slow_sine_of_steps(steps: Int) -> Fixed {
  within_half_turn = steps % (steps_per_turn / 2)
  angle = step * min(within_half_turn, steps_per_turn / 2 - within_half_turn)
  sine = if angle <= quarter_turn / 2 { taylor(angle, 1) } else { taylor(quarter_turn - angle, 0) }
  if steps < steps_per_turn / 2 { sine } else { -sine }
}

// Sums the series of the sine if first_power is 1, or of the cosine if it's 0.
fn taylor(angle: Fixed, first_power: Int) -> Fixed {
  var term = if first_power == 1 { angle } else { one }, sum: Fixed = 0
  for power in first_power..36 by 2 {
    sum += term
    term = -mul(term, mul(angle, angle)) / ((power + 1) * (power + 2))
  }

  sum
}

inline fn direction_of_steps(steps: Int) -> Vector {
  Vector {
    x: sines[(steps + steps_per_turn / 4) & (steps_per_turn - 1)],
    y: sines[steps & (steps_per_turn - 1)],
  }
}

// Returns the cosine of an angle as x, and its sine as y.
pub fn direction_of(angle: Fixed) -> Vector {
  steps = Int((angle + step / 2) >> 64).floor_div(Int(step >> 64))
  rest = angle - step * steps
  square = mul(rest, rest)

  sine_tail = mul(square, one / 120 - mul(square, one / 5040)) - one / 6
  sine = rest + mul(mul(rest, square), sine_tail)
  cosine_tail = one / 24 + mul(square, mul(square, one / 40320) - one / 720)
  cosine = one - (square >> 1) + mul(mul(square, square), cosine_tail)

  near = direction_of_steps(steps)
  Vector { x: mul(near.x, cosine) - mul(near.y, sine), y: mul(near.y, cosine) + mul(near.x, sine) }
}

// Entry i is the number of steps whose sine is nearest to (i + 1/2) / 1024, up to an eighth of a
// turn.
const steps_by_sine: List<u8> =
  List.filled_by(725, i => nearest_steps(i128(2 * i + 1) * (one >> 11)))

fn nearest_steps(sine: Fixed) -> u8 {
  var steps: u8 = 0
  while sines[steps] + sines[steps + 1] < 2 * sine { steps += 1 }
  steps
}

// Returns the angle of a vector of length 1, from minus a half turn to a half turn.
pub fn angle_of(direction: Vector) -> Fixed {
  across = direction.x.abs()
  up = direction.y.abs()
  var steps = Int(steps_by_sine[Int(min(across, up) >> (fixed.fraction_bits - 10))])
  if up > across { steps = steps_per_turn / 4 - steps }
  if direction.x < 0 { steps = steps_per_turn / 2 - steps }
  if direction.y < 0 { steps = -steps }

  // What's left after turning back by those steps is small enough for the arcsine's series.
  near = direction_of_steps(steps)
  sine = mul(direction.y, near.x) - mul(direction.x, near.y)
  square = mul(sine, sine)
  tail = one / 40 * 3 + mul(square, one / 112 * 5 + mul(square, one / 1152 * 35))
  step * steps + sine + mul(mul(sine, square), one / 6 + mul(square, tail))
}
