// What the proofs need of the two tables. The build checks each fact on every entry.

part of trig

fn is_on_circle(steps: Size) -> Bool {
  near = direction_of_steps(steps)
  max(near.x.abs(), near.y.abs()) <= one
    and (mul(near.x, near.x) + mul(near.y, near.y) - one).abs() <= one >> 80
}

const sines_are_on_circle: Bool = every steps in 0..steps_per_turn { is_on_circle(steps) }

proof fn small_turn_keeps_length(steps: Int, cosine: Int, sine: Int, x: Fixed, y: Fixed) {
  require within(steps, steps_per_turn),
    within(sine, one / 300),
    within(cosine - one, one / 100_000)

  spec near = direction_of_steps(steps)

  require within(x * one - (near.x * cosine - near.y * sine), 4 * one)
  require within(y * one - (near.y * cosine + near.x * sine), 4 * one)

  claim Vector { x, y }.is_unit()

  prove sines_are_on_circle
  prove is_on_circle(steps & (steps_per_turn - 1))
  prove near == direction_of_steps(steps & (steps_per_turn - 1))
  prove within(x, about_one), within(y, about_one)
  prove within(cosine * cosine + sine * sine - one * one, one * one / 10_000)
  fixed.product_within(
    near.square(),
    cosine * cosine + sine * sine - one * one,
    2 * one * one,
    one * one / 10_000,
  )
  fixed.square_of_rounded(x, near.x * cosine - near.y * sine)
  fixed.square_of_rounded(y, near.y * cosine + near.x * sine)
}

fn is_symmetric(steps: Size) -> Bool {
  near = direction_of_steps(steps)
  direction_of_steps(steps_per_turn / 4 - steps) == Vector { x: near.y, y: near.x }
    and direction_of_steps(steps_per_turn / 2 - steps) == Vector { x: -near.x, y: near.y }
    and direction_of_steps(-steps) == Vector { x: near.x, y: -near.y }
}

const sines_are_symmetric: Bool = every steps in 0..steps_per_turn { is_symmetric(steps) }

proof fn reflections_are_near(x: Fixed, y: Fixed, steps: Int) {
  require within(x, about_one), 0 <= y <= about_one
  require 0 <= steps <= steps_per_turn / 2, is_near(Vector { x, y }, steps)
  claim if x >= 0 { is_near(Vector { x: y, y: x }, steps_per_turn / 4 - steps) }
  claim if x > 0 { is_near(Vector { x: -x, y }, steps_per_turn / 2 - steps) }
  claim if y > 0 { is_near(Vector { x, y: -y }, -steps) }

  prove sines_are_symmetric
  prove is_symmetric(steps)
}

// Says that the arcsine of what's left after these steps can't lead out of a vector's quadrant.
spec fn is_near(direction: Vector, steps: Int) -> Bool {
  require within(steps, steps_per_turn)

  near = direction_of_steps(steps)
  sine = (direction.y * near.x - direction.x * near.y) / one
  within(sine, one / 16 * 9 + 2)
    and is_in_quadrant(step * steps, direction, 0)
    and is_in_quadrant(step * steps + sine * 5 / 4, direction, 8)
}

// This tries the two vectors with the least and the most left over, of those that use an entry.
fn leaves_little(entry: Size) -> Bool {
  require entry < steps_by_sine.size

  steps = Int(steps_by_sine[entry])
  near = direction_of_steps(steps)
  steps <= steps_per_turn / 8
    and 0 <= near.x <= one
    and 0 <= near.y <= one
    and mul((one >> 10) * entry, near.x) - mul(about_one, near.y) >= -(step / 3 * 2) * steps
    and mul((one >> 10) * (entry + 1), near.x) <= one / 16 * 9
}

const entries_leave_little: Bool = every entry in 0..steps_by_sine.size { leaves_little(entry) }

proof fn entry_is_near(entry: Int, x: Fixed, y: Fixed) {
  require 0 <= entry < steps_by_sine.size, 0 <= x <= about_one
  require (one >> 10) * entry <= y <= (one >> 10) * (entry + 1)
  claim is_near(Vector { x, y }, steps_by_sine[entry])

  spec steps = Int(steps_by_sine[entry])
  spec near = direction_of_steps(steps)
  prove entries_leave_little
  prove leaves_little(entry)
  mul_monotonic((one >> 10) * entry, y, near.x)
}

pub proof fn short_fits_table(vector: Vector) {
  require fixed.is_short(vector.x, vector.y)
  claim fits_table(vector)
}
