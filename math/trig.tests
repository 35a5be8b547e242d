import random

const tolerance: Fixed = one >> 85

// Angles in nanodegrees and their sines, which were worked out to 300 bits with mpmath.
const known_sines: List<(Int, Fixed)> = [
  (1, 0x4cc2a9116f994d4274acd8),
  (175_781_250, 0x3243f17d99497495d203de55ad91c),
  (30_000_000_000, 0x2000000000000000000000000000000),
  (44_999_999_999, 0x2d413cccfb13274910f90f7acb4b35d),
  (123_456_789_012, 0x3565338cf699865b72c84714f291d8e),
]

test "sines and cosines match known values" {
  for (nanodegrees, sine) in known_sines {
    expect (direction_of(radians(nanodegrees)).y - sine).abs() <= tolerance
    expect (direction_of(radians(-nanodegrees)).y + sine).abs() <= tolerance
    expect (direction_of(radians(90 * degree - nanodegrees)).x - sine).abs() <= tolerance
  }
}

test "right angles are exact" {
  for (quarters, x, y) in [(0, 1, 0), (1, 0, 1), (2, -1, 0), (-1, 0, -1)] {
    direction = Vector { x: one * x, y: one * y }
    expect direction_of(quarter_turn * quarters) == direction
    expect angle_of(direction) == quarter_turn * quarters
  }
}

fn expect_accurate(angle: Fixed) {
  // The plain series is summed at half the angle, to stay in the range that mul takes.
  sine = taylor(angle / 2, 1)
  cosine = taylor(angle / 2, 0)
  direction = direction_of(angle)
  expect (direction.x - (one - 2 * mul(sine, sine))).abs() <= tolerance
  expect (direction.y - 2 * mul(sine, cosine)).abs() <= tolerance
  expect (angle_of(direction) - angle).abs() <= tolerance
}

test "the table agrees with the plain series, and angle_of undoes it" (seed: u64) {
  var rng = random.new(seed)
  expect_accurate(radians(rng.below(360 * degree - 1) + 1 - 180 * degree) + rng.next())
}

test "they're accurate halfway between the table's entries, where the series are worst" {
  for steps in -steps_per_turn / 2..steps_per_turn / 2 { expect_accurate(step * steps + step / 2) }
}

test "angle_of is accurate at both ends of each sine in its table" {
  for i in 1..steps_by_sine.size {
    for sine in [(one >> 10) * i - 1, (one >> 10) * i] {
      var angle = sine
      for _ in 0..80 { angle += sine - taylor(angle, 1) }
      expect (angle_of(Vector { x: taylor(angle, 0), y: sine }) - angle).abs() <= tolerance
    }
  }
}

test "a tiny angle keeps its digits" {
  angle = one >> 70
  expect (direction_of(angle).y - angle).abs() <= 4
  expect (direction_of(half_turn - angle).y - angle).abs() <= 4
  expect (angle_of(Vector { x: one, y: angle }) - angle).abs() <= 4
}

test "an angle is rounded to the nearest nanodegree" (seed: u64) {
  var rng = random.new(seed)
  nanodegrees = rng.below(360 * degree + 1) - 180 * degree
  almost_half = nanodegree / 2 - (nanodegree >> 40)
  expect to_nanodegrees(radians(nanodegrees) + each(0, almost_half, -almost_half)) == nanodegrees
}
