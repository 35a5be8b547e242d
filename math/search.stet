// Finds where a rising function crosses zero. A search either returns one of its probe's trials
// that has settled, or returns none.

must not panic

import ./fixed { Factor, Fixed, mul }

// Each search is for an angle of up to a half turn, and this has a little room on both sides.
pub type Angle = Fixed where -fixed.one / 64 <= it <= fixed.one / 20 * 63

// What was found at one input, how far that is above the target, and how far off it may be.
pub data Trial<T: Plain> { found: T, miss: Factor, tolerance: Factor }
  where tolerance <= fixed.one >> 51

pub fn Trial.is_settled(self) -> Bool { -@tolerance <= @miss <= @tolerance }

// Where to start, and about how far the input has to move for each unit of miss.
pub data Guess { at: Angle, inverse_slope: Factor }

// Iterates from the guess, and if that stalls, brackets the zero between low and high.
pub fn solve<T: Plain>(
  guess: Guess,
  low: Angle,
  high: Angle,
  probe: fn(Angle) -> Trial<T>,
) -> Trial<T>? {
  claim if result is some(trial) {
    trial.is_settled() and any at: Angle { identical(trial, probe(at)) }
  }

  iterate(guess, low, high, probe) else bracket(low, high, probe)
}

// An iteration that's working settles in about four steps, so one that takes this many has stalled.
const max_iterations = 16

// Iterates from a guess. The first step follows the guess's slope, and the others follow the secant
// through the last two trials. Returns none as soon as it stalls, or steps outside low..=high.
fn iterate<T: Plain>(
  guess: Guess,
  low: Angle,
  high: Angle,
  probe: fn(Angle) -> Trial<T>,
) -> Trial<T>? {
  claim if result is some(trial) {
    trial.is_settled() and any at: Angle { identical(trial, probe(at)) }
  }

  var at: Fixed = guess.at, step: Fixed = 0, last_miss: Factor = 0
  for iteration in 0..max_iterations {
    invariant at == guess.at or low <= at <= high
    invariant fixed.within(step, 17 * fixed.one)

    trial = probe(at)
    if trial.is_settled() { return trial }

    if iteration == 0 {
      step = -mul(trial.miss, guess.inverse_slope)
    } else {
      if not has_halved(trial.miss, last_miss) { return none }
      step = try secant_step(step, last_miss, trial.miss)
    }

    at += step
    last_miss = trial.miss
    if at < low or at > high { return none }
  }

  none
}

// Closes in from both sides on a zero between low and high, trying high first. It's slower than
// iterating, but settles on any continuous function, however steep or flat. Returns none if the
// two sides meet without settling.
pub fn bracket<T: Plain>(low: Angle, high: Angle, probe: fn(Angle) -> Trial<T>) -> Trial<T>? {
  claim if result is some(trial) {
    trial.is_settled() and any at: Angle { identical(trial, probe(at)) }
  }

  at_high = probe(high)
  if at_high.is_settled() { return at_high }

  var below: Angle = low, above: Angle = high, at: Angle = low
  var last_at: Angle = high, last_miss: Factor = at_high.miss, best_miss: Factor = at_high.miss
  loop {
    // The first trial is at the low end, and every later one narrows the range.
    invariant at == below or below < at < above
    decreases max(above - below, 0) + Int(at == below)

    trial = probe(at)
    if trial.is_settled() { return trial }
    if trial.miss < 0 { below = at } else { above = at }
    if above - below < 2 { return none }

    // The secant is only followed while it halves the miss, and otherwise the range is halved. Both
    // have at most 124 bits to lose, so a search takes a few hundred trials at worst.
    var next = below + (above - below) / 2
    if has_halved(trial.miss, best_miss) {
      best_miss = trial.miss
      if secant_step(at - last_at, last_miss, trial.miss) is some(step)
          and below < at + step < above {
        next = at + step
      }
    }

    (last_at, last_miss, at) = (at, trial.miss, next)
  }
}

fn has_halved(miss: Factor, earlier_miss: Factor) -> Bool { 2 * miss.abs() <= earlier_miss.abs() }

// Returns the step that would reach zero, if the function kept the slope that the last step showed.
fn secant_step(last_step: Fixed, last_miss: Factor, miss: Factor) -> Fixed? {
  require last_step > i128.min_value()

  fixed.rough_mul_div(last_step, miss, last_miss - miss)
}
