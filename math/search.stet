// Finds where a rising function crosses zero. A search either returns a trial that has settled, or
// returns none.
import ./fixed { Fixed }

// What was found at one input, how far that is above the target, and how far off it may be.
pub data Trial<T: Plain> { found: T, miss: Fixed, tolerance: Fixed }

pub fn Trial.is_settled(self) -> Bool { -@tolerance <= @miss <= @tolerance }

// An iteration that's working settles in half as many steps, even on the flattest globe.
const max_iterations = 16

// Iterates from a guess, for a function whose slope is close to 1. The first step takes it to be 1,
// and the others follow the secant through the last two trials. Returns none as soon as it stalls,
// or steps outside low..=high.
pub fn iterate<T: Plain>(
  guess: Fixed,
  low: Fixed,
  high: Fixed,
  probe: fn(Fixed) -> Trial<T>,
) -> Trial<T>? {
  claim if result is some(trial) { trial.is_settled() }

  var at = guess, step: Fixed = 0, last_miss: Fixed = 0
  for iteration in 0..max_iterations {
    trial = probe(at)
    if trial.is_settled() { return trial }

    if iteration == 0 {
      step = -trial.miss
    } else {
      if not has_halved(trial.miss, last_miss) { return none }
      step = try secant_step(step, last_miss, trial.miss)
    }

    at += step
    last_miss = trial.miss
    if at < low or at > high { return none }
  }

  none
}

fn has_halved(miss: Fixed, earlier_miss: Fixed) -> Bool { 2 * miss.abs() <= earlier_miss.abs() }

// Returns the step that would reach zero, if the function kept the slope that the last step showed.
fn secant_step(last_step: Fixed, last_miss: Fixed, miss: Fixed) -> Fixed? {
  fixed.rough_mul_div(last_step, miss, last_miss - miss)
}
