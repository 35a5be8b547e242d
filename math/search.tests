import ./fixed { one }

const tolerance: Fixed = one >> 80

fn trial_at(at: Fixed, miss: Fixed) -> Trial<Fixed> { Trial { found: at, miss, tolerance } }

fn guess_at(at: Fixed) -> Guess { Guess { at, inverse_slope: one } }

// This crosses zero at 1/2.
fn gentle(at: Fixed) -> Trial<Fixed> { trial_at(at, at + mul(at, at) / 8 - one / 32 * 17) }

// This jumps over zero at 1/3, so no search can settle.
fn broken(at: Fixed) -> Trial<Fixed> {
  trial_at(at, if at < one / 3 { -one / 8 } else { one / 8 })
}

test "an iteration settles on a gentle curve" {
  trial = iterate(guess_at(each(0, one)), 0, one, gentle) else panic("it should settle")
  expect (trial.found - one / 2).abs() <= tolerance
}

test "the right slope reaches the zero of a line in one step" {
  var probes = 0
  found = iterate(Guess { at: 0, inverse_slope: 2 * one }, 0, one, at => {
    probes += 1
    trial_at(at, at / 2 - one / 4)
  })

  expect found?.found == one / 2 and probes == 2
}

test "an iteration gives up when it stalls" {
  var probes = 0
  found = iterate(guess_at(0), 0, one, at => {
    probes += 1
    broken(at)
  })

  expect found is none and probes == 2
}

test "an iteration gives up when it would leave its range" {
  expect iterate(guess_at(0), 0, one / 4, gentle) is none
}

test "an iteration that's still closing in when its steps run out gives no answer" {
  var miss = one / 8
  found = iterate(guess_at(one), 0, one, at => {
    miss /= 3
    trial_at(at, miss)
  })

  expect found is none and miss > tolerance
}

// This is level, apart from a ramp at 1/3 that's 2^-33 wide.
fn steep(at: Fixed) -> Trial<Fixed> {
  trial_at(at, (at - one / 3).clamp(-(one >> 34), one >> 34) << 30)
}

// This is a cubic that's level where it crosses zero, at 1/3.
fn flat(at: Fixed) -> Trial<Fixed> {
  offset = at - one / 3
  trial_at(at, mul(mul(offset, offset), offset))
}

test "bracketing settles where iterating stalls" {
  expect iterate(guess_at(0), 0, one, steep) is none
  expect bracket(0, one, steep) is some(trial) and (trial.found - one / 3).abs() <= one >> 110

  expect iterate(guess_at(0), 0, one, flat) is none
  expect bracket(0, one, flat) is some(trial) and (trial.found - one / 3).abs() <= one >> 26
}

test "bracketing finds a zero at either end, and prefers the high one" {
  expect bracket(one / 2, one, gentle)?.found == one / 2
  expect bracket(0, one / 2, gentle)?.found == one / 2
  expect bracket(0, one, at => trial_at(at, 0))?.found == one
}

test "bracketing gives no answer if there's no zero" {
  var probes = 0
  found = bracket(0, one, at => {
    probes += 1
    broken(at)
  })

  expect found is none and probes < 130
  expect bracket(0, one / 4, gentle) is none
  expect bracket(one * 3 / 4, one, gentle) is none
}
