import ./fixed { mul, one }

const tolerance: Fixed = one >> 80

fn trial_at(at: Fixed, miss: Fixed) -> Trial<Fixed> { Trial { found: at, miss, tolerance } }

// This crosses zero at 1/2.
fn gentle(at: Fixed) -> Trial<Fixed> { trial_at(at, at + mul(at, at) / 8 - one / 32 * 17) }

// This jumps over zero at 1/3, so no search can settle.
fn broken(at: Fixed) -> Trial<Fixed> {
  trial_at(at, if at < one / 3 { -one / 8 } else { one / 8 })
}

test "an iteration settles on a gentle curve" {
  trial = iterate(each(0, one), 0, one, gentle) else panic("it should settle")
  expect (trial.found - one / 2).abs() <= tolerance
}

test "an iteration gives up when it stalls" {
  var probes = 0
  found = iterate(0, 0, one, at => {
    probes += 1
    broken(at)
  })

  expect found is none and probes == 2
}

test "an iteration gives up when it would leave its range" {
  expect iterate(0, 0, one / 4, gentle) is none
}

test "an iteration that's still closing in when its steps run out gives no answer" {
  var miss = one / 8
  found = iterate(one, 0, one, at => {
    miss /= 3
    trial_at(at, miss)
  })

  expect found is none and miss > tolerance
}
