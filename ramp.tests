const quarter = unity / 4

// Tests never work out the arguments that are only for proofs.
spec fn unused() -> Recording {
  Recording { samples: [], levels: [], aim: 1000, window: 4, length: 4, release: 1 }
}

fn Ramp.gain_for(edit self, mean: Gain) -> Gain {
  @step(mean, proof_only(unused()), proof_only(Place { at: 0 }))
}

// The ramp for a join after a clip, with a ceiling of 1000 and a look-ahead of 3.
fn ramp_after(clip: [i32]) -> Ramp {
  audio: ProofOnly<Recording> = proof_only(unused())
  var delay = Delay(4), ramp = Ramp(1000, 4)
  for sample in clip { _ = delay.step(sample, 0, audio) }
  ramp.plan(delay, audio, audio)
  ramp
}

test "the gain ramps down to a peak that the mean is too high for, and back up" {
  var ramp = ramp_after([9000, 800, 800, 4000])
  for expected in [i32(600), 400, 200, 400, 600, 800] {
    expect ramp.is_active()
    expect gain.apply(ramp.gain_for(unity), 800) == expected
  }

  expect not ramp.is_active()
}

test "a mean that gets low enough in time is left alone, however late it falls" {
  var ramp = ramp_after([800, 800, 2000])
  for mean in [unity, 3 * quarter, 2 * quarter] { expect ramp.gain_for(mean) == mean }
  expect not ramp.is_active()
}
