// What the meter should read, as NOTES.md describes it. This is only for proofs, and shares no
// code with the real one.

part proofs/true_peak

import ./model { full }

// There's silence before the start, and after the end.
pub spec fn sample(samples: [i32], at: Int) -> Int {
  if 0 <= at < samples.size { samples[at] } else { 0 }
}

// One of the four sums of the twelve samples that end at `at`.
pub spec fn sum(samples: [i32], at: Int, row: Int) -> Int {
  opaque

  match row {
    0 => weighted(samples, at, [14, 90, -161, 272, -487, 1125, 7964, -838, 390, -218, 122, -68])
    1 => weighted(samples, at, [-68, 122, -218, 390, -838, 7964, 1125, -487, 272, -161, 90, 14])
    2 => weighted(samples, at, [
      -239, 240, -424, 730, -1364, 3810, 6388, -1641, 832, -477, 271, -155,
    ])
    else =>
      weighted(samples, at, [-155, 271, -477, 832, -1641, 6388, 3810, -1364, 730, -424, 240, -239])
  }
}

spec fn weighted(samples: [i32], at: Int, weights: [Int; 12]) -> Int {
  weights[0] * sample(samples, at - 11)
    + weights[1] * sample(samples, at - 10)
    + weights[2] * sample(samples, at - 9)
    + weights[3] * sample(samples, at - 8)
    + weights[4] * sample(samples, at - 7)
    + weights[5] * sample(samples, at - 6)
    + weights[6] * sample(samples, at - 5)
    + weights[7] * sample(samples, at - 4)
    + weights[8] * sample(samples, at - 3)
    + weights[9] * sample(samples, at - 2)
    + weights[10] * sample(samples, at - 1)
    + weights[11] * sample(samples, at)
}

pub spec fn height(samples: [i32], at: Int, row: Int) -> Int {
  sum(samples, at, row).abs().ceil_div(8192)
}

// The reading for the sample at `at`.
pub spec fn reading(samples: [i32], at: Int) -> Int {
  opaque

  claim sample(samples, at).abs() <= result < 1 << 33

  max(
    max(max(height(samples, at, 0), height(samples, at, 1)), sample(samples, at).abs()),
    max(height(samples, at, 2), height(samples, at, 3)),
  )
}

// One channel of some interleaved audio, which may end in the middle of a frame.
pub spec fn channel(samples: [i32], channels: Int, index: Int) -> [i32] {
  opaque

  require channels >= 1
  claim result.size == share(samples.size, channels, index)
  claim every frame in 0..result.size { result[frame] == sample(samples, frame * channels + index) }

  frames = range_list(0, share(samples.size, channels, index))
  frames.map(frame => i32(sample(samples, frame * channels + index)))
}

// How many of the first `count` interleaved samples belong to a channel.
pub spec fn share(count: Int, channels: Int, index: Int) -> Int {
  require channels >= 1

  count / channels + if index < count % channels { 1 } else { 0 }
}

// A reading doesn't depend on what comes later.
pub proof fn ignores_the_future(samples: [i32], longer: [i32], at: Int) {
  require samples.is_prefix_of(longer), at < samples.size
  claim reading(longer, at) == reading(samples, at)

  same_reading(samples, longer, 0, at)
}
