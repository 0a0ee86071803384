// Measures the true peak: how high the wave goes between the samples, as well as at them.

pub module

must not panic

import ./true_peak

// How many samples a reading is made from.
internal const span = 12

// Each filter gives the wave's height at one point between the two middle samples, times `scale`.
// Its mirror image gives another.
const filters: [[i16; span]; 2] = [
  [14, 90, -161, 272, -487, 1125, 7964, -838, 390, -218, 122, -68],
  [-239, 240, -424, 730, -1364, 3810, 6388, -1641, 832, -477, 271, -155],
]

const scale = 8192

// The wave can go just over twice as high as any sample, so a reading doesn't fit 32 bits.
pub type Reading = Int where 0 <= it < 1 << 33

// Meters one channel of audio.
pub type TruePeakMeter {
  recent: [i32; span] = [0; span],                             // The oldest is first.
  pub readonly pushed: ProofOnly<List<i32>> = proof_only([]),  // Every sample so far.
}
  claim every k in 0..span {
    @recent[k] == true_peak.sample(@pushed, @pushed.size - span + k)
  }

// Makes a meter that has heard only silence.
pub fn TruePeakMeter.new() -> TruePeakMeter {
  claim result.pushed.size == 0

  TruePeakMeter {}
}

// Takes a sample, and returns its reading. A recording's true peak is its highest reading,
// including those for eleven zeros after its end.
pub fn TruePeakMeter.push(edit self, sample: i32) -> Reading {
  claim @pushed == old @pushed + [sample]
  claim result == true_peak.reading(@pushed, @pushed.size - 1)
  claim never panics
  claim terminates
  claim never allocates
  claim never frees

  var recent = [sample; span]
  for k in 0..span - 1 { recent[k] = @recent[k + 1] }
  @recent = recent
  @pushed = proof_only(@pushed + [sample])

  highest = max(height(recent, filters[0]), height(recent, filters[1]))
  max(highest.ceil_div(scale), Int(sample).abs())
}

// The sample that the next `push` will forget.
internal fn TruePeakMeter.oldest(self) -> i32 {
  claim result == true_peak.sample(@pushed, @pushed.size - span)

  @recent[0]
}

// The larger magnitude of what a filter and its mirror image give.
inline fn height(recent: [i32; span], filter: [i16; span]) -> Int {
  var forward = 0, backward = 0
  for k in 0..span {
    forward += Int(recent[k]) * Int(filter[k])
    backward += Int(recent[k]) * Int(filter[span - 1 - k])
  }

  max(forward.abs(), backward.abs())
}
