// The arithmetic of gains. They're fixed-point numbers, so a running sum of them never drifts, and
// every machine gives the same samples.

import ./model

pub const fraction_bits = 31

// The gain that leaves a sample as it is. It's large enough that the loudest sample can be brought
// down to the lowest ceiling, and small enough that the product of two gains fits an Int.
pub const unity = 1 << fraction_bits

pub type Gain = Int where 0 <= it <= unity

// How far a gain is below unity. No peak needs a gain of 0, so a cut fits a vector's 32-bit lane.
pub type Cut = i32 where it >= 0

// How far a sample is from silence, in either direction. The lowest i32 is the farthest.
pub type Level = Int where 1 <= it <= 1 << 31

// The largest gain that keeps a peak at or under the aim. A true peak can be higher than any
// sample.
pub fn for_peak(peak: Int, aim: Level) -> Gain {
  claim result * peak <= aim * unity
  claim result == unity or (result + 1) * peak > aim * unity
  claim result == model.allowed(peak, aim)

  if peak <= aim { unity } else { aim * unity / peak }
}

// The largest gain that leaves a sample within the ceiling once it's rounded. That allows up to a
// half more than `for_peak` does, and exactly a half only below silence, since halves round up.
pub fn highest_safe(sample: i32, ceiling: Level) -> Gain {
  claim result >= 1 and result == model.safe(sample, ceiling)

  level = Int(sample).abs()
  if level <= ceiling { return unity }
  (ceiling * unity + unity / 2 - if sample > 0 { 1 } else { 0 }) / level
}

// The share of a reduction that's still left one sample later, for a time constant in samples.
pub fn decay_for(release: Int) -> Gain {
  require release >= 1
  claim result < unity

  unity - unity.ceil_div(release)
}

// The gain one sample later, as it makes its way back to unity.
pub fn recovered(gain: Gain, decay: Gain) -> Gain {
  // The reduction is rounded down, so it runs out, and doesn't stall just short of nothing.
  claim result >= gain
  claim if gain < unity and decay < unity { result > gain }

  unity - (((unity - gain) * decay) >> fraction_bits)
}

// Scales a sample, to the nearest whole number.
pub fn apply(gain: Gain, sample: i32) -> i32 {
  claim if gain == unity { result == sample }
  claim if sample >= 0 { 0 <= result <= sample } else { sample <= result <= 0 }
  claim result == model.scaled(sample, gain)

  i32((Int(sample) * gain + unity / 2) >> fraction_bits)
}

// `apply`, in a form that only multiplies 32-bit numbers.
pub fn apply_cut(cut: Cut, sample: i32) -> i32 {
  claim result == apply(unity - Int(cut), sample)

  i32(Int(sample) + ((unity / 2 - Int(sample) * Int(cut)) >> fraction_bits))
}
