// Delays the audio, and scales each sample as it leaves by the mean of the latest targets.

import ./gain { Cut, unity }
import ./row

// How many targets are in a mean, which is one more than the delay.
pub type Length = Int where 1 <= it <= 1 << 31

// The longest window that `mean_cut` is exact for. A longer one goes a sample at a time.
const max_row_length = 1_000_000

pub type Delay {
  length: Length,
  // Two rings, of the samples and of the targets that were set as they came in. Each has a spare
  // row after its `capacity` slots, so that a row which wraps around can be read in one piece.
  samples: List<i32>,
  cuts: List<Cut>,
  capacity: Size,
  next: Size = 0,
  cut_sum: Int where 0 <= it <= 1 << 62,  // The sum of the last `length` cuts.
} where next < capacity

pub fn Delay.new(length: Length) -> Delay {
  capacity = (length + row.size).round_up(row.size)
  no_cut: Cut = 0
  Delay {
    length,
    samples: List.filled(capacity + row.size, i32(0)),
    cuts: List.filled(capacity + row.size, no_cut),
    capacity,
    cut_sum: 0,
  }
}

// Takes a sample and its target, and returns the sample that leaves.
pub inline fn Delay.step(edit self, sample: i32, cut: Cut) -> i32 {
  @samples[@next] = sample
  @cuts[@next] = cut
  @cut_sum += Int(cut) - @cuts[@slot_before(@length)]
  delayed = @samples[@slot_before(@length - 1)]
  @advance(1)
  gain.apply((@length * unity - @cut_sum) / @length, delayed)
}

pub fn Delay.steps_before_wrap(self) -> Int { @capacity - @next }

pub fn Delay.can_step_row(self) -> Bool {
  @steps_before_wrap() >= row.size and @length <= max_row_length
}

// Has the same effect as a step for each sample.
pub inline fn Delay.step_row(
  edit self,
  samples: [i32; row.size],
  cuts: [Cut; row.size],
) -> [i32; row.size] {
  require @can_step_row()

  row.store(edit @samples, @next, samples)
  row.store(edit @cuts, @next, cuts)
  oldest = @slot_before(@length)
  if oldest + row.size >= @capacity {
    row.store(edit @samples, @capacity, row.load(@samples, 0))
    row.store(edit @cuts, @capacity, row.load(@cuts, 0))
  }

  @advance(row.size)
  delayed = row.load(@samples, oldest + 1)
  if @cut_sum == 0 and are_all_zero(cuts) { return delayed }
  @scale_row(delayed, cuts, row.load(@cuts, oldest))
}

inline fn are_all_zero(cuts: [Cut; row.size]) -> Bool {
  var bits = i32(0)
  for k in 0..row.size { bits |= cuts[k] }
  bits == 0
}

const pairs = row.size / 2

type RowSum = Int where 0 <= it <= max_row_length * unity
type WideCut = Int where 0 <= it < unity

// Slides the sum along a row, and scales each sample by its mean. Sums need lanes twice as wide as
// samples, and the cheapest way to widen a row is to split it into its even and odd lanes.
inline fn Delay.scale_row(
  edit self,
  samples: [i32; row.size],
  entering: [Cut; row.size],
  leaving: [Cut; row.size],
) -> [i32; row.size] {
  var odd_changes: [Change1; pairs] = [0; pairs], changes: [Change2; pairs] = [0; pairs]
  for k in 0..pairs {
    odd_changes[k] = Int(u32(entering[2 * k + 1])) - Int(u32(leaving[2 * k + 1]))
  }

  for k in 0..pairs {
    changes[k] = odd_changes[k] + Int(u32(entering[2 * k])) - Int(u32(leaving[2 * k]))
  }

  start: RowSum = @cut_sum
  length = @length
  totals = running_totals(changes)
  @cut_sum += totals[pairs - 1]

  var even: [WideCut; pairs] = [0; pairs], odd: [WideCut; pairs] = [0; pairs]
  for k in 0..pairs {
    sum = start + totals[k]
    even[k] = mean_cut(sum - odd_changes[k], length)
    odd[k] = mean_cut(sum, length)
  }

  var means: [Cut; row.size] = [0; row.size], scaled = [i32(0); row.size]
  for k in 0..row.size {
    means[k] = if k % 2 == 0 { i32(even[k / 2]) } else { i32(odd[k / 2]) }
  }

  for k in 0..row.size { scaled[k] = gain.apply_cut(means[k], samples[k]) }
  scaled
}

// What the sum can change by in 1 sample, 2 samples and so on. With these, no addition needs a
// guard.
type Change1 = Int where -unity <= it <= unity
type Change2 = Int where -2 * unity <= it <= 2 * unity
type Change4 = Int where -4 * unity <= it <= 4 * unity
type Change8 = Int where -8 * unity <= it <= 8 * unity
type Change16 = Int where -16 * unity <= it <= 16 * unity
type Change32 = Int where -32 * unity <= it <= 32 * unity
type Change64 = Int where -64 * unity <= it <= 64 * unity

// Replaces each lane with the sum of itself and the lanes before it.
inline fn running_totals(of_2: [Change2; pairs]) -> [Change64; pairs] {
  var of_4: [Change4; pairs] = [0; pairs], of_8: [Change8; pairs] = [0; pairs]
  var of_16: [Change16; pairs] = [0; pairs], of_32: [Change32; pairs] = [0; pairs]
  var of_64: [Change64; pairs] = [0; pairs]
  for k in 0..pairs {
    of_4[k] = of_2[k] + if k >= 1 { of_2[k - 1] } else { 0 }
  }

  for k in 0..pairs {
    of_8[k] = of_4[k] + if k >= 2 { of_4[k - 2] } else { 0 }
  }

  for k in 0..pairs {
    of_16[k] = of_8[k] + if k >= 4 { of_8[k - 4] } else { 0 }
  }

  for k in 0..pairs {
    of_32[k] = of_16[k] + if k >= 8 { of_16[k - 8] } else { 0 }
  }

  for k in 0..pairs {
    of_64[k] = of_32[k] + if k >= 16 { of_32[k - 16] } else { 0 }
  }

  of_64
}

// From 2^52 to 2^53, floats are the whole numbers, and their low bits count up with them. So adding
// one of these converts or rounds a number, in a way that vectors can do.
const whole = 4_503_599_627_370_496.0
const whole_bits = Int(whole.bits())
const rounder = 1.5 * whole

// `sum.ceil_div(length)`, without a division for each lane. Adding (length - 1) / 2 to the sum
// makes the answer the nearest whole number to the quotient, with 1 / (2 * length) to spare. The
// floats are out by at most 2^-21, which is less.
inline fn mean_cut(sum: Int, length: Length) -> Cut {
  centered = F64.from_bits(u64(whole_bits + sum)) - (whole - F64(length - 1) / 2.0)
  i32((centered * (1.0 / F64(length)) + rounder).bits() & (unity - 1))
}

fn Delay.slot_before(self, distance: Size) -> Int {
  if @next >= distance { @next - distance } else { @next - distance + @capacity }
}

inline fn Delay.advance(edit self, count: Size) {
  @next = if @next + count < @capacity { @next + count } else { 0 }
}
