// The mean of the latest cuts, a row at a time.
//
// Vectors can't divide. So each quotient is estimated by multiplying by a reciprocal, which comes
// out at most 2 too low, and then corrected by looking at the remainder.

import ./gain { Cut, unity }
import ./row

// How many targets are in a mean, which is one more than the delay.
pub type MeanLength = Int where 1 <= it <= 1 << 31

// A longer window goes a sample at a time. A remainder of three lengths has to fit a 32-bit lane.
pub const max_row_length = (1 << 32) / 3

type Shift = Int where 0 <= it <= 31

// `shift` is the place of the length's top bit, and `reciprocal` is just under 2^(shift + 32) /
// length.
pub type Divisor { pub readonly length: MeanLength, shift: Shift, reciprocal: u32 }
  claim 1 << @shift <= @length < 2 << @shift
  claim 0 < (1 << @shift) * (1 << 32) - @reciprocal * @length <= @length

pub fn Divisor.new(length: MeanLength) -> Divisor {
  claim result.length == length
  claim never panics

  shift = 63 - length.leading_zeros()
  Divisor { length, shift, reciprocal: u32(((u64(1) << (shift + 32)) - 1) / u64(length)) }
}

pub fn Divisor.can_divide_row(self) -> Bool { @length <= max_row_length }

// Whether a quotient is no more than 2 too low.
spec fn is_close(estimate: Int, dividend: Int, length: Int) -> Bool {
  estimate >= 0 and 0 <= dividend - estimate * length < 3 * length
}

inline fn Divisor.estimate(self, dividend: Int) -> Int {
  claim if 0 <= dividend < @length * unity {
    is_close(result, dividend, @length) and result < unity
  }

  proof if 0 <= dividend < @length * unity {
    estimate_is_close(dividend, @length, 1 << @shift, @reciprocal)
  }

  Int((u64(u32.wrap(u64.wrap(dividend) >> @shift)) * u64(@reciprocal)) >> 32)
}

// Dropping the dividend's low bits costs at most 1, and so do rounding the reciprocal and the
// result.
proof fn estimate_is_close(dividend: Int, length: Int, scale: Int, reciprocal: Int) {
  spec top = dividend / scale
  spec estimate = top * reciprocal / (1 << 32)

  require 1 <= scale <= length < 2 * scale, 0 <= dividend < length * unity
  require reciprocal >= 0, 0 < scale * (1 << 32) - reciprocal * length <= length

  claim top < 1 << 32 and is_close(estimate, dividend, length) and estimate < unity

  mul_monotonic(estimate * (1 << 32), top * reciprocal, length)
}

// The exact quotient. The remainder is small, so the dividend's low bits are enough to find it.
inline fn Divisor.correct(self, estimate: u32, low_bits: u32, dividend: ProofOnly<Int>) -> Cut {
  proved require @length <= max_row_length, dividend < @length * unity
  proved require is_close(estimate, dividend, @length), low_bits == u32.wrap(dividend)
  claim 0 <= dividend - Int(result) * @length < @length

  length = u32(@length)
  left = low_bits -% estimate *% length
  prove left == dividend - estimate * @length
  quotient =
    estimate +% (if left >= length { 1 } else { 0 }) +% (if left >= 2 *% length { 1 } else { 0 })
  i32(quotient & (unity - 1))
}

// What a sum comes to once `count` cuts have entered it, and as many have left.
pub spec fn sum_after(
  start: Int,
  entering: [Cut; row.size],
  leaving: [Cut; row.size],
  count: Int,
) -> Int {
  require count <= row.size

  if count <= 0 { return start }
  sum_after(start, entering, leaving, count - 1)
    + Int(entering[count - 1])
    - Int(leaving[count - 1])
}

// Whether `mean` is the sum over the length, rounded up.
pub spec fn is_mean(mean: Int, sum: Int, length: Int) -> Bool { 0 <= mean * length - sum < length }

const pairs = row.size / 2

pub type Sum = Int where 0 <= it <= 1 << 62
type RowSum = Int where 0 <= it <= max_row_length * unity

// Slides the sum along a row, and returns its mean at each sample. Sums need lanes twice as wide as
// samples, and the cheapest way to widen a row is to split it into its even and odd lanes.
pub inline fn slide(
  edit cut_sum: Sum,
  divisor: Divisor,
  entering: [Cut; row.size],
  leaving: [Cut; row.size],
) -> [Cut; row.size] {
  proved require divisor.length <= max_row_length
  proved require every k in 0..row.size + 1 {
    0 <= sum_after(cut_sum, entering, leaving, k) <= divisor.length * (unity - 1)
  }

  claim cut_sum == sum_after(old cut_sum, entering, leaving, row.size)
  claim every k in 0..row.size {
    is_mean(result[k], sum_after(old cut_sum, entering, leaving, k + 1), divisor.length)
  }

  claim never panics

  var odd_changes: [Change1; pairs] = [0; pairs], changes: [Change2; pairs] = [0; pairs]
  for k in 0..pairs {
    odd_changes[k] = Int(u32(entering[2 * k + 1])) - Int(u32(leaving[2 * k + 1]))
  }

  for k in 0..pairs {
    changes[k] = odd_changes[k] + Int(u32(entering[2 * k])) - Int(u32(leaving[2 * k]))
  }

  start: RowSum = cut_sum
  totals = running_totals(changes)
  prove every k in 0..pairs {
    start + totals[k] == sum_after(start, entering, leaving, 2 * k + 2)
  }

  prove every k in 0..pairs {
    start + totals[k] - odd_changes[k] == sum_after(start, entering, leaving, 2 * k + 1)
  }

  cut_sum += totals[pairs - 1]

  base = start + divisor.length - 1
  var even = [0; pairs], odd = [0; pairs]
  for k in 0..pairs {
    even[k] = base + totals[k] - odd_changes[k]
    odd[k] = base + totals[k]
  }

  var even_estimates = [0; pairs], odd_estimates = [0; pairs]
  for k in 0..pairs {
    even_estimates[k] = divisor.estimate(even[k])
    odd_estimates[k] = divisor.estimate(odd[k])
  }

  estimates = low_halves(even_estimates, odd_estimates)
  dividends = low_halves(even, odd)
  var means: [Cut; row.size] = [0; row.size]
  for k in 0..row.size {
    spec dividend = if k % 2 == 0 { even[k / 2] } else { odd[k / 2] }
    means[k] = divisor.correct(estimates[k], dividends[k], proof_only(dividend))
  }

  means
}

// Puts a row back together from its even and odd lanes, keeping 32 bits of each.
inline fn low_halves(even: [Int; pairs], odd: [Int; pairs]) -> [u32; row.size] {
  claim every k in 0..row.size {
    result[k] == u32.wrap(if k % 2 == 0 { even[k / 2] } else { odd[k / 2] })
  }

  var lanes = [u32(0); row.size]
  for k in 0..row.size {
    lanes[k] = if k % 2 == 0 { u32.wrap(even[k / 2]) } else { u32.wrap(odd[k / 2]) }
  }

  lanes
}

// What the sum can change by in 1 sample, 2 samples and so on. With these, no addition needs a
// guard.
type Change1 = Int where -unity <= it <= unity
type Change2 = Int where -2 * unity <= it <= 2 * unity
type Change4 = Int where -4 * unity <= it <= 4 * unity
type Change8 = Int where -8 * unity <= it <= 8 * unity
type Change16 = Int where -16 * unity <= it <= 16 * unity
type Change32 = Int where -32 * unity <= it <= 32 * unity
type Change64 = Int where -64 * unity <= it <= 64 * unity

// Replaces each lane with the sum of itself and the lanes before it.
//
// release.stet has its own of this, `lane` and `are_sums`, which wrap in 32 bits. These sums have
// to be exact, and each round has its own range, so that no addition needs a guard.
inline fn running_totals(of_2: [Change2; pairs]) -> [Change64; pairs] {
  claim every k in 0..pairs { result[k] == of_2[k] + lane(result, k - 1) }

  var of_4: [Change4; pairs] = [0; pairs], of_8: [Change8; pairs] = [0; pairs]
  var of_16: [Change16; pairs] = [0; pairs], of_32: [Change32; pairs] = [0; pairs]
  var of_64: [Change64; pairs] = [0; pairs]
  for k in 0..pairs {
    of_4[k] = of_2[k] + if k >= 1 { of_2[k - 1] } else { 0 }
  }

  for k in 0..pairs {
    of_8[k] = of_4[k] + if k >= 2 { of_4[k - 2] } else { 0 }
  }

  for k in 0..pairs {
    of_16[k] = of_8[k] + if k >= 4 { of_8[k - 4] } else { 0 }
  }

  for k in 0..pairs {
    of_32[k] = of_16[k] + if k >= 8 { of_16[k - 8] } else { 0 }
  }

  for k in 0..pairs {
    of_64[k] = of_32[k] + if k >= 16 { of_32[k - 16] } else { 0 }
  }

  // Each round doubles how many lanes a sum covers.
  proof {
    prove are_sums(of_4, of_2, 2)
    prove are_sums(of_8, of_2, 4)
    prove are_sums(of_16, of_2, 8)
    prove are_sums(of_32, of_2, 16)
    prove are_sums(of_64, of_2, 32)
  }

  of_64
}

spec fn lane(lanes: [Int], k: Int) -> Int {
  if 0 <= k < lanes.size { lanes[k] } else { 0 }
}

// Whether each sum is of `width` lanes, going by how it differs from the sum before it.
spec fn are_sums(sums: [Int], lanes: [Int], width: Int) -> Bool {
  every k in 0..pairs {
    lane(sums, k) - lane(sums, k - 1) == lane(lanes, k) - lane(lanes, k - width)
  }
}
