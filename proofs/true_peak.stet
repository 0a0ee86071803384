part of true_peak

pub proof fn same_reading(samples: [i32], others: [i32], delay: Int, at: Int) {
  require every k in at - 11..at + 1 { sample(others, k) == sample(samples, k - delay) }
  claim reading(others, at) == reading(samples, at - delay)

  prove every row in 0..4 { sum(others, at, row) == sum(samples, at - delay, row) }
}

pub proof fn silence_reads_zero(samples: [i32], at: Int) {
  claim if at < 0 or at >= samples.size + 11 { reading(samples, at) == 0 }
}

pub proof fn channel_at(samples: [i32], channels: Int, index: Int, frame: Int) {
  require 0 <= index < channels
  claim sample(channel(samples, channels, index), frame)
    == sample(samples, frame * channels + index)
}

// Whether the twelve samples of `output` that end at `at` are those of `input`, delayed and scaled
// by about `gain`. Each may be off by a half, plus `drift` for each step that it's from the middle.
pub spec fn is_scaled(
  input: [i32],
  output: [i32],
  delay: Int,
  at: Int,
  gain: Int,
  drift: Int,
) -> Bool {
  every k in at - 11..at + 1 {
    (sample(output, k) * full - gain * sample(input, k - delay)).abs()
      <= (at - 5 - k).abs() * drift * full + full / 2
  }
}

// A row's weights come to less than 3 * 8192, even when each is multiplied by its distance from the
// middle.
proof fn sum_is_scaled(
  input: [i32],
  output: [i32],
  delay: Int,
  at: Int,
  gain: Int,
  drift: Int,
  row: Int,
) {
  require drift >= 0, 0 <= row < 4, is_scaled(input, output, delay, at, gain, drift)
  claim (sum(output, at, row) * full - gain * sum(input, at - delay, row)).abs()
      <= (3 * drift + 2) * 8192 * full by {
    cases row
  }
}

// So the output's reading is about the input's, scaled.
pub proof fn reading_is_scaled(
  input: [i32],
  output: [i32],
  delay: Int,
  at: Int,
  gain: Int,
  drift: Int,
) {
  require drift >= 0, 0 <= gain <= full, is_scaled(input, output, delay, at, gain, drift)

  spec exact = gain * reading(input, at - delay)
  claim reading(output, at) * full >= exact - (5 * drift + 3) * full
  claim reading(output, at) * full < exact + (3 * drift + 3) * full
    or reading(output, at) == sample(output, at).abs()

  prove every row in 0..4 {
    (height(output, at, row) * full - gain * height(input, at - delay, row)).abs()
      < (3 * drift + 3) * full
  } by {
    sum_is_scaled(input, output, delay, at, gain, drift, row)
  }

  prove every row in 0..4 { gain * height(input, at - delay, row) <= exact }
  prove sample(output, at).abs() * full
    >= gain * sample(input, at - delay).abs() - (5 * drift + 1) * full
}
