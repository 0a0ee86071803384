import random
import sim
import tasks
import ./demo/speech
import ./generators { any_scale }
import ./limiter { Limiter, Settings }
import ./plain

const high = i32.max_value()
const low = i32.min_value()
const mono = DeliverySettings { ceiling: 29_204, look_ahead: 240, release: 4800, channels: 1 }
const quick_stereo = DeliverySettings { ..mono, release: 10, channels: 2 }

// A recording that's been processed and drained, in blocks of each size by turns, and then trimmed
// of its delay.
fn in_blocks(input: [i32], settings: DeliverySettings, sizes: [Int]) -> List<i32> {
  var limiter = DeliveryLimiter(settings)
  delay = limiter.delay() * settings.channels

  // The tail starts out loud, so that it would show if draining took it for input.
  var output = input + List.filled(delay, low), at = 0, turn = 0
  while at < output.size {
    end = min(at + sizes[turn % sizes.size], if at < input.size { input.size } else { output.size })
    if at < input.size {
      limiter.process(edit output[at..end])
    } else {
      limiter.drain(edit output[at..end])
    }

    (at, turn) = (end, turn + 1)
  }

  expect output[..delay].all(sample => sample == 0)
  copy output[delay..]
}

fn delivered(input: [i32], settings: DeliverySettings) -> List<i32> {
  in_blocks(input, settings, [1 << 40])
}

fn repeated(pattern: [i32], times: Int) -> List<i32> {
  List.filled_by(pattern.size * times, at => pattern[at % pattern.size])
}

fn with_peak_on_the_left() -> List<i32> {
  List.filled_by(2 * 3000, at => i32(if at == 2 * 1000 { 100_000 } else { 10_000 }))
}

test "a tone whose peaks fall between its samples is turned down, though Limiter passes it" {
  input = repeated([29_000, 29_000, -29_000, -29_000], 1200)
  expect plain.true_peak(input, 1) == 41_405
  expect 28_704 <= plain.true_peak(delivered(input, mono), 1) <= 29_204

  var limiter = Limiter(Settings { ceiling: 29_204, look_ahead: 240, release: 4800 })
  var output = input + List.filled(240, i32(0))
  limiter.process(edit output)
  expect output[240..] == input
}

test "a quiet recording that's shorter than the delay comes out as it went in" {
  input: List<i32> = [20_000, -20_000, 20_000]
  expect plain.true_peak(input, 1) == 22_442
  expect delivered(input, mono) == input
}

test "a peak on the left turns the right down too, and leaves distant frames alone" {
  input = with_peak_on_the_left()
  output = delivered(input, quick_stereo)
  (left, right) = (output[2 * 1000], output[2 * 1000 + 1])
  expect 28_704 <= left <= 29_204 and (10 * right - left).abs() <= 10
  expect output[..2 * 728] == input[..2 * 728] and output[2 * 1499..] == input[2 * 1499..]
}

test "a block can be empty, or end in the middle of a frame" {
  input = with_peak_on_the_left()
  expect in_blocks(input, quick_stereo, [1]) == delivered(input, quick_stereo)
  expect in_blocks(input, quick_stereo, [3, 0, 257]) == delivered(input, quick_stereo)
}

test "eight channels of the loudest tone are brought down to the lowest ceiling" {
  input = repeated([high, high, low, low], 250).flat_map(sample => List.filled(8, sample))
  output =
    delivered(input, DeliverySettings { ceiling: 1000, look_ahead: 48, release: 1, channels: 8 })
  for index in 1..8 {
    expect plain.channel(output, 8, index) == plain.channel(output, 8, 0)
  }

  expect 903 <= plain.true_peak(output, 8) <= 1000
}

test "a lone sample that passes the mark comes out 8 above it" {
  expect delivered([each(i32(28_712), 28_713, 29_204)], mono) == [28_712]
}

// What comes out for a block, and then for a drain of `count` samples.
fn with_drain(edit limiter: DeliveryLimiter, take block: List<i32>, count: Size) -> List<i32> {
  var tail = List.filled(count, low)
  limiter.process(edit block)
  limiter.drain(edit tail)
  block + tail
}

test "a drain finishes an unfinished frame with silence" {
  var limiter = DeliveryLimiter(DeliverySettings { ..mono, channels: 2 })
  output = with_drain(edit limiter, [10_000, -5000, 100_000], 505)
  expect output[..504] == List.filled(504, i32(0)) and output[504..] == [2871, -1436, 28_712, 0]
}

test "a drain doesn't reset the gain" {
  var used = DeliveryLimiter(mono), fresh = DeliveryLimiter(mono)
  steady = List.filled(3, i32(10_000))
  expect with_drain(edit used, [232_000], 252).last_items(1) == [28_712]
  expect with_drain(edit used, steady, 252).last_items(3) == [1457, 1458, 1460]
  expect with_drain(edit fresh, steady, 252).last_items(3) == steady
}

test "output that's cut off without a drain can read over the ceiling" {
  var limiter = DeliveryLimiter(mono)
  output = with_drain(edit limiter, List.filled(1000, i32(40_000)), 252)
  expect plain.true_peak(output[..1000], 1) == 30_611 and plain.true_peak(output, 1) == 28_712
}

test "a tone that the meter reads low comes out with an amplitude over the ceiling" {
  output = delivered(repeated([0, 60_000, 60_000, 0, -60_000, -60_000], 2000), mono)
  expect output[6000..6006] == [0, 25_725, 25_725, 0, -25_725, -25_725]
  expect plain.true_peak(output, 1) == 28_712

  // The samples are 30 degrees from the wave's peaks.
  expect (F64(output[6001]) / F64(30).to_radians().cos()).round() == 29_705.0
}

test "pieces that are delivered separately can read over where they meet, but not as one episode" {
  (first, second) = (List.filled(5000, i32(40_000)), List.filled(5000, i32(-40_000)))
  (first_alone, second_alone) = (delivered(first, mono), delivered(second, mono))
  expect plain.true_peak(first_alone, 1) == 28_712 and plain.true_peak(second_alone, 1) == 28_712
  expect plain.true_peak(first_alone + second_alone, 1) == 32_387
  expect plain.true_peak(delivered(first + second, mono), 1) == 28_712
}

test "a caller can check each setting" {
  expect [0, 1, 8, 9].filter(count => Channels.of(count) is not none) == [1, 8]
  expect [47, 48, (1 << 31) - 1, 1 << 31].filter(frames => DeliveryLookAhead.of(frames) is not none)
    == [48, (1 << 31) - 1]
  expect [999, 1000, (1 << 31) - 1, 1 << 31].filter(level => DeliveryCeiling.of(level) is not none)
    == [1000, (1 << 31) - 1]
  expect LookAhead.of(0) == 0 and Ceiling.of(1) == 1
}

fn is_refused(ceiling: Int, look_ahead: Int, release: Int, channels: Int) -> Bool {
  _ = tasks.isolated(
    () => DeliveryLimiter(DeliverySettings { ceiling, look_ahead, release, channels }).delay()
  ) catch _ {
    return true
  }

  false
}

test "a setting that's out of range panics" {
  sim.allow_panics(5)
  expect not is_refused(1000, 48, 1, each(1, 8))
  expect is_refused(1000, 48, 1, 0) and is_refused(1000, 48, 1, 9)
  expect is_refused(1000, 48, 0, 1)
  expect is_refused(1000, 47, 1, 1)
  expect is_refused(999, 48, 1, 1)
}

fn any_settings(edit rng: random.Rng) -> DeliverySettings {
  DeliverySettings {
    ceiling: if rng.chance(0.1) { high } else { max(1000, any_scale(edit rng, least: 0)) },
    look_ahead: 48 + rng.below(1 << rng.below(8)),
    release: 1 + if rng.chance(0.7) { rng.below(4) } else { any_scale(edit rng, least: 0) },
    channels: 1 + rng.below(8),
  }
}

// Bursts between long pauses. Their levels are far apart, so the gain moves steeply beside samples
// of every size, and some of them only just reach the mark.
fn any_audio(edit rng: random.Rng, settings: DeliverySettings) -> List<i32> {
  mark = plain.mark(settings.ceiling, settings.look_ahead)
  var audio = List<i32>()
  for _ in 0..1 + rng.below(8) {
    is_pause = rng.chance(0.3)
    choices = [0, mark / 2, mark - 2 + rng.below(14), any_scale(edit rng, least: 0), Int(high)]
    levels = List.filled_by(settings.channels, _ => if is_pause {
      mark / 3
    } else {
      choices[rng.below(choices.size)]
    })

    for _ in 0..1 + rng.below(if is_pause { 400 } else { 1 << rng.below(8) }) {
      for level in levels {
        audio.push(i32(if rng.chance(0.5) { level } else { -1 - level }))
      }
    }
  }

  audio
}

test "audio in blocks of any size is limited as the plain version says" (seed: Int) {
  var rng = random.new(seed)
  settings = any_settings(edit rng)
  input = any_audio(edit rng, settings)
  expect in_blocks(input, settings, [rng.below(4), 1 + rng.below(300), rng.below(20)])
    == plain.delivered(
      input, settings.channels, settings.ceiling, settings.look_ahead, settings.release,
    )
}

// The tests below don't depend on the plain limiter, which would share a mistake in the design.

fn lands_on_target(input: [i32], settings: DeliverySettings) -> Bool {
  mark = plain.mark(settings.ceiling, settings.look_ahead)
  output = delivered(input, settings)
  if plain.true_peak(input, settings.channels) <= mark { return output == input }
  mark <= plain.true_peak(output, settings.channels) <= settings.ceiling
}

test "a true peak that passes the mark comes out from the mark to the ceiling" (seed: Int) {
  var rng = random.new(seed)
  settings = any_settings(edit rng)
  expect lands_on_target(any_audio(edit rng, settings), settings)
}

test "stereo speech comes out from the mark to the ceiling" {
  voices = [speech.make(seconds: 1, seed: 1), speech.make(seconds: 1, seed: 2)]
  input = List.filled_by(2 * speech.sample_rate, at => 4 * voices[at % 2][at / 2])
  expect plain.true_peak(input, 2) > 29_204
  expect lands_on_target(input, DeliverySettings { ..mono, channels: 2 })
}

test "the ceiling holds for a burst anywhere on the steepest ramps, down or up" {
  settings = DeliverySettings {
    ceiling: each(1000, 1 << 24),
    look_ahead: 48,
    release: 1,
    channels: 2,
  }

  signs =
    each([1, -1, 1, -1, 1, -1, -1, 1, -1, 1, -1, 1], [1, 1, -1, -1, 1, 1, -1, -1, 1, 1, -1, -1])
  level = each(1, 50) * settings.ceiling
  for start in 0..170 {
    var input = List.filled(2 * 182, i32(0))
    input[2 * 80] = low
    for k, sign in signs { input[2 * (start + k) + 1] = i32(sign * level) }
    expect lands_on_target(input, settings)
  }
}

test "a frame that's far from any reading over the mark is untouched" (seed: Int) {
  var rng = random.new(seed)
  settings = any_settings(edit rng)
  input = any_audio(edit rng, settings)
  output = delivered(input, settings)
  (mark, reach) = (plain.mark(settings.ceiling, settings.look_ahead), settings.look_ahead + 32)
  loudest = plain.loudest_readings(input, settings.channels)
  for at, sample in output {
    if sample == input[at] { continue }
    frame = at / settings.channels
    expect loudest[frame..].first_items(reach + 1).any(reading => reading > mark)
      or loudest[..frame].last_items(reach + 22 * settings.release).any(reading => reading > mark)
  }
}

test "every channel gets the same gain, which never jumps" (seed: Int) {
  var rng = random.new(seed)
  settings = any_settings(edit rng)
  var input = any_audio(edit rng, settings)

  // The first channel is steady, so it shows each frame's gain to within half a sample.
  steady = settings.ceiling / 2
  for at in 0..input.size by settings.channels { input[at] = i32(steady) }
  output = delivered(input, settings)
  shown = plain.channel(output, settings.channels, 0).map(sample => Int(sample))
  for at, sample in input {
    error = Int(output[at]) * steady - Int(sample) * shown[at / settings.channels]
    expect 2 * error.abs() <= steady + Int(sample).abs()
  }

  for frame in 1..shown.size {
    expect (shown[frame] - shown[frame - 1]).abs() <= steady / (settings.look_ahead + 1) + 2
  }
}

test "the gain falls ahead of a lone peak, and is 63% of the way back a release after its hold" {
  (look_ahead, release) = (each(48, 240), each(480, 4800))
  (steady, peak_at) = (1 << 20, 300)
  var input = List.filled(peak_at + look_ahead + 32 + release + 1, i32(steady))
  input[peak_at] = 1 << 30
  output = delivered(input, DeliverySettings { ceiling: 1 << 29, look_ahead, release, channels: 1 })
  (before, after) = (output[..peak_at], output[peak_at + 1..])
  expect before.reversed().is_sorted() and after.is_sorted()

  percents = after.map(sample => 100 * Int(sample - after[0]) / (steady - after[0]))
  expect percents[release - 1] <= 63 <= percents[release + look_ahead + 21]
}
