import sim
import tasks
import ./peak_limiter { Limiter, Settings }
import ./plain

const high = i32.max_value()
const low = i32.min_value()
const mono = DeliverySettings { ceiling: 29_204, look_ahead: 240, release: 4800, channels: 1 }
const quick_stereo = DeliverySettings { ..mono, release: 10, channels: 2 }

// A recording that's been processed and drained, in blocks of each size by turns, and then trimmed
// of its delay.
fn in_blocks(input: [i32], settings: DeliverySettings, sizes: [Int]) -> List<i32> {
  var limiter = DeliveryLimiter(settings)
  delay = limiter.delay() * settings.channels

  // The tail starts out loud, so that it would show if draining took it for input.
  var output = input + List.filled(delay, low), at = 0, turn = 0
  while at < output.size {
    end = min(at + sizes[turn % sizes.size], if at < input.size { input.size } else { output.size })
    if at < input.size {
      limiter.process(edit output[at..end])
    } else {
      limiter.drain(edit output[at..end])
    }

    (at, turn) = (end, turn + 1)
  }

  expect output[..delay].all(sample => sample == 0)
  copy output[delay..]
}

fn delivered(input: [i32], settings: DeliverySettings) -> List<i32> {
  in_blocks(input, settings, [1 << 40])
}

fn repeated(pattern: [i32], times: Int) -> List<i32> {
  List.filled_by(pattern.size * times, at => pattern[at % pattern.size])
}

fn with_peak_on_the_left() -> List<i32> {
  List.filled_by(2 * 3000, at => i32(if at == 2 * 1000 { 100_000 } else { 10_000 }))
}

test "a tone whose peaks fall between its samples is turned down, though Limiter passes it" {
  input = repeated([29_000, 29_000, -29_000, -29_000], 1200)
  expect plain.true_peak(input, 1) == 41_405
  expect 28_704 <= plain.true_peak(delivered(input, mono), 1) <= 29_204

  var limiter = Limiter(Settings { ceiling: 29_204, look_ahead: 240, release: 4800 })
  var output = input + List.filled(240, i32(0))
  limiter.process(edit output)
  expect output[240..] == input
}

test "a quiet recording that's shorter than the delay comes out as it went in" {
  input: List<i32> = [20_000, -20_000, 20_000]
  expect plain.true_peak(input, 1) == 22_442
  expect delivered(input, mono) == input
}

test "a peak on the left turns the right down too, and leaves distant frames alone" {
  input = with_peak_on_the_left()
  output = delivered(input, quick_stereo)
  (left, right) = (output[2 * 1000], output[2 * 1000 + 1])
  expect 28_704 <= left <= 29_204 and (10 * right - left).abs() <= 10
  expect output[..2 * 728] == input[..2 * 728] and output[2 * 1499..] == input[2 * 1499..]
}

test "a block can be empty, or end in the middle of a frame" {
  input = with_peak_on_the_left()
  expect in_blocks(input, quick_stereo, [1]) == delivered(input, quick_stereo)
  expect in_blocks(input, quick_stereo, [3, 0, 257]) == delivered(input, quick_stereo)
}

test "eight channels of the loudest tone are brought down to the lowest ceiling" {
  input = repeated([high, high, low, low], 250).flat_map(sample => List.filled(8, sample))
  output =
    delivered(input, DeliverySettings { ceiling: 1000, look_ahead: 48, release: 1, channels: 8 })
  for index in 1..8 {
    expect plain.channel(output, 8, index) == plain.channel(output, 8, 0)
  }

  expect 903 <= plain.true_peak(output, 8) <= 1000
}

test "a caller can check each setting" {
  expect [0, 1, 8, 9].filter(count => Channels.of(count) is not none) == [1, 8]
  expect [47, 48, (1 << 31) - 1, 1 << 31].filter(frames => DeliveryLookAhead.of(frames) is not none)
    == [48, (1 << 31) - 1]
  expect [999, 1000, (1 << 31) - 1, 1 << 31].filter(level => DeliveryCeiling.of(level) is not none)
    == [1000, (1 << 31) - 1]
  expect LookAhead.of(0) == 0 and Ceiling.of(1) == 1
}

fn is_refused(ceiling: Int, look_ahead: Int, release: Int, channels: Int) -> Bool {
  _ = tasks.isolated(
    () => DeliveryLimiter(DeliverySettings { ceiling, look_ahead, release, channels }).delay()
  ) catch _ {
    return true
  }

  false
}

test "a setting that's out of range panics" {
  sim.allow_panics(5)
  expect not is_refused(1000, 48, 1, each(1, 8))
  expect is_refused(1000, 48, 1, 0) and is_refused(1000, 48, 1, 9)
  expect is_refused(1000, 48, 0, 1)
  expect is_refused(1000, 47, 1, 1)
  expect is_refused(999, 48, 1, 1)
}
