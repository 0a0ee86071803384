import random
import ./demo/speech
import ./generators { any_scale }
import ./plain

// Generated look-aheads are short, so that generated audio gets through the delay.
type ShortLookAhead = Int where 0 <= it <= 24
data Short { ceiling: Ceiling, look_ahead: ShortLookAhead, release: Release }

fn Short.settings(self) -> Settings {
  Settings { ceiling: @ceiling, look_ahead: @look_ahead, release: @release }
}

// Processes audio in blocks of each size by turns. Empty audio is given as an empty block.
fn in_blocks(edit limiter: Limiter, take audio: List<i32>, sizes: [Int]) -> List<i32> {
  var at = 0, turn = 0
  loop {
    end = min(at + sizes[turn % sizes.size], audio.size)
    limiter.process(edit audio[at..end])
    if end == audio.size { return audio }
    (at, turn) = (end, turn + 1)
  }
}

// A block size that leaves any clip in one piece.
const uncut = 1 << 40

// All that comes out for clips with a join between each, including the silence at the start and the
// drained end.
fn output_for_clips(clips: [List<i32>], settings: Settings, block_size: Int) -> List<i32> {
  var limiter = Limiter(settings), output = List<i32>()
  for index, clip in clips {
    if index > 0 { limiter.join() }
    output.extend(in_blocks(edit limiter, clip, [block_size]))
  }

  // The tail starts out loud, so that it would show if draining took it for input.
  var tail = List.filled(settings.look_ahead, i32.min_value())
  limiter.drain(edit tail)
  output + tail
}

fn output_for(input: [i32], settings: Settings) -> List<i32> {
  output_for_clips([copy input], settings, uncut)
}

// These two give the same output, lined up with the input.
fn joined(clips: [List<i32>], settings: Settings, block_size: Int = uncut) -> List<i32> {
  copy output_for_clips(clips, settings, block_size)[settings.look_ahead..]
}

fn undelayed(input: [i32], settings: Settings) -> List<i32> { joined([copy input], settings) }

fn agrees_with_plain(input: [i32], settings: Settings) -> Bool {
  padded = input + List.filled(settings.look_ahead, i32(0))
  output_for(input, settings)
    == plain.limited(padded, settings.ceiling, settings.look_ahead, settings.release)
}

fn is_under(output: [i32], ceiling: Int) -> Bool {
  output.all(sample => -ceiling <= sample <= ceiling)
}

test "the gain ramps down ahead of a peak, and recovers after it" {
  input: List<i32> = [800, 800, 800, 800, -2000, 800, 800, 800, 800, 800]
  expect output_for(input, Settings { ceiling: 1000, look_ahead: 3, release: 1 })
    == [0, 0, 0, 800, 700, 600, 500, -1000, 500, 600, 700, 800, 800]
}

test "with no look-ahead there's no delay, and the ceiling still holds" {
  expect output_for([10, 400, 10], Settings { ceiling: 100, look_ahead: 0, release: 1 })
    == [10, 100, 10]
}

test "a half is rounded up, on both sides of silence" {
  settings = Settings { ceiling: 1000, look_ahead: 1, release: 1 }
  expect output_for([2000, 5, 2000, -5, 2000], settings) == [0, 1000, 3, 1000, -2, 1000]
}

test "the release carries on after a drain" {
  var limiter = Limiter(Settings { ceiling: 1000, look_ahead: 3, release: 4 })
  var first: List<i32> = [4000], second = List.filled(4, i32(800)), tail = [i32(-1); 3]
  limiter.process(edit first)
  limiter.drain(edit tail)
  expect first + tail == [0, 0, 0, 1000]

  limiter.process(edit second)
  limiter.drain(edit tail)
  expect second + tail == [0, 0, 0, 492, 569, 627, 670]
}

test "a very high peak can land 1 under the ceiling" {
  settings = Settings { ceiling: 1_200_000_000, look_ahead: 0, release: 1 }
  expect output_for([2_000_000_000, -2_000_000_000], settings) == [1_199_999_999, -1_199_999_999]
}

test "the output is the plain version's" (input: List<i32>, short: Short) {
  expect agrees_with_plain(input, short.settings())
}

test "no sample exceeds the ceiling" (input: List<i32>, short: Short) {
  expect is_under(output_for(input, short.settings()), short.ceiling)
}

test "every short recording of extreme samples is limited as the plain version says" {
  ceiling = each(1, 1000, Int(i32.max_value()))
  settings = Settings { ceiling, look_ahead: each(0, 1, 3), release: each(1, 3, Int.max_value()) }
  levels = [i32.min_value(), -1001, 0, 1000, i32.max_value()]
  for code in 0..5.pow(4) {
    input = List.filled_by(4, at => levels[code / 5.pow(at) % 5])
    expect agrees_with_plain(input, settings) and is_under(output_for(input, settings), ceiling)
  }
}

test "a falling run over the ceiling, which fills the ring, is limited" {
  settings = Settings { ceiling: 1000, look_ahead: each(1, 7, 16), release: 1 }
  input = List.filled_by(100, at => i32((9000 - 50 * at) * if at % 2 == 0 { 1 } else { -1 }))
  expect agrees_with_plain(input, settings) and is_under(output_for(input, settings), 1000)
}

test "the output is the same however the audio is cut" (blocks: List<List<i32>>, short: Short) {
  var limiter = Limiter(short.settings()), output = List<i32>()
  for block in blocks {
    var limited = copy block
    limiter.process(edit limited)
    output.extend(limited)
  }

  for _ in 0..short.look_ahead {
    var last = [i32(-1)]
    limiter.drain(edit last)
    output.extend(last)
  }

  expect output == output_for(blocks.flat_map(block => block), short.settings())
}

// The next two tests are long enough to go through the limiter in rows.

test "speech is limited as the plain version says" {
  boost = each(i32(2), 4)
  input = speech.make(seconds: 1, seed: 1).map(sample => sample * boost)
  expect not is_under(input, 29_204)
  expect agrees_with_plain(input, Settings { ceiling: 29_204, look_ahead: 240, release: 4800 })
}

// Stretches of noise, steady levels and slopes, with many near ties around the ceiling and a peak.
fn any_audio(edit rng: random.Rng, ceiling: Int) -> List<i32> {
  peak = ceiling + any_scale(edit rng, least: 1)
  var audio = List<i32>()
  for _ in 0..24 {
    starts = [0, 0, ceiling, peak, peak - rng.below(1 + peak / 20), any_scale(edit rng, least: 1)]
    start = starts[rng.below(starts.size)]
    slope = (rng.below(3) - 1) * (1 + (start >> rng.below(20)))
    noise = if rng.chance(0.3) { 1 + (peak >> rng.below(12)) } else { 1 }
    for at in 0..rng.below(if start == 0 { 200 } else { 20 }) {
      value = (start + slope * at + rng.below(noise)) * if rng.chance(0.5) { 1 } else { -1 }
      audio.push(i32(value.clamp(i32.min_value(), i32.max_value())))
    }
  }

  audio
}

test "long audio in blocks of any size is limited as the plain version says" (seed: Int) {
  var rng = random.new(seed)
  ceiling = any_scale(edit rng, least: 1)
  look_aheads = [rng.below(4), row.size - 2 + rng.below(4), rng.below(200)]
  look_ahead = look_aheads[rng.below(look_aheads.size)]
  release = if rng.chance(0.5) { 1 + rng.below(5000) } else { any_scale(edit rng, least: 1) }
  input = any_audio(edit rng, ceiling)

  var limiter = Limiter(Settings { ceiling, look_ahead, release })
  sizes = List.filled_by(input.size + 1, _ => 1 + rng.below(500))
  output = in_blocks(edit limiter, input, sizes)
  expect output == plain.limited(input, ceiling, look_ahead, release)
  expect is_under(output, ceiling)
}

test "a lesser peak that outlasts a greater one by most of a 50 ms window is still limited" {
  var input = List.filled(5000, i32(0))
  input[10] = 60_000
  input[2000] = 56_000
  output = undelayed(input, Settings { ceiling: 29_204, look_ahead: 2400, release: 4800 })
  expect output[10] == 29_204 and is_under(output, 29_204)
}

// A steady level at the ceiling, which shows every change of gain, with a few peaks. Each is a
// little lower than the last, so whether it matters depends on how far the gain has recovered.
fn with_fading_peaks(edit rng: random.Rng, ceiling: Int, look_ahead: Int) -> List<i32> {
  var audio = List.filled(2 * look_ahead + 500, i32(ceiling)), peak = 2 * ceiling, at = 0
  for _ in 0..4 {
    at += 1 + rng.below(look_ahead / 2)
    audio[at] = i32(if rng.chance(0.5) { peak } else { -peak })
    peak -= rng.below(1 + (peak >> (2 + rng.below(12))))
  }

  audio
}

fn limits_fading_peaks(seed: Int, look_ahead: Int) -> Bool {
  var rng = random.new(seed)
  (ceiling, release) = (1 << 29, look_ahead << rng.below(8))
  input = with_fading_peaks(edit rng, ceiling, look_ahead)
  var limiter = Limiter(Settings { ceiling, look_ahead, release })
  output = in_blocks(edit limiter, input, [1000])
  output == plain.limited_sparsely(input, ceiling, look_ahead, release)
    and is_under(output, ceiling)
}

test "look-aheads of 5 to 200 ms are limited as the plain version says" (seed: Int) {
  expect limits_fading_peaks(seed, 240 + random.new(seed).below(9360))
}

test "look-aheads of up to a million samples are limited the same way" {
  set_time_limit(120s)
  expect limits_fading_peaks(1, each(65_536, 999_999, 1_000_000))
}

// The tests below are about what a listener would notice. They don't depend on the plain version,
// which would share a mistake in the design.

test "audio that reaches the ceiling, and no more, is only delayed" (
  input: List<i16>,
  short: Short,
) {
  samples = input.map(sample => i32(sample))
  ceiling = max(1, Int(input.map(sample => sample.abs()).max() else 0))
  expect output_for(samples, Settings { ..short.settings(), ceiling })
    == List.filled(short.look_ahead, i32(0)) + samples
}

test "no sample is turned up or flipped" (input: List<i32>, short: Short) {
  for at, sample in undelayed(input, short.settings()) {
    expect min(input[at], 0) <= sample <= max(input[at], 0)
  }
}

test "the loudest sample is turned down no more than it needs" (input: List<i32>, short: Short) {
  at = input.find_max_by(sample => sample.abs()) else return
  needed = min(Int(input[at].abs()), short.ceiling)

  // Above 2^30, the gain's smallest step moves a sample by more than rounding makes up for.
  slack = if input[at].abs() > 1 << 30 { 1 } else { 0 }
  expect needed - slack <= undelayed(input, short.settings())[at].abs() <= needed
}

// These samples are large, so that rounding them hides little of the gain.
fn large_samples(levels: [u8]) -> List<i32> { levels.map(level => (i32(level) + 1) * 1_000_000) }

fn gains_of(input: [i32], output: [i32]) -> List<F64> {
  List.filled_by(input.size, at => F64(output[at]) / F64(input[at]))
}

fn expect_no_jump(gains: [F64], look_ahead: Int) {
  for at in 1..gains.size {
    expect (gains[at] - gains[at - 1]).abs() <= 1.0 / F64(look_ahead + 1) + 2e-6
  }
}

test "the gain never jumps" (levels: List<u8>, look_ahead: ShortLookAhead, release: Release) {
  input = large_samples(levels)
  output = undelayed(input, Settings { ceiling: 2_000_000, look_ahead, release })
  expect_no_jump(gains_of(input, output), look_ahead)
}

test "audio is untouched until the ramp starts, and again once the release is over" {
  (look_ahead, release) = (each(0, 5, 48), each(1, 2, 30, 4800))
  (peak_at, recovered_at) = (100, 100 + look_ahead + 22 * release)
  var input = List.filled(recovered_at + 100, i32(1 << 30))
  input[peak_at] = i32.min_value()
  output = undelayed(input, Settings { ceiling: 1 << 30, look_ahead, release })

  ramp_at = peak_at - look_ahead
  expect output[..ramp_at] == input[..ramp_at] and output[ramp_at] != input[ramp_at]
  expect output[ramp_at..peak_at].reversed().is_sorted() and output[peak_at + 1..].is_sorted()
  expect output[recovered_at..] == input[recovered_at..]
}

// How far the gain has got back, as a percentage, `later` samples after a lone peak halved it.
fn percent_recovered(look_ahead: Int, release: Int, later: Int) -> Int {
  ceiling = 1 << 29
  var input = List.filled(later + 1, i32(ceiling))
  input[0] = i32(2 * ceiling)
  output = undelayed(input, Settings { ceiling, look_ahead, release })
  200 * Int(output[later]) / ceiling - 100
}

test "the gain gets 63% of the way back in one release, plus at most the look-ahead" {
  (look_ahead, release) = (each(0, 240, 4800), each(480, 4800, 48_000))
  expect percent_recovered(look_ahead, release, later: release) <= 63
  expect percent_recovered(look_ahead, release, later: release + look_ahead) >= 63
}

// The rest are about joins.

const small = Settings { ceiling: 1000, look_ahead: 3, release: 4 }
const thump: List<i32> = [4000, 800, 800, 800, 800, 800]
const steady: List<i32> = [800, 800, 800, 800]

test "a join stops a thump from ducking the next clip" {
  expect joined([thump, steady], small) == [1000, 238, 303, 453, 603, 716, 800, 800, 800, 800]
  expect joined([thump + steady], small) == [1000, 238, 303, 390, 492, 569, 627, 670, 703, 727]
}

test "a clip starts as it would by itself" {
  second: List<i32> = [800, -2000, 800, 800]
  output = joined([thump, second], small)
  expect output == [1000, 238, 303, 453, 503, 516, 500, -1000, 425, 469]
  expect output[thump.size..] == undelayed(second, small)
}

test "a drain can follow a join" {
  var limiter = Limiter(small), block = copy thump, tail = [i32(-1); 3]
  limiter.process(edit block)
  limiter.join()
  limiter.drain(edit tail)
  expect block[3..] + tail == [1000, 238, 303, 453, 603, 716]
}

test "a join before any audio does nothing, and two at one place are the same as one" {
  expect joined([[], thump, [], steady], small)
    == [1000, 238, 303, 453, 603, 716, 800, 800, 800, 800]
}

test "with no look-ahead, the gain is back at once after a join" {
  expect joined([[4000, 800], [800, 800]], Settings { ..small, look_ahead: 0 })
    == [1000, 350, 800, 800]
}

test "the gain eases back over the 5 ms before a join, in blocks of any size" {
  settings = Settings { ceiling: 29_204, look_ahead: 240, release: 4800 }
  var input = List.filled(3000, i32(10_000))
  input[100] = 232_000
  clips = [copy input[..1000], copy input[1000..]]
  output = joined(clips, settings, block_size: each(3000, 1, 64, 257))
  expect output[..760] == undelayed(input, settings)[..760]
  expect output[760] == 2220 and output[880] == 6159 and output[999] == 9968
  expect output[1000..] == input[1000..] and output == joined(clips, settings)
}

test "a peak that's still in the delay at a join stays under the ceiling, without a jump" {
  late: List<i32> = [800, 800, 800, 4000]

  // The mean alone would give 650, 650, 650, 3250.
  expect joined([late, steady], small) == [650, 600, 400, 1000, 400, 600, 800, 800]
  expect joined([late, [], steady], small) == joined([late, steady], small)
  expect joined([late, []], small) == [650, 600, 400, 1000]
}

test "the ceiling holds when several clips are in the delay at once" {
  expect joined([[800, -4000], [800], [2000], steady], small)
    == [400, -1000, 400, 1000, 600, 800, 800, 800]
}

test "a late peak is scaled by the mean alone, if that keeps it under the ceiling" {
  // That's thanks to an earlier peak, then to one in the next clip, and then to rounding.
  expect joined([[4000, 800, 800, 800, 1100, 800], steady], small)
    == [1000, 238, 303, 453, 829, 716, 800, 800, 800, 800]
  expect joined([[800, 800, 800, 2000], [4000, 800, 800]], small)
    == [700, 550, 400, 625, 1000, 238, 303]
  expect joined([[800, 1001, 800, 800], [800, 800]], small) == [799, 1000, 800, 800, 800, 800]
}

fn joins_as_plain(clips: [List<i32>], settings: Settings, block_size: Int) -> Bool {
  Settings { ceiling, look_ahead, release } = settings
  var drained = copy clips
  drained[clips.size - 1].grow_by(look_ahead, 0)
  by_mean = plain.joined_by_mean(drained, ceiling, look_ahead, release)
  output = joined(clips, settings, block_size)
  output == plain.joined(drained, ceiling, look_ahead, release)[look_ahead..]
    and is_under(output, ceiling)
    and (output == by_mean[look_ahead..]) == is_under(by_mean, ceiling)
}

test "clips are joined as the plain version says" (
  first: List<i32>,
  rest: List<List<i32>>,
  short: Short,
) {
  expect joins_as_plain([first] + rest, short.settings(), block_size: 5)
}

test "long clips in blocks of any size are joined as the plain version says" (seed: Int) {
  var rng = random.new(seed)
  ceiling = any_scale(edit rng, least: 1)
  settings = Settings {
    ceiling,
    look_ahead: rng.below(100),
    release: any_scale(edit rng, least: 1),
  }

  input = any_audio(edit rng, ceiling)
  var clips: List<List<i32>> = [[]]
  for sample in input {
    if rng.chance(if sample.abs() > ceiling { 0.02 } else { 0.002 }) { clips.push([]) }
    clips[clips.size - 1].push(sample)
  }

  expect joins_as_plain(clips, settings, block_size: 1 + rng.below(500))
}

test "joins lose no sample, and the gain never jumps at one" (
  levels: List<List<u8>>,
  look_ahead: ShortLookAhead,
  release: Release,
) {
  clips = levels.map(clip => large_samples(clip))
  input = clips.flat_map(clip => clip)
  output = joined(clips, Settings { ceiling: 20_000_000, look_ahead, release })
  expect output.size == input.size
  gains = gains_of(input, output)
  expect gains.all(share => 0.0 < share <= 1.0)
  expect_no_jump(gains, look_ahead)
}

test "draining is the same as processing silence, on either side of a join" {
  var drained = Limiter(small), block: List<i32> = [800, 800, 800, 4000]
  drained.process(edit block)
  var fed = copy drained
  for size in [each(0..5), each(0..5), 3] {
    var tail = List.filled(size, i32.min_value()), silence = List.filled(size, i32(0))
    drained.drain(edit tail)
    fed.process(edit silence)
    expect tail == silence
    drained.join()
    fed.join()
  }
}
