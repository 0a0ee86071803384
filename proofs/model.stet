// What's true of the targets and their mean, which are steps toward the model's answer.

part of model

pub proof fn total_is_between(audio: Recording, from: Int, to: Int, low: Int, high: Int) {
  require from <= to, every at in from..to { low <= audio.target(at) <= high }
  claim (to - from) * low <= audio.total(from, to) <= (to - from) * high
  decreases to - from

  if from < to { total_is_between(audio, from, to - 1, low, high) }
}

pub proof fn total_slides(audio: Recording, from: Int, to: Int) {
  require from <= to
  claim audio.total(from + 1, to + 1)
    == audio.total(from, to) - audio.target(from) + audio.target(to)
  decreases to - from

  if from < to { total_slides(audio, from, to - 1) }
}

pub proof fn scaling_turns_down(sample: Int, gain: Int) {
  require 0 <= gain <= full
  claim min(sample, 0) <= scaled(sample, gain) <= max(sample, 0)
  claim if gain == full { scaled(sample, gain) == sample }
}

// While the window is quiet, a cut loses at least 1/`release` of itself with each sample.
proof fn cut_shrinks(audio: Recording, at: Int) {
  require audio.is_quiet(at + 1 - audio.window, at + 1)
  claim (full - audio.one_clip_target(at)) * audio.release
    <= (full - audio.one_clip_target(at - 1)) * (audio.release - 1)

  (before, after) = (full - audio.one_clip_target(at - 1), full - audio.one_clip_target(at))
  kept = full - full.ceil_div(audio.release)
  prove after * full <= before * kept

  mul_monotonic(kept * audio.release, full * (audio.release - 1), before)
}

// The first four terms of the series for e^(count / release), times 6 * release^3.
spec fn growth(count: Int, release: Int) -> Int {
  6 * release * release * (release + count) + count * count * (3 * release + count)
}

proof fn shrinking_outruns_growth(before: Int, after: Int, count: Int, release: Int) {
  require count >= 0, release >= 1, before >= 0, after * release <= before * (release - 1)
  claim after * growth(count + 1, release) <= before * growth(count, release)

  // The series grows by at most 1/`release` of its new value.
  prove growth(count + 1, release) * (release - 1) <= growth(count, release) * release
}

// So over `count` samples, a cut shrinks by at least as much as that series grows.
proof fn cut_fades(audio: Recording, start: Int, count: Int) {
  require count >= 0, audio.is_quiet(start + 2 - audio.window, start + count + 1)
  claim (full - audio.one_clip_target(start + count)) * growth(count, audio.release)
    <= (full - audio.one_clip_target(start)) * growth(0, audio.release)
  decreases count

  if count > 0 {
    at = start + count
    cut_fades(audio, start, count - 1)
    cut_shrinks(audio, at)
    shrinking_outruns_growth(
      full - audio.one_clip_target(at - 1),
      full - audio.one_clip_target(at),
      count - 1,
      audio.release,
    )
  }
}

// One release gets the target at least 5/8 of the way back.
proof fn cut_after_one_release(audio: Recording, start: Int) {
  require audio.is_quiet(start + 2 - audio.window, start + audio.release + 1)
  claim 8 * (full - audio.one_clip_target(start + audio.release))
    <= 3 * (full - audio.one_clip_target(start))

  cut_fades(audio, start, audio.release)
}

// The most that can be left of any cut after this many releases.
spec fn most_left(releases: Int) -> Int {
  if releases <= 0 { full } else { most_left(releases - 1) * 3 / 8 }
}

proof fn cut_after_releases(audio: Recording, start: Int, releases: Int) {
  spec end = start + releases * audio.release

  require releases >= 0, audio.is_quiet(start + 2 - audio.window, end + 1)

  claim full - audio.one_clip_target(end) <= most_left(releases)

  decreases releases

  if releases > 0 {
    cut_after_releases(audio, start, releases - 1)
    cut_after_one_release(audio, end - audio.release)
  }
}

pub proof fn same_one_clip_target(audio: Recording, longer: Recording, at: Int) {
  require audio.leads_to(longer), at < audio.samples.size
  claim longer.one_clip_target(at) == audio.one_clip_target(at)
  decreases at + 1

  if at >= 0 { same_one_clip_target(audio, longer, at - 1) }
}

pub proof fn same_total(audio: Recording, longer: Recording, from: Int, to: Int) {
  require audio.leads_to(longer), to <= audio.samples.size
  claim longer.total(from, to) == audio.total(from, to)
  decreases to - from

  if from < to {
    same_total(audio, longer, from, to - 1)
    same_target(audio, longer, to - 1)
  }
}

// While the targets are at most `high`, so is their mean, and it moves in steps as much smaller.
pub proof fn mean_drifts(audio: Recording, from: Int, to: Int, high: Int) {
  require from <= to, every at in from + 1 - audio.length..to + 1 { audio.target(at) <= high }
  claim audio.mean(from) <= high and audio.mean(to) <= high
  claim (audio.mean(to) - audio.mean(from)).abs() <= (to - from) * high.ceil_div(audio.length)
  decreases to - from

  if from < to {
    mean_drifts(audio, from, to - 1, high)
    mean_steps(audio, to, high)
  }
}

proof fn mean_steps(audio: Recording, at: Int, high: Int) {
  require audio.target(at) <= high, audio.target(at - audio.length) <= high
  claim (audio.mean(at) - audio.mean(at - 1)).abs() <= high.ceil_div(audio.length)

  total_slides(audio, at - audio.length, at)
}

pub proof fn mean_is_between(audio: Recording, at: Int, low: Int, high: Int) {
  require every earlier in at + 1 - audio.length..at + 1 { low <= audio.target(earlier) <= high }

  claim low <= audio.mean(at) <= high
}

pub proof fn louder_allows_less(quieter: Int, louder: Int, aim: Int) {
  require quieter <= louder, aim >= 1
  claim allowed(louder, aim) <= allowed(quieter, aim)
}

pub proof fn one_clip_target_is_at_least(audio: Recording, at: Int, low: Int) {
  require low <= full, every earlier in -audio.window..at + 1 { low <= audio.allowed_by(earlier) }
  claim audio.one_clip_target(at) >= low
  decreases at + 1

  if at >= 0 { one_clip_target_is_at_least(audio, at - 1, low) }
}

// The mean turns no sample up, and flips none.
pub proof fn mean_only_turns_down(audio: Recording, at: Int) {
  claim min(audio.delayed(at), 0) <= audio.output_by_mean(at) <= max(audio.delayed(at), 0)
}

// Once the last peak is far enough behind, the mean is full again. Each release leaves at most 3/8
// of a cut, so 22 of them use up its 31 bits.
pub proof fn mean_recovers(audio: Recording, at: Int) {
  spec look_ahead = audio.length - 1

  require audio.is_quiet(at + 2 - audio.window - look_ahead - 22 * audio.release, at + 1)

  claim audio.output_by_mean(at) == audio.delayed(at) and audio.mean(at) == full

  prove every earlier in at - look_ahead..at + 1 { audio.target(earlier) == full } by {
    (start, calm) = (audio.clip_start(earlier), earlier - 22 * audio.release)
    cut_after_releases(audio.clip_from(start), calm - start, 22)
  }
}

// From one sample to the next, the mean moves by at most 1/`length` of full gain, rounded up.
pub proof fn mean_never_jumps(audio: Recording, at: Int) {
  claim (audio.mean(at) - audio.mean(at - 1)).abs() <= full.ceil_div(audio.length)

  total_slides(audio, at - audio.length, at)
}

// What the mean has given back doesn't depend on what comes in later.
pub proof fn mean_ignores_the_future(audio: Recording, longer: Recording, at: Int) {
  require audio.leads_to(longer), at < audio.samples.size
  claim longer.output_by_mean(at) == audio.output_by_mean(at)

  same_total(audio, longer, at + 1 - audio.length, at + 1)
}
