part of model

pub proof fn target_is_allowed(audio: Recording, from: Int, at: Int) {
  require from <= at < from + audio.length
  claim audio.target(at) <= audio.allowed_by(from)
}

pub proof fn total_is_between(audio: Recording, from: Int, to: Int, low: Int, high: Int) {
  require from <= to, every at in from..to { low <= audio.target(at) <= high }
  claim (to - from) * low <= audio.total(from, to) <= (to - from) * high
  decreases to - from

  if from < to { total_is_between(audio, from, to - 1, low, high) }
}

pub proof fn total_slides(audio: Recording, from: Int, to: Int) {
  require from <= to
  claim audio.total(from + 1, to + 1)
    == audio.total(from, to) - audio.target(from) + audio.target(to)
  decreases to - from

  if from < to { total_slides(audio, from, to - 1) }
}

proof fn allowed_gain_is_safe(sample: Int, gain: Int, ceiling: Int) {
  require ceiling >= 1, 0 <= gain <= allowed(sample.abs(), ceiling)
  claim -ceiling <= scaled(sample, gain) <= ceiling
}

pub proof fn scaling_turns_down(sample: Int, gain: Int) {
  require 0 <= gain <= full
  claim min(sample, 0) <= scaled(sample, gain) <= max(sample, 0)
  claim if gain == full { scaled(sample, gain) == sample }
}

proof fn quiet_target_is_full(audio: Recording, at: Int) {
  require every earlier in 0..at + 1 { Int(audio.sample(earlier)).abs() <= audio.ceiling }
  claim audio.target(at) == full
  decreases at + 1

  if at >= 0 { quiet_target_is_full(audio, at - 1) }
}

// While the window is quiet, a cut loses at least 1/`release` of itself with each sample.
proof fn cut_shrinks(audio: Recording, at: Int) {
  require audio.is_quiet(at + 1 - audio.length, at + 1)
  claim (full - audio.target(at)) * audio.release
    <= (full - audio.target(at - 1)) * (audio.release - 1)

  (before, after) = (full - audio.target(at - 1), full - audio.target(at))
  kept = full - full.ceil_div(audio.release)
  prove after * full <= before * kept

  mul_monotonic(kept * audio.release, full * (audio.release - 1), before)
}

// So after `count` samples, at most release / (release + count) of it is left.
proof fn cut_fades(audio: Recording, start: Int, count: Int) {
  require count >= 0, audio.is_quiet(start + 2 - audio.length, start + count + 1)
  claim (full - audio.target(start + count)) * (audio.release + count)
    <= (full - audio.target(start)) * audio.release
  decreases count

  if count > 0 {
    cut_fades(audio, start, count - 1)
    cut_shrinks(audio, start + count)
  }
}

proof fn cut_halves(audio: Recording, start: Int, times: Int) {
  spec end = start + times * audio.release

  require 0 <= times <= 31, audio.is_quiet(start + 2 - audio.length, end + 1)

  claim full - audio.target(end) < 1 << (31 - times)

  decreases times

  if times > 0 {
    cut_halves(audio, start, times - 1)
    cut_fades(audio, end - audio.release, audio.release)
  }
}

proof fn same_allowed(audio: Recording, longer: Recording, from: Int, to: Int) {
  require audio.leads_to(longer), to <= audio.samples.size
  claim longer.allowed_by_all(from, to) == audio.allowed_by_all(from, to)
  decreases to - from

  if from < to { same_allowed(audio, longer, from, to - 1) }
}

pub proof fn same_target(audio: Recording, longer: Recording, at: Int) {
  require audio.leads_to(longer), at < audio.samples.size
  claim longer.target(at) == audio.target(at)
  decreases at + 1

  if at >= 0 { same_target(audio, longer, at - 1) }
  same_allowed(audio, longer, at + 1 - audio.length, at + 1)
}

pub proof fn same_total(audio: Recording, longer: Recording, from: Int, to: Int) {
  require audio.leads_to(longer), to <= audio.samples.size
  claim longer.total(from, to) == audio.total(from, to)
  decreases to - from

  if from < to { same_total(audio, longer, from, to - 1) }
}
