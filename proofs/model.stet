part of model

pub proof fn target_is_allowed(audio: Recording, from: Int, at: Int) {
  require from <= at < from + audio.length
  claim audio.target(at) <= audio.allowed_by(from)

  unfold audio.target(at)
}

pub proof fn total_is_between(audio: Recording, from: Int, to: Int, low: Int, high: Int) {
  require from <= to, every at in from..to { low <= audio.target(at) <= high }
  claim (to - from) * low <= audio.total(from, to) <= (to - from) * high
  decreases to - from

  if from < to { total_is_between(audio, from, to - 1, low, high) }
  unfold audio.total(from, to)
}

proof fn gain_is_between(audio: Recording, at: Int, low: Int, high: Int) {
  require every earlier in at + 1 - audio.length..at + 1 { low <= audio.target(earlier) <= high }
  claim low <= audio.gain(at) <= high

  total_is_between(audio, at + 1 - audio.length, at + 1, low, high)
  unfold audio.gain(at)
}

pub proof fn total_slides(audio: Recording, from: Int, to: Int) {
  require from <= to
  claim audio.total(from + 1, to + 1)
    == audio.total(from, to) - audio.target(from) + audio.target(to)
  decreases to - from

  if from < to { total_slides(audio, from, to - 1) }
  unfold audio.total(from, to)
  unfold audio.total(from + 1, to + 1)
}

proof fn allowed_gain_is_safe(sample: Int, gain: Int, ceiling: Int) {
  require ceiling >= 1, 0 <= gain <= allowed(sample.abs(), ceiling)
  claim -ceiling <= scaled(sample, gain) <= ceiling

  unfold allowed(sample.abs(), ceiling)
  prove sample.abs() * gain <= ceiling * full
  unfold scaled(sample, gain)
}

pub proof fn scaling_turns_down(sample: Int, gain: Int) {
  require 0 <= gain <= full
  claim min(sample, 0) <= scaled(sample, gain) <= max(sample, 0)
  claim if gain == full { scaled(sample, gain) == sample }

  unfold scaled(sample, gain)
}

proof fn quiet_target_is_full(audio: Recording, at: Int) {
  require every earlier in 0..at + 1 { Int(audio.sample(earlier)).abs() <= audio.ceiling }
  claim audio.target(at) == full
  decreases at + 1

  if at >= 0 { quiet_target_is_full(audio, at - 1) }
  unfold audio.target(at)
}

// While the window is quiet, a cut loses at least 1/`release` of itself with each sample.
proof fn cut_shrinks(audio: Recording, at: Int) {
  require audio.is_quiet(at + 1 - audio.length, at + 1)
  claim (full - audio.target(at)) * audio.release
    <= (full - audio.target(at - 1)) * (audio.release - 1)

  (before, after) = (full - audio.target(at - 1), full - audio.target(at))
  kept = full - full.ceil_div(audio.release)
  prove after * full <= before * kept by {
    unfold audio.target(at)
    unfold risen(audio.target(at - 1), audio.release)
  }

  mul_monotonic(after * full, before * kept, audio.release)
  mul_monotonic(kept * audio.release, full * (audio.release - 1), before)
}

// So after `count` samples, at most release / (release + count) of it is left.
proof fn cut_fades(audio: Recording, start: Int, count: Int) {
  require count >= 0, audio.is_quiet(start + 2 - audio.length, start + count + 1)
  claim (full - audio.target(start + count)) * (audio.release + count)
    <= (full - audio.target(start)) * audio.release
  decreases count

  if count > 0 {
    cut_fades(audio, start, count - 1)
    cut_shrinks(audio, start + count)
    mul_monotonic(full - audio.target(start + count), full - audio.target(start + count - 1), count)
  }
}

proof fn cut_halves(audio: Recording, start: Int, times: Int) {
  spec end = start + times * audio.release

  require 0 <= times <= 31, audio.is_quiet(start + 2 - audio.length, end + 1)

  claim full - audio.target(end) < 1 << (31 - times)

  decreases times

  if times > 0 {
    cut_halves(audio, start, times - 1)
    cut_fades(audio, end - audio.release, audio.release)
    prove 2 * (full - audio.target(end)) <= full - audio.target(end - audio.release)
  }
}

proof fn quotients_are_close(a: Int, b: Int, length: Int) {
  require a >= 0, b >= 0, length >= 1, (a - b).abs() <= full
  claim (a / length - b / length).abs() <= full.ceil_div(length)
}

proof fn same_allowed(audio: Recording, longer: Recording, from: Int, to: Int) {
  require audio.leads_to(longer), to <= audio.samples.size
  claim longer.allowed_by_all(from, to) == audio.allowed_by_all(from, to)
  decreases to - from

  if from < to { same_allowed(audio, longer, from, to - 1) }
  unfold audio.allowed_by_all(from, to)
  unfold longer.allowed_by_all(from, to)
}

pub proof fn same_target(audio: Recording, longer: Recording, at: Int) {
  require audio.leads_to(longer), at < audio.samples.size
  claim longer.target(at) == audio.target(at)
  decreases at + 1

  if at >= 0 { same_target(audio, longer, at - 1) }
  same_allowed(audio, longer, at + 1 - audio.length, at + 1)
  unfold audio.target(at)
  unfold longer.target(at)
}

pub proof fn same_total(audio: Recording, longer: Recording, from: Int, to: Int) {
  require audio.leads_to(longer), to <= audio.samples.size
  claim longer.total(from, to) == audio.total(from, to)
  decreases to - from

  if from < to { same_total(audio, longer, from, to - 1) }
  same_target(audio, longer, to - 1)
  unfold audio.total(from, to)
  unfold longer.total(from, to)
}
