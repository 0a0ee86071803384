// Why a join keeps the ceiling, and why its ramp is no deeper than it has to be.

part of model

pub proof fn clip_at(audio: Recording, start: Int, at: Int) {
  require 0 <= start <= at
  claim audio.clip_from(start).level(at - start) == audio.level(at)
  claim audio.clip_from(start).sample(at - start) == audio.sample(at)
}

pub proof fn same_clip(audio: Recording, earlier: Int, at: Int) {
  require audio.clip_start(at) <= earlier <= at
  claim audio.clip_start(earlier) == audio.clip_start(at)
  decreases at - earlier

  if earlier < at { same_clip(audio, earlier, at - 1) }
}

pub proof fn in_last_clip(audio: Recording, at: Int) {
  require audio.last_join() <= at <= audio.samples.size
  claim audio.last_clip().level(at - audio.last_join()) == audio.level(at)
  claim audio.last_clip().one_clip_target(at - audio.last_join()) == audio.target(at)

  same_clip(audio, at, audio.samples.size)
}

// With no new join, more audio only makes the last clip longer.
pub proof fn last_clip_goes_on(audio: Recording, longer: Recording) {
  require audio.leads_to(longer), audio.joins == longer.joins
  require every join in audio.joins { join.at <= audio.samples.size }
  claim longer.last_join() == audio.last_join() and audio.last_clip().leads_to(longer.last_clip())

  same_clip(longer, audio.samples.size, longer.samples.size)
}

pub proof fn same_target(audio: Recording, longer: Recording, at: Int) {
  require audio.leads_to(longer), at < audio.samples.size
  claim longer.target(at) == audio.target(at)

  start = audio.clip_start(at)
  same_one_clip_target(audio.clip_from(start), longer.clip_from(start), at - start)
}

pub proof fn same_way_down(audio: Recording, longer: Recording, from: Int, to: Int) {
  require audio.leads_to(longer), to <= audio.samples.size
  claim longer.way_down(from, to) == audio.way_down(from, to)
  decreases to - from

  if from < to { same_way_down(audio, longer, from + 1, to) }
}

proof fn safe_is_exact(sample: Int, gain: Int, ceiling: Int) {
  require ceiling >= 1, 0 <= gain <= full
  claim (gain <= safe(sample, ceiling)) == (-ceiling <= scaled(sample, gain) <= ceiling)
}

// The highest gain at `at` from which there's time to get down to the sample at `peak_at`.
spec fn in_time_for(audio: Recording, at: Int, peak_at: Int) -> Int {
  safe(audio.sample(peak_at), audio.aim) + (peak_at + audio.length - 1 - at) * audio.slope()
}

proof fn way_down_is_in_time(audio: Recording, from: Int, to: Int, peak_at: Int) {
  require from <= peak_at < to
  claim audio.way_down(from, to) <= in_time_for(audio, from + audio.length - 1, peak_at)
  decreases peak_at - from

  if from < peak_at { way_down_is_in_time(audio, from + 1, to, peak_at) }
}

// Each target that may be above `low` adds at most one slope to a mean.
proof fn mean_is_near(total: Int, length: Int, others: Int, low: Int) {
  require 0 <= others < length, low >= 0, 0 <= total <= others * full + (length - others) * low
  claim total / length <= low + others * full.ceil_div(length)

  mul_monotonic(full, full.ceil_div(length) * length, others)
}

// The gain can always get down in time for each sample in the delay, even if a join comes next.
proof fn gets_down_in_time(audio: Recording, at: Int, peak_at: Int) {
  require audio.has_own_levels(), at >= 0, at - audio.length < peak_at <= at
  claim audio.gain(at) <= in_time_for(audio, at, peak_at)

  (from, start, low) = (at + 1 - audio.length, audio.clip_start(at), audio.allowed_by(peak_at))
  if peak_at < start {
    way_down_is_in_time(audio, from, start, peak_at)
  } else {
    // The sample has been in the window for each target since it came in.
    prove every later in peak_at..at + 1 { audio.target(later) <= low } by {
      same_clip(audio, later, at)
      clip_at(audio, start, peak_at)
    }

    total_is_between(audio, peak_at, at + 1, 0, low)
    mean_is_near(audio.total(from, at + 1), audio.length, peak_at - from, low)
    safe_is_exact(audio.sample(peak_at), low, audio.aim)
  }
}

// The sample that the way down leads to.
spec fn steepest(audio: Recording, from: Int, to: Int) -> Int {
  decreases to - from

  if from >= to or audio.way_down(from, to) == safe(audio.sample(from), audio.aim) { return from }

  steepest(audio, from + 1, to)
}

proof fn steepest_sets_way_down(audio: Recording, from: Int, to: Int) {
  require audio.way_down(from, to) < full
  claim from <= steepest(audio, from, to) < to
  claim audio.way_down(from, to)
    == in_time_for(audio, from + audio.length - 1, steepest(audio, from, to))
  decreases to - from

  if audio.way_down(from + 1, to) < full { steepest_sets_way_down(audio, from + 1, to) }
}

// When the sample leaves that a ramp is going down to, or coming back up from.
spec fn cause(audio: Recording, at: Int) -> Int {
  decreases at + 1

  (from, start) = (at + 1 - audio.length, audio.clip_start(at))
  if at >= 0 and audio.gain(at) != audio.way_down(from, start) { return cause(audio, at - 1) }

  steepest(audio, from, start) + audio.length - 1
}

// That sample is from an earlier clip, and the gain is no lower than a straight ramp to it or from
// it.
proof fn cause_sets_ramp(audio: Recording, at: Int) {
  spec peak_at = cause(audio, at)

  require audio.gain(at) < audio.mean(at)

  claim peak_at + 1 - audio.length < audio.clip_start(at)
  claim audio.gain(at)
    >= safe(audio.delayed(peak_at), audio.aim) + (peak_at - at).abs() * audio.slope()

  decreases at + 1

  (from, start) = (at + 1 - audio.length, audio.clip_start(at))
  if audio.gain(at) == audio.way_down(from, start) {
    steepest_sets_way_down(audio, from, start)
  } else {
    mean_never_jumps(audio, at)
    cause_sets_ramp(audio, at - 1)
  }
}

// There's no ramp unless an earlier clip has a peak within a look-ahead of the sample that leaves.
pub proof fn ramp_is_near_a_peak(audio: Recording, at: Int) {
  require every near in at + 2 - 2 * audio.length..audio.clip_start(at) {
    audio.sample(near).abs() <= audio.aim
  }

  claim audio.gain(at) == audio.mean(at)

  if audio.gain(at) < audio.mean(at) { cause_sets_ramp(audio, at) }
}

// Once its targets are all from the last clip, a sum is what that clip would have by itself.
pub proof fn total_in_last_clip(audio: Recording, from: Int, to: Int) {
  spec join = audio.last_join()

  require join <= from <= to <= audio.samples.size

  claim audio.total(from, to) == audio.last_clip().total(from - join, to - join)

  decreases to - from

  if from < to {
    total_in_last_clip(audio, from, to - 1)
    in_last_clip(audio, to - 1)
  }
}
