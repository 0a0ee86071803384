// The model's last step, which only a join calls for: the gain goes below the mean where that would
// leave the end of a clip over the ceiling.

part of model

// The largest gain that leaves a sample within the ceiling once it's rounded.
pub spec fn safe(sample: Int, ceiling: Int) -> Int {
  opaque

  require ceiling >= 1
  claim 0 <= result <= full
  claim if sample.abs() <= ceiling { result == full }

  if sample.abs() <= ceiling { return full }
  limit = ceiling * full + full / 2
  if sample > 0 { (limit - 1) / sample } else { limit / -sample }
}

// The most that the gain may move from one sample to the next.
pub spec fn Recording.slope(self) -> Int {
  claim 1 <= result <= full

  full.ceil_div(@length)
}

// The highest gain for the sample at `from` that can get down in time for each one up to `to`.
pub spec fn Recording.way_down(self, from: Int, to: Int) -> Int {
  opaque

  claim 0 <= result <= full
  claim if from >= to or to <= 0 { result == full }
  decreases to - from

  if from >= to { return full }
  min(safe(@sample(from), @ceiling), @way_down(from + 1, to) + @slope())
}

// The mean, unless the gain is on its way down to a sample of an earlier clip, or back up from one.
pub spec fn Recording.gain(self, at: Int) -> Int {
  opaque

  claim 0 <= result <= @mean(at)
  decreases at + 1

  if at < 0 { return @mean(at) }
  down = @way_down(at + 1 - @length, @clip_start(at))
  min(@mean(at), min(down, @gain(at - 1) + @slope()))
}

pub spec fn Recording.output(self, at: Int) -> Int { scaled(@delayed(at), @gain(at)) }

// Whether the mean alone keeps every sample within the ceiling, for a look-ahead on either side.
pub spec fn Recording.is_mean_safe_near(self, at: Int) -> Bool {
  every near in at + 1 - @length..at + @length { -@ceiling <= @output_by_mean(near) <= @ceiling }
}

// No sample comes out louder than the ceiling.
pub proof fn stays_under_ceiling(audio: Recording, at: Int) {
  require audio.has_own_levels(), at >= 0
  claim -audio.ceiling <= audio.output(at) <= audio.ceiling

  gets_down_in_time(audio, at, at + 1 - audio.length)
  safe_is_exact(audio.delayed(at), audio.gain(at), audio.ceiling)
}

// With no join, the gain is just the mean.
pub proof fn needs_no_ramp(audio: Recording, at: Int) {
  require audio.joins.size == 0
  claim audio.gain(at) == audio.mean(at)
  decreases at + 1

  if at >= 0 { needs_no_ramp(audio, at - 1) }
  mean_never_jumps(audio, at)
}

// Nor does a join call for a ramp, unless the mean would leave a sample over the ceiling. Then the
// ramp only reaches a look-ahead to either side of that sample.
pub proof fn only_ramps_when_needed(audio: Recording, at: Int) {
  require audio.is_mean_safe_near(at)
  claim audio.gain(at) == audio.mean(at)

  if audio.gain(at) < audio.mean(at) {
    peak_at = cause(audio, at)
    cause_sets_ramp(audio, at)
    if (peak_at - at).abs() < audio.length {
      // The mean is low enough there, and can't have moved any faster than the ramp.
      safe_is_exact(audio.delayed(peak_at), audio.mean(peak_at), audio.ceiling)
      mean_drifts(audio, min(at, peak_at), max(at, peak_at), full)
    }
  }
}

// A ramp moves the gain no faster than the mean can.
pub proof fn never_jumps(audio: Recording, at: Int) {
  require audio.has_own_levels()
  claim (audio.gain(at) - audio.gain(at - 1)).abs() <= full.ceil_div(audio.length)

  (from, start) = (at + 1 - audio.length, audio.clip_start(at))
  mean_never_jumps(audio, at)
  if audio.way_down(from, start) < full {
    steepest_sets_way_down(audio, from, start)
    gets_down_in_time(audio, at - 1, steepest(audio, from, start))
  }
}

// What has come out doesn't depend on later audio, or on later joins.
pub proof fn ignores_the_future(audio: Recording, longer: Recording, at: Int) {
  require audio.leads_to(longer), at < audio.samples.size
  claim longer.mean(at) == audio.mean(at) and longer.gain(at) == audio.gain(at)
  claim longer.output(at) == audio.output(at)
  decreases at + 1

  same_total(audio, longer, at + 1 - audio.length, at + 1)
  if at >= 0 {
    ignores_the_future(audio, longer, at - 1)
    same_way_down(audio, longer, at + 1 - audio.length, audio.clip_start(at))
  }
}
