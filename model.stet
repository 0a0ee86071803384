// What the limiter should give back, as NOTES.md describes it. This is only for proofs, and shares
// no code with the real one.
//
// The answer is `Recording.output`, and these are the steps toward it:
// 1. `one_clip_target` is what the target would be if there were no joins.
// 2. `target` starts that again at each join.
// 3. `mean` is the mean of the latest targets.
// 4. `gain` is the mean, or a ramp below it where a join would leave a sample over the ceiling.
// 5. `output` is the delayed sample, scaled by that gain.
//
// The lemmas here are about the answer. Those about the steps are in proofs/.

part proofs/model, proofs/joins

import ./queue { Place }

// The gain that leaves a sample as it is.
pub const full = 2_147_483_648

// One channel of audio, and the settings that it's limited with.
pub spec data Recording {
  samples: List<i32>,
  levels: List<Int>,  // What the gain has to bring within the aim, as each sample comes in.
  // What levels are brought down to. That's the ceiling in the one-channel limiter, which is the
  // only one with joins. A delivery aims a little lower.
  aim: Int,
  window: Int,  // How many levels a target is low enough for.
  length: Int,  // How many targets a gain is the mean of.
  release: Int,
  joins: List<Place> = [],  // The samples that start a new clip.
} where aim >= 1 and window >= length >= 1 and release >= 1 and levels.size == samples.size

// There's silence before the start.
pub spec fn Recording.sample(self, at: Int) -> i32 {
  if 0 <= at < @samples.size { @samples[at] } else { 0 }
}

// No gain is low enough for a level above `aim * full`. `Targets.step` asks for exactly this
// number, so its callers have to prove that theirs never are.
pub spec fn Recording.level(self, at: Int) -> Int {
  claim 0 <= result <= @aim * full

  if 0 <= at < @levels.size { @levels[at].clamp(0, @aim * full) } else { 0 }
}

// The largest gain that keeps a level within the aim.
pub spec fn allowed(level: Int, aim: Int) -> Int {
  opaque

  require aim >= 1
  claim 0 <= result <= full
  claim if level <= aim { result == full }
  claim if level <= aim * full { result >= 1 }

  if level <= aim { full } else { aim * full / level }
}

// The gain one sample later, which has risen by 1/`release` of the way to full.
pub spec fn risen(gain: Int, release: Int) -> Int {
  opaque

  require 0 <= gain <= full, release >= 1
  claim gain <= result <= full

  full - (full - gain) * (full - full.ceil_div(release)) / full
}

pub spec fn Recording.allowed_by(self, at: Int) -> Int { allowed(@level(at), @aim) }

// The largest gain that's allowed by every level from `from` up to `to`.
pub spec fn Recording.allowed_by_all(self, from: Int, to: Int) -> Int {
  opaque

  claim 1 <= result <= full
  claim every at in from..to { result <= @allowed_by(at) }
  claim result == full or any at in from..to { result == @allowed_by(at) }
  decreases to - from

  if from >= to { full } else { min(@allowed_by_all(from, to - 1), @allowed_by(to - 1)) }
}

// The target that's set as the sample at `at` comes in, if the recording is all one clip.
pub spec fn Recording.one_clip_target(self, at: Int) -> Int {
  opaque

  claim 1 <= result <= full
  claim if at < 0 { result == full }
  decreases at + 1

  if at < 0 { return full }
  min(@allowed_by_all(at + 1 - @window, at + 1), risen(@one_clip_target(at - 1), @release))
}

// The start of the clip that has the sample at `at`.
pub spec fn Recording.clip_start(self, at: Int) -> Int {
  opaque

  claim 0 <= result <= max(at, 0)
  claim result == 0 or @joins.has(Place { at: result })
  decreases at

  if at <= 0 { 0 } else if @joins.has(Place { at }) { at } else { @clip_start(at - 1) }
}

// What a new limiter would have, given only the audio from `start` on.
pub spec fn Recording.clip_from(self, start: Int) -> Recording {
  opaque

  claim result.aim == @aim and result.window == @window and result.length == @length
  claim result.release == @release and result.joins.size == 0
  claim if 0 <= start <= @samples.size { result.samples.size == @samples.size - start }

  from = start.clamp(0, @samples.size)
  Recording { ..self, samples: @samples[from..], levels: @levels[from..], joins: [] }
}

pub spec fn Recording.last_join(self) -> Int { @clip_start(@samples.size) }

pub spec fn Recording.last_clip(self) -> Recording { @clip_from(@last_join()) }

// From a join on, each target is the one that a new limiter would set.
pub spec fn Recording.target(self, at: Int) -> Int {
  opaque

  claim 1 <= result <= full
  claim if at < 0 { result == full }
  claim if @joins.size == 0 { result == @one_clip_target(at) }

  @clip_from(@clip_start(at)).one_clip_target(at - @clip_start(at))
}

// The sum of the targets from `from` up to `to`.
pub spec fn Recording.total(self, from: Int, to: Int) -> Int {
  opaque

  claim if from <= to { to - from <= result <= (to - from) * full }
  decreases to - from

  if from >= to { 0 } else { @total(from, to - 1) + @target(to - 1) }
}

// The mean of the last `length` targets.
pub spec fn Recording.mean(self, at: Int) -> Int {
  opaque

  claim 1 <= result <= full

  @total(at + 1 - @length, at + 1) / @length
}

// The largest gain that leaves a sample within the ceiling once it's rounded.
pub spec fn safe(sample: Int, ceiling: Int) -> Int {
  opaque

  require ceiling >= 1
  claim 0 <= result <= full
  claim if sample.abs() <= ceiling { result == full }

  if sample.abs() <= ceiling { return full }
  limit = ceiling * full + full / 2
  if sample > 0 { (limit - 1) / sample } else { limit / -sample }
}

// The most that the gain may move from one sample to the next.
pub spec fn Recording.slope(self) -> Int {
  claim 1 <= result <= full

  full.ceil_div(@length)
}

// The highest gain for the sample at `from` that can get down in time for each one up to `to`.
pub spec fn Recording.way_down(self, from: Int, to: Int) -> Int {
  opaque

  claim 0 <= result <= full
  claim if from >= to or to <= 0 { result == full }
  decreases to - from

  if from >= to { return full }
  min(safe(@sample(from), @aim), @way_down(from + 1, to) + @slope())
}

// The mean, unless the gain is on its way down to a sample of an earlier clip, or back up from one.
pub spec fn Recording.gain(self, at: Int) -> Int {
  opaque

  claim 0 <= result <= @mean(at)
  decreases at + 1

  if at < 0 { return @mean(at) }
  down = @way_down(at + 1 - @length, @clip_start(at))
  min(@mean(at), min(down, @gain(at - 1) + @slope()))
}

// Rounds to the nearest, and a half up.
pub spec fn scaled(sample: Int, gain: Int) -> Int {
  opaque
  (2 * sample * gain + full).floor_div(2 * full)
}

// The sample that leaves as the one at `at` comes in.
pub spec fn Recording.delayed(self, at: Int) -> i32 { @sample(at + 1 - @length) }

// The answer: what the limiter gives back as the sample at `at` comes in.
pub spec fn Recording.output(self, at: Int) -> Int { scaled(@delayed(at), @gain(at)) }

// What the mean alone would give back. That's the output if there's no join, as in a delivery, but
// near a join it can pass the ceiling.
pub spec fn Recording.output_by_mean(self, at: Int) -> Int { scaled(@delayed(at), @mean(at)) }

// Whether the gain is just the mean, from `from` up to `to`.
pub spec fn Recording.has_no_ramp(self, from: Int, to: Int) -> Bool {
  every at in from..to { @gain(at) == @mean(at) }
}

// Whether the mean alone keeps every sample within the ceiling, for a look-ahead on either side.
pub spec fn Recording.is_mean_safe_near(self, at: Int) -> Bool {
  every near in at + 1 - @length..at + @length { -@aim <= @output_by_mean(near) <= @aim }
}

// Whether each level is just its sample's magnitude, as it is in the one-channel limiter.
pub spec fn Recording.has_own_levels(self) -> Bool {
  every at in 0..@samples.size { @levels[at] == Int(@samples[at]).abs() }
}

// Whether no level from `from` up to `to` passes the aim.
pub spec fn Recording.is_quiet(self, from: Int, to: Int) -> Bool {
  every at in from..to { @level(at) <= @aim }
}

// Whether `longer` is this recording, carried on.
pub spec fn Recording.leads_to(self, longer: Recording) -> Bool {
  @samples.is_prefix_of(longer.samples)
    and @levels.is_prefix_of(longer.levels)
    and @aim == longer.aim
    and @window == longer.window
    and @length == longer.length
    and @release == longer.release
    and every at in 0..@samples.size { @joins.has(Place { at }) == longer.joins.has(Place { at }) }
}

// No sample comes out of the one-channel limiter louder than the ceiling, which is its aim.
pub proof fn sample_stays_under_ceiling(audio: Recording, at: Int) {
  require audio.has_own_levels(), at >= 0
  claim -audio.aim <= audio.output(at) <= audio.aim

  gets_down_in_time(audio, at, at + 1 - audio.length)
  safe_is_exact(audio.delayed(at), audio.gain(at), audio.aim)
}

// With no join, the gain is just the mean.
pub proof fn needs_no_ramp(audio: Recording, at: Int) {
  require audio.joins.size == 0
  claim audio.gain(at) == audio.mean(at)
  decreases at + 1

  if at >= 0 { needs_no_ramp(audio, at - 1) }
  mean_never_jumps(audio, at)
}

// Nor does a join call for a ramp, unless the mean would leave a sample over the ceiling. Then the
// ramp only reaches a look-ahead to either side of that sample.
pub proof fn only_ramps_when_needed(audio: Recording, at: Int) {
  require audio.is_mean_safe_near(at)
  claim audio.gain(at) == audio.mean(at)

  if audio.gain(at) < audio.mean(at) {
    peak_at = cause(audio, at)
    cause_sets_ramp(audio, at)
    if (peak_at - at).abs() < audio.length {
      // The mean is low enough there, and can't have moved any faster than the ramp.
      safe_is_exact(audio.delayed(peak_at), audio.mean(peak_at), audio.aim)
      mean_drifts(audio, min(at, peak_at), max(at, peak_at), full)
    }
  }
}

// From one sample to the next, the gain moves by at most 1/`length` of full gain, rounded up.
pub proof fn never_jumps(audio: Recording, at: Int) {
  require audio.has_own_levels()
  claim (audio.gain(at) - audio.gain(at - 1)).abs() <= full.ceil_div(audio.length)

  (from, start) = (at + 1 - audio.length, audio.clip_start(at))
  mean_never_jumps(audio, at)
  if audio.way_down(from, start) < full {
    steepest_sets_way_down(audio, from, start)
    gets_down_in_time(audio, at - 1, steepest(audio, from, start))
  }
}

// What has come out doesn't depend on later audio, or on later joins.
pub proof fn ignores_the_future(audio: Recording, longer: Recording, at: Int) {
  require audio.leads_to(longer), at < audio.samples.size
  claim longer.mean(at) == audio.mean(at) and longer.gain(at) == audio.gain(at)
  claim longer.output(at) == audio.output(at)
  decreases at + 1

  same_total(audio, longer, at + 1 - audio.length, at + 1)
  if at >= 0 {
    ignores_the_future(audio, longer, at - 1)
    same_way_down(audio, longer, at + 1 - audio.length, audio.clip_start(at))
  }
}
