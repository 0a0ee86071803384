// What the limiter should give back, as README.md describes it. This is only for proofs, and shares
// no code with the real one.

part ramp_model, proofs/model, proofs/joins

import ./queue { Place }

// The gain that leaves a sample as it is.
pub const full = 2_147_483_648

// One channel of audio, and the settings that it's limited with.
pub spec data Recording {
  samples: List<i32>,
  levels: List<Int>,  // What the gain has to bring within the ceiling, as each sample comes in.
  ceiling: Int,
  window: Int,  // How many levels a target is low enough for.
  length: Int,  // How many targets a gain is the mean of.
  release: Int,
  joins: List<Place> = [],  // The samples that start a new clip.
} where ceiling >= 1 and window >= length >= 1 and release >= 1 and levels.size == samples.size

// There's silence before the start.
pub spec fn Recording.sample(self, at: Int) -> i32 {
  if 0 <= at < @samples.size { @samples[at] } else { 0 }
}

// No gain is low enough for a level above `ceiling * full`. `Targets.step` asks for exactly this
// number, so its callers have to prove that theirs never are.
pub spec fn Recording.level(self, at: Int) -> Int {
  claim 0 <= result <= @ceiling * full

  if 0 <= at < @levels.size { @levels[at].clamp(0, @ceiling * full) } else { 0 }
}

// The largest gain that keeps a level within the ceiling.
pub spec fn allowed(level: Int, ceiling: Int) -> Int {
  opaque

  require ceiling >= 1
  claim 0 <= result <= full
  claim if level <= ceiling { result == full }
  claim if level <= ceiling * full { result >= 1 }

  if level <= ceiling { full } else { ceiling * full / level }
}

// The gain one sample later, which has risen by 1/`release` of the way to full.
pub spec fn risen(gain: Int, release: Int) -> Int {
  opaque

  require 0 <= gain <= full, release >= 1
  claim gain <= result <= full

  full - (full - gain) * (full - full.ceil_div(release)) / full
}

pub spec fn Recording.allowed_by(self, at: Int) -> Int { allowed(@level(at), @ceiling) }

// The largest gain that's allowed by every level from `from` up to `to`.
pub spec fn Recording.allowed_by_all(self, from: Int, to: Int) -> Int {
  opaque

  claim 1 <= result <= full
  claim every at in from..to { result <= @allowed_by(at) }
  claim result == full or any at in from..to { result == @allowed_by(at) }
  decreases to - from

  if from >= to { full } else { min(@allowed_by_all(from, to - 1), @allowed_by(to - 1)) }
}

// The target that's set as the sample at `at` comes in, if the recording is all one clip.
pub spec fn Recording.one_clip_target(self, at: Int) -> Int {
  opaque

  claim 1 <= result <= full
  claim if at < 0 { result == full }
  decreases at + 1

  if at < 0 { return full }
  min(@allowed_by_all(at + 1 - @window, at + 1), risen(@one_clip_target(at - 1), @release))
}

// The start of the clip that has the sample at `at`.
pub spec fn Recording.clip_start(self, at: Int) -> Int {
  opaque

  claim 0 <= result <= max(at, 0)
  claim result == 0 or @joins.has(Place { at: result })
  decreases at

  if at <= 0 { 0 } else if @joins.has(Place { at }) { at } else { @clip_start(at - 1) }
}

// What a new limiter would have, given only the audio from `start` on.
pub spec fn Recording.clip_from(self, start: Int) -> Recording {
  opaque

  claim result.ceiling == @ceiling and result.window == @window and result.length == @length
  claim result.release == @release and result.joins.size == 0
  claim if 0 <= start <= @samples.size { result.samples.size == @samples.size - start }

  from = start.clamp(0, @samples.size)
  Recording { ..self, samples: @samples[from..], levels: @levels[from..], joins: [] }
}

pub spec fn Recording.last_join(self) -> Int { @clip_start(@samples.size) }

pub spec fn Recording.last_clip(self) -> Recording { @clip_from(@last_join()) }

// From a join on, each target is the one that a new limiter would set.
pub spec fn Recording.target(self, at: Int) -> Int {
  opaque

  claim 1 <= result <= full
  claim if at < 0 { result == full }
  claim if @joins.size == 0 { result == @one_clip_target(at) }

  @clip_from(@clip_start(at)).one_clip_target(at - @clip_start(at))
}

// The sum of the targets from `from` up to `to`.
pub spec fn Recording.total(self, from: Int, to: Int) -> Int {
  opaque

  claim if from <= to { to - from <= result <= (to - from) * full }
  decreases to - from

  if from >= to { 0 } else { @total(from, to - 1) + @target(to - 1) }
}

// The mean of the last `length` targets.
pub spec fn Recording.mean(self, at: Int) -> Int {
  opaque

  claim 1 <= result <= full

  @total(at + 1 - @length, at + 1) / @length
}

// Rounds to the nearest, and a half up.
pub spec fn scaled(sample: Int, gain: Int) -> Int {
  opaque
  (2 * sample * gain + full).floor_div(2 * full)
}

// The sample that leaves as the one at `at` comes in.
pub spec fn Recording.delayed(self, at: Int) -> i32 { @sample(at + 1 - @length) }

// What the mean alone would give back. ramp_model.stet adds what a join needs.
pub spec fn Recording.output_by_mean(self, at: Int) -> Int { scaled(@delayed(at), @mean(at)) }

// Whether each level is just its sample's magnitude, as it is in the one-channel limiter.
pub spec fn Recording.has_own_levels(self) -> Bool {
  every at in 0..@samples.size { @levels[at] == Int(@samples[at]).abs() }
}

// Whether no level from `from` up to `to` passes the ceiling.
pub spec fn Recording.is_quiet(self, from: Int, to: Int) -> Bool {
  every at in from..to { @level(at) <= @ceiling }
}

// Whether `longer` is this recording, carried on.
pub spec fn Recording.leads_to(self, longer: Recording) -> Bool {
  @samples.is_prefix_of(longer.samples)
    and @levels.is_prefix_of(longer.levels)
    and @ceiling == longer.ceiling
    and @window == longer.window
    and @length == longer.length
    and @release == longer.release
    and every at in 0..@samples.size { @joins.has(Place { at }) == longer.joins.has(Place { at }) }
}

// No sample is turned up or flipped.
pub proof fn mean_only_turns_down(audio: Recording, at: Int) {
  claim min(audio.delayed(at), 0) <= audio.output_by_mean(at) <= max(audio.delayed(at), 0)
}

// Until a level passes the ceiling, the audio is only delayed.
pub proof fn leaves_quiet_audio(audio: Recording, at: Int) {
  require every earlier in 0..at + 1 { audio.level(earlier) <= audio.ceiling }
  claim audio.output_by_mean(at) == audio.delayed(at)

  prove every earlier in at + 1 - audio.length..at + 1 { audio.target(earlier) == full } by {
    start = audio.clip_start(earlier)
    quiet_target_is_full(audio.clip_from(start), earlier - start)
  }
}

// Once the last peak is far enough behind, the audio is only delayed again. Each release leaves at
// most 3/8 of a cut, so 22 of them use up its 31 bits.
pub proof fn mean_recovers(audio: Recording, at: Int) {
  spec look_ahead = audio.length - 1

  require audio.is_quiet(at + 2 - audio.window - look_ahead - 22 * audio.release, at + 1)

  claim audio.output_by_mean(at) == audio.delayed(at) and audio.mean(at) == full

  prove every earlier in at - look_ahead..at + 1 { audio.target(earlier) == full } by {
    (start, calm) = (audio.clip_start(earlier), earlier - 22 * audio.release)
    cut_after_releases(audio.clip_from(start), calm - start, 22)
  }
}

// From one sample to the next, the gain moves by at most 1/`length` of full gain, rounded up.
pub proof fn mean_never_jumps(audio: Recording, at: Int) {
  claim (audio.mean(at) - audio.mean(at - 1)).abs() <= full.ceil_div(audio.length)

  total_slides(audio, at - audio.length, at)
}

// What has come out doesn't depend on what comes in later.
pub proof fn mean_ignores_the_future(audio: Recording, longer: Recording, at: Int) {
  require audio.leads_to(longer), at < audio.samples.size
  claim longer.output_by_mean(at) == audio.output_by_mean(at)

  same_total(audio, longer, at + 1 - audio.length, at + 1)
}
