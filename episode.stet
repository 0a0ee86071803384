// What the delivery limiter should give back, as NOTES.md describes it. This is only for proofs,
// and shares no code with the real one.

part proofs/episode

import ./model { Recording, full }
import ./true_peak

// Some interleaved audio, and the settings that it's limited with.
pub spec data Episode {
  samples: List<i32>,
  channels: Int,
  ceiling: Int,
  look_ahead: Int,
  release: Int,
} where channels >= 1 and ceiling >= 1000 and look_ahead >= 48 and release >= 1

pub spec fn Episode.mark(self) -> Int {
  claim 900 <= result <= @ceiling - 16

  @ceiling - (4 * @ceiling / (@look_ahead + 1) + 16)
}

// The level that readings are brought down to.
pub spec fn Episode.aim(self) -> Int { @mark() + 8 }

pub spec fn Episode.whole_frames(self) -> Int { @samples.size / @channels }

pub spec fn Episode.input(self, channel: Int) -> [i32] {
  true_peak.channel(@samples, @channels, channel)
}

// The meter's reading of the input.
pub spec fn Episode.reading(self, channel: Int, frame: Int) -> Int {
  true_peak.reading(@input(channel), frame)
}

// A frame's highest reading in the first `count` channels.
pub spec fn Episode.loudest(self, frame: Int, count: Int) -> Int {
  opaque

  claim 0 <= result < 1 << 33
  claim every channel in 0..count { @reading(channel, frame) <= result }
  claim result == 0 or any channel in 0..count { result == @reading(channel, frame) }

  if count <= 0 { 0 } else { max(@loudest(frame, count - 1), @reading(count - 1, frame)) }
}

// Each channel is limited as model.stet says, twelve frames late. They all have the same levels,
// which are the highest readings of the frame before.
pub spec fn Episode.track(self, channel: Int) -> Recording {
  opaque

  claim result.samples.size == @whole_frames() + 1 and result.aim == @aim()
  claim result.window == @look_ahead + 23 and result.length == @look_ahead + 1
  claim result.release == @release and result.joins.size == 0

  frames = range_list(0, @whole_frames() + 1)
  Recording {
    samples: frames.map(frame => i32(true_peak.sample(@input(channel), frame - 12))),
    levels: frames.map(frame => @loudest(frame - 1, @channels)),
    aim: @aim(),
    window: @look_ahead + 23,
    length: @look_ahead + 1,
    release: @release,
  }
}

// The sample that leaves as the one at `at` comes in. With no joins, a track's gain is its mean.
pub spec fn Episode.output(self, at: Int) -> Int {
  opaque
  @track(at % @channels).output_by_mean(at / @channels)
}

// In frames.
pub spec fn Episode.delay(self) -> Int { @look_ahead + 12 }

// The gain for all of a frame of the output.
pub spec fn Episode.gain(self, frame: Int) -> Int { @track(0).mean(frame) }

// This episode, and then enough silence to drain it and meter its end.
pub spec fn Episode.drained(self) -> Episode {
  claim @leads_to(result) and result.whole_frames() == @whole_frames() + @delay() + 12

  Episode {
    ..self,
    samples: @samples + range_list(0, (@delay() + 12) * @channels).map(_ => i32(0)),
  }
}

// Whether `output` is what comes of processing this episode and draining it.
pub spec fn Episode.delivers(self, output: [i32]) -> Bool {
  opaque

  output.size == @samples.size + @delay() * @channels
    and every at in 0..output.size { output[at] == @drained().output(at) }
}

// Whether no channel reads over `level`, in the frames from `from` up to `to`.
pub spec fn Episode.is_within(self, level: Int, from: Int, to: Int) -> Bool {
  every channel in 0..@channels {
    every frame in from..to { @reading(channel, frame) <= level }
  }
}

// Whether this reading is the episode's true peak, and passes the mark.
pub spec fn Episode.peaks_at(self, channel: Int, frame: Int) -> Bool {
  @reading(channel, frame) > @mark()
    and @is_within(@reading(channel, frame), 0, @whole_frames() + 12)
}

pub spec fn Episode.is_far_from_peaks(self, frame: Int) -> Bool {
  reach = @look_ahead + 32
  @is_within(@mark(), frame - reach - 22 * @release, frame + reach + 1)
}

// Whether `longer` is this episode, carried on.
pub spec fn Episode.leads_to(self, longer: Episode) -> Bool {
  @samples.is_prefix_of(longer.samples)
    and @channels == longer.channels
    and @ceiling == longer.ceiling
    and @look_ahead == longer.look_ahead
    and @release == longer.release
}

// What has come out doesn't depend on what comes in later.
pub proof fn ignores_the_future(audio: Episode, longer: Episode, at: Int) {
  require audio.leads_to(longer), 0 <= at < audio.samples.size
  claim longer.output(at) == audio.output(at)

  channel = at % audio.channels
  track_leads_to(audio, longer, channel)
  model.mean_ignores_the_future(audio.track(channel), longer.track(channel), at / audio.channels)
}

// Each sample is only delayed and scaled, by a gain that doesn't depend on its channel.
pub proof fn turns_down_together(audio: Episode, output: [i32], channel: Int, frame: Int) {
  spec all = audio.drained()
  spec delayed = true_peak.sample(audio.input(channel), frame - audio.delay())

  require audio.delivers(output), 0 <= channel < audio.channels, frame <= all.whole_frames()

  claim true_peak.sample(true_peak.channel(output, audio.channels, channel), frame)
    == model.scaled(delayed, all.gain(frame))

  at = frame * audio.channels + channel
  true_peak.channel_at(output, audio.channels, channel, frame)
  if 0 <= at < output.size {
    prove at / audio.channels == frame and at % audio.channels == channel
    unfold all.output(at)
    track_at(all, channel, frame - audio.look_ahead)
    tracks_are_linked(all, channel, frame)  // Every track has the first one's gain.
    drained_sample(audio, channel, frame - audio.delay())
  }
}

// No sample of the output is over the ceiling, whether or not the episode is finished.
pub proof fn sample_stays_under_ceiling(audio: Episode, at: Int) {
  require 0 <= at < audio.samples.size
  claim -audio.ceiling <= audio.output(at) <= audio.ceiling

  (channel, frame) = (at % audio.channels, at / audio.channels)
  (track, aim) = (audio.track(channel), audio.aim())
  read_at = frame - 11 - audio.look_ahead
  high = track.allowed_by(read_at)

  // The sample's own reading was in the window, for every target in its gain.
  prove every earlier in frame - audio.look_ahead..frame + 1 {
    track.one_clip_target(earlier) <= high
  }

  model.mean_is_between(track, frame, 0, high)
  track_at(audio, channel, frame - audio.look_ahead)
  track_at(audio, channel, read_at)

  // A reading is never below its sample, so that gain is low enough for the sample too.
  prove Int(track.delayed(frame)).abs() <= audio.reading(channel, read_at - 1)
  allows_quieter(Int(track.delayed(frame)).abs(), track.level(read_at), aim, high)
  sample_is_within(track.delayed(frame), track.mean(frame), high, aim)
}

// No reading of the output is over the ceiling.
pub proof fn reading_stays_under_ceiling(audio: Episode, output: [i32], channel: Int, frame: Int) {
  spec all = audio.drained()
  spec limited = true_peak.channel(output, audio.channels, channel)

  require audio.delivers(output), 0 <= channel < audio.channels, frame <= all.whole_frames()

  claim true_peak.reading(limited, frame) <= audio.ceiling

  (track, input, aim) = (all.track(0), audio.input(channel), audio.aim())

  // These twelve frames' readings were all in the window, for every target in any of their gains.
  first = frame - 11 - audio.look_ahead
  high = track.allowed_by_all(first - 11, first + 1)

  // So none of those targets is above `high`, which is low enough for each reading.
  prove every at in first..frame + 1 { track.one_clip_target(at) <= high }
  prove every at in frame - 11..frame + 1 {
    high * audio.reading(channel, at - audio.delay()) <= aim * full
  } by {
    allows_reading(audio, channel, at - audio.delay(), high)
  }

  // So however loud one of their samples is, a step of the gain moves it by at most `drift`.
  (middle, drift) = (track.mean(frame - 5), aim / track.length + 2)
  prove every at in frame - 11..frame + 1 {
    (
      true_peak.sample(limited, at) * full - middle * true_peak.sample(input, at - audio.delay())
    ).abs() <= (frame - 5 - at).abs() * drift * full + full / 2
      and true_peak.sample(limited, at).abs() <= aim
  } by {
    turns_down_together(audio, output, channel, at)
    model.mean_drifts(track, min(at, frame - 5), max(at, frame - 5), high)
    sample = true_peak.sample(input, at - audio.delay())
    mul_monotonic(sample.abs(), audio.reading(channel, at - audio.delay()), high)
    step_is_small(sample.abs(), high, aim, track.length)
    sample_drifts(
      sample,
      track.mean(at),
      middle,
      (frame - 5 - at).abs(),
      high.ceil_div(track.length),
      drift,
    )
    sample_is_within(sample, track.mean(at), high, aim)
  }

  model.mean_is_between(track, frame - 5, 0, high)
  true_peak.reading_is_scaled(input, limited, audio.delay(), frame, middle, drift)
  margin_is_enough(audio)
}

// A true peak that passes the mark isn't turned down below it.
pub proof fn reaches_the_mark(audio: Episode, output: [i32], channel: Int, frame: Int) {
  spec limited = true_peak.channel(output, audio.channels, channel)
  spec end = frame + audio.delay()

  require audio.delivers(output),
    0 <= channel < audio.channels,
    0 <= frame < audio.whole_frames() + 12
  require audio.peaks_at(channel, frame)

  claim true_peak.reading(limited, end) >= audio.mark()

  (track, input, peak) =
    (audio.drained().track(0), audio.input(channel), audio.reading(channel, frame))
  lowest = model.allowed(peak, track.aim)

  // No target is ever lower than the true peak's, so the gain is steady at its twelve samples.
  prove every at in -track.window..end + 1 { lowest <= track.allowed_by(at) } by {
    prove every other in 0..audio.channels { audio.reading(other, at - 1) <= peak } by {
      true_peak.silence_reads_zero(audio.input(other), at - 1)
    }

    level_is_loudest(audio, at - 1)
    model.louder_allows_less(track.level(at), peak, track.aim)
  }

  level_is_loudest(audio, frame)
  prove every at in frame + 1..end + 1 { track.one_clip_target(at) == lowest } by {
    model.one_clip_target_is_at_least(track, at, lowest)
  }

  prove every at in end - 11..end + 1 {
    (
      true_peak.sample(limited, at) * full - lowest * true_peak.sample(input, at - audio.delay())
    ).abs() <= full / 2
  } by {
    turns_down_together(audio, output, channel, at)
    model.mean_is_between(track, at, lowest, lowest)
  }

  // So the peak is either untouched, or only rounding keeps it from the level that's aimed for.
  if peak <= track.aim {
    true_peak.same_reading(input, limited, audio.delay(), end)
  } else {
    true_peak.reading_is_scaled(input, limited, audio.delay(), end, lowest, 0)
  }
}

// A frame that's far from any reading over the mark has full gain.
pub proof fn recovers(audio: Episode, frame: Int) {
  spec end = frame + audio.delay()

  require frame <= audio.whole_frames(), audio.is_far_from_peaks(frame)

  claim audio.drained().gain(end) == full

  track = audio.drained().track(0)
  prove every at in end + 2 - track.window - audio.look_ahead - 22 * audio.release..end + 1 {
    track.level(at) <= track.aim
  } by {
    level_is_loudest(audio, at - 1)
  }

  model.mean_recovers(track, end)
}
