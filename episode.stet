// What the delivery limiter should give back, as README.md describes it. This is only for proofs,
// and shares no code with the real one.

part proofs/episode

import ./model { Recording, full }
import ./true_peak

// Some interleaved audio, and the settings that it's limited with.
pub spec data Episode {
  samples: List<i32>,
  channels: Int,
  ceiling: Int,
  look_ahead: Int,
  release: Int,
} where channels >= 1 and ceiling >= 1000 and look_ahead >= 48 and release >= 1

pub spec fn Episode.mark(self) -> Int {
  claim 900 <= result <= @ceiling - 16

  @ceiling - (4 * @ceiling / (@look_ahead + 1) + 16)
}

pub spec fn Episode.whole_frames(self) -> Int { @samples.size / @channels }

pub spec fn Episode.input(self, channel: Int) -> [i32] {
  true_peak.channel(@samples, @channels, channel)
}

// The meter's reading of the input.
pub spec fn Episode.reading(self, channel: Int, frame: Int) -> Int {
  true_peak.reading(@input(channel), frame)
}

// A frame's highest reading in the first `count` channels.
pub spec fn Episode.loudest(self, frame: Int, count: Int) -> Int {
  opaque

  claim 0 <= result < 1 << 33
  claim every channel in 0..count { @reading(channel, frame) <= result }
  claim result == 0 or any channel in 0..count { result == @reading(channel, frame) }

  if count <= 0 { 0 } else { max(@loudest(frame, count - 1), @reading(count - 1, frame)) }
}

// Each channel is limited as model.stet says, twelve frames late. They all have the same levels,
// which are the highest readings of the frame before.
pub spec fn Episode.track(self, channel: Int) -> Recording {
  opaque

  claim result.samples.size == @whole_frames() + 1 and result.ceiling == @mark() + 8
  claim result.window == @look_ahead + 23 and result.length == @look_ahead + 1
  claim result.release == @release

  frames = range_list(0, @whole_frames() + 1)
  Recording {
    samples: frames.map(frame => i32(true_peak.sample(@input(channel), frame - 12))),
    levels: frames.map(frame => @loudest(frame - 1, @channels)),
    ceiling: @mark() + 8,
    window: @look_ahead + 23,
    length: @look_ahead + 1,
    release: @release,
  }
}

// The sample that leaves as the one at `at` comes in.
pub spec fn Episode.output(self, at: Int) -> Int {
  opaque
  @track(at % @channels).output(at / @channels)
}

// In frames.
pub spec fn Episode.delay(self) -> Int { @look_ahead + 12 }

// The gain for all of a frame of the output.
pub spec fn Episode.gain(self, frame: Int) -> Int { @track(0).gain(frame) }

// This episode, and then enough silence to drain it and meter its end.
pub spec fn Episode.drained(self) -> Episode {
  claim @leads_to(result) and result.whole_frames() == @whole_frames() + @delay() + 12

  Episode {
    ..self,
    samples: @samples + range_list(0, (@delay() + 12) * @channels).map(_ => i32(0)),
  }
}

// Whether `output` is what comes of processing this episode and draining it.
pub spec fn Episode.delivers(self, output: [i32]) -> Bool {
  opaque

  output.size == @samples.size + @delay() * @channels
    and every at in 0..output.size { output[at] == @drained().output(at) }
}

// Whether `longer` is this episode, carried on.
pub spec fn Episode.leads_to(self, longer: Episode) -> Bool {
  @samples.is_prefix_of(longer.samples)
    and @channels == longer.channels
    and @ceiling == longer.ceiling
    and @look_ahead == longer.look_ahead
    and @release == longer.release
}

// What has come out doesn't depend on what comes in later.
pub proof fn ignores_the_future(audio: Episode, longer: Episode, at: Int) {
  require audio.leads_to(longer), 0 <= at < audio.samples.size
  claim longer.output(at) == audio.output(at)

  channel = at % audio.channels
  track_leads_to(audio, longer, channel)
  model.ignores_the_future(audio.track(channel), longer.track(channel), at / audio.channels)
}

// Each sample is only delayed and scaled, by a gain that doesn't depend on its channel.
pub proof fn turns_down_together(audio: Episode, output: [i32], channel: Int, frame: Int) {
  spec all = audio.drained()
  spec delayed = true_peak.sample(audio.input(channel), frame - audio.delay())

  require audio.delivers(output), 0 <= channel < audio.channels, frame <= all.whole_frames()

  claim true_peak.sample(true_peak.channel(output, audio.channels, channel), frame)
    == model.scaled(delayed, all.gain(frame))

  at = frame * audio.channels + channel
  unfold audio.delivers(output)
  true_peak.channel_at(output, audio.channels, channel, frame)
  if 0 <= at < output.size {
    prove at / audio.channels == frame and at % audio.channels == channel
    unfold all.output(at)
    track_at(all, channel, frame - audio.look_ahead)
    tracks_are_linked(all, channel, frame)
    drained_sample(audio, channel, frame - audio.delay())
  } else {
    true_peak.channel_at(audio.samples, audio.channels, channel, frame - audio.delay())
    prove delayed == 0
    model.scaling_turns_down(0, all.gain(frame))
  }
}

// No reading of the output is over the ceiling.
pub proof fn stays_under_ceiling(audio: Episode, output: [i32], channel: Int, frame: Int) {
  spec all = audio.drained()
  spec limited = true_peak.channel(output, audio.channels, channel)

  require audio.delivers(output), 0 <= channel < audio.channels, frame <= all.whole_frames()

  claim true_peak.reading(limited, frame) <= audio.ceiling

  (track, input, aim) = (all.track(0), audio.input(channel), audio.mark() + 8)

  // These twelve frames' readings were all in the window, for every target in any of their gains.
  first = frame - 11 - audio.look_ahead
  high = track.allowed_by_all(first - 11, first + 1)
  prove every at in first..frame + 1 { track.target(at) <= high } by { unfold track.target(at) }
  prove every at in frame - 11..frame + 1 {
    high * audio.reading(channel, at - audio.delay()) <= aim * full
  } by {
    allows_reading(audio, channel, at - audio.delay(), high)
  }

  // So however loud one of their samples is, a step of the gain moves it by at most `drift`.
  (middle, drift) = (track.gain(frame - 5), aim / track.length + 2)
  prove every at in frame - 11..frame + 1 {
    (
      true_peak.sample(limited, at) * full - middle * true_peak.sample(input, at - audio.delay())
    ).abs() <= (frame - 5 - at).abs() * drift * full + full / 2
      and true_peak.sample(limited, at).abs() <= aim
  } by {
    turns_down_together(audio, output, channel, at)
    model.gain_drifts(track, min(at, frame - 5), max(at, frame - 5), high)
    sample = true_peak.sample(input, at - audio.delay())
    mul_monotonic(sample.abs(), audio.reading(channel, at - audio.delay()), high)
    step_is_small(sample.abs(), high, aim, track.length)
    sample_drifts(
      sample,
      track.gain(at),
      middle,
      (frame - 5 - at).abs(),
      high.ceil_div(track.length),
      drift,
    )
    sample_is_within(sample, track.gain(at), high, aim)
  }

  model.gain_is_between(track, frame - 5, 0, high)
  mul_monotonic(middle, high, audio.reading(channel, frame - audio.delay()))
  true_peak.reading_is_scaled(input, limited, audio.delay(), frame, middle, drift)
  margin_is_enough(audio)
}
