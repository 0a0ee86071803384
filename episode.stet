// What the delivery limiter should give back, as README.md describes it. This is only for proofs,
// and shares no code with the real one.

part proofs/episode

import ./model { Recording }
import ./true_peak

// Some interleaved audio, and the settings that it's limited with.
pub spec data Episode {
  samples: List<i32>,
  channels: Int,
  ceiling: Int,
  look_ahead: Int,
  release: Int,
} where channels >= 1 and ceiling >= 1000 and look_ahead >= 48 and release >= 1

pub spec fn Episode.mark(self) -> Int {
  claim 900 <= result <= @ceiling - 16

  @ceiling - (4 * @ceiling / (@look_ahead + 1) + 16)
}

pub spec fn Episode.whole_frames(self) -> Int { @samples.size / @channels }

pub spec fn Episode.input(self, channel: Int) -> [i32] {
  true_peak.channel(@samples, @channels, channel)
}

// The meter's reading of the input.
pub spec fn Episode.reading(self, channel: Int, frame: Int) -> Int {
  true_peak.reading(@input(channel), frame)
}

// A frame's highest reading in the first `count` channels.
pub spec fn Episode.loudest(self, frame: Int, count: Int) -> Int {
  opaque

  claim 0 <= result < 1 << 33
  claim every channel in 0..count { @reading(channel, frame) <= result }
  claim result == 0 or any channel in 0..count { result == @reading(channel, frame) }

  if count <= 0 { 0 } else { max(@loudest(frame, count - 1), @reading(count - 1, frame)) }
}

// Each channel is limited as model.stet says, twelve frames late. They all have the same levels,
// which are the highest readings of the frame before.
pub spec fn Episode.track(self, channel: Int) -> Recording {
  opaque

  claim result.samples.size == @whole_frames() + 1 and result.ceiling == @mark() + 8
  claim result.window == @look_ahead + 23 and result.length == @look_ahead + 1
  claim result.release == @release

  frames = range_list(0, @whole_frames() + 1)
  Recording {
    samples: frames.map(frame => i32(true_peak.sample(@input(channel), frame - 12))),
    levels: frames.map(frame => @loudest(frame - 1, @channels)),
    ceiling: @mark() + 8,
    window: @look_ahead + 23,
    length: @look_ahead + 1,
    release: @release,
  }
}

// The sample that leaves as the one at `at` comes in.
pub spec fn Episode.output(self, at: Int) -> Int {
  opaque
  @track(at % @channels).output(at / @channels)
}

// Whether `longer` is this episode, carried on.
pub spec fn Episode.leads_to(self, longer: Episode) -> Bool {
  @samples.is_prefix_of(longer.samples)
    and @channels == longer.channels
    and @ceiling == longer.ceiling
    and @look_ahead == longer.look_ahead
    and @release == longer.release
}

// What has come out doesn't depend on what comes in later.
pub proof fn ignores_the_future(audio: Episode, longer: Episode, at: Int) {
  require audio.leads_to(longer), 0 <= at < audio.samples.size
  claim longer.output(at) == audio.output(at)

  channel = at % audio.channels
  track_leads_to(audio, longer, channel)
  model.ignores_the_future(audio.track(channel), longer.track(channel), at / audio.channels)
}
