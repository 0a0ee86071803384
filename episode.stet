// What the delivery limiter should give back, as README.md describes it. This is only for proofs,
// and shares no code with the real one.

import ./model { Recording }
import ./true_peak

// Some interleaved audio, and the settings that it's limited with.
pub spec data Episode {
  samples: List<i32>,
  channels: Int,
  ceiling: Int,
  look_ahead: Int,
  release: Int,
} where channels >= 1 and ceiling >= 1000 and look_ahead >= 48 and release >= 1

pub spec fn Episode.mark(self) -> Int {
  claim 900 <= result <= @ceiling - 16

  @ceiling - (4 * @ceiling / (@look_ahead + 1) + 16)
}

// The meter's reading of the input.
pub spec fn Episode.reading(self, channel: Int, frame: Int) -> Int {
  true_peak.reading(true_peak.channel(@samples, @channels, channel), frame)
}

// A frame's highest reading in the first `count` channels.
pub spec fn Episode.loudest(self, frame: Int, count: Int) -> Int {
  opaque

  claim 0 <= result < 1 << 33
  claim every channel in 0..count { @reading(channel, frame) <= result }
  claim result == 0 or any channel in 0..count { result == @reading(channel, frame) }

  if count <= 0 { 0 } else { max(@loudest(frame, count - 1), @reading(count - 1, frame)) }
}

// Each channel is limited as model.stet says, twelve frames late. They all have the same levels,
// which are the highest readings of the frame before.
pub spec fn Episode.track(self, channel: Int) -> Recording {
  frames = range_list(0, @samples.size / @channels + 1)
  input = true_peak.channel(@samples, @channels, channel)
  Recording {
    samples: frames.map(frame => i32(true_peak.sample(input, frame - 12))),
    levels: frames.map(frame => @loudest(frame - 1, @channels)),
    ceiling: @mark() + 8,
    window: @look_ahead + 23,
    length: @look_ahead + 1,
    release: @release,
  }
}
