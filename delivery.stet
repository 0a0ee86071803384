// Limits the true peak of a finished episode, and turns all its channels down together.
//
// It has the same stages as the limiter in limiter.stet. But there's one target for each
// frame, which is set by the highest of its channels' readings, and goes to every channel's delay.
//
// A reading covers a sample and the 11 before it, and a frame's highest isn't known until the frame
// has ended. So a sample only enters its delay as it leaves its meter, 12 frames late.

pub module

must not panic

part proofs/delivery

import ./delay { Delay }
import ./episode { Episode }
import ./gain { Cut, Level, unity }
import ./meter { Reading, TruePeakMeter }
import ./queue { Place }
import ./settings { Ceiling, LookAhead, Release }
import ./targets { Targets }
import ./true_peak

pub type DeliveryCeiling = Ceiling where it >= 1000
pub type DeliveryLookAhead = LookAhead where it >= 48
pub type Channels = Int where 1 <= it <= 8

pub data DeliverySettings {
  // No reading of the output is higher than this.
  ceiling: DeliveryCeiling,
  // How many frames the gain has to ease down. A frame is one sample of each channel.
  look_ahead: DeliveryLookAhead,
  // How many frames it takes for the gain to get 63% of the way back, once it starts to.
  release: Release,
  // How many channels are interleaved.
  channels: Channels,
}

pub type DeliveryLimiter {
  pub readonly settings: DeliverySettings,
  stages: Stages,
  pub readonly heard: ProofOnly<List<i32>> = proof_only([]),  // Every sample that has come in.
}
  claim @stages.follows(episode_of(@heard, @settings), @heard.size)

internal spec fn episode_of(samples: [i32], settings: DeliverySettings) -> Episode {
  Episode {
    samples,
    channels: settings.channels,
    ceiling: settings.ceiling,
    look_ahead: settings.look_ahead,
    release: settings.release,
  }
}

// Makes a limiter that has heard only silence. This allocates all the memory that it will use.
pub fn DeliveryLimiter.new(settings: DeliverySettings) -> DeliveryLimiter {
  claim result.settings == settings and result.heard.size == 0

  // A reading stays in the window for 11 more frames, so that the gain is low enough for it at all
  // twelve of its samples. Another 11 keep the gain low beside a loud sample, where a small change
  // of gain would make a large change in the wave.
  length = settings.look_ahead + 1
  window = length + 2 * (meter.span - 1)
  stages = Stages {
    targets: Targets(aim(settings), window, settings.release),
    tracks: List.filled_by(settings.channels, _ => Track {
      meter: TruePeakMeter(),
      delay: Delay(length),
    }),
  }

  proof stages.follows_silence(episode_of([], settings))
  DeliveryLimiter { settings, stages }
}

// The level that readings are brought down to. The gain moves during a reading's twelve samples,
// which can add up to 2.8 / (look_ahead + 1) of it, and the mark leaves room for that. Rounding can
// move a reading a little either way, so this is in the middle of the mark's last 16.
fn aim(settings: DeliverySettings) -> Level {
  settings.ceiling - 4 * settings.ceiling / (settings.look_ahead + 1) - 8
}

// How many frames the output runs behind the input.
pub fn DeliveryLimiter.delay(self) -> Size {
  claim result == @settings.look_ahead + 12

  @settings.look_ahead + meter.span
}

// Replaces a block of interleaved samples with the limited audio, which runs `delay()` frames
// behind it. A block can have any size. If it ends in the middle of a frame, the next goes on from
// there.
pub fn DeliveryLimiter.process(edit self, edit block: [i32]) {
  claim @heard == old @heard + old block and @settings == old @settings
  claim is_output(block, episode_of(@heard, @settings), old @heard.size)
  claim every sample in block { -@settings.ceiling <= sample <= @settings.ceiling }
  claim never panics
  claim terminates
  claim never allocates
  claim never frees

  audio: ProofOnly<Episode> = proof_only(episode_of(@heard + block, @settings))
  proof @stages.follows_longer(episode_of(@heard, @settings), audio)
  for at in 0..block.size {
    block[at] = @stages.step(block[at], audio, proof_only(Place { at: @heard.size + at }))
  }

  prove every k in 0..block.size { -audio.ceiling <= block[k] <= audio.ceiling } by {
    episode.sample_stays_under_ceiling(audio, @heard.size + k)
  }

  @heard = proof_only(audio.samples)
}

// Fills a block with the audio that's still delayed, as if the input had gone silent. At the end of
// a recording, drain `delay() * channels` samples to get the rest of it.
pub fn DeliveryLimiter.drain(edit self, edit block: [i32]) {
  claim @heard == old @heard + List.filled(block.size, i32(0)) and @settings == old @settings
  claim is_output(block, episode_of(@heard, @settings), old @heard.size)
  claim every sample in block { -@settings.ceiling <= sample <= @settings.ceiling }
  claim never panics
  claim terminates
  claim never allocates
  claim never frees

  block.fill(0)
  @process(edit block)
}

// What each channel has to itself.
type Track { meter: TruePeakMeter, delay: Delay }

type Stages {
  targets: Targets,
  tracks: List<Track>,
  channel: Size = 0,     // The next sample's channel.
  loudest: Reading = 0,  // The highest reading since the latest target was set.
  cut: Cut = 0,          // That target.
} where channel < tracks.size

// Whether this is where the model says it should be, having taken `count` of a channel's samples.
spec fn Track.follows(self, audio: Episode, channel: Int, count: Int) -> Bool {
  opaque

  @meter.pushed.is_prefix_of(audio.input(channel))
    and @meter.pushed.size == count
    and @delay.follows(audio.track(channel))
    and @delay.now.at == count
}

// The same for every stage, having taken `audio` up to `now`.
spec fn Stages.follows(self, audio: Episode, now: Int) -> Bool {
  frame = now / audio.channels
  has_levels = if @channel == 0 {
    @targets.now.at == frame and @loudest == audio.loudest(frame - 1, audio.channels)
  } else {
    @targets.now.at == frame + 1
      and @loudest == audio.loudest(frame, @channel)
      and unity - Int(@cut) == audio.track(0).one_clip_target(frame)
  }

  @tracks.size == audio.channels
    and @channel == now % audio.channels
    and @targets.follows(audio.track(0))
    and has_levels
    and every channel, track in @tracks {
      track.follows(audio, channel, if channel < @channel { frame + 1 } else { frame })
    }
}

spec fn is_output(block: [i32], audio: Episode, start: Int) -> Bool {
  every k in 0..block.size { block[k] == audio.output(start + k) }
}

// Takes a sample, and returns the one that leaves.
inline fn Stages.step(
  edit self,
  sample: i32,
  audio: ProofOnly<Episode>,
  now: ProofOnly<Place>,
) -> i32 {
  proved require @follows(audio, now.at),
    0 <= now.at < audio.samples.size,
    sample == audio.samples[now.at]
  claim @follows(audio, now.at + 1) and result == audio.output(now.at)
  claim never panics

  proof episode.position(audio, now.at)
  proof @tracks[@channel].is_ready(audio, now.at)
  if @channel == 0 {
    @cut = @targets.step(@loudest, proof_only(audio.track(0)))
    @loudest = 0
  }

  edit track = @tracks[@channel]
  leaving = track.delay.step(track.meter.oldest(), @cut, proof_only(audio.track(@channel)))
  @loudest = max(@loudest, track.meter.push(sample))
  @channel = if @channel + 1 < @tracks.size { @channel + 1 } else { 0 }
  leaving
}
