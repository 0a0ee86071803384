part of episode

// Where an interleaved sample is in its channel, and where the next one is.
pub proof fn position(audio: Episode, at: Int) {
  spec (frame, channel) = (at / audio.channels, at % audio.channels)

  require 0 <= at < audio.samples.size

  claim frame <= audio.whole_frames() and frame < audio.input(channel).size
  claim audio.input(channel)[frame] == audio.samples[at]
  claim (at + 1) / audio.channels == if channel + 1 < audio.channels { frame } else { frame + 1 }
  claim (at + 1) % audio.channels == if channel + 1 < audio.channels { channel + 1 } else { 0 }
}

pub proof fn track_at(audio: Episode, channel: Int, frame: Int) {
  require frame <= audio.whole_frames()
  claim audio.track(channel).sample(frame) == true_peak.sample(audio.input(channel), frame - 12)
  claim audio.track(channel).level(frame) == audio.loudest(frame - 1, audio.channels)
}

pub proof fn starts_silent(audio: Episode, frame: Int) {
  require frame < 0
  claim audio.loudest(frame, audio.channels) == 0
}

pub proof fn tracks_are_linked(audio: Episode, channel: Int, frame: Int) {
  require frame <= audio.whole_frames()
  claim audio.track(channel).one_clip_target(frame) == audio.track(0).one_clip_target(frame)
  claim audio.track(channel).mean(frame) == audio.track(0).mean(frame)
}

pub proof fn input_leads_to(audio: Episode, longer: Episode, channel: Int) {
  require audio.leads_to(longer), 0 <= channel < audio.channels
  claim audio.input(channel).is_prefix_of(longer.input(channel))
}

pub proof fn same_loudest(audio: Episode, longer: Episode, frame: Int, count: Int) {
  require audio.leads_to(longer), count <= audio.channels
  require frame < true_peak.share(audio.samples.size, audio.channels, count - 1)
  claim longer.loudest(frame, count) == audio.loudest(frame, count)
  decreases count

  if count > 0 {
    same_loudest(audio, longer, frame, count - 1)
    true_peak.ignores_the_future(audio.input(count - 1), longer.input(count - 1), frame)
  }
}

pub proof fn track_leads_to(audio: Episode, longer: Episode, channel: Int) {
  spec (before, after) = (audio.track(channel), longer.track(channel))

  require audio.leads_to(longer), 0 <= channel < audio.channels

  claim before.leads_to(after)

  input_leads_to(audio, longer, channel)
  prove audio.whole_frames() <= longer.whole_frames()
  unfold audio.track(channel)
  prove every frame in 0..before.samples.size { before.samples[frame] == after.samples[frame] }
  prove every frame in 0..before.levels.size { before.levels[frame] == after.levels[frame] } by {
    same_loudest(audio, longer, frame - 1, audio.channels)
  }
}

proof fn drained_sample(audio: Episode, channel: Int, frame: Int) {
  require 0 <= channel < audio.channels
  claim true_peak.sample(audio.drained().input(channel), frame)
    == true_peak.sample(audio.input(channel), frame)

  true_peak.channel_at(audio.samples, audio.channels, channel, frame)
}

proof fn drained_reading(audio: Episode, channel: Int, frame: Int) {
  require 0 <= channel < audio.channels
  claim audio.drained().reading(channel, frame) == audio.reading(channel, frame)

  (input, padded) = (audio.input(channel), audio.drained().input(channel))

  true_peak.same_reading(input, padded, 0, frame)
}

proof fn level_is_loudest(audio: Episode, frame: Int) {
  spec level = audio.drained().track(0).level(frame + 1)

  require frame < audio.drained().whole_frames()

  claim every channel in 0..audio.channels { audio.reading(channel, frame) <= level }
  claim level == 0 or any channel in 0..audio.channels { level == audio.reading(channel, frame) }

  track_at(audio.drained(), 0, frame + 1)
  prove every channel in 0..audio.channels {
    audio.drained().reading(channel, frame) == audio.reading(channel, frame)
  } by {
    drained_reading(audio, channel, frame)
  }
}

proof fn allows_reading(audio: Episode, channel: Int, frame: Int, gain: Int) {
  spec all = audio.drained()

  require 0 <= channel < audio.channels, frame < all.whole_frames()
  require 0 <= gain <= all.track(0).allowed_by(frame + 1)

  claim gain * audio.reading(channel, frame) <= audio.aim() * full

  track_at(all, 0, frame + 1)
  drained_reading(audio, channel, frame)
  allows_quieter(
    audio.reading(channel, frame),
    all.loudest(frame, audio.channels),
    audio.aim(),
    gain,
  )
}

proof fn allows_quieter(quieter: Int, level: Int, aim: Int, gain: Int) {
  require aim >= 1, 0 <= quieter <= level, 0 <= gain <= model.allowed(level, aim)
  claim gain * quieter <= aim * full
}

proof fn step_is_small(level: Int, high: Int, aim: Int, length: Int) {
  require length >= 1, high >= 0, aim >= 0, 0 <= level <= full, high * level <= aim * full
  claim high.ceil_div(length) * level <= (aim / length + 2) * full
}

proof fn sample_drifts(sample: Int, gain: Int, middle: Int, steps: Int, step: Int, drift: Int) {
  require steps >= 0, (gain - middle).abs() <= steps * step, step * sample.abs() <= drift * full
  claim (model.scaled(sample, gain) * full - middle * sample).abs()
    <= steps * drift * full + full / 2

  mul_monotonic((gain - middle).abs(), steps * step, sample.abs())
}

proof fn sample_is_within(sample: Int, gain: Int, high: Int, aim: Int) {
  require 0 <= gain <= high, high * sample.abs() <= aim * full
  claim model.scaled(sample, gain).abs() <= aim
}

proof fn margin_is_enough(audio: Episode) {
  claim audio.aim() + 3 * (audio.aim() / (audio.look_ahead + 1)) + 8 <= audio.ceiling
}
