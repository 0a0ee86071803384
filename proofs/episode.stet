part of episode

// Where an interleaved sample is in its channel, and where the next one is.
pub proof fn position(audio: Episode, at: Int) {
  spec (frame, channel) = (at / audio.channels, at % audio.channels)

  require 0 <= at < audio.samples.size

  claim frame <= audio.whole_frames() and frame < audio.input(channel).size
  claim audio.input(channel)[frame] == audio.samples[at]
  claim (at + 1) / audio.channels == if channel + 1 < audio.channels { frame } else { frame + 1 }
  claim (at + 1) % audio.channels == if channel + 1 < audio.channels { channel + 1 } else { 0 }
}

pub proof fn track_at(audio: Episode, channel: Int, frame: Int) {
  require frame <= audio.whole_frames()
  claim audio.track(channel).sample(frame) == true_peak.sample(audio.input(channel), frame - 12)
  claim audio.track(channel).level(frame) == audio.loudest(frame - 1, audio.channels)

  unfold audio.track(channel)
  if frame < 0 { starts_silent(audio, frame - 1) }
}

pub proof fn starts_silent(audio: Episode, frame: Int) {
  require frame < 0
  claim audio.loudest(frame, audio.channels) == 0

  prove every channel in 0..audio.channels { audio.reading(channel, frame) == 0 }
}

pub proof fn tracks_are_linked(audio: Episode, channel: Int, frame: Int) {
  require frame <= audio.whole_frames()
  claim audio.track(channel).target(frame) == audio.track(0).target(frame)
  claim audio.track(channel).gain(frame) == audio.track(0).gain(frame)

  prove audio.track(0).levels == audio.track(channel).levels

  model.same_target(audio.track(0), audio.track(channel), frame)
  model.same_total(audio.track(0), audio.track(channel), frame - audio.look_ahead, frame + 1)
}

pub proof fn input_leads_to(audio: Episode, longer: Episode, channel: Int) {
  require audio.leads_to(longer), 0 <= channel < audio.channels
  claim audio.input(channel).is_prefix_of(longer.input(channel))

  prove audio.input(channel).size <= longer.input(channel).size
  prove every frame in 0..audio.input(channel).size {
    audio.input(channel)[frame] == longer.input(channel)[frame]
  } by {
    prove 0 <= frame * audio.channels + channel < audio.samples.size
  }
}

pub proof fn same_loudest(audio: Episode, longer: Episode, frame: Int, count: Int) {
  require audio.leads_to(longer), count <= audio.channels
  require frame < true_peak.share(audio.samples.size, audio.channels, count - 1)
  claim longer.loudest(frame, count) == audio.loudest(frame, count)
  decreases count

  if count > 0 {
    same_loudest(audio, longer, frame, count - 1)
    input_leads_to(audio, longer, count - 1)
    true_peak.ignores_the_future(audio.input(count - 1), longer.input(count - 1), frame)
  }
}

pub proof fn track_leads_to(audio: Episode, longer: Episode, channel: Int) {
  spec (before, after) = (audio.track(channel), longer.track(channel))

  require audio.leads_to(longer), 0 <= channel < audio.channels

  claim before.leads_to(after)

  input_leads_to(audio, longer, channel)
  prove audio.whole_frames() <= longer.whole_frames()
  unfold audio.track(channel)
  unfold longer.track(channel)
  prove every frame in 0..before.samples.size { before.samples[frame] == after.samples[frame] }
  prove every frame in 0..before.levels.size { before.levels[frame] == after.levels[frame] } by {
    same_loudest(audio, longer, frame - 1, audio.channels)
  }
}
