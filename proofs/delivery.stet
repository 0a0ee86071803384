part of delivery

proof fn Stages.follows_silence(self, audio: Episode) {
  require audio.samples.size == 0, @tracks.size == audio.channels, @channel == 0, @loudest == 0
  require @targets.follows(audio.track(0)), @targets.now.at == 0
  require every track in @tracks {
    track.meter.pushed.size == 0 and track.delay.is_silent(audio.look_ahead + 1)
  }

  claim @follows(audio, 0)

  episode.starts_silent(audio, -1)
  prove every channel in 0..@tracks.size { @tracks[channel].follows(audio, channel, 0) } by {
    @tracks[channel].delay.follows_silence(audio.track(channel))
  }
}

proof fn Stages.follows_longer(self, audio: Episode, longer: Episode) {
  require @follows(audio, audio.samples.size), audio.leads_to(longer)
  claim @follows(longer, audio.samples.size)

  frame = audio.whole_frames()
  episode.track_leads_to(audio, longer, 0)
  @targets.follows_longer(audio.track(0), longer.track(0))
  episode.same_loudest(audio, longer, frame - 1, audio.channels)
  prove every channel in 0..@tracks.size {
    @tracks[channel].follows(longer, channel, if channel < @channel { frame + 1 } else { frame })
  } by {
    @tracks[channel].follows_longer(
      audio,
      longer,
      channel,
      if channel < @channel { frame + 1 } else { frame },
    )
  }
}

proof fn Track.follows_longer(self, audio: Episode, longer: Episode, channel: Int, count: Int) {
  require @follows(audio, channel, count), audio.leads_to(longer), 0 <= channel < audio.channels
  claim @follows(longer, channel, count)

  episode.input_leads_to(audio, longer, channel)
  episode.track_leads_to(audio, longer, channel)
  @delay.follows_longer(audio.track(channel), longer.track(channel))
}

// What the stages are given for the sample at `now` is what the model gives them.
proof fn Track.is_ready(self, audio: Episode, now: Int) {
  spec (frame, channel) = (now / audio.channels, now % audio.channels)

  require 0 <= now < audio.samples.size, @follows(audio, channel, frame)

  spec pushed = @meter.pushed + [audio.samples[now]]
  claim audio.track(0).level(frame) == audio.loudest(frame - 1, audio.channels)
  claim audio.track(channel).one_clip_target(frame) == audio.track(0).one_clip_target(frame)
  claim audio.track(channel).sample(frame) == true_peak.sample(@meter.pushed, frame - 12)
  claim pushed.is_prefix_of(audio.input(channel))
  claim true_peak.reading(pushed, frame) == audio.reading(channel, frame)

  episode.track_at(audio, channel, frame)
  true_peak.ignores_the_future(pushed, audio.input(channel), frame)
}
