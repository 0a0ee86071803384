// Rules that take several calls to state. Nothing runs these functions: they're here to be proved.

import ./delivery { DeliveryLimiter, DeliverySettings, episode_of }
import ./episode
import ./model
import ./peak_limiter { Limiter, Settings, recording }
import ./true_peak

// However a limiter has been used so far, it gives the same audio for one long block as for blocks
// of any sizes.
pub fn blocks_make_no_difference(limiter: Limiter, audio: [i32], sizes: [Size]) -> Bool {
  claim result

  var at_once = copy limiter, whole = copy audio
  at_once.process(edit whole)

  spec all = recording(limiter.heard + audio, limiter.joins, limiter.settings)
  var in_blocks = copy limiter, cut_up = copy audio, at: Size = 0
  for size in sizes {
    invariant at <= audio.size
      and cut_up.size == audio.size
      and in_blocks.settings == limiter.settings
    invariant in_blocks.heard == limiter.heard + audio[..at] and in_blocks.joins == limiter.joins
    invariant every k in 0..audio.size {
      cut_up[k] == if k < at { whole[k] } else { audio[k] }
    }

    end = min(at + size, audio.size)
    prove cut_up[at..end] == audio[at..end]
    in_blocks.process(edit cut_up[at..end])
    prove in_blocks.heard == limiter.heard + audio[..end]
    prove every k in at..end { cut_up[k] == whole[k] } by {
      model.ramp_ignores_the_future(
        recording(in_blocks.heard, limiter.joins, limiter.settings),
        all,
        limiter.heard.size + k,
      )
    }

    at = end
  }

  cut_up[..at] == whole[..at]
}

// Processing a recording and then draining it loses nothing: each sample comes out `look_ahead`
// late, neither turned up nor flipped. One that's far from any peak comes out untouched.
pub fn limited(input: [i32], settings: Settings) -> List<i32> {
  spec delay = settings.look_ahead
  claim result.size == delay + input.size
  claim every at in 0..delay { result[at] == 0 }
  claim every at, sample in input { min(sample, 0) <= result[delay + at] <= max(sample, 0) }
  claim if input.all(sample => sample.abs() <= settings.ceiling) { result[delay..] == input }
  claim every at, sample in input {
    if is_far_from_peaks(input, at, settings) { result[delay + at] == sample }
  }

  var limiter = Limiter(settings), output = copy input
  var tail = List.filled(settings.look_ahead, i32(0))
  limiter.process(edit output)
  limiter.drain(edit tail)

  spec all = recording(limiter.heard, [], settings)
  output.extend(tail)
  prove every at in 0..output.size { output[at] == all.output(at) } by {
    if at < input.size {
      model.ramp_ignores_the_future(recording(input, [], settings), all, at)
    }

    model.needs_no_ramp(all, at)
  }

  prove every at in 0..output.size {
    min(all.delayed(at), 0) <= output[at] <= max(all.delayed(at), 0)
  } by {
    model.only_turns_down(all, at)
  }

  prove every at in 0..input.size {
    if is_far_from_peaks(input, at, settings) { output[delay + at] == input[at] }
  } by {
    if is_far_from_peaks(input, at, settings) { model.recovers(all, delay + at) }
  }

  output
}

spec fn is_far_from_peaks(input: [i32], at: Int, settings: Settings) -> Bool {
  every peak_at, sample in input {
    if sample.abs() > settings.ceiling {
      at < peak_at - settings.look_ahead
        or at >= peak_at + settings.look_ahead + 22 * settings.release
    }
  }
}

// What comes of processing an episode and then draining it.
pub fn delivered(input: [i32], settings: DeliverySettings) -> List<i32> {
  spec audio = episode_of(input, settings)
  spec channels = settings.channels
  spec delay = settings.look_ahead + 12
  spec frames = input.size / channels + delay + 12  // This includes the silence that's metered.
  claim result.size == delay * channels + input.size

  // Nothing reads over the ceiling.
  claim every channel in 0..channels {
    every frame in 0..frames {
      true_peak.reading(true_peak.channel(result, channels, channel), frame) <= settings.ceiling
    }
  } by {
    episode.stays_under_ceiling(audio, result, channel, frame)
  }

  // All of a frame's samples get the same gain, which never turns them up and never jumps.
  claim every channel in 0..channels {
    every frame in 0..frames {
      (gain, before) = (audio.drained().gain(frame), audio.drained().gain(frame - 1))
      true_peak.sample(true_peak.channel(result, channels, channel), frame)
          == model.scaled(true_peak.sample(audio.input(channel), frame - delay), gain)
        and 0 < gain <= model.full
        and (gain - before).abs() <= model.full.ceil_div(settings.look_ahead + 1)
    }
  } by {
    episode.turns_down_together(audio, result, channel, frame)
    model.never_jumps(audio.drained().track(0), frame)
  }

  // A frame that's far from any peak comes out untouched.
  claim every channel in 0..channels {
    every frame in 0..=input.size / channels {
      if audio.is_far_from_peaks(frame) {
        true_peak.sample(true_peak.channel(result, channels, channel), frame + delay)
          == true_peak.sample(audio.input(channel), frame)
      }
    }
  } by {
    model.scaling_turns_down(true_peak.sample(audio.input(channel), frame), model.full)
    if audio.is_far_from_peaks(frame) { episode.recovers(audio, frame) }
  }

  // A true peak that passes the mark still reaches it.
  claim every channel in 0..channels {
    every frame in 0..frames - delay {
      if audio.peaks_at(channel, frame) {
        true_peak.reading(true_peak.channel(result, channels, channel), frame + delay)
          >= audio.mark()
      }
    }
  } by {
    if audio.peaks_at(channel, frame) { episode.reaches_the_mark(audio, result, channel, frame) }
  }

  var limiter = DeliveryLimiter(settings), output = copy input
  var tail = List.filled(limiter.delay() * settings.channels, i32(0))
  limiter.process(edit output)
  limiter.drain(edit tail)

  spec (heard, all) = (episode_of(limiter.heard, settings), audio.drained())
  prove heard.leads_to(all)
  output.extend(tail)
  prove every at in 0..output.size { output[at] == all.output(at) } by {
    episode.ignores_the_future(if at < input.size { audio } else { heard }, all, at)
  }

  output
}

// Blocks make no difference to a delivery limiter either, wherever in a frame they end.
pub fn blocks_deliver_the_same(limiter: DeliveryLimiter, audio: [i32], sizes: [Size]) -> Bool {
  claim result

  var at_once = copy limiter, whole = copy audio
  at_once.process(edit whole)

  spec all = episode_of(limiter.heard + audio, limiter.settings)
  var in_blocks = copy limiter, cut_up = copy audio, at: Size = 0
  for size in sizes {
    invariant at <= audio.size
      and cut_up.size == audio.size
      and in_blocks.settings == limiter.settings
    invariant in_blocks.heard == limiter.heard + audio[..at]
    invariant every k in 0..audio.size {
      cut_up[k] == if k < at { whole[k] } else { audio[k] }
    }

    end = min(at + size, audio.size)
    prove cut_up[at..end] == audio[at..end]
    in_blocks.process(edit cut_up[at..end])
    prove in_blocks.heard == limiter.heard + audio[..end]
    prove every k in at..end { cut_up[k] == whole[k] } by {
      episode.ignores_the_future(
        episode_of(in_blocks.heard, limiter.settings),
        all,
        limiter.heard.size + k,
      )
    }

    at = end
  }

  cut_up[..at] == whole[..at]
}
