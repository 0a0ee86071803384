// Rules that take several calls to state. Nothing runs these functions: they're here to be proved.

import ./delivery { DeliveryLimiter, DeliverySettings, episode_of }
import ./episode
import ./limiter { Limiter, Settings, recording }
import ./model
import ./true_peak

// However a limiter has been used so far, it gives the same audio for one long block as for blocks
// of any sizes.
pub fn blocks_make_no_difference(limiter: Limiter, audio: [i32], sizes: [Size]) -> Bool {
  claim result

  var at_once = copy limiter, whole = copy audio
  at_once.process(edit whole)

  spec all = recording(limiter.heard + audio, limiter.joins, limiter.settings)
  var in_blocks = copy limiter, cut_up = copy audio, at: Size = 0
  for size in sizes {
    invariant at <= audio.size
      and cut_up.size == audio.size
      and in_blocks.settings == limiter.settings
    invariant in_blocks.heard == limiter.heard + audio[..at] and in_blocks.joins == limiter.joins
    invariant every k in 0..audio.size {
      cut_up[k] == if k < at { whole[k] } else { audio[k] }
    }

    end = min(at + size, audio.size)
    prove cut_up[at..end] == audio[at..end]
    in_blocks.process(edit cut_up[at..end])
    prove in_blocks.heard == limiter.heard + audio[..end]
    prove every k in at..end { cut_up[k] == whole[k] } by {
      model.ignores_the_future(
        recording(in_blocks.heard, limiter.joins, limiter.settings),
        all,
        limiter.heard.size + k,
      )
    }

    at = end
  }

  cut_up[..at] == whole[..at]
}

// Processing a recording and then draining it loses nothing: each sample comes out `look_ahead`
// late, neither turned up nor flipped. One that's far from any peak comes out untouched.
pub fn limited(input: [i32], settings: Settings) -> List<i32> {
  spec delay = settings.look_ahead
  claim result.size == delay + input.size
  claim every at in 0..delay { result[at] == 0 }
  claim every at, sample in input { min(sample, 0) <= result[delay + at] <= max(sample, 0) }
  claim every at, sample in input {
    if is_far_from_peaks(input, at, settings) { result[delay + at] == sample }
  }

  var limiter = Limiter(settings), output = copy input
  var tail = List.filled(settings.look_ahead, i32(0))
  limiter.process(edit output)
  limiter.drain(edit tail)

  spec all = recording(limiter.heard, [], settings)
  output.extend(tail)
  prove every at in 0..output.size { output[at] == all.output_by_mean(at) } by {
    if at < input.size {
      model.ignores_the_future(recording(input, [], settings), all, at)
    }

    model.needs_no_ramp(all, at)
  }

  prove every at in 0..output.size {
    min(all.delayed(at), 0) <= output[at] <= max(all.delayed(at), 0)
  } by {
    model.mean_only_turns_down(all, at)
  }

  prove every at in 0..input.size {
    if is_far_from_peaks(input, at, settings) { output[delay + at] == input[at] }
  } by {
    if is_far_from_peaks(input, at, settings) { model.mean_recovers(all, delay + at) }
  }

  output
}

spec fn is_far_from_peaks(input: [i32], at: Int, settings: Settings) -> Bool {
  every peak_at, sample in input {
    if sample.abs() > settings.ceiling {
      at < peak_at - settings.look_ahead
        or at >= peak_at + settings.look_ahead + 22 * settings.release
    }
  }
}

// A limiter's output only depends on its settings, the samples so far and where the joins were. So
// how the earlier clips were cut into blocks makes no difference to the later ones either.
pub fn earlier_blocks_make_no_difference(one: Limiter, other: Limiter, audio: [i32]) -> Bool {
  claim if one.settings == other.settings
      and one.heard == other.heard
      and one.joins == other.joins {
    result
  }

  var first = copy one, second = copy other, from_first = copy audio, from_second = copy audio
  first.process(edit from_first)
  second.process(edit from_second)
  from_first == from_second
}

// What comes of the next block, whatever clips and joins came before it.
pub fn process_after_joins(edit limiter: Limiter, edit block: [i32]) {
  spec settings = old limiter.settings
  spec start = old limiter.heard.size
  spec delay = settings.look_ahead
  spec all = recording(old limiter.heard + old block, old limiter.joins, settings)

  // No sample is dropped or added. Each is scaled by a gain that never turns it up, and never
  // jumps.
  claim every k in 0..block.size {
    (gain, before) = (all.gain(start + k), all.gain(start + k - 1))
    block[k] == model.scaled(all.sample(start + k - delay), gain)
      and 0 <= gain <= model.full
      and (gain - before).abs() <= model.full.ceil_div(delay + 1)
  } by {
    model.never_jumps(all, start + k)
  }

  // That gain is the mean, unless the mean would leave a sample nearby over the ceiling.
  claim every k in 0..block.size {
    if all.is_mean_safe_near(start + k) { block[k] == all.output_by_mean(start + k) }
  } by {
    if all.is_mean_safe_near(start + k) { model.only_ramps_when_needed(all, start + k) }
  }

  // One that's far from any peak comes out untouched.
  claim every k in 0..block.size {
    if is_far_from_peaks(all.samples, start + k - delay, settings) {
      block[k] == all.sample(start + k - delay)
    }
  } by {
    if is_far_from_peaks(all.samples, start + k - delay, settings) {
      model.mean_recovers(all, start + k)
      model.ramp_is_near_a_peak(all, start + k)
    }
  }

  limiter.process(edit block)
}

// A clip comes out after a join just as it does from a new limiter. Its first `look_ahead` samples
// may not, but only if a peak was still in the delay at the join.
pub fn joined_and_alone(limiter: Limiter, clip: [i32]) -> (List<i32>, List<i32>) {
  spec settings = limiter.settings
  spec join = limiter.heard.size
  spec delay = settings.look_ahead
  spec ends_quietly = every at in max(join - delay, 0)..join {
    limiter.heard[at].abs() <= settings.ceiling
  }

  claim result.0.size == clip.size and result.1.size == clip.size
  claim every k in delay..clip.size {
    if ends_quietly or k >= 2 * delay { result.0[k] == result.1[k] }
  }

  var used = copy limiter, joined = copy clip
  used.join()
  used.process(edit joined)

  var fresh = Limiter(limiter.settings), alone = copy clip
  fresh.process(edit alone)

  spec (all, own) = (recording(used.heard, used.joins, settings), recording(clip, [], settings))
  proof model.last_clip_goes_on(recording(limiter.heard, used.joins, settings), all)
  prove all.last_join() == join
  prove all.last_clip() == own
  prove every k in delay..clip.size {
    if ends_quietly or k >= 2 * delay { joined[k] == alone[k] }
  } by {
    model.total_in_last_clip(all, join + k - delay, join + k + 1)
    model.needs_no_ramp(own, k)
    if ends_quietly or k >= 2 * delay { model.ramp_is_near_a_peak(all, join + k) }
  }

  (joined, alone)
}

// What comes of processing an episode and then draining it.
pub fn delivered(input: [i32], settings: DeliverySettings) -> List<i32> {
  spec audio = episode_of(input, settings)
  spec channels = settings.channels
  spec delay = settings.look_ahead + 12
  spec frames = input.size / channels + delay + 12  // This includes the silence that's metered.
  claim result.size == delay * channels + input.size

  // Nothing reads over the ceiling.
  claim every channel in 0..channels {
    every frame in 0..frames {
      true_peak.reading(true_peak.channel(result, channels, channel), frame) <= settings.ceiling
    }
  } by {
    episode.reading_stays_under_ceiling(audio, result, channel, frame)
  }

  // All of a frame's samples get the same gain, which never turns them up and never jumps.
  claim every channel in 0..channels {
    every frame in 0..frames {
      (gain, before) = (audio.drained().gain(frame), audio.drained().gain(frame - 1))
      true_peak.sample(true_peak.channel(result, channels, channel), frame)
          == model.scaled(true_peak.sample(audio.input(channel), frame - delay), gain)
        and 0 < gain <= model.full
        and (gain - before).abs() <= model.full.ceil_div(settings.look_ahead + 1)
    }
  } by {
    episode.turns_down_together(audio, result, channel, frame)
    model.mean_never_jumps(audio.drained().track(0), frame)
  }

  // A frame that's far from any peak comes out untouched.
  claim every channel in 0..channels {
    every frame in 0..=input.size / channels {
      if audio.is_far_from_peaks(frame) {
        true_peak.sample(true_peak.channel(result, channels, channel), frame + delay)
          == true_peak.sample(audio.input(channel), frame)
      }
    }
  } by {
    model.scaling_turns_down(true_peak.sample(audio.input(channel), frame), model.full)
    if audio.is_far_from_peaks(frame) { episode.recovers(audio, frame) }
  }

  // A true peak that passes the mark still reaches it.
  claim every channel in 0..channels {
    every frame in 0..frames - delay {
      if audio.peaks_at(channel, frame) {
        true_peak.reading(true_peak.channel(result, channels, channel), frame + delay)
          >= audio.mark()
      }
    }
  } by {
    if audio.peaks_at(channel, frame) { episode.reaches_the_mark(audio, result, channel, frame) }
  }

  var limiter = DeliveryLimiter(settings), output = copy input
  var tail = List.filled(limiter.delay() * settings.channels, i32(0))
  limiter.process(edit output)
  limiter.drain(edit tail)

  spec (heard, all) = (episode_of(limiter.heard, settings), audio.drained())
  prove heard.leads_to(all)
  output.extend(tail)
  prove every at in 0..output.size { output[at] == all.output(at) } by {
    episode.ignores_the_future(if at < input.size { audio } else { heard }, all, at)
  }

  output
}

// Blocks make no difference to a delivery limiter either, wherever in a frame they end.
pub fn blocks_deliver_the_same(limiter: DeliveryLimiter, audio: [i32], sizes: [Size]) -> Bool {
  claim result

  var at_once = copy limiter, whole = copy audio
  at_once.process(edit whole)

  spec all = episode_of(limiter.heard + audio, limiter.settings)
  var in_blocks = copy limiter, cut_up = copy audio, at: Size = 0
  for size in sizes {
    invariant at <= audio.size
      and cut_up.size == audio.size
      and in_blocks.settings == limiter.settings
    invariant in_blocks.heard == limiter.heard + audio[..at]
    invariant every k in 0..audio.size {
      cut_up[k] == if k < at { whole[k] } else { audio[k] }
    }

    end = min(at + size, audio.size)
    prove cut_up[at..end] == audio[at..end]
    in_blocks.process(edit cut_up[at..end])
    prove in_blocks.heard == limiter.heard + audio[..end]
    prove every k in at..end { cut_up[k] == whole[k] } by {
      episode.ignores_the_future(
        episode_of(in_blocks.heard, limiter.settings),
        all,
        limiter.heard.size + k,
      )
    }

    at = end
  }

  cut_up[..at] == whole[..at]
}
