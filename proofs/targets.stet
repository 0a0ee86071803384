// Why the samples that skip the deque make no difference to the targets.

part of targets

proof fn safe_gain_is_allowed(loudness: Int, aim: Int, safe: Int) {
  require aim >= 1, safe <= unity, loudness * safe <= aim * unity
  claim safe <= allowed(loudness, aim)
}

// A higher gain stays higher, but rises by less.
proof fn rises_slow_down(lower: Int, higher: Int, time: Int) {
  require 0 <= lower <= higher <= unity, time >= 1
  claim 0 <= risen(higher, time) - risen(lower, time) <= higher - lower
}

// From `start` on, the target climbs no faster than it would on its first step.
proof fn recovers_slowly(audio: Recording, start: Int, now: Int) {
  spec first = audio.one_clip_target(start - 1)
  spec rise = risen(first, audio.release) - first

  require start <= now

  claim risen(audio.one_clip_target(now - 1), audio.release) <= first + rise * (now + 1 - start)

  decreases now - start

  if start < now {
    recovers_slowly(audio, start, now - 1)
    latest = audio.one_clip_target(now - 1)
    rises_slow_down(min(first, latest), max(first, latest), audio.release)
  }
}

proof fn unreachable_is_harmless(audio: Recording, start: Int, at: Int, highest: Int) {
  spec first = audio.one_clip_target(start - 1)
  spec rise = risen(first, audio.release) - first

  require start <= at < start + row.size, highest >= 1
  require highest == min(unity, first + rise * (audio.window + row.size))

  claim if audio.level(at) <= audio.aim * unity / highest { is_harmless(audio, at) } by {
    safe_gain_is_allowed(audio.level(at), audio.aim, highest)
    prove every now in at..at + audio.window {
      risen(audio.one_clip_target(now - 1), audio.release) <= highest
    } by {
      recovers_slowly(audio, start, now)
    }
  }
}

// A sample that's `drop` below another allows a gain that's a whole step of the release higher.
proof fn drop_allows_a_rise(before: Int, after: Int, loudest: Int, drop: Int, aim: Int, rise: Int) {
  require aim >= 1, rise >= 0, drop >= 0, 0 <= after <= before - drop, before <= loudest
  require drop * allowed(loudest, aim) >= loudest * rise
  claim min(unity, allowed(before, aim) + rise) <= allowed(after, aim)

  model.louder_allows_less(before, loudest, aim)
}

proof fn falling_is_harmless(audio: Recording, at: Int, loudest: Int, drop: Int) {
  spec rise = risen(0, audio.release)

  require audio.level(at - 1) <= loudest <= unity
  require drop == (loudest * rise).ceil_div(allowed(loudest, audio.aim))

  claim if audio.level(at) <= max(0, audio.level(at - 1) - drop) { is_harmless(audio, at) } by {
    if audio.level(at) > 0 {
      drop_allows_a_rise(audio.level(at - 1), audio.level(at), loudest, drop, audio.aim, rise)
    }
  }
}

// The deque still accounts for the window once it has slid on to the sample at `now`.
proof fn slides(audio: Recording, before: [Entry], after: [Entry], now: Int, is_added: Bool) {
  spec from = now + 1 - audio.window
  spec left = queue.expired(before, from - 1)
  spec newest = Entry { value: audio.level(now), at: now }

  require accounts_for(before, audio, from, now), is_added or is_harmless(audio, now)
  require after == if is_added { queue.added(left, newest) } else { left }

  claim accounts_for(after, audio, from, now + 1)

  // Each sample that was covered still is.
  prove every at in from..now + 1 {
    covers(after, at, audio.level(at)) or is_harmless(audio, at)
  } by {
    if at < now {
      // What expires is too old to have covered it.
      queue.expiring_keeps_cover(before, from - 1, at, audio.level(at))
    }

    if is_added {
      // The new sample covers all that it evicts.
      queue.adding_keeps_cover(left, newest, at, audio.level(at))
    }
  }
}

// So its front is all that a target needs to know of the window.
proof fn front_sets_target(audio: Recording, peaks: [Entry], now: Int) {
  spec from = now + 1 - audio.window
  spec lowest =
    min(allowed_by_front(peaks, audio.aim), risen(audio.one_clip_target(now - 1), audio.release))

  require now >= 0, is_ordered(peaks), is_within(peaks, from, now + 1), are_levels(peaks, audio)
  require accounts_for(peaks, audio, from, now + 1)

  claim audio.one_clip_target(now) == lowest

  prove every at in from..now + 1 { lowest <= audio.allowed_by(at) } by {
    if covers(peaks, at, audio.level(at)) {
      model.louder_allows_less(audio.level(at), peaks[0].value, audio.aim)
    }
  }
}

// While the samples are harmless and the front stays, the targets follow the release.
proof fn calm_run(
  audio: Recording,
  peaks: [Entry],
  curve: ReleaseCurve,
  cuts: [i32],
  start: Int,
  count: Int,
  cut: Cut,
  floor: Cut,
) {
  require start >= 0,
    count >= 0,
    audio.release == curve.time,
    is_ordered(peaks),
    are_levels(peaks, audio)
  require is_within(peaks, start + count - audio.window, start)
  require accounts_for(peaks, audio, start + 1 - audio.window, start + count)
  require unity - Int(floor) == allowed_by_front(peaks, audio.aim)
  require unity - Int(cut) == audio.one_clip_target(start - 1),
    curve.are_steps(cuts, count, cut, floor)
  claim every k in 0..count { unity - Int(cuts[k]) == audio.one_clip_target(start + k) }
  decreases count

  if count > 0 {
    calm_run(audio, peaks, curve, cuts, start, count - 1, cut, floor)
    front_sets_target(audio, peaks, start + count - 1)
  }
}

// The audio is taken to be silent past its end, so any more of it can only lower the targets.
proof fn more_audio_lowers_targets(audio: Recording, longer: Recording, at: Int) {
  require audio.leads_to(longer)
  claim longer.one_clip_target(at) <= audio.one_clip_target(at)
  decreases at + 1

  if at >= 0 {
    more_audio_lowers_targets(audio, longer, at - 1)
    rises_slow_down(longer.one_clip_target(at - 1), audio.one_clip_target(at - 1), audio.release)
  }
}

proof fn stays_harmless(audio: Recording, longer: Recording, at: Int) {
  require audio.leads_to(longer), at < audio.samples.size, is_harmless(audio, at)
  claim is_harmless(longer, at)

  prove every now in at..at + audio.window {
    risen(longer.one_clip_target(now - 1), audio.release) <= longer.allowed_by(at)
  } by {
    more_audio_lowers_targets(audio, longer, now - 1)
    rises_slow_down(longer.one_clip_target(now - 1), audio.one_clip_target(now - 1), audio.release)
  }
}

pub proof fn Targets.follows_longer(self, audio: Recording, longer: Recording) {
  require @follows(audio), audio.leads_to(longer), @now.at <= audio.samples.size
  claim @follows(longer)

  prove every at in @now.at + 1 - @window..@now.at {
    not is_harmless(audio, at) or is_harmless(longer, at)
  } by {
    stays_harmless(audio, longer, at)
  }
}
