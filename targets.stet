// Sets a target gain for each sample that comes in: low enough for the window's peak, and rising no
// faster than the release allows.

part proofs/targets

import masks
import ./candidates { Candidates, Tick }
import ./model { Recording, allowed, risen }
import ./queue { Entry, Place, covers, is_ordered, is_within, tick_of }
import ./gain { Cut, Level, unity }
import ./release { ReleaseCurve }
import ./row

// This leaves room for a window that's longer than the longest look-ahead.
const max_window = (1 << 31) + row.size

// How many levels a target is low enough for.
type Window = u32 where 1 <= it <= max_window

pub type Targets {
  aim: Level,  // What the window's peak is brought down to.
  window: Window,
  curve: ReleaseCurve,
  // The window's sliding maximum. It's only given the samples that could lower a target.
  peaks: Candidates,
  tick: Tick = 0,
  floor: Cut = 0,  // The cut that the window's peak needs.
  cut: Cut = 0,  // The latest target.
  pub readonly now: ProofOnly<Place> = proof_only(Place { at: 0 }),  // The next sample's position.
}
  claim @peaks.length() == @window and @tick == tick_of(@now.at)
  claim is_within(@peaks.queue, @now.at - @window, @now.at)
  claim @floor <= @cut and @now.at >= 0

pub spec fn Targets.has_settings_of(self, audio: Recording) -> Bool {
  audio.aim == @aim and audio.window == @window and audio.release == @curve.time
}

// Whether this is where the model says it should be, having taken `audio` up to `now`. Any sample
// that was left out of the deque makes no difference.
pub spec fn Targets.follows(self, audio: Recording) -> Bool {
  @has_settings_of(audio)
    and unity - Int(@cut) == audio.one_clip_target(@now.at - 1)
    and unity - Int(@floor) == allowed_by_front(@peaks.queue, @aim)
    and are_levels(@peaks.queue, audio)
    and accounts_for(@peaks.queue, audio, @now.at + 1 - @window, @now.at)
}

// Claims name these four, so they can't go in proofs/, or `stet publish` would leave importers to
// prove the claims again.

// Whether the release alone keeps the target low enough for a sample, for as long as it's in the
// window.
spec fn is_harmless(audio: Recording, at: Int) -> Bool {
  opaque
  every now in at..at + audio.window {
    risen(audio.one_clip_target(now - 1), audio.release) <= audio.allowed_by(at)
  }
}

spec fn are_levels(peaks: [Entry], audio: Recording) -> Bool {
  every peak in peaks { peak.value >= 1 and peak.value == audio.level(peak.at) }
}

spec fn accounts_for(peaks: [Entry], audio: Recording, from: Int, to: Int) -> Bool {
  every at in from..to { covers(peaks, at, audio.level(at)) or is_harmless(audio, at) }
}

spec fn allowed_by_front(peaks: [Entry], aim: Int) -> Int {
  require aim >= 1

  if peaks.size == 0 { unity } else { allowed(peaks[0].value, aim) }
}

pub fn Targets.new(aim: Level, window: Size, release_time: Int) -> Targets {
  require 1 <= window <= max_window, release_time >= 1
  spec silence = Recording {
    samples: [],
    levels: [],
    aim,
    window,
    length: window,
    release: release_time,
  }

  claim result.follows(silence) and result.now.at == 0

  Targets { aim, window: u32(window), curve: ReleaseCurve(release_time), peaks: Candidates(window) }
}

// Forgets the audio so far, and so sets the same targets as a new one from here on.
pub fn Targets.restart(edit self, clip: ProofOnly<Recording>) {
  proved require @has_settings_of(clip)
  claim @follows(clip) and @now.at == 0

  @peaks.clear()
  (@tick, @floor, @cut) = (0, 0, 0)
  @now = proof_only(Place { at: 0 })
}

// Takes a sample's level, and returns its target.
pub inline fn Targets.step(edit self, level: Int, audio: ProofOnly<Recording>) -> Cut {
  proved require @follows(audio), level == audio.level(@now.at)
  claim @follows(audio) and @now.at == old @now.at + 1
  claim unity - Int(result) == audio.one_clip_target(old @now.at)
  claim never panics

  @step_ignoring(@aim, level, audio)
}

// Has the same effect as a step for each sample of a row, and puts the targets in the first half of
// `cuts`. The second half is room to write a whole row from any lane.
//
// The code here and in `loud_lanes` takes a magnitude as `samples[k].abs()`, which fits a 32-bit
// lane. But what's required of a call has to say `Int(samples[k]).abs()`, and the claims match it.
// An importer's proof only assumes that an i32's `abs` returns, which isn't enough for
// `must not panic`.
pub inline fn Targets.step_row(
  edit self,
  samples: [i32],
  edit cuts: [Cut; 2 * row.size],
  audio: ProofOnly<Recording>,
) {
  require samples.size == row.size
  spec start = old @now.at
  proved require @follows(audio),
    every k in 0..row.size { Int(samples[k]).abs() == audio.level(@now.at + k) }
  claim @follows(audio) and @now.at == start + row.size
  claim every k in 0..row.size { unity - Int(cuts[k]) == audio.one_clip_target(start + k) }
  claim never panics

  harmless = @harmless_level(audio)
  var loudest = u32(0)
  for k in 0..row.size {
    invariant loudest <= unity and every j in 0..k { Int(samples[j]).abs() <= loudest }

    loudest = max(loudest, samples[k].abs())
  }

  loud = if loudest <= harmless { 0 } else { @loud_lanes(samples, harmless, loudest, audio) }

  // So a sample can skip the deque if its bit is clear.
  prove every k in 0..row.size { has_bit(loud, k) or is_harmless(audio, start + k) }

  var lane: Size = 0
  while lane < row.size {
    invariant @follows(audio) and @now.at == start + lane and lane <= row.size

    // The lanes so far have the model's targets.
    invariant every k in 0..lane { unity - Int(cuts[k]) == audio.one_clip_target(start + k) }

    // Until a loud sample comes or the front expires, the target can only hold or recover.
    calm = min((loud >> lane).trailing_zeros(), @samples_before_expiry(row.size - lane))
    if calm == 0 {
      cuts[lane] = @step_ignoring(harmless, samples[lane].abs(), audio)
      lane += 1
    } else {
      prove every k in lane..lane + calm { not has_bit(loud, k) }

      prove every at in @now.at..@now.at + calm { is_harmless(audio, at) }
      spec before = @cut
      @cut = @curve.fill(edit cuts[lane..lane + row.size], calm, @cut, @floor)
      proof calm_run(
        audio,
        @peaks.queue,
        @curve,
        cuts[lane..lane + row.size],
        @now.at,
        calm,
        before,
        @floor,
      )
      @tick = @tick +% u64(calm)
      @now = proof_only(Place { at: @now.at + calm })
      lane += calm
    }
  }
}

// A step that leaves the sample out of the sliding maximum, unless it's louder than `harmless`.
inline fn Targets.step_ignoring(
  edit self,
  harmless: Int,
  level: Int,
  audio: ProofOnly<Recording>,
) -> Cut {
  proved require @follows(audio), level == audio.level(@now.at)
  proved require harmless >= 0, level > harmless or is_harmless(audio, @now.at)
  claim @follows(audio) and @now.at == old @now.at + 1
  claim unity - Int(result) == audio.one_clip_target(old @now.at)
  claim never panics

  is_loud = level > harmless
  if is_loud or @peaks.front()?.expires == @tick {
    @peaks.expire(@tick, @now)
    if is_loud { @peaks.add(level, @tick, @now) }
    peak = @peaks.front()?.value else @aim
    @floor = i32(unity - gain.for_peak(peak, @aim))
  }

  proof {
    slides(audio, old @peaks.queue, @peaks.queue, @now.at, is_loud)
    front_sets_target(audio, @peaks.queue, @now.at)
  }

  @tick = @tick +% 1
  @now = proof_only(Place { at: @now.at + 1 })
  @cut = max(@floor, @curve.next(@cut))
  @cut
}

// A level up to which no sample of the next row can lower a target, because the gain can't recover
// far enough before the sample has left the window. The release's next rise is its largest.
inline fn Targets.harmless_level(self, audio: ProofOnly<Recording>) -> u32 {
  proved require @follows(audio)
  claim every at in @now.at..@now.at + row.size {
    audio.level(at) > result or is_harmless(audio, at)
  }

  claim never panics

  target = unity - Int(@cut)
  rise = gain.recovered(target, @curve.decay) - target
  highest = min(unity, target + rise * (Int(@window) + row.size))

  prove every at in @now.at..@now.at + row.size {
    audio.level(at) > @aim * unity / highest or is_harmless(audio, at)
  } by {
    unreachable_is_harmless(audio, @now.at, at, highest)
  }

  // After a level that's higher than any sample, they may all be harmless.
  u32(min(@aim * unity / highest, u32.max_value()))
}

// A bit for each sample that could lower a target. That leaves out those on the way down from a
// peak: one that's well below the sample before it outlasts that by a single step of the release,
// in which the gain can't rise enough for it to matter.
inline fn Targets.loud_lanes(
  self,
  samples: [i32],
  harmless: u32,
  loudest: Level,
  audio: ProofOnly<Recording>,
) -> u64 {
  require samples.size == row.size
  proved require audio.aim == @aim, audio.release == @curve.time
  proved require every k in 0..row.size {
    Int(samples[k]).abs() == audio.level(@now.at + k) and Int(samples[k]).abs() <= loudest
  }

  claim every k in 0..row.size {
    has_bit(result, k) or Int(samples[k]).abs() <= harmless or is_harmless(audio, @now.at + k)
  }

  claim never panics

  largest_rise = gain.recovered(0, @curve.decay)
  prove largest_rise == risen(0, audio.release)
  drop = (loudest * largest_rise).ceil_div(gain.for_peak(loudest, @aim))
  margin = u32(min(drop, loudest))
  var levels = [u32(0); row.size], bars = [u32(0); row.size]
  for k in 0..row.size { levels[k] = samples[k].abs() }
  for k in 0..row.size {
    bars[k] = if k >= 1 { levels[k - 1] } else { 0 }
  }

  for k in 0..row.size { bars[k] = max(harmless, max(bars[k], margin) - margin) }
  prove every k in 1..row.size {
    levels[k] > bars[k] or levels[k] <= harmless or is_harmless(audio, @now.at + k)
  } by {
    falling_is_harmless(audio, @now.at + k, loudest, drop)
  }

  masks.bitmask_x64(k => levels[k] > bars[k])
}

// How many samples can come in before the one that makes the front expire, up to `limit`.
inline fn Targets.samples_before_expiry(self, limit: Size) -> Size {
  claim result <= limit and is_within(@peaks.queue, @now.at + result - @window, @now.at)

  front = @peaks.front() else return limit
  Int(min(front.expires -% @tick, u64(limit)))
}
