// Sets a target gain for each sample that comes in: low enough for the window's peak, and rising no
// faster than the release allows.

import masks
import ./candidates { Candidates, Tick }
import ./queue { Place, is_within, tick_of }
import ./gain { Cut, Level, unity }
import ./release { Release }
import ./row

pub type Targets {
  ceiling: Level,
  length: u32,
  release: Release,
  // The window's sliding maximum. It's only given the samples that could lower a target.
  peaks: Candidates,
  tick: Tick = 0,
  floor: Cut = 0,  // The cut that the window's peak needs.
  cut: Cut = 0,  // The latest target.
  pub readonly now: ProofOnly<Place> = proof_only(Place { at: 0 }),  // The next sample's position.
}
  claim @peaks.length() == @length and @tick == tick_of(@now.at)
  claim is_within(@peaks.queue, @now.at - @length, @now.at)
  claim @floor <= @cut

// `length` is how many samples the window covers.
pub fn Targets.new(ceiling: Level, length: Size, release_time: Int) -> Targets {
  require 1 <= length <= 1 << 31, release_time >= 1

  Targets {
    ceiling,
    length: u32(length),
    release: Release(release_time),
    peaks: Candidates(length),
  }
}

// Takes a sample, and returns its target.
pub inline fn Targets.step(edit self, sample: i32) -> Cut { @step_ignoring(@ceiling, sample) }

// Has the same effect as a step for each sample of a row, and puts the targets in the first half of
// `cuts`. The second half is room to write a whole row from any lane.
pub inline fn Targets.step_row(edit self, samples: [i32], edit cuts: [Cut; 2 * row.size]) {
  require samples.size == row.size

  harmless = @harmless_level()
  var loudest = u32(0)
  for k in 0..row.size { loudest = max(loudest, samples[k].abs()) }
  loud = if loudest <= harmless { 0 } else { @loud_lanes(samples, harmless, loudest) }

  var lane: Size = 0
  while lane < row.size {
    // Until a loud sample comes or the front expires, the target can only hold or recover.
    calm = min((loud >> lane).trailing_zeros(), @samples_before_expiry(row.size - lane))
    if calm == 0 {
      cuts[lane] = @step_ignoring(harmless, samples[lane])
      lane += 1
    } else {
      @cut = @release.fill(edit cuts[lane..lane + row.size], calm, @cut, @floor)
      @tick = @tick +% u64(calm)
      @now = proof_only(Place { at: @now.at + calm })
      lane += calm
    }
  }
}

// A step that leaves the sample out of the sliding maximum, unless it's louder than `harmless`.
inline fn Targets.step_ignoring(edit self, harmless: Int, sample: i32) -> Cut {
  is_loud = sample.abs() > harmless
  if is_loud or @peaks.front()?.expires == @tick {
    @peaks.expire(@tick, @now)
    if is_loud { @peaks.add(sample.abs(), @tick, @now) }
    peak = @peaks.front()?.value else @ceiling
    @floor = i32(unity - gain.for_peak(peak, @ceiling))
  }

  @tick = @tick +% 1
  @now = proof_only(Place { at: @now.at + 1 })
  @cut = max(@floor, @release.next(@cut))
  @cut
}

// A level up to which no sample of the next row can lower a target, because the gain can't recover
// far enough before the sample has left the window. The release's next rise is its largest.
inline fn Targets.harmless_level(self) -> u32 {
  target = unity - Int(@cut)
  rise = gain.recovered(target, @release.decay) - target
  highest = min(unity, target + rise * (Int(@length) + row.size))
  u32(@ceiling * unity / highest)
}

// A bit for each sample that could lower a target. That leaves out those on the way down from a
// peak: one that's well below the sample before it outlasts that by a single step of the release,
// in which the gain can't rise enough for it to matter.
inline fn Targets.loud_lanes(self, samples: [i32], harmless: u32, loudest: Level) -> u64 {
  require samples.size == row.size

  largest_rise = gain.recovered(0, @release.decay)
  drop = (loudest * largest_rise).ceil_div(gain.for_peak(loudest, @ceiling))
  margin = u32(min(drop, loudest))
  var levels = [u32(0); row.size], bars = [u32(0); row.size]
  for k in 0..row.size { levels[k] = samples[k].abs() }
  for k in 0..row.size {
    bars[k] = if k >= 1 { levels[k - 1] } else { 0 }
  }

  for k in 0..row.size { bars[k] = max(harmless, max(bars[k], margin) - margin) }
  masks.bitmask_x64(k => levels[k] > bars[k])
}

// How many samples can come in before the one that makes the front expire, up to `limit`.
inline fn Targets.samples_before_expiry(self, limit: Size) -> Size {
  front = @peaks.front() else return limit
  Int(min(front.expires -% @tick, u64(limit)))
}
