// A sliding window's maximum, and a look-ahead limiter that's built on it.
//
// The limiter's window is the sample that's about to leave its delay, and the `look_ahead` samples
// after it. For each sample that comes in:
// 1. The window's peak sets a target, which is the gain that would bring it down to the ceiling.
// 2. The target may fall at once, but only rises as fast as the release allows.
// 3. The delayed sample is scaled by the mean of the last `look_ahead + 1` targets.
//
// The mean turns a sudden fall into a ramp. The delayed sample was in the window for every one of
// those targets, so each of them is low enough for it, and so is their mean. Nothing is clipped.

pub module

import ./candidates { Candidates, Tick }
import ./gain { Gain }
import ./sliding_max

pub type SlidingMax = sliding_max.SlidingMax

pub type Ceiling = Int where 1 <= it <= i32.max_value()

// The limit, which is over twelve hours at 48 kHz, lets a window's gains add up in an Int.
pub type LookAhead = Int where 0 <= it < 1 << 31

pub type Release = Int where it >= 1

pub data Settings {
  // Every output sample is between -ceiling and ceiling.
  ceiling: Ceiling,
  // How many samples the audio is delayed by, which is how long the gain has to ease down.
  look_ahead: LookAhead,
  // How many samples it takes, after a peak, for the gain to get 63% of the way back.
  release: Release,
}

// A sample in the delay, and the target that was set when it came in.
type Slot { sample: i32, target: u32 where it <= gain.unity }

// Limits one channel of audio.
pub type Limiter {
  pub readonly settings: Settings,
  decay: Gain,
  peaks: Candidates,
  tick: Tick,
  slots: List<Slot>,
  oldest: Size,
  target: Gain,
  target_sum: Int where 0 <= it <= 1 << 62,
} where slots.size == settings.look_ahead + 1 and oldest < slots.size

// Makes a limiter that has heard only silence. This allocates all the memory that it will use.
pub fn Limiter.new(settings: Settings) -> Limiter {
  length = settings.look_ahead + 1
  Limiter {
    settings,
    decay: gain.decay_for(settings.release),
    peaks: Candidates(length),
    tick: 0,
    slots: List.filled(length, Slot { sample: 0, target: gain.unity }),
    oldest: 0,
    target: gain.unity,
    target_sum: length * gain.unity,
  }
}

// Replaces a block of any size with the limited audio, which runs `look_ahead` samples behind it.
pub fn Limiter.process(edit self, edit block: [i32]) {
  claim never allocates
  claim never frees

  for edit sample in block { sample = @step(sample) }
}

// Fills a block with the audio that's still delayed, as if the input had gone silent. At the end of
// a recording, drain `look_ahead` samples to get the rest of it.
pub fn Limiter.drain(edit self, edit block: [i32]) {
  claim never allocates
  claim never frees

  block.fill(0)
  @process(edit block)
}

inline fn Limiter.step(edit self, sample: i32) -> i32 {
  ceiling = @settings.ceiling

  // A sample that's within the ceiling can't lower a target, so it needn't be a candidate.
  @peaks.expire(@tick)
  if sample.abs() > ceiling { @peaks.add(sample.abs(), @tick) }
  @tick = @tick +% 1

  peak = @peaks.front()?.value else ceiling
  @target = min(gain.for_peak(peak, ceiling), gain.recovered(@target, @decay))

  @target_sum += @target - @slots[@oldest].target
  @slots[@oldest] = Slot { sample, target: u32(@target) }
  @oldest = if @oldest + 1 < @slots.size { @oldest + 1 } else { 0 }

  gain.apply(@target_sum / @slots.size, @slots[@oldest].sample)
}
