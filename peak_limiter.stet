// A sliding window's maximum, and a look-ahead limiter that's built on it.
//
// The limiter's window is the sample that's about to leave its delay, and the `look_ahead` samples
// after it. For each sample that comes in:
// 1. The window's peak sets a target, which is the gain that would bring it down to the ceiling.
// 2. The target may fall at once, but only rises as fast as the release allows.
// 3. The delayed sample is scaled by the mean of the last `look_ahead + 1` targets.
//
// The mean turns a sudden fall into a ramp. The delayed sample was in the window for every one of
// those targets, so each of them is low enough for it, and so is their mean. Nothing is clipped.
//
// targets.stet does the first two steps, and delay.stet the third. Each can take one sample, or a
// row of them at once, with exactly the same result.

pub module

import ./delay { Delay }
import ./gain { Cut }
import ./row
import ./sliding_max
import ./targets { Targets }

pub type SlidingMax = sliding_max.SlidingMax

pub type Ceiling = Int where 1 <= it <= i32.max_value()

// The limit, which is over twelve hours at 48 kHz, lets a window's gains add up in an Int.
pub type LookAhead = Int where 0 <= it < 1 << 31

pub type Release = Int where it >= 1

pub data Settings {
  // Every output sample is between -ceiling and ceiling.
  ceiling: Ceiling,
  // How many samples the audio is delayed by, which is how long the gain has to ease down.
  look_ahead: LookAhead,
  // How many samples it takes, after a peak, for the gain to get 63% of the way back.
  release: Release,
}

// Limits one channel of audio.
pub type Limiter {
  pub readonly settings: Settings,
  targets: Targets,
  delay: Delay,
  cuts: [Cut; 2 * row.size] = [0; 2 * row.size],  // Scratch space for a row's targets.
}

// Makes a limiter that has heard only silence. This allocates all the memory that it will use.
pub fn Limiter.new(settings: Settings) -> Limiter {
  length = settings.look_ahead + 1
  Limiter {
    settings,
    targets: Targets(settings.ceiling, length, settings.release),
    delay: Delay(length),
  }
}

// Replaces a block of any size with the limited audio, which runs `look_ahead` samples behind it.
pub fn Limiter.process(edit self, edit block: [i32]) {
  claim never allocates
  claim never frees

  if block.size < row.size { @process_singly(edit block) } else { @process_rows(edit block) }
}

// Fills a block with the audio that's still delayed, as if the input had gone silent. At the end of
// a recording, drain `look_ahead` samples to get the rest of it.
pub fn Limiter.drain(edit self, edit block: [i32]) {
  claim never allocates
  claim never frees

  block.fill(0)
  @process(edit block)
}

fn Limiter.process_singly(edit self, edit block: [i32]) {
  for edit sample in block { sample = @delay.step(sample, @targets.step(sample)) }
}

// A block is often part of a long recording, so it pays to ask for what follows it too.
const prefetch_distance = 512
const samples_per_cache_line = 16

simd fn Limiter.process_rows(edit self, edit block: [i32]) {
  var at: Size = 0
  while at < block.size {
    if at + row.size <= block.size and @delay.can_step_row() {
      @targets.step_row(block[at..at + row.size], edit @cuts)
      row.store(edit block, at, @delay.step_row(row.load(block, at), row.load(@cuts, 0)))
      for offset in 0..row.size by samples_per_cache_line {
        block.prefetch(at + prefetch_distance + offset)
      }

      at += row.size
    } else {
      end = min(at + @delay.steps_before_wrap(), block.size)
      @process_singly(edit block[at..end])
      at = end
    }
  }
}
