// Keeps the end of a clip under the ceiling, after a join.
//
// The samples that are still in the delay leave with a mean that includes the next clip's targets,
// which know nothing of them. Where that mean is too high for one, the gain ramps down to it and
// back up instead. The ramp is as steep as a mean can ever move, so it never dips below a mean that
// would have got low enough in time.

import ./delay { Delay }
import ./gain { Cut, Gain, Level, unity }
import ./mean { Length }

pub type Ramp {
  ceiling: Level,
  slope: Gain,  // The most that the gain may move from one sample to the next.
  // The least cut for each sample that was in the delay at the latest join, newest first.
  cuts: List<Cut>,
  waiting: Size = 0,   // How many of those samples have yet to leave.
  held: Gain = unity,  // The latest gain if that was below the mean, and otherwise unity.
} where waiting <= cuts.size

// `length` is how many targets are in a mean.
pub fn Ramp.new(ceiling: Level, length: Length) -> Ramp {
  no_cut: Cut = 0
  Ramp { ceiling, slope: unity.ceil_div(length), cuts: List.filled(length - 1, no_cut) }
}

// Works out the way down to each sample that's in the delay, including any from earlier clips.
pub fn Ramp.plan(edit self, delay: Delay) {
  var highest: Gain = unity
  for age in 0..@cuts.size {
    highest = min(gain.highest_safe(delay.sample(age), @ceiling), highest + @slope)
    @cuts[age] = i32(unity - highest)
  }

  @waiting = @cuts.size
}

// Once this is false, the gain is just the mean until the next join.
pub fn Ramp.is_active(self) -> Bool { @waiting > 0 or @held < unity }

// Takes the mean for the sample that's leaving, and returns its gain.
pub fn Ramp.step(edit self, mean: Gain) -> Gain {
  var lowest: Gain = min(mean, @held + @slope)
  if @waiting > 0 {
    @waiting -= 1
    lowest = min(lowest, unity - Int(@cuts[@waiting]))
  }

  @held = if lowest < mean { lowest } else { unity }
  lowest
}
