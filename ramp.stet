// Keeps the end of a clip under the ceiling, after a join.
//
// The samples that are still in the delay leave with a mean that includes the next clip's targets,
// which know nothing of them. Where that mean is too high for one, the gain ramps down to it and
// back up instead. The ramp is as steep as a mean can ever move, so it never dips below a mean that
// would have got low enough in time.

part proofs/ramp

import ./delay { Delay }
import ./gain { Cut, Gain, Level, unity }
import ./mean { MeanLength }
import ./model { Recording }
import ./queue { Place }

pub type Ramp {
  ceiling: Level,
  slope: Gain,  // The most that the gain may move from one sample to the next.
  // The least cut for each sample that was in the delay at the latest join, newest first.
  cuts: List<Cut>,
  waiting: Size = 0,   // How many of those samples have yet to leave.
  held: Gain = unity,  // The latest gain if that was below the mean, and otherwise unity.
} where waiting <= cuts.size

// Whether this is where the model says it should be, having taken `audio` up to `now`.
pub spec fn Ramp.follows(self, audio: Recording, now: Int) -> Bool {
  (join, latest) = (audio.last_join(), audio.gain(now - 1))
  @ceiling == audio.aim
    and @slope == audio.slope()
    and @cuts.size == audio.length - 1
    and join <= now
    and (@waiting == max(join + @cuts.size - now, 0) or (join == 0 and @waiting == 0))
    and @held == (if latest < audio.mean(now - 1) { latest } else { unity })
    and every age in 0..@waiting {
      unity - Int(@cuts[age]) == audio.way_down(join - 1 - age, join)
    }
}

pub fn Ramp.new(ceiling: Level, length: MeanLength) -> Ramp {
  spec silence = Recording {
    samples: [],
    levels: [],
    aim: ceiling,
    window: length,
    length,
    release: 1,
  }

  claim every release: Int {
    if release >= 1 { result.follows(Recording { ..silence, release }, 0) }
  }

  no_cut: Cut = 0
  Ramp { ceiling, slope: unity.ceil_div(length), cuts: List.filled(length - 1, no_cut) }
}

// Works out the way down to each sample that's in the delay, including any from earlier clips.
pub fn Ramp.plan(
  edit self,
  delay: Delay,
  before: ProofOnly<Recording>,
  audio: ProofOnly<Recording>,
) {
  spec now = delay.now.at
  proved require @follows(before, now), before.samples.size == now, before.leads_to(audio)
  proved require delay.follows(audio), audio.last_join() == now
  claim @follows(audio, now)
  claim never panics

  proof model.ignores_the_future(before, audio, now - 1)
  var highest: Gain = unity
  for age in 0..@cuts.size {
    invariant highest >= 1 and highest == audio.way_down(now - age, now)
    invariant every newer in 0..age {
      unity - Int(@cuts[newer]) == audio.way_down(now - 1 - newer, now)
    }

    highest = min(gain.highest_safe(delay.sample(age, audio), @ceiling), highest + @slope)
    @cuts[age] = i32(unity - highest)
  }

  @waiting = @cuts.size
}

// Once this is false, the gain is just the mean until the next join.
pub fn Ramp.is_active(self) -> Bool { @waiting > 0 or @held < unity }

// Takes the mean for the sample that's leaving, and returns its gain.
pub fn Ramp.step(
  edit self,
  mean: Gain,
  audio: ProofOnly<Recording>,
  now: ProofOnly<Place>,
) -> Gain {
  proved require @follows(audio, now.at), now.at < audio.samples.size, mean == audio.mean(now.at)
  claim @follows(audio, now.at + 1) and result == audio.gain(now.at)

  proof model.same_clip(audio, now.at, audio.samples.size)
  proof model.mean_never_jumps(audio, now.at)
  var lowest: Gain = min(mean, @held + @slope)
  if @waiting > 0 {
    @waiting -= 1
    lowest = min(lowest, unity - Int(@cuts[@waiting]))
  }

  @held = if lowest < mean { lowest } else { unity }
  lowest
}
