// A look-ahead limiter for one channel, which is built on a sliding window's maximum.
//
// The limiter's window is the sample that's about to leave its delay, and the `look_ahead` samples
// after it. For each sample that comes in:
// 1. The window's peak sets a target, which is the gain that would bring it down to the ceiling.
// 2. The target may fall at once, but only rises as fast as the release allows.
// 3. The delayed sample is scaled by the mean of the last `look_ahead + 1` targets.
//
// The mean turns a sudden fall into a ramp. The delayed sample was in the window for every one of
// those targets, so each of them is low enough for it, and so is their mean. Nothing is clipped.
//
// targets.stet does the first two steps, and delay.stet the third. Each can take one sample, or a
// row of them at once, with exactly the same result.
//
// At a join between clips, the first two steps start again. The new targets needn't be low enough
// for what's still in the delay, so ramp.stet lowers the gain wherever their mean would be too
// high.
//
// delivery.stet uses the same steps to limit the true peak, which meter.stet measures.

pub module

must not panic

import ./delay { Delay }
import ./gain { Cut }
import ./model { Recording }
import ./queue
import ./ramp { Ramp }
import ./row
import ./settings { Ceiling, LookAhead, Release }
import ./targets { Targets }

pub type Place = queue.Place  // This is public because `Limiter.joins` is.

pub data Settings {
  // Every output sample is between -ceiling and ceiling.
  ceiling: Ceiling,
  // How many samples the audio is delayed by, which is how long the gain has to ease down.
  look_ahead: LookAhead,
  // How many samples it takes, after a peak, for the gain to get 63% of the way back. Easing adds
  // up to `look_ahead` more.
  release: Release,
}

// Limits one channel of audio.
pub type Limiter {
  pub readonly settings: Settings,
  stages: Stages,
  pub readonly heard: ProofOnly<List<i32>> = proof_only([]),    // Every sample that has come in.
  pub readonly joins: ProofOnly<List<Place>> = proof_only([]),  // Where in that each join was.
}
  // This also ties both stages' lengths to the look-ahead, and so to each other.
  claim @stages.follows(recording(@heard, @joins, @settings), @heard.size)
  claim @stages.ramp.follows(recording(@heard, @joins, @settings), @heard.size)
  claim every join in @joins { join.at <= @heard.size }

internal spec fn recording(samples: [i32], joins: [Place], settings: Settings) -> Recording {
  Recording {
    samples,
    levels: samples.map(sample => Int(sample).abs()),
    aim: settings.ceiling,
    window: settings.look_ahead + 1,
    length: settings.look_ahead + 1,
    release: settings.release,
    joins,
  }
}

// Makes a limiter that has heard only silence. This allocates all the memory that it will use.
pub fn Limiter.new(settings: Settings) -> Limiter {
  claim result.settings == settings and result.heard.size == 0 and result.joins.size == 0

  length = settings.look_ahead + 1
  stages = Stages {
    targets: Targets(settings.ceiling, length, settings.release),
    delay: Delay(length),
    ramp: Ramp(settings.ceiling, length),
  }

  proof stages.delay.follows_silence(recording([], [], settings))
  Limiter { settings, stages }
}

// Replaces a block of any size with the limited audio, which runs `look_ahead` samples behind it.
pub fn Limiter.process(edit self, edit block: [i32]) {
  claim @heard == old @heard + old block and @settings == old @settings
  claim @joins == old @joins
  claim is_output(block, recording(@heard, @joins, @settings), old @heard.size, block.size)
  claim every sample in block { -@settings.ceiling <= sample <= @settings.ceiling }
  claim never panics
  claim terminates
  claim never allocates
  claim never frees

  audio: ProofOnly<Recording> = proof_only(recording(@heard + block, @joins, @settings))
  proof {
    before = recording(@heard, @joins, @settings)
    model.last_clip_goes_on(before, audio)
    @stages.delay.follows_longer(before, audio)
    @stages.targets.follows_longer(before.last_clip(), audio.last_clip())
    @stages.ramp.follows_longer(before, audio)
    if not @stages.ramp.is_active() {
      @stages.ramp.stays_over(audio, @heard.size, audio.samples.size)
    }
  }

  if @stages.ramp.is_active() {
    @stages.process_after_join(edit block, audio)
  } else if block.size < row.size {
    @stages.process_singly(edit block, audio)
  } else {
    @stages.process_rows(edit block, audio)
  }

  prove every k in 0..block.size { Int(block[k]).abs() <= audio.aim } by {
    model.sample_stays_under_ceiling(audio, @heard.size + k)
  }

  @heard = proof_only(audio.samples)
}

// Fills a block with the audio that's still delayed, as if the input had gone silent. At the end of
// a recording, drain `look_ahead` samples to get the rest of it.
pub fn Limiter.drain(edit self, edit block: [i32]) {
  claim @heard == old @heard + List.filled(block.size, i32(0)) and @settings == old @settings
  claim @joins == old @joins
  claim is_output(block, recording(@heard, @joins, @settings), old @heard.size, block.size)
  claim every sample in block { -@settings.ceiling <= sample <= @settings.ceiling }
  claim never panics
  claim terminates
  claim never allocates
  claim never frees

  block.fill(0)
  @process(edit block)
}

// Marks the next sample as the first of a new clip, whose targets owe nothing to the audio before
// it. The delay runs on, so there's no need to drain.
pub fn Limiter.join(edit self) {
  claim @heard == old @heard and @settings == old @settings
  claim @joins == old @joins + [Place { at: @heard.size }]
  claim never panics
  claim terminates
  claim never allocates
  claim never frees

  before: ProofOnly<Recording> = proof_only(recording(@heard, @joins, @settings))
  @joins = proof_only(@joins + [Place { at: @heard.size }])
  audio: ProofOnly<Recording> = proof_only(recording(@heard, @joins, @settings))
  proof @stages.delay.follows_longer(before, audio)
  @stages.targets.restart(proof_only(audio.last_clip()))
  @stages.ramp.plan(@stages.delay, before, audio)
}

type Stages {
  targets: Targets,
  delay: Delay,
  ramp: Ramp,
  cuts: [Cut; 2 * row.size] = [0; 2 * row.size],  // Scratch space for a row's targets.
}

spec fn Stages.now(self) -> Int { @delay.now.at }

// Whether the targets and the delay are where the model says they should be, having taken `audio`
// up to `now`. The targets only know of the last clip.
spec fn Stages.follows(self, audio: Recording, now: Int) -> Bool {
  @targets.follows(audio.last_clip())
    and @targets.now.at == now - audio.last_join()
    and @delay.follows(audio)
    and @delay.now.at == now
}

// This takes a magnitude as an Int, for the reason that's given at `Targets.step_row`.
spec fn is_input(block: [i32], audio: Recording, start: Int, from: Int) -> Bool {
  start + block.size <= audio.samples.size and every k in max(from, 0)..block.size {
    block[k] == audio.sample(start + k) and Int(block[k]).abs() == audio.level(start + k)
  }
}

spec fn is_output(block: [i32], audio: Recording, start: Int, to: Int) -> Bool {
  every k in 0..min(to, block.size) { block[k] == audio.output(start + k) }
}

fn Stages.process_singly(edit self, edit block: [i32], audio: ProofOnly<Recording>) {
  spec start = old @now()
  proved require @follows(audio, start), is_input(block, audio, start, 0)
  proved require audio.has_no_ramp(start, start + block.size)
  claim @follows(audio, start + block.size) and is_output(block, audio, start, block.size)
  claim never panics

  for at in 0..block.size {
    invariant @follows(audio, start + at) and is_input(block, audio, start, at)

    proof model.in_last_clip(audio, start + at)
    cut = @targets.step(block[at].abs(), proof_only(audio.last_clip()))
    block[at] = @delay.step(block[at], cut, audio)
  }
}

// The ramp takes a sample at a time. It's over within two look-aheads, and then rows take the rest.
fn Stages.process_after_join(edit self, edit block: [i32], audio: ProofOnly<Recording>) {
  spec start = old @now()
  proved require @follows(audio, start),
    @ramp.follows(audio, start),
    is_input(block, audio, start, 0)
  claim @follows(audio, start + block.size) and @ramp.follows(audio, start + block.size)
  claim is_output(block, audio, start, block.size)
  claim never panics

  var at: Size = 0
  while at < block.size and @ramp.is_active() {
    invariant at <= block.size and @follows(audio, start + at) and is_input(block, audio, start, at)

    // The ramp keeps pace, and the samples so far are the model's.
    invariant @ramp.follows(audio, start + at) and is_output(block, audio, start, at)

    proof model.in_last_clip(audio, start + at)
    cut = @targets.step(block[at].abs(), proof_only(audio.last_clip()))
    (delayed, mean) = @delay.shift(block[at], cut, audio)
    block[at] = gain.apply(@ramp.step(mean, audio, proof_only(Place { at: start + at })), delayed)
    at += 1
  }

  if at == block.size { return }
  proof @ramp.stays_over(audio, start + at, start + block.size)
  @process_rows(edit block[at..], audio)
}

// A block is often part of a long recording, so it pays to ask for what follows it too.
const prefetch_distance = 512
const samples_per_cache_line = 16

simd fn Stages.process_rows(edit self, edit block: [i32], audio: ProofOnly<Recording>) {
  spec start = old @now()
  proved require @follows(audio, start), is_input(block, audio, start, 0)
  proved require audio.has_no_ramp(start, start + block.size)
  claim @follows(audio, start + block.size) and is_output(block, audio, start, block.size)
  claim never panics

  var at: Size = 0
  while at < block.size {
    invariant at <= block.size and @follows(audio, start + at) and is_input(block, audio, start, at)

    if at + row.size <= block.size and @delay.can_step_row() {
      prove every k in 0..row.size {
        Int(block[at + k]).abs() == audio.last_clip().level(@targets.now.at + k)
      } by {
        model.in_last_clip(audio, start + at + k)
      }

      @targets.step_row(block[at..at + row.size], edit @cuts, proof_only(audio.last_clip()))
      prove every k in 0..row.size {
        gain.unity - Int(@cuts[k]) == audio.target(start + at + k)
      } by {
        model.in_last_clip(audio, start + at + k)
      }

      row.store(edit block, at, @delay.step_row(row.load(block, at), row.load(@cuts, 0), audio))
      for offset in 0..row.size by samples_per_cache_line {
        block.prefetch(at + prefetch_distance + offset)
      }

      at += row.size
    } else {
      end = min(at + @delay.steps_before_wrap(), block.size)
      @process_singly(edit block[at..end], audio)
      at = end
    }
  }
}
