// Delays the audio, and scales each sample as it leaves by the mean of the latest targets.

part proofs/delay

import ./gain { Cut, Gain, unity }
import ./mean { Divisor, MeanLength, Sum, is_mean, sum_after }
import ./model { Recording }
import ./queue { Place }
import ./row

pub type Delay {
  length: MeanLength,
  divisor: Divisor,  // The length again, in a form that vectors can divide by.
  // Two rings, of the samples and of the targets that were set as they came in. Each has a spare
  // row after its `capacity` slots, so that a row which wraps around can be read in one piece.
  samples: List<i32>,
  cuts: List<Cut>,
  capacity: Size,
  next: Size = 0,
  cut_sum: Sum,  // The sum of the last `length` cuts.
  pub readonly now: ProofOnly<Place> = proof_only(Place { at: 0 }),  // The next sample's position.
}
  where next < capacity
    and length + row.size <= capacity
    and samples.size == capacity + row.size
    and cuts.size == capacity + row.size
  claim @divisor.length == @length
  // The rings are hardly longer than the window needs.
  claim @capacity < @length + 2 * row.size

// Whether this is where the model says it should be, having taken `audio` up to `now`.
pub spec fn Delay.follows(self, audio: Recording) -> Bool {
  audio.length == @length
    and @cut_sum == cuts_before(audio, @now.at)
    and @holds(audio, @now.at - @length, @now.at)
}

// Whether the rings have the samples from `from` up to `to`, and their targets.
spec fn Delay.holds(self, audio: Recording, from: Int, to: Int) -> Bool {
  every at in from..to {
    ahead = @next + at - @now.at
    slot = if ahead >= 0 { ahead } else { ahead + @capacity }
    0 <= slot < @capacity
      and @samples[slot] == audio.sample(at)
      and unity - Int(@cuts[slot]) == audio.target(at)
  }
}

// The sum of the cuts for the window that ends just before `at`.
spec fn cuts_before(audio: Recording, at: Int) -> Int {
  audio.length * unity - audio.total(at - audio.length, at)
}

pub fn Delay.new(length: MeanLength) -> Delay {
  claim result.is_silent(length)

  // Single steps are several times slower, so even eight hours at 48 kHz has to take rows.
  claim if length <= 8 * 3600 * 48_000 + 1 { result.can_step_row() }

  capacity = (length + row.size).round_up(row.size)
  no_cut: Cut = 0
  Delay {
    length,
    divisor: Divisor(length),
    samples: List.filled(capacity + row.size, i32(0)),
    cuts: List.filled(capacity + row.size, no_cut),
    capacity,
    cut_sum: 0,
  }
}

pub spec fn Delay.is_silent(self, length: Int) -> Bool {
  @length == length
    and @now.at == 0
    and @cut_sum == 0
    and @samples.all(sample => sample == 0)
    and @cuts.all(cut => cut == 0)
}

// Takes a sample and its target, and returns the sample that leaves.
pub inline fn Delay.step(edit self, sample: i32, cut: Cut, audio: ProofOnly<Recording>) -> i32 {
  spec now = old @now.at
  proved require @follows(audio), sample == audio.sample(now), unity - Int(cut) == audio.target(now)
  claim @follows(audio) and @now.at == now + 1
  claim result == audio.output_by_mean(now)
  claim never panics

  (delayed, mean_target) = @shift(sample, cut, audio)
  gain.apply(mean_target, delayed)
}

// A step that leaves the scaling to its caller. It returns the sample and the mean for it.
pub inline fn Delay.shift(
  edit self,
  sample: i32,
  cut: Cut,
  audio: ProofOnly<Recording>,
) -> (i32, Gain) {
  spec now = old @now.at
  proved require @follows(audio), sample == audio.sample(now), unity - Int(cut) == audio.target(now)
  claim @follows(audio) and @now.at == now + 1
  claim result.0 == audio.delayed(now) and result.1 == audio.mean(now)
  claim never panics

  proof model.total_slides(audio, now - @length, now)
  @samples[@next] = sample
  @cuts[@next] = cut
  @cut_sum += Int(cut) - @cuts[@slot_before(@length)]
  delayed = @samples[@slot_before(@length - 1)]
  @advance(1)
  (delayed, (@length * unity - @cut_sum) / @length)
}

// A sample that has yet to leave. The newest has an age of 0.
pub fn Delay.sample(self, age: Size, audio: ProofOnly<Recording>) -> i32 {
  proved require @follows(audio), age < audio.length - 1
  claim result == audio.sample(@now.at - 1 - age)
  claim never panics

  @samples[@slot_before(age + 1)]
}

pub fn Delay.steps_before_wrap(self) -> Int { @capacity - @next }

pub fn Delay.can_step_row(self) -> Bool {
  @steps_before_wrap() >= row.size and @divisor.can_divide_row()
}

// Has the same effect as a step for each sample.
pub inline fn Delay.step_row(
  edit self,
  samples: [i32; row.size],
  cuts: [Cut; row.size],
  audio: ProofOnly<Recording>,
) -> [i32; row.size] {
  require @can_step_row()
  spec start = old @now.at
  proved require @follows(audio), are_cuts(cuts, audio, start)
  proved require every k in 0..row.size { samples[k] == audio.sample(start + k) }
  claim @follows(audio) and @now.at == start + row.size
  claim every k in 0..row.size { result[k] == audio.output_by_mean(start + k) }
  claim never panics

  row.store(edit @samples, @next, samples)
  row.store(edit @cuts, @next, cuts)
  oldest = @slot_before(@length)
  if oldest + row.size >= @capacity {
    row.store(edit @samples, @capacity, row.load(@samples, 0))
    row.store(edit @cuts, @capacity, row.load(@cuts, 0))
  }

  prove every k in 0..row.size + 1 {
    @samples[oldest + k] == audio.sample(start - @length + k)
      and unity - Int(@cuts[oldest + k]) == audio.target(start - @length + k)
  }

  @advance(row.size)
  delayed = row.load(@samples, oldest + 1)
  if @cut_sum == 0 and are_all_zero(cuts) {
    prove every k in 0..row.size + 1 { cuts_before(audio, start + k) == 0 }

    return delayed
  }

  leaving = row.load(@cuts, oldest)
  prove every k in 0..row.size + 1 {
    sum_after(@cut_sum, cuts, leaving, k) == cuts_before(audio, start + k)
  }

  means = mean.slide(edit @cut_sum, @divisor, cuts, leaving)
  prove every k in 0..row.size { unity - Int(means[k]) == audio.mean(start + k) } by {
    mean_cut_gives_mean(audio, start + k, means[k])
  }

  var scaled = [i32(0); row.size]
  for k in 0..row.size { scaled[k] = gain.apply_cut(means[k], delayed[k]) }
  scaled
}

pub spec fn are_cuts(cuts: [Cut], audio: Recording, start: Int) -> Bool {
  every k in 0..cuts.size { unity - Int(cuts[k]) == audio.target(start + k) }
}

inline fn are_all_zero(cuts: [Cut; row.size]) -> Bool {
  claim result == every k in 0..row.size { cuts[k] == 0 }

  var bits = i32(0)
  for k in 0..row.size { bits |= cuts[k] }

  bits == 0
}

fn Delay.slot_before(self, distance: Size) -> Int {
  if @next >= distance { @next - distance } else { @next - distance + @capacity }
}

inline fn Delay.advance(edit self, count: Size) {
  @next = if @next + count < @capacity { @next + count } else { 0 }
  @now = proof_only(Place { at: @now.at + count })
}
