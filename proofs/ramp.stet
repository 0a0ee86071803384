part of ramp

pub proof fn Ramp.follows_longer(self, audio: Recording, longer: Recording) {
  require @follows(audio, audio.samples.size), audio.leads_to(longer)
  require longer.last_join() == audio.last_join()
  claim @follows(longer, audio.samples.size)

  model.ignores_the_future(audio, longer, audio.samples.size - 1)
}

// A ramp that's over needs no more steps.
pub proof fn Ramp.stays_over(self, audio: Recording, from: Int, to: Int) {
  require @follows(audio, from), not @is_active(), from <= to <= audio.samples.size
  claim @follows(audio, to)
  claim audio.has_no_ramp(from, to)
  decreases to - from

  if from < to {
    @stays_over(audio, from, to - 1)
    model.same_clip(audio, to - 1, audio.samples.size)
    model.mean_never_jumps(audio, to - 1)
  }
}
