part of delay

pub proof fn Delay.follows_silence(self, audio: Recording) {
  require @is_silent(audio.length)
  claim @follows(audio)
}

pub proof fn Delay.follows_longer(self, audio: Recording, longer: Recording) {
  require @follows(audio), audio.leads_to(longer), @now.at <= audio.samples.size
  claim @follows(longer)

  model.same_total(audio, longer, @now.at - @length, @now.at)
  prove every at in @now.at - @length..@now.at { longer.target(at) == audio.target(at) } by {
    model.same_target(audio, longer, at)
  }
}

proof fn mean_cut_gives_mean(audio: Recording, at: Int, mean: Int) {
  require is_mean(mean, cuts_before(audio, at + 1), audio.length)
  claim unity - mean == audio.mean(at)
}
