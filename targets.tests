spec fn recording_of(samples: [i32], aim: Level, window: Level, time: Level) -> Recording {
  levels = samples.map(sample => Int(sample).abs())
  Recording { samples, levels, aim, window, length: window, release: time }
}

// Rounding can hide a slightly wrong target in the audio, so this compares the targets themselves.
test "a row leaves out no sample that would have lowered a target" {
  (aim, peak) = each((i32(29_204), i32(60_000)), (1 << 30, i32.max_value()), (1, 1000))
  (window, release_time, gap) = (each(1, 5, 100), each(3, 4800, 100_000_000), each(1, 53, 54, 117))
  for drop in [i32(0), 1, 5, 10, 13, 14, 26, 27, 500, 700, 1500] {
    var samples = List.filled(4 * row.size, i32(0))
    samples[10] = peak
    samples[10 + gap] = drop - peak

    var singly = Targets(aim, window, release_time), in_rows = copy singly
    var cuts: [Cut; 2 * row.size] = [0; 2 * row.size]
    audio: ProofOnly<Recording> = proof_only(recording_of(samples, aim, window, release_time))
    for part in samples.chunks(row.size) {
      in_rows.step_row(part, edit cuts, audio)
      expect cuts[..row.size] == part.map(sample => singly.step(sample.abs(), audio))
    }
  }
}

test "a restart forgets both the window's peaks and the release" {
  clip: List<i32> = [800, 2000, 800, 800, 800, 800, 800]
  earlier = [i32(4000)] + List.filled(each(0..7), i32(3000))
  var fresh = Targets(1000, 4, 4), used = copy fresh
  for sample in earlier {
    _ = used.step(sample, proof_only(recording_of(earlier, 1000, 4, 4)))
  }

  audio: ProofOnly<Recording> = proof_only(recording_of(clip, 1000, 4, 4))
  used.restart(audio)
  for sample in clip { expect used.step(sample, audio) == fresh.step(sample, audio) }
}
