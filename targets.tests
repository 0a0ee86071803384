// Rounding can hide a slightly wrong target in the audio, so this compares the targets themselves.
test "a row leaves out no sample that would have lowered a target" {
  (ceiling, peak) = each((i32(29_204), i32(60_000)), (1 << 30, i32.max_value()), (1, 1000))
  (length, release_time, gap) = (each(1, 5, 100), each(3, 4800, 100_000_000), each(1, 53, 54, 117))
  for drop in [i32(0), 1, 5, 10, 13, 14, 26, 27, 500, 700, 1500] {
    var samples = List.filled(4 * row.size, i32(0))
    samples[10] = peak
    samples[10 + gap] = drop - peak

    var singly = Targets(ceiling, length, release_time), in_rows = copy singly
    var cuts: [Cut; 2 * row.size] = [0; 2 * row.size]
    audio: ProofOnly<Recording> = proof_only(
      Recording {
        samples,
        levels: samples.map(sample => Int(sample).abs()),
        ceiling,
        window: length,
        length,
        release: release_time,
      }
    )
    for part in samples.chunks(row.size) {
      in_rows.step_row(part, edit cuts, audio)
      expect cuts[..row.size] == part.map(sample => singly.step(sample.abs(), audio))
    }
  }
}
