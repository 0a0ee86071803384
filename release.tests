fn agrees_with_steps(curve: ReleaseCurve, cut: Cut) -> Bool {
  var expected = [i32(0); row.size], target = unity - Int(cut)
  for edit lane in expected {
    target = gain.recovered(target, curve.decay)
    lane = i32(unity - target)
  }

  curve.row_after(cut) == expected
}

test "a row is what single steps give" (cut: Cut, samples: u16) {
  expect agrees_with_steps(ReleaseCurve(1 + Int(samples)), cut)
}

test "a row is right at the extremes, however bad its guess" {
  curve = ReleaseCurve(each(1, 2, 10, 200, 4800, unity, Int.max_value()))
  expect agrees_with_steps(curve, each(i32(0), 1, 63, 4800, 4830, 1 << 30, i32.max_value()))
}
