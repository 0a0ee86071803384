test "a peak at twice the ceiling is halved, and one under it is left alone" {
  expect for_peak(2000, 1000) == unity / 2
  expect for_peak(each(1, 999, 1000), 1000) == unity
}

test "the loudest sample can be brought down to the lowest ceiling" {
  expect apply(for_peak(1 << 31, 1), i32.min_value()) == -1
}

test "a true peak that's higher than any sample is brought down to the ceiling" {
  expect for_peak(1 << 32, 1000) == 500
}

test "samples are rounded to the nearest, on both sides of silence" {
  expect [i32(3), 5, -3, -5].map(sample => apply(unity / 4, sample)) == [1, 1, -1, -1]
}

fn is_highest_safe(sample: i32, ceiling: Level) -> Bool {
  highest = highest_safe(sample, ceiling)
  apply(highest, sample).abs() <= ceiling
    and (highest == unity or apply(highest + 1, sample).abs() > ceiling)
}

test "no gain above the highest safe one is safe" (sample: i32, ceiling: Level) {
  expect is_highest_safe(sample, ceiling)
}

test "the highest safe gain allows for which way a half is rounded" {
  expect is_highest_safe(each(i32(4096), -4096, i32.min_value(), i32.max_value()), each(1, 1000))
}

test "one time constant leaves 37% of a reduction" {
  var gain: Gain = 0
  for _ in 0..4800 { gain = recovered(gain, decay_for(4800)) }
  expect (100.0 * F64(unity - gain) / F64(unity)).round() == 37.0
}

test "the shortest release recovers at once, and the longest still moves" {
  expect recovered(0, decay_for(1)) == unity
  expect recovered(0, decay_for(Int.max_value())) == 1
}
