import ./demo/speech

// The plain version, which scans the whole window for each value.
fn scanned(values: [Int], length: Length) -> List<Int> {
  List.filled_by(values.size, at => {
    values[..=at].last_items(length).max() else panic("a window has its newest value")
  })
}

fn pushed(take window: SlidingMax, values: [Int]) -> List<Int> {
  values.map(value => window.push(value))
}

// The small batch lets a short window hold several of them, as a long window does.
fn agrees_with_scan(values: [Int], length: Length) -> Bool {
  expected = scanned(values, length)
  pushed(SlidingMax(length), values) == expected
    and pushed(with_batch_size(length, 1 + length / 3), values) == expected
}

test "a peak is the maximum until it leaves the window" {
  expect pushed(SlidingMax(3), [1, 9, 2, 4, 3, 0, 0, 0]) == [1, 9, 9, 9, 4, 4, 3, 0]
}

test "a window that isn't full yet has only what was pushed" {
  expect pushed(SlidingMax(5), [-7, -9, -3]) == [-7, -7, -3]
}

test "the extreme values are like any others" {
  (low, high) = (Int.min_value(), Int.max_value())
  expect pushed(SlidingMax(2), [low, high, low, low]) == [low, high, high, low]
}

test "the maximum is what a scan finds" (values: List<Int>, extra: u8) {
  expect agrees_with_scan(values, 1 + Int(extra) % 20)
}

test "every short stream of four levels agrees with a scan, ties and all" {
  length = each(1..=5)
  for code in 0..4.pow(6) {
    expect agrees_with_scan(List.filled_by(6, at => code / 4.pow(at) % 4), length)
  }
}

test "a falling run fills the ring, laps it, and is then evicted by one peak" {
  length = each(1, 2, 3, 7, 8, 9, 64)

  // The run's size decides where in the ring the front is when the peak comes.
  run = List.filled_by(2 * length + each(0..length), at => -at)
  expect agrees_with_scan(run + [1] + run + [-length] + run, length)
}

test "values still leave on time when the tick wraps around" {
  values = List.filled_by(20, at => -at)
  window = SlidingMax { ..SlidingMax(4), batch_tick: u64.max_value() - u64(each(0..10)) }
  expect pushed(window, values) == scanned(values, 4)
}

test "speech is metered as a scan would, in windows around and above a batch's size" {
  length = each(max_batch_size - 1, max_batch_size, max_batch_size + 1, 14_400)
  levels = speech.make(seconds: 1, seed: 1).map(sample => Int(sample.abs()))
  maxima = pushed(SlidingMax(length), levels)
  for at in 0..levels.size by 97 { expect levels[..=at].last_items(length).max() == maxima[at] }
}
