fn Candidates.list(self) -> List<Candidate> { List.filled_by(@count, i => @ring[@slot(i)]) }

fn Candidates.push(edit self, value: Int, tick: Int) {
  @expire(u64(tick), proof_only(Place { at: tick }))
  @add(value, u64(tick), proof_only(Place { at: tick }))
}

test "a falling run fills the ring, laps it, and is then evicted by one peak" {
  length = each(1, 2, 3, 7, 8, 9, 64)

  // The run's size decides where in the ring the front is when the peak comes.
  run_size = 2 * length + each(0..length)
  var deque = Candidates(length)
  for tick in 0..run_size { deque.push(-tick, tick) }
  expect deque.count == length

  deque.push(1, run_size)
  expect deque.front()?.value == 1 and deque.count == 1
}

test "a batch leaves the same candidates as its values do one at a time" (
  earlier: List<Int>,
  peaks: List<Int>,
  gap: u8,
) {
  // The gaps put the survivors in every lane of the vector search.
  batch = peaks.flat_map(peak => [peak] + List.filled(Int(gap) % 70, Int.min_value()))
  largest = batch.max() else return
  var singly = Candidates(earlier.size + batch.size)
  for tick, value in earlier { singly.push(value, tick) }

  var batched = copy singly
  batched.add_all(batch, largest, u64(earlier.size), proof_only(Place { at: earlier.size }))
  for at, value in batch { singly.push(value, earlier.size + at) }
  expect batched.list() == singly.list()
}
