// The monotonic deque behind both the sliding maximum and the limiter.
//
// A value that's followed by one at least as large can never be the maximum again, so it's
// forgotten. The rest are the candidates. They wait in a ring from oldest to newest, which is also
// from largest to smallest, so the one at the front is the maximum.

// A value's place in its stream. Only the differences between ticks matter, so they can wrap, and a
// stream can be endless.
pub type Tick = u64

// `expires` is the tick of the value that moves this one out of the window.
pub data Candidate { value: Int, expires: Tick }

pub type Candidates {
  ring: List<Candidate>,  // It has a slot for each value in the window, as a falling run needs.
  first: Size,
  pub readonly count: Size,
} where first < ring.size and count <= ring.size
  tested claim every i in 1..@count { @ring[@slot(i - 1)].value > @ring[@slot(i)].value }

// Makes the deque for a window that covers `length` values.
pub fn Candidates.new(length: Size) -> Candidates {
  require length >= 1

  Candidates { ring: List.filled(length, Candidate { value: 0, expires: 0 }), first: 0, count: 0 }
}

// The largest candidate, which is also the next to expire.
pub inline fn Candidates.front(self) -> Candidate? {
  if @count > 0 { @ring[@first] } else { none }
}

// Drops the front if it leaves the window at this tick. That has to come before the tick's value is
// added, or a full ring would have no slot for it.
pub inline fn Candidates.expire(edit self, tick: Tick) {
  if @count > 0 and @ring[@first].expires == tick {
    @first = @slot(1)
    @count -= 1
  }
}

pub inline fn Candidates.add(edit self, value: Int, tick: Tick) {
  @evict(value)
  @ring[@slot(@count)] = Candidate { value, expires: tick +% u64(@ring.size) }
  @count += 1
}

// Evicts the candidates that are no larger than `value`, from the back.
inline fn Candidates.evict(edit self, value: Int) {
  // A value can only be evicted once, so n values make at most n passes of this loop in all.
  while @count > 0 and @ring[@slot(@count - 1)].value <= value { @count -= 1 }
}

// Where in the ring to find the candidate that's `offset` places behind the front.
fn Candidates.slot(self, offset: Size) -> Size {
  require offset <= @ring.size

  at = @first + offset
  if at < @ring.size { at } else { at - @ring.size }
}
