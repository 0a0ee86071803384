// The maximum of the last few numbers in a stream, in amortised constant time for each number.
//
// A value that's followed by one at least as large can never be the maximum again, so it's
// forgotten. The rest are the candidates. They wait in a ring from oldest to newest, which is also
// from largest to smallest, so the one at the front is the maximum.

pub module

// How many values a window covers.
pub type Length = Size where it >= 1

// `expires` is the tick of the push that moves the value out of the window.
type Candidate { value: Int, expires: u64 }

pub type SlidingMax {
  ring: List<Candidate>,  // It has a slot for each value in the window, as a falling run needs.
  front: Size,
  count: Size,
  // Ticks are only compared for equality, so they can wrap, and a stream can be endless.
  tick: u64,
} where front < ring.size and count <= ring.size
  tested claim every i in 1..@count { @ring[@slot(i - 1)].value > @ring[@slot(i)].value }

// Makes an empty window that covers the last `length` values. This is its only allocation.
pub fn SlidingMax.new(length: Length) -> SlidingMax {
  ring = List.filled(length, Candidate { value: 0, expires: 0 })
  SlidingMax { ring, front: 0, count: 0, tick: 0 }
}

// Slides the window on to `value`, and returns the largest value that's now in it.
pub inline fn SlidingMax.push(edit self, value: Int) -> Int {
  claim never allocates
  claim never frees

  @tick = @tick +% 1

  // The front has to go first, or a full ring would have no slot for the new value.
  if @count > 0 and @ring[@front].expires == @tick {
    @front = @slot(1)
    @count -= 1
  }

  // A value can only be evicted once, so n pushes make at most n passes of this loop in all.
  while @count > 0 and @ring[@slot(@count - 1)].value <= value { @count -= 1 }

  @ring[@slot(@count)] = Candidate { value, expires: @tick +% u64(@ring.size) }
  @count += 1
  @ring[@front].value
}

// Where in the ring to find the candidate that's `offset` places behind the front.
fn SlidingMax.slot(self, offset: Size) -> Size {
  require offset <= @ring.size

  at = @front + offset
  if at < @ring.size { at } else { at - @ring.size }
}
