// The maximum of the last few numbers in a stream, in amortised constant time for each number.

pub module

import ./candidates { Candidates, Tick }

// How many values a window covers.
pub type Length = Size where it >= 1

pub type SlidingMax { candidates: Candidates, tick: Tick }

// Makes an empty window that covers the last `length` values. This is its only allocation.
pub fn SlidingMax.new(length: Length) -> SlidingMax {
  SlidingMax { candidates: Candidates(length), tick: 0 }
}

// Slides the window on to `value`, and returns the largest value that's now in it.
pub inline fn SlidingMax.push(edit self, value: Int) -> Int {
  claim never allocates
  claim never frees

  @candidates.expire(@tick)
  @candidates.add(value, @tick)
  @tick = @tick +% 1
  @candidates.front()?.value else panic("a window has its newest value")
}
