// The maximum of the last few numbers in a stream, in amortised constant time for each number.
//
// A processor can't predict how many candidates a value will evict, and most values are soon
// evicted themselves. So new values join the deque a batch at a time. In between, the maximum is
// either the deque's front or the largest value that's waiting.

pub module

import ./candidates { Candidates, Tick }

// How many values a window covers.
pub type Length = Size where it >= 1

// A batch of this size stays in the processor's fastest cache.
const max_batch_size = 4096

pub type SlidingMax {
  candidates: Candidates,
  batch: List<Int>,  // It's no longer than the window, so a value can't expire while it waits.
  batch_tick: Tick,  // The tick of the batch's first value.
  waiting: Size = 0,
  // How many values will be waiting when the batch is full or the front expires.
  due: Size,
  largest_waiting: Int = Int.min_value(),
  largest: Int = Int.min_value(),
} where waiting <= due <= batch.size and batch.size >= 1

// Makes an empty window that covers the last `length` values. This allocates all the memory that it
// will use.
pub fn SlidingMax.new(length: Length) -> SlidingMax {
  with_batch_size(length, min(length, max_batch_size))
}

fn with_batch_size(length: Length, size: Length) -> SlidingMax {
  require size <= length

  SlidingMax {
    candidates: Candidates(length),
    batch: List.filled(size, 0),
    batch_tick: 0,
    due: size,
  }
}

// Slides the window on to `value`, and returns the largest value that's now in it.
pub fn SlidingMax.push(edit self, value: Int) -> Int {
  claim never allocates
  claim never frees

  // package.counts tells the compiler that both tests are seldom true. It would have no counts for
  // an `inline fn`, and this is small enough to be inlined anyway.
  if @waiting == @due { @catch_up() }

  @batch[@waiting] = value
  @waiting += 1
  if value > @largest_waiting {
    @largest_waiting = value
    @largest = max(@largest, value)
  }

  @largest
}

// Hands a full batch to the deque, drops the front if the next value moves it out of the window,
// and works out when either will next be needed.
inline fn SlidingMax.catch_up(edit self) {
  if @waiting == @batch.size {
    @candidates.add_all(@batch, @largest_waiting, @batch_tick)
    @batch_tick = @batch_tick +% u64(@waiting)
    @waiting = 0
    @largest_waiting = Int.min_value()
  }

  @candidates.expire(@batch_tick +% u64(@waiting))
  if @candidates.front() is some(front) {
    @largest = max(front.value, @largest_waiting)
    @due = Int(min(front.expires -% @batch_tick, u64(@batch.size)))
    if @due <= @waiting { panic("the front is still in the window") }
  } else {
    @largest = @largest_waiting
    @due = @batch.size
  }
}
