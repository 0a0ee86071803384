// The maximum of the last few numbers in a stream, in amortised constant time for each number.
//
// A processor can't predict how many candidates a value will evict, and most values are soon
// evicted themselves. So new values join the deque a batch at a time. In between, the maximum is
// either the deque's front or the largest value that's waiting.

pub module

must not panic

import ./candidates { Candidates, Tick }
import ./queue { Place, covers, covers_all, is_drawn_from, is_within, tick_of }

// How many values a window covers.
pub type Length = Size where it >= 1

// A batch of this size stays in the processor's fastest cache.
const max_batch_size = 4096

pub type SlidingMax {
  candidates: Candidates,
  batch: List<Int>,  // It's no longer than the window, so a value can't expire while it waits.
  batch_tick: Tick,  // The tick of the batch's first value.
  waiting: Size = 0,
  // How many values will be waiting when the batch is full or the front expires.
  due: Size,
  largest_waiting: Int = Int.min_value(),
  largest: Int = Int.min_value(),
  pub readonly pushed: ProofOnly<List<Int>> = proof_only([]),  // Every value so far.
} where waiting <= due <= batch.size and batch.size >= 1
  // The batch has the latest values.
  claim @batch.size <= @length() and @batch_start() >= 0 and @batch_tick == tick_of(@batch_start())
  claim every i in 0..@waiting { @batch[i] == @pushed[@batch_start() + i] }
  claim every at in @batch_start()..@pushed.size { @pushed[at] <= @largest_waiting }
  claim if @waiting == 0 {
    @largest_waiting == Int.min_value()
  } else {
    any at in @batch_start()..@pushed.size { @pushed[at] == @largest_waiting }
  }
  // The deque answers for the rest of the window, and none of it expires before it's due.
  claim is_drawn_from(@candidates.queue, @pushed)
  claim is_within(@candidates.queue, @batch_start() + @due - @length(), @batch_start())
  claim covers_all(@candidates.queue, @pushed, @pushed.size + 1 - @length(), @batch_start())
  claim @largest == max(@candidates.queue.first()?.value else Int.min_value(), @largest_waiting)

// How many values the window covers.
pub spec fn SlidingMax.length(self) -> Int { @candidates.length() }

spec fn SlidingMax.batch_start(self) -> Int { @pushed.size - @waiting }

// Whether `value` is the largest of the last `length` values, or of them all if there are fewer.
pub spec fn is_largest_of_last(value: Int, values: [Int], length: Int) -> Bool {
  from = max(0, values.size - length)
  (any at in from..values.size { values[at] == value })
    and every at in from..values.size { values[at] <= value }
}

// Makes an empty window that covers the last `length` values. This allocates all the memory that it
// will use.
pub fn SlidingMax.new(length: Length) -> SlidingMax {
  claim result.length() == length and result.pushed.size == 0

  with_batch_size(length, min(length, max_batch_size))
}

fn with_batch_size(length: Length, size: Length) -> SlidingMax {
  require size <= length
  claim result.length() == length and result.pushed.size == 0

  SlidingMax {
    candidates: Candidates(length),
    batch: List.filled(size, 0),
    batch_tick: 0,
    due: size,
  }
}

// Slides the window on to `value`, and returns the largest value that's now in it.
pub fn SlidingMax.push(edit self, value: Int) -> Int {
  claim @pushed == old @pushed + [value] and @length() == old @length()
  claim is_largest_of_last(result, @pushed, @length())
  claim never panics
  claim terminates
  claim never allocates
  claim never frees

  // package.counts tells the compiler that both tests are seldom true. It would have no counts for
  // an `inline fn`, and this is small enough to be inlined anyway.
  if @waiting == @due { @catch_up() }

  // The deque's front answers for all of the window that isn't waiting.
  prove every at in max(0, @pushed.size + 1 - @length())..@batch_start() {
    @pushed[at] <= @largest
  } by {
    queue.front_is_largest(@candidates.queue, at, @pushed[at])  // The deque is in order.
  }

  @batch[@waiting] = value
  @pushed = proof_only(@pushed + [value])
  @waiting += 1
  if value > @largest_waiting {
    @largest_waiting = value
    @largest = max(@largest, value)
  }

  @largest
}

// Hands a full batch to the deque, drops the front if the next value moves it out of the window,
// and works out when either will next be needed.
inline fn SlidingMax.catch_up(edit self) {
  claim @waiting < @due and @pushed == old @pushed and @length() == old @length()
  claim never panics

  spec (now, from) = (@pushed.size, @pushed.size + 1 - @length())
  if @waiting == @batch.size {
    prove @batch == @pushed[@batch_start()..]
    proof queue.batch_is_covered(@candidates.queue, @pushed, from, @batch_start(), @waiting)
    proof queue.batch_is_within(@candidates.queue, @batch, from - 1, @batch_start(), @waiting)
    @candidates.add_all(
      @batch,
      @largest_waiting,
      @batch_tick,
      proof_only(Place { at: @batch_start() }),
    )
    @batch_tick = @batch_tick +% u64(@waiting)
    @waiting = 0
    @largest_waiting = Int.min_value()
  }

  @candidates.expire(@batch_tick +% u64(@waiting), proof_only(Place { at: now }))
  prove every at in max(0, from)..now - @waiting { covers(@candidates.queue, at, @pushed[at]) }

  if @candidates.front() is some(front) {
    @largest = max(front.value, @largest_waiting)
    @due = Int(min(front.expires -% @batch_tick, u64(@batch.size)))

    // This is proved not to happen. Without the test here, the compiler would put one in every
    // push.
    if @due <= @waiting { panic("the front is still in the window") }
  } else {
    @largest = @largest_waiting
    @due = @batch.size
  }
}
