// The monotonic deque behind both the sliding maximum and the limiter.
//
// A value that's followed by one at least as large can never be the maximum again, so it's
// forgotten. The rest are the candidates. They wait in a ring from oldest to newest, which is also
// from largest to smallest, so the one at the front is the maximum.
//
// Every loop over the ring finds its candidates by `slot`, so the claims that count its calls limit
// those loops. Each says that the calls, plus the rise in `count`, come to a few for each value. So
// n values take a few times n calls in all, whatever the window's length.

import masks
import ./queue { Entry, Place, is_ordered, is_within, tick_of }

// A value's place in its stream. Only the differences between ticks matter, so they can wrap, and a
// stream can be endless.
pub type Tick = u64

// `expires` is the tick of the value that moves this one out of the window.
pub data Candidate { value: Int, expires: Tick }

pub type Candidates {
  ring: List<Candidate>,  // It has a slot for each value in the window, as a falling run needs.
  first: Size,
  pub readonly count: Size,
  pub readonly queue: ProofOnly<List<Entry>> = proof_only([]),  // What the ring stands for.
} where first < ring.size and count <= ring.size
  claim is_ordered(@queue)
  claim @queue.size == @count
  claim @holds(0, @queue)

// How many values the window covers.
pub spec fn Candidates.length(self) -> Int { @ring.size }

spec fn Candidates.has_at(self, offset: Int, entry: Entry) -> Bool {
  slot = if @first + offset < @ring.size { @first + offset } else { @first + offset - @ring.size }
  0 <= slot < @ring.size and stands_for(@ring[slot], entry, @ring.size)
}

spec fn Candidates.holds(self, offset: Int, entries: [Entry]) -> Bool {
  every i in 0..entries.size { @has_at(offset + i, entries[i]) }
}

spec fn Candidates.holds_reversed(self, end: Int, entries: [Entry]) -> Bool {
  every i in 0..entries.size { @has_at(end - 1 - i, entries[i]) }
}

pub spec fn stands_for(candidate: Candidate, entry: Entry, length: Int) -> Bool {
  candidate.value == entry.value and candidate.expires == tick_of(entry.at + length)
}

// Makes the deque for a window that covers `length` values.
pub fn Candidates.new(length: Size) -> Candidates {
  require length >= 1
  claim result.length() == length and result.queue.size == 0

  Candidates { ring: List.filled(length, Candidate { value: 0, expires: 0 }), first: 0, count: 0 }
}

pub fn Candidates.clear(edit self) {
  claim @length() == old @length() and @queue.size == 0

  (@first, @count) = (0, 0)
  @queue = proof_only([])
}

// The largest candidate, which is also the next to expire.
pub inline fn Candidates.front(self) -> Candidate? {
  claim (result is none) == (@queue.size == 0)
  claim if result is some(front) { stands_for(front, @queue[0], @length()) }

  if @count > 0 { @ring[@first] } else { none }
}

// Drops the front if it leaves the window at this tick. That has to come before the tick's value is
// added, or a full ring would have no slot for it.
pub inline fn Candidates.expire(edit self, tick: Tick, now: ProofOnly<Place>) {
  proved require tick == tick_of(now.at), is_within(@queue, now.at - @length(), now.at)
  claim never panics
  claim @length() == old @length()
  claim @queue == queue.expired(old @queue, now.at - @length())
  claim Candidates.slot.calls.size + @count - old @count <= 0

  if @count > 0 and @ring[@first].expires == tick {
    @first = @slot(1)
    @count -= 1
    @queue = proof_only(@queue[1..])
  }
}

pub inline fn Candidates.add(edit self, value: Int, tick: Tick, now: ProofOnly<Place>) {
  proved require tick == tick_of(now.at), is_within(@queue, now.at - @length() + 1, now.at)
  claim never panics
  claim @length() == old @length()
  claim @queue == queue.added(old @queue, Entry { value, at: now.at })
  claim Candidates.slot.calls.size + @count - old @count <= 3

  @evict(value)
  @ring[@slot(@count)] = Candidate { value, expires: tick +% u64(@ring.size) }
  @count += 1
  @queue = proof_only(@queue + [Entry { value, at: now.at }])
}

// Has the same effect as adding each value in turn, given the largest one and the first one's tick.
// It works from the newest back, so it can skip the values that a later one would evict.
pub simd fn Candidates.add_all(
  edit self,
  values: [Int],
  largest: Int,
  tick: Tick,
  now: ProofOnly<Place>,
) {
  proved require tick == tick_of(now.at), values.size <= @length()
  proved require is_within(@queue, now.at + values.size - @length(), now.at)
  proved require values.has(largest), every value in values { value <= largest }
  claim never panics
  claim @length() == old @length()
  claim @queue == queue.added_all(old @queue, values, now.at, values.size)
  claim Candidates.slot.calls.size + @count - old @count <= 3 * values.size + 1

  @evict(largest)
  spec kept = @queue
  spec var found: [Entry] = []
  prove @count + values.size <= @ring.size
  var end = @count, at = values.size - 1
  loop {
    invariant 0 <= at < values.size and end == @count + found.size and found.size < values.size - at

    // The survivors that were found so far are in the ring, backward, behind those that were kept.
    invariant @holds(0, kept) and @holds_reversed(end, found)
    invariant any i in 0..at + 1 { values[i] == largest }
    invariant queue.added_all(old @queue, values, now.at, values.size)
      == queue.added_all(old @queue, values, now.at, at + 1) + found
    decreases at

    value = values[at]
    @ring[@slot(end)] = Candidate { value, expires: tick +% u64(at + @ring.size) }
    spec found = [Entry { value, at: now.at + at }] + found
    end += 1
    if value == largest {
      proof queue.evicts_lower(old @queue, values, now.at, 0, at)
      break
    }

    spec newer = at
    at = last_above(values[..at], value)
    proof queue.evicts_lower(old @queue, values, now.at, at + 1, newer)
  }

  // They went in newest first.
  for i in 0..(end - @count) / 2 {
    invariant Candidates.slot.calls.size + @count - old @count <= 1 + found.size + 2 * i
    invariant @holds(0, kept)
    invariant every k in 0..found.size {
      @has_at(if i <= k < found.size - i { end - 1 - k } else { @count + k }, found[k])
    }

    @ring.swap(@slot(@count + i), @slot(end - 1 - i))
  }

  @count = end
  @queue = proof_only(kept + found)
}

// Evicts the candidates that are no larger than `value`, from the back.
inline fn Candidates.evict(edit self, value: Int) {
  claim @length() == old @length()
  claim @queue == queue.above(old @queue, value)
  claim Candidates.slot.calls.size + @count - old @count <= 1

  if @count == 0 or @ring[@first].value <= value {
    // Starting again from slot 0 leaves most of a long ring's memory untouched.
    (@first, @count) = (0, 0)
    @queue = proof_only([])
    return
  }

  // A value can only be evicted once, so n values make at most n passes of this loop in all.
  while @ring[@slot(@count - 1)].value <= value {
    // Each look-up so far was paid for by a candidate that left.
    invariant Candidates.slot.calls.size == old @count - @count
    decreases @count

    @count -= 1
    @queue = proof_only(@queue[..@count])
  }
}

// Where in the ring to find the candidate that's `offset` places behind the front.
fn Candidates.slot(self, offset: Size) -> Size {
  require offset <= @ring.size

  at = @first + offset
  if at < @ring.size { at } else { at - @ring.size }
}

// Finds the last value that's above `floor`. There has to be one.
inline fn last_above(values: [Int], floor: Int) -> Size {
  proved require any value in values { value > floor }
  claim never panics
  claim result < values.size and values[result] > floor
  claim every at in result + 1..values.size { values[at] <= floor }

  var end = values.size
  if values[end - 1] > floor { return end - 1 }  // Survivors tend to come in runs.
  while end >= 32 {
    invariant end <= values.size and every at in end..values.size { values[at] <= floor }

    start = end - 32
    above = masks.bitmask_x32(lane => values[start + lane] > floor)
    if above != 0 { return end - 1 - above.leading_zeros() }
    end = start
  }

  values[..end].find_last_where(value => value > floor) else panic("a batch has its largest value")
}
