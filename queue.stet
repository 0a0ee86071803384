// What the monotonic deque does, as a plain list. This is only for proofs, and is never built.

// A position in a stream, counting from 0. Unlike a tick, it never wraps.
pub spec data Place { at: Int }

pub spec data Entry { value: Int, at: Int }

pub spec fn tick_of(at: Int) -> Int { at.floor_mod(1 << 64) }

// Each entry is smaller and newer than those before it.
pub spec fn is_ordered(entries: [Entry]) -> Bool {
  every j in 0..entries.size {
    every i in 0..j {
      entries[i].value > entries[j].value and entries[j].at - entries[i].at >= j - i
    }
  }
}

pub spec fn is_within(entries: [Entry], from: Int, to: Int) -> Bool {
  every entry in entries { from <= entry.at < to }
}

// What's left once the value at `at` leaves the window.
pub spec fn expired(entries: [Entry], at: Int) -> [Entry] {
  if entries.size > 0 and entries[0].at == at { entries[1..] } else { entries }
}

// How many entries are left once those at the back that are no larger than `value` are evicted.
pub spec fn count_above(entries: [Entry], value: Int) -> Int {
  claim 0 <= result <= entries.size
  claim result == 0 or entries[result - 1].value > value
  claim every i in result..entries.size { entries[i].value <= value }

  if entries.size == 0 or entries[entries.size - 1].value > value { return entries.size }
  count_above(entries[..entries.size - 1], value)
}

pub spec fn above(entries: [Entry], value: Int) -> [Entry] {
  entries[..count_above(entries, value)]
}

pub spec fn added(entries: [Entry], entry: Entry) -> [Entry] {
  above(entries, entry.value) + [entry]
}

// Adds each of the first `count` values in turn, where the first is at `start`.
pub spec fn added_all(entries: [Entry], values: [Int], start: Int, count: Int) -> [Entry] {
  require 0 <= count <= values.size
  claim if is_ordered(entries) and (every entry in entries { entry.at < start }) {
    is_ordered(result) and every entry in result { entry.at < start + count }
  }

  if count == 0 { return entries }
  last = Entry { value: values[count - 1], at: start + count - 1 }
  added(added_all(entries, values, start, count - 1), last)
}

// A value evicts all that a run of lower ones before it added, and all that they evicted.
pub proof fn evicts_lower(entries: [Entry], values: [Int], start: Int, from: Int, at: Int) {
  require 0 <= from <= at < values.size, every i in from..at { values[i] <= values[at] }
  claim above(added_all(entries, values, start, at), values[at])
    == above(added_all(entries, values, start, from), values[at])
  decreases at - from

  if from < at { evicts_lower(entries, values, start, from + 1, at) }
}

// Whether an entry that's at least this large will stay at least as long as the value at `at`.
pub spec fn covers(entries: [Entry], at: Int, value: Int) -> Bool {
  opaque
  any entry in entries { entry.at >= at and entry.value >= value }
}

pub proof fn front_is_largest(entries: [Entry], at: Int, value: Int) {
  require is_ordered(entries), covers(entries, at, value)
  claim entries.size > 0 and entries[0].value >= value
}

pub proof fn expiring_keeps_cover(entries: [Entry], leaving: Int, at: Int, value: Int) {
  require covers(entries, at, value), leaving < at
  claim covers(expired(entries, leaving), at, value)
}

pub proof fn adding_keeps_cover(entries: [Entry], entry: Entry, at: Int, value: Int) {
  require at <= entry.at, value <= entry.value or covers(entries, at, value)
  claim covers(added(entries, entry), at, value)
}

pub spec fn is_drawn_from(entries: [Entry], stream: [Int]) -> Bool {
  every entry in entries {
    0 <= entry.at < stream.size and entry.value == stream[entry.at]
  }
}

pub spec fn covers_all(entries: [Entry], stream: [Int], from: Int, to: Int) -> Bool {
  every at in max(from, 0)..min(to, stream.size) { covers(entries, at, stream[at]) }
}

pub proof fn batch_is_covered(entries: [Entry], stream: [Int], from: Int, start: Int, count: Int) {
  spec after = added_all(entries, stream[start..], start, count)

  require 0 <= start, 0 <= count, start + count <= stream.size
  require is_drawn_from(entries, stream), covers_all(entries, stream, from, start)

  claim is_drawn_from(after, stream) and covers_all(after, stream, from, start + count)

  decreases count

  if count > 0 { batch_is_covered(entries, stream, from, start, count - 1) }
}

pub proof fn batch_is_within(entries: [Entry], values: [Int], from: Int, start: Int, count: Int) {
  require 0 <= count <= values.size, from <= start, is_within(entries, from, start)
  claim is_within(added_all(entries, values, start, count), from, start + count)
}
