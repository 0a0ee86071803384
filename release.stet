// The release, a row at a time.
//
// Each cut is the one before times the decay, rounded down, so they seem to need doing in turn. But
// how far a cut falls hardly depends on the rounding so far. So the falls can all be guessed from a
// smooth curve, added up, and then checked against the exact rule side by side.

import ./gain { Cut, fraction_bits, unity }
import ./row

pub type Release {
  pub readonly decay: Cut,
  faded_shares: [F32; row.size],  // The share of a cut that has gone after each number of samples.
}

pub fn Release.new(samples: Int) -> Release {
  require samples >= 1

  decay = gain.decay_for(samples)
  var faded_shares = [F32(0); row.size], left = 1.0
  for edit share in faded_shares {
    share = F32(1.0 - left)
    left *= F64(decay) / F64(unity)
  }

  Release { decay: i32(decay), faded_shares }
}

// The cut one sample later.
pub fn Release.next(self, cut: Cut) -> Cut {
  claim unity - Int(result) == gain.recovered(unity - Int(cut), @decay)

  i32((Int(cut) * Int(@decay)) >> fraction_bits)
}

// A guess isn't worth making for a few samples, or for a release so short that it's usually wrong.
const min_guessed_count = 12
const min_guessed_decay = gain.decay_for(200)

// Starts `out` with the `count` cuts that follow `cut`, none of which goes below `floor`, and
// returns the last of them. It may overwrite the rest of `out`.
pub inline fn Release.fill(self, edit out: [Cut], count: Size, cut: Cut, floor: Cut) -> Cut {
  require 1 <= count <= row.size, out.size == row.size

  if cut == floor {
    row.store(edit out, 0, [cut; row.size])
    return cut
  }

  if count < min_guessed_count or @decay < min_guessed_decay {
    var latest = cut
    for k in 0..count {
      latest = @next(latest)
      out[k] = max(latest, floor)
    }

    return max(latest, floor)
  }

  cuts = @row_after(cut)
  for k in 0..row.size { out[k] = max(cuts[k], floor) }

  // The next row waits for this, and a fixed lane is quicker to get than what was just stored.
  if count == row.size { max(cuts[row.size - 1], floor) } else { out[count - 1] }
}

// The sums wrap because a wrong guess can be any number. A row is only returned once every lane
// follows from the one before, and each pass mends at least the first that doesn't.
inline fn Release.row_after(self, cut: Cut) -> [i32; row.size] {
  decay = u32(@decay)
  var falls = @guess_falls(cut), cuts = [i32(0); row.size]
  for _ in 0..=row.size {
    totals = running_totals(falls)
    var errors = [i32(0); row.size], any_error = i32(0)
    for k in 0..row.size { cuts[k] = cut -% totals[k] }
    for k in 0..row.size {
      before = u32.wrap(cuts[k] +% falls[k])
      errors[k] = cuts[k] -% i32.wrap((u64(before) * u64(decay)) >> fraction_bits)
    }

    for k in 0..row.size { any_error |= errors[k] }
    if any_error == 0 { return cuts }
    for k in 0..row.size { falls[k] = falls[k] +% errors[k] }
  }

  panic("each pass mends a lane")
}

// Adding this to a small float rounds it to a whole number, and leaves that in the low bits.
const rounder: F32 = 12_582_912.0

// The first fall is worked out exactly, and the others shrink from it as the curve does.
inline fn Release.guess_falls(self, cut: Cut) -> [i32; row.size] {
  first_fall = cut - @next(cut)
  rounded_off = F32((Int(cut) * Int(@decay)) % unity) / F32(unity)
  mean_fall = F32(cut) * @faded_shares[1] + 0.5

  // Taking off just under a half makes `rounder` round down.
  offset = rounded_off - 0.4999999
  base = first_fall +% i32(rounder.bits())
  var falls = [i32(0); row.size]
  for k in 0..row.size {
    falls[k] = base -% i32.wrap((mean_fall * @faded_shares[k] + offset + rounder).bits())
  }

  falls
}

// Replaces each lane with the sum of itself and the lanes before it.
inline fn running_totals(take lanes: [i32; row.size]) -> [i32; row.size] {
  lanes = plus_earlier(plus_earlier(plus_earlier(lanes, 1), 2), 4)
  plus_earlier(plus_earlier(plus_earlier(lanes, 8), 16), 32)
}

inline fn plus_earlier(lanes: [i32; row.size], places: Size) -> [i32; row.size] {
  var sums = [i32(0); row.size]
  for k in 0..row.size {
    sums[k] = lanes[k] +% if k >= places { lanes[k - places] } else { 0 }
  }

  sums
}
