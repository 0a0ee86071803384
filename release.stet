// The release, a row at a time.
//
// Each cut is the one before times the decay, rounded down, so they seem to need doing in turn. But
// how far a cut falls hardly depends on the rounding so far. So the falls can all be guessed from a
// smooth curve, added up, and then checked against the exact rule side by side.

import ./gain { Cut, fraction_bits, unity }
import ./model { risen }
import ./row

// How a cut fades, for one setting of the release.
pub type ReleaseCurve {
  pub readonly decay: Cut,
  faded_shares: [F32; row.size],  // The share of a cut that has gone after each number of samples.
  pub readonly time: ProofOnly<Int>,
}
  claim @time >= 1 and @decay == unity - unity.ceil_div(@time)

pub fn ReleaseCurve.new(samples: Int) -> ReleaseCurve {
  require samples >= 1
  claim result.time == samples

  decay = gain.decay_for(samples)
  var faded_shares = [F32(0); row.size], left = 1.0
  for edit share in faded_shares {
    share = F32(1.0 - left)
    left *= F64(decay) / F64(unity)
  }

  ReleaseCurve { decay: i32(decay), faded_shares, time: proof_only(samples) }
}

// The cut one sample later.
pub fn ReleaseCurve.next(self, cut: Cut) -> Cut {
  claim unity - Int(result) == gain.recovered(unity - Int(cut), @decay)
  claim unity - Int(result) == risen(unity - Int(cut), @time)

  claim result <= cut

  i32((Int(cut) * Int(@decay)) >> fraction_bits)
}

// Whether each of the first `count` cuts is one step of the release after the one before it, or
// else is held at `floor`.
pub spec fn ReleaseCurve.are_steps(self, cuts: [i32], count: Int, start: Cut, floor: Cut) -> Bool {
  count <= cuts.size and every k in 0..count {
    before = if k == 0 { i32(start) } else { cuts[k - 1] }
    before >= 0 and cuts[k] == max(@next(before), floor)
  }
}

// A guess isn't worth making for a few samples, or for a release so short that it's usually wrong.
const min_guessed_count = 12
const min_guessed_decay = gain.decay_for(200)

// Starts `out` with the `count` cuts that follow `cut`, none of which goes below `floor`, and
// returns the last of them. It may overwrite the rest of `out`.
pub inline fn ReleaseCurve.fill(self, edit out: [Cut], count: Size, cut: Cut, floor: Cut) -> Cut {
  require 1 <= count <= row.size, out.size == row.size
  proved require floor <= cut
  claim @are_steps(out, count, cut, floor) and result == out[count - 1]
  claim never panics

  if cut == floor {
    row.store(edit out, 0, [cut; row.size])
    return cut
  }

  if count < min_guessed_count or @decay < min_guessed_decay {
    var latest = cut
    for k in 0..count {
      invariant @are_steps(out, k, cut, floor)
        and max(latest, floor) == if k == 0 { cut } else { out[k - 1] }

      latest = @next(latest)
      out[k] = max(latest, floor)
    }

    return max(latest, floor)
  }

  cuts = @row_after(cut)
  for k in 0..row.size { out[k] = max(cuts[k], floor) }

  // The next row waits for this, and a fixed lane is quicker to get than what was just stored.
  if count == row.size { max(cuts[row.size - 1], floor) } else { out[count - 1] }
}

// The sums wrap because a wrong guess can be any number. A row is only returned once every lane
// follows from the one before, and each pass mends at least the first that doesn't.
inline fn ReleaseCurve.row_after(self, cut: Cut) -> [i32; row.size] {
  claim @are_steps(result, row.size, cut, 0)
  claim never panics

  decay = u32(@decay)
  var falls = @guess_falls(cut), cuts = [i32(0); row.size]
  for pass in 0..row.size + 1 {
    invariant pass <= row.size and @are_right(falls, pass, cut)

    totals = running_totals(falls)
    var errors = [i32(0); row.size], any_error = i32(0)
    for k in 0..row.size { cuts[k] = cut -% totals[k] }
    prove every k in 0..row.size {
      cuts[k] +% falls[k] == if k == 0 { cut } else { cuts[k - 1] }
    }

    prove every k in 0..pass { cuts[k] == @faded(cut, k + 1) }
    for k in 0..row.size {
      before = u32.wrap(cuts[k] +% falls[k])
      errors[k] = cuts[k] -% i32.wrap((u64(before) * u64(decay)) >> fraction_bits)
    }

    prove every k in 0..row.size {
      before = cuts[k] +% falls[k]
      if before >= 0 { errors[k] == cuts[k] -% @next(before) }
    }

    for k in 0..row.size {
      invariant (any_error == 0) == every j in 0..k { errors[j] == 0 }

      any_error |= errors[k]
    }

    if any_error == 0 {
      prove every k in 0..row.size { cuts[k] == @faded(cut, k + 1) }
      return cuts
    }

    // Mending leaves alone the lanes that were already right.
    prove every k in 0..pass { errors[k] == 0 }
    for k in 0..row.size { falls[k] = falls[k] +% errors[k] }
  }

  panic("each pass mends a lane")
}

spec fn ReleaseCurve.faded(self, cut: Cut, count: Int) -> Cut {
  if count <= 0 { cut } else { @next(@faded(cut, count - 1)) }
}

spec fn ReleaseCurve.are_right(self, falls: [i32], count: Int, cut: Cut) -> Bool {
  count <= falls.size and every k in 0..count { falls[k] == @faded(cut, k) - @faded(cut, k + 1) }
}

// Adding this to a small float rounds it to a whole number, and leaves that in the low bits.
const rounder: F32 = 12_582_912.0
const rounder_bits = i32(rounder.bits())

// The first fall is worked out exactly, and the others shrink from it as the curve does.
inline fn ReleaseCurve.guess_falls(self, cut: Cut) -> [i32; row.size] {
  claim never panics

  first_fall = cut - @next(cut)
  rounded_off = F32((Int(cut) * Int(@decay)) % unity) / F32(unity)
  mean_fall = F32(cut) * @faded_shares[1] + 0.5

  // Taking off just under a half makes `rounder` round down.
  offset = rounded_off - 0.4999999
  base = first_fall +% rounder_bits
  var falls = [i32(0); row.size]
  for k in 0..row.size {
    falls[k] = base -% i32.wrap((mean_fall * @faded_shares[k] + offset + rounder).bits())
  }

  falls
}

// Replaces each lane with the sum of itself and the lanes before it.
//
// mean.stet has its own of this, `lane` and `are_sums`. These sums wrap in 32 bits, since they're
// of guesses. Those have to be exact, so they take 64-bit lanes, and half as many.
inline fn running_totals(lanes: [i32; row.size]) -> [i32; row.size] {
  claim every k in 0..row.size { result[k] -% lane(result, k - 1) == lanes[k] }

  of_2 = plus_earlier(lanes, 1)
  of_4 = plus_earlier(of_2, 2)
  of_8 = plus_earlier(of_4, 4)
  of_16 = plus_earlier(of_8, 8)
  of_32 = plus_earlier(of_16, 16)
  of_64 = plus_earlier(of_32, 32)

  // Each round doubles how many lanes a sum covers.
  proof {
    doubles(lanes, lanes, of_2, 1)
    doubles(lanes, of_2, of_4, 2)
    doubles(lanes, of_4, of_8, 4)
    doubles(lanes, of_8, of_16, 8)
    doubles(lanes, of_16, of_32, 16)
    doubles(lanes, of_32, of_64, 32)
  }

  of_64
}

spec fn lane(lanes: [i32], k: Int) -> i32 {
  if 0 <= k < lanes.size { lanes[k] } else { 0 }
}

// Whether each sum is of `width` lanes, going by how it differs from the sum before it.
spec fn are_sums(sums: [i32], lanes: [i32], width: Int) -> Bool {
  every k in 0..row.size {
    lane(sums, k) -% lane(sums, k - 1) == lane(lanes, k) -% lane(lanes, k - width)
  }
}

proof fn doubles(lanes: [i32], sums: [i32], wider: [i32], width: Int) {
  require width >= 1, sums.size == row.size, wider.size == row.size, are_sums(sums, lanes, width)
  require every k in 0..row.size { wider[k] == sums[k] +% lane(sums, k - width) }
  claim are_sums(wider, lanes, 2 * width)
}

inline fn plus_earlier(lanes: [i32; row.size], places: Size) -> [i32; row.size] {
  claim every k in 0..row.size { result[k] == lanes[k] +% lane(lanes, k - places) }

  var sums = [i32(0); row.size]
  for k in 0..row.size {
    sums[k] = lanes[k] +% if k >= places { lanes[k - places] } else { 0 }
  }

  sums
}
