// The limiter as README.md describes it, worked out for a whole recording at once by scanning. It
// shares no code with the real one.

const full = 2_147_483_648

pub fn limited(input: [i32], ceiling: Int, look_ahead: Int, release: Int) -> List<i32> {
  kept = full - full.ceil_div(release)
  var targets = List.filled(look_ahead + 1, full), output = List<i32>()
  for at in 0..input.size {
    var target = full - (full - targets[targets.size - 1]) * kept / full
    for sample in input[..=at].last_items(look_ahead + 1) {
      if sample != 0 { target = min(target, ceiling * full / Int(sample).abs()) }
    }

    targets.push(target)
    mean = targets.last_items(look_ahead + 1).sum() / (look_ahead + 1)
    delayed = if at < look_ahead { 0 } else { Int(input[at - look_ahead]) }
    output.push(i32((2 * delayed * mean + full).floor_div(2 * full)))
  }

  output
}
