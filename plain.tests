// The package as NOTES.md describes it, worked out for a whole recording at once by scanning. It
// shares no code with the real one.

const full = 2_147_483_648

// One clip has no join, so the mean is all there is to it.
pub fn limited(input: [i32], ceiling: Int, look_ahead: Int, release: Int) -> List<i32> {
  joined_by_mean([copy input], ceiling, look_ahead, release)
}

// The same for a long look-ahead, where scanning would take hours. It only scans the samples that
// pass the ceiling, so there should be few of those, and takes each mean from running totals.
// `limited` checks it, so it uses none of that one's helpers, not even `scaled`.
pub fn limited_sparsely(input: [i32], ceiling: Int, look_ahead: Int, release: Int) -> List<i32> {
  kept = full - full.ceil_div(release)
  var target = full, totals = List.filled_by(look_ahead + 1, count => count * full)
  var loud = List<Int>(), output = List<i32>()
  for at, sample in input {
    if Int(sample).abs() > ceiling { loud.push(at) }
    target = full - (full - target) * kept / full
    for peak_at in loud {
      if at - peak_at > look_ahead { continue }
      target = min(target, ceiling * full / Int(input[peak_at]).abs())
    }

    totals.push(totals[at + look_ahead] + target)
    mean = (totals[at + look_ahead + 1] - totals[at]) / (look_ahead + 1)
    delayed = if at < look_ahead { 0 } else { Int(input[at - look_ahead]) }
    output.push(i32((2 * delayed * mean + full).floor_div(2 * full)))
  }

  output
}

test "the two plain versions agree" (input: List<i32>, ceiling: u16, look_ahead: u8, release: u16) {
  expect limited_sparsely(input, 1 + Int(ceiling), look_ahead % 8, 1 + Int(release))
    == limited(input, 1 + Int(ceiling), look_ahead % 8, 1 + Int(release))
}

// The same for clips with a join between each, as the mean of their targets alone would scale them.
// That can pass the ceiling.
pub fn joined_by_mean(
  clips: [List<i32>],
  ceiling: Int,
  look_ahead: Int,
  release: Int,
) -> List<i32> {
  leaving(clips, ceiling, look_ahead, release).map(((sample, mean)) => scaled(sample, mean))
}

// With a ramp down to each sample that its mean would leave over the ceiling, and back up.
pub fn joined(clips: [List<i32>], ceiling: Int, look_ahead: Int, release: Int) -> List<i32> {
  pairs = leaving(clips, ceiling, look_ahead, release)
  var gains = pairs.map(((_, mean)) => mean)
  for peak_at, (sample, mean) in pairs {
    if scaled(sample, mean).abs() <= ceiling { continue }
    var safe = 0
    for bit in reverse 0..31 {
      if scaled(sample, safe + (1 << bit)).abs() <= ceiling { safe += 1 << bit }
    }

    for at in max(peak_at - look_ahead, 0)..min(peak_at + look_ahead + 1, gains.size) {
      gains[at] = min(gains[at], safe + (at - peak_at).abs() * full.ceil_div(look_ahead + 1))
    }
  }

  List.filled_by(pairs.size, at => scaled(pairs[at].0, gains[at]))
}

// Each sample that leaves the delay, and the mean of the latest targets as it does.
fn leaving(clips: [List<i32>], ceiling: Int, look_ahead: Int, release: Int) -> List<(i32, Int)> {
  kept = full - full.ceil_div(release)
  var samples = List.filled(look_ahead, i32(0)), targets = List.filled(look_ahead, full)
  for clip in clips {
    var target = full
    for at in 0..clip.size {
      target = full - (full - target) * kept / full
      for sample in clip[..=at].last_items(look_ahead + 1) {
        if sample != 0 { target = min(target, ceiling * full / Int(sample).abs()) }
      }

      targets.push(target)
    }

    samples.extend(clip)
  }

  List.filled_by(samples.size - look_ahead, at => {
    (samples[at], targets[at..=at + look_ahead].sum() / (look_ahead + 1))
  })
}

fn scaled(sample: i32, gain: Int) -> i32 {
  i32((2 * Int(sample) * gain + full).floor_div(2 * full))
}

const rows: List<List<Int>> = [
  [14, 90, -161, 272, -487, 1125, 7964, -838, 390, -218, 122, -68],
  [-239, 240, -424, 730, -1364, 3810, 6388, -1641, 832, -477, 271, -155],
]

// The meter's reading for each sample of one channel.
pub fn readings(samples: [i32]) -> List<Int> {
  padded = List.filled(11, 0) + samples.map(sample => Int(sample))
  both_ways = rows + rows.map(row => row.reversed())
  List.filled_by(samples.size, at => {
    var reading = padded[at + 11].abs()
    for row in both_ways {
      var sum = 0
      for k, weight in row { sum += weight * padded[at + k] }
      reading = max(reading, (sum.abs() + 8191) / 8192)
    }

    reading
  })
}

pub fn channel(audio: [i32], channels: Int, index: Int) -> List<i32> {
  List.filled_by(audio.size / channels, frame => audio[frame * channels + index])
}

// Each frame's highest reading in any channel, with eleven silent frames added at the end.
pub fn loudest_readings(audio: [i32], channels: Int) -> List<Int> {
  padded = audio + List.filled(11 * channels, i32(0))
  var loudest = List.filled(padded.size / channels, 0)
  for index in 0..channels {
    for frame, reading in readings(channel(padded, channels, index)) {
      loudest[frame] = max(loudest[frame], reading)
    }
  }

  loudest
}

pub fn true_peak(audio: [i32], channels: Int) -> Int {
  loudest_readings(audio, channels).max() else panic("there are at least eleven readings")
}

pub fn mark(ceiling: Int, look_ahead: Int) -> Int {
  ceiling - (4 * ceiling / (look_ahead + 1) + 16)
}

// The delivery limiter's output, drained and trimmed of its delay.
pub fn delivered(
  input: [i32],
  channels: Int,
  ceiling: Int,
  look_ahead: Int,
  release: Int,
) -> List<i32> {
  (aim, kept) = (mark(ceiling, look_ahead) + 8, full - full.ceil_div(release))
  loudest = loudest_readings(input, channels) + List.filled(look_ahead, 0)
  var target = full
  targets = List.filled_by(loudest.size, frame => {
    target = full - (full - target) * kept / full
    for reading in loudest[..=frame].last_items(look_ahead + 23) {
      if reading > aim { target = min(target, aim * full / reading) }
    }

    target
  })

  List.filled_by(input.size, at => {
    mean = targets[at / channels + 11..].first_items(look_ahead + 1).sum() / (look_ahead + 1)
    scaled(input[at], mean)
  })
}
