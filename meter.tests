import ./plain

const high = i32.max_value()
const low = i32.min_value()

fn readings(samples: [i32]) -> List<Int> {
  var meter = TruePeakMeter.new()
  samples.map(sample => Int(meter.push(sample)))
}

test "a lone sample is read, and then the wave around it" {
  expect readings([i32(8192)] + List.filled(12, i32(0)))
    == [8192, 271, 477, 832, 1641, 7964, 7964, 1641, 832, 477, 271, 239, 0]
}

test "a reading that doesn't fit 32 bits is exact" {
  samples = [high, low, high, low, high, low, low, high, low, high, low, high]
  expect readings(samples).last() == 4_343_988_224
}

test "the readings are the plain version's" (samples: List<i32>) {
  expect readings(samples) == plain.readings(samples)
}

test "any twelve extreme samples are read as the plain version says" {
  for code in 0..1 << span {
    samples = List.filled_by(span, at => if (code >> at) % 2 == 0 { low } else { high })
    expect readings(samples) == plain.readings(samples)
  }
}
