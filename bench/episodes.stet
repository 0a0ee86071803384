// Times a batch of twenty-minute episodes, each of which is metered and then limited. It prints a
// checksum of the results, so that two builds can be compared, and logs the times.

import peak_limiter { Limiter, Settings, SlidingMax }
import ../demo/speech
import ./common { ceiling, episode_seconds }

const episodes_per_level = 16
const block_size = 256
const meter_length = 14_400
const settings = Settings { ceiling, look_ahead: 240, release: 4800 }

fn main() {
  recording = speech.make(episode_seconds, seed: 1)
  run("as recorded", recording, boost: 1)
  run("up 12 dB", recording, boost: 4)
}

fn run(name: Str, recording: [i32], boost: i32) {
  var audio = copy recording, tail = List.filled(settings.look_ahead, i32(0))
  var meter_time = 0s, limiter_time = 0s, checksum = 0
  for _ in 0..episodes_per_level {
    for at, sample in recording { audio[at] = sample * boost }

    start = Clock.monotonic()
    total = meter(audio)
    metered = Clock.monotonic()
    limit(edit audio, edit tail)
    limiter_time += Clock.monotonic() - metered
    meter_time += metered - start
    checksum = mixed(mixed(checksum +% total, audio), tail)
  }

  Console.print("{name}: checksum {checksum}")
  Log.line(
    "{episodes_per_level} episodes: meter {meter_time.ms()} ms, limiter {limiter_time.ms()} ms"
  )
}

// The sum of the meter's readings.
fn meter(audio: [i32]) -> Int {
  var window = SlidingMax.new(meter_length), total = 0
  for sample in audio { total += window.push(Int(sample.abs())) }
  total
}

fn limit(edit audio: [i32], edit tail: [i32]) {
  var limiter = Limiter(settings)
  for at in 0..audio.size by block_size {
    limiter.process(edit audio[at..min(at + block_size, audio.size)])
  }

  limiter.drain(edit tail)
}

fn mixed(checksum: Int, samples: [i32]) -> Int {
  var mix = checksum
  for sample in samples { mix = mix *% 3 +% Int(sample) }
  mix
}
