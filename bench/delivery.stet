// Times twenty minutes of stereo through the delivery limiter, and meters what comes out.

import peak_limiter { DeliveryLimiter, DeliverySettings, TruePeakMeter }
import ../demo/speech { sample_rate }
import ./common { Broken, ceiling, episode_frames, episode_seconds, loud_noise, time_limit }

const size = 2 * episode_frames

fn main() {
  run("stereo speech", stereo_speech(), look_ahead: sample_rate / 200)

  // The shortest look-ahead lets the gain move fastest.
  run("stereo noise", loud_noise(size), look_ahead: 48)
}

fn stereo_speech() -> List<i32> {
  voices = [speech.make(episode_seconds, seed: 1), speech.make(episode_seconds, seed: 2)]
  List.filled_by(size, at => voices[at % 2][at / 2])
}

fn run(name: Str, take input: List<i32>, look_ahead: Size) {
  var limiter = DeliveryLimiter(DeliverySettings {
    ceiling,
    look_ahead,
    release: sample_rate / 10,
    channels: 2,
  })

  var audio = input, tail = List.filled(2 * limiter.delay(), i32(0))
  start = Clock.monotonic()
  for at in 0..size by 257 { limiter.process(edit audio[at..min(at + 257, size)]) }
  limiter.drain(edit tail)
  limiter_time = Clock.monotonic() - start

  audio.extend(tail)
  audio.grow_by(2 * 11, 0)
  meter_start = Clock.monotonic()
  var meters = [TruePeakMeter.new(), TruePeakMeter.new()], peak = 0
  for at, sample in audio { peak = max(peak, meters[at % 2].push(sample)) }
  meter_time = Clock.monotonic() - meter_start
  Console.print(
    "{name}: limiter {limiter_time.ms()} ms, meter {meter_time.ms()} ms, true peak {peak}"
  )

  mark = ceiling - (4 * ceiling / (look_ahead + 1) + 16)
  if peak < mark or peak > ceiling {
    fail Broken { rule: "the true peak is from the mark to the ceiling" }
  }

  if max(limiter_time, meter_time) > time_limit { fail Broken { rule: "it takes seconds" } }
}
