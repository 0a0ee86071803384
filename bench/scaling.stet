// Checks that a long window costs about as much for each sample as a short one.

import peak_limiter { DeliveryLimiter, DeliverySettings, Limiter, Settings, SlidingMax }
import ../demo/speech { sample_rate }
import ./common { ceiling, loud_noise }

const seconds = 10 * 60
const size = seconds * sample_rate

// At 48 kHz, these are about 5 ms and 40 s.
const short_length = 250
const long_length = 2_000_000

// A long window can take twice the time, since it doesn't fit the processor's caches. Even a single
// scan of it for each batch or row would take far more.
const max_ratio = 4

// A busy machine only makes a run slower, so the best of a few is compared.
const max_rounds = 5

// Blocks of 48 are too short for rows, so they take the limiter's other path.
type Job = maximum | limiter(Size) | delivery

data TooSlow { audio: Text, job: Job }

fn main() {
  compare("speech", speech.make(seconds, seed: 1).map(sample => sample * 4))
  compare("loud noise", loud_noise(size))
  compare("falling run", List.filled_by(size, at => i32(i32.max_value() - at)))

  // Each tooth fills the ring, and the next one's peak evicts it all.
  compare("sawtooth", List.filled_by(size, at => i32(i32.max_value() - at % long_length)))
}

fn compare(name: Str, input: [i32]) {
  for job in [Job.maximum, :limiter(256), :limiter(48), :delivery] {
    var short = time(job, input, short_length), long = time(job, input, long_length)
    for _ in 1..max_rounds {
      if long <= short * max_ratio { break }
      short = min(short, time(job, input, short_length))
      long = min(long, time(job, input, long_length))
    }

    Console.print("{name}, {job}: short window {short.ms()} ms, long window {long.ms()} ms")
    if long > short * max_ratio { fail TooSlow { audio: name, job } }
  }
}

fn time(job: Job, input: [i32], length: Size) -> Duration {
  var audio = copy input
  var window = SlidingMax.new(length)
  var limiter = Limiter(Settings { ceiling, look_ahead: length - 1, release: 4800 })
  var stereo = DeliveryLimiter(DeliverySettings {
    ceiling,
    look_ahead: length - 1,
    release: 4800,
    channels: 2,
  })

  start = Clock.monotonic()
  match job {
    :maximum => for edit value in audio { value = i32(window.push(value)) }
    :limiter(block_size) => for at in 0..size by block_size {
      limiter.process(edit audio[at..min(at + block_size, size)])
    }
    :delivery => stereo.process(edit audio)
  }

  elapsed = Clock.monotonic() - start

  // This uses the answers, so that the compiler has to work them out.
  if audio.all(sample => sample == 0) { panic("the audio isn't silent") }
  elapsed
}
