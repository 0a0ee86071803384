// Times twenty minutes of audio through the package, and checks the results at that size.

import peak_limiter { Limiter, Settings, SlidingMax }
import random
import ../demo/speech { sample_rate }

const seconds = 20 * 60
const size = seconds * sample_rate
const ceiling = 29_204

// Each run should take under a second. This leaves room for a slow and busy machine, but not for a
// scan of a long window, which would take many minutes.
const time_limit = 20s

const look_aheads = [sample_rate / 200, 10 * sample_rate, 2_000_000]

data Broken { rule: Text }

fn main() {
  run("speech", speech.make(seconds, seed: 1))

  // Loud noise makes evictions hard to predict, and a falling run keeps the ring full.
  var rng = random.new(1)
  run("loud noise", List.filled_by(size, _ => i32.wrap(rng.next())))
  run("falling run", List.filled_by(size, at => i32(i32.max_value() - at)))
}

fn run(name: Str, input: [i32]) {
  for look_ahead in look_aheads {
    limiter_time = time_limiter(input, look_ahead)
    maximum_time = time_maximum(input, look_ahead + 1)
    Console.print(
      "{name}, look-ahead {look_ahead}: limiter {limiter_time.ms()} ms, maximum {maximum_time.ms()} ms"
    )

    if max(limiter_time, maximum_time) > time_limit { fail Broken { rule: "it takes seconds" } }
  }
}

fn time_limiter(input: [i32], look_ahead: Size) -> Duration {
  settings = Settings { ceiling, look_ahead, release: sample_rate / 10 }
  var limiter = Limiter(settings), in_blocks = copy input
  start = Clock.monotonic()
  for at in 0..size by 256 { limiter.process(edit in_blocks[at..min(at + 256, size)]) }
  elapsed = Clock.monotonic() - start

  if in_blocks.map(sample => sample.abs()).max() != some(ceiling) {
    fail Broken { rule: "the peak comes out at the ceiling" }
  }

  var fresh = Limiter(settings), whole = copy input
  fresh.process(edit whole)
  if whole != in_blocks { fail Broken { rule: "blocks make no difference" } }

  // Blocks this short are limited a sample at a time, so this checks the vector code.
  var singly = Limiter(settings), in_short_blocks = copy input
  for at in 0..size by 48 { singly.process(edit in_short_blocks[at..min(at + 48, size)]) }
  if whole != in_short_blocks { fail Broken { rule: "short blocks make no difference" } }
  elapsed
}

fn time_maximum(input: [i32], length: Size) -> Duration {
  var window = SlidingMax.new(length), maxima = copy input
  start = Clock.monotonic()
  for edit value in maxima { value = i32(window.push(value)) }
  elapsed = Clock.monotonic() - start

  for at in 0..size by 100_003 {
    if input[..=at].last_items(length).max() != maxima[at] {
      fail Broken { rule: "the maximum is what a scan finds" }
    }
  }

  elapsed
}
