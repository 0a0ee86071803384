// Times twenty minutes of audio through the limiter and the sliding maximum, with short and long
// windows, and checks the results at that size.

import peak_limiter { Limiter, Settings, SlidingMax }
import ../demo/speech { sample_rate }
import ./common { Broken, ceiling, episode_frames, episode_seconds, loud_noise, time_limit }

const look_aheads = [sample_rate / 200, 10 * sample_rate, 2_000_000]

fn main() {
  run("speech", speech.make(episode_seconds, seed: 1))

  // Loud noise makes evictions hard to predict, and a falling run keeps the ring full.
  run("loud noise", loud_noise(episode_frames))
  run("falling run", List.filled_by(episode_frames, at => i32(i32.max_value() - at)))
}

fn run(name: Str, input: [i32]) {
  for look_ahead in look_aheads {
    limiter_time = time_limiter(input, look_ahead)
    maximum_time = time_maximum(input, look_ahead + 1)
    Console.print(
      "{name}, look-ahead {look_ahead}: limiter {limiter_time.ms()} ms, maximum {maximum_time.ms()} ms"
    )

    if max(limiter_time, maximum_time) > time_limit { fail Broken { rule: "it takes seconds" } }
  }
}

fn time_limiter(input: [i32], look_ahead: Size) -> Duration {
  settings = Settings { ceiling, look_ahead, release: sample_rate / 10 }
  var limiter = Limiter(settings), in_blocks = copy input
  start = Clock.monotonic()
  for at in 0..episode_frames by 256 {
    limiter.process(edit in_blocks[at..min(at + 256, episode_frames)])
  }

  elapsed = Clock.monotonic() - start

  if in_blocks.map(sample => sample.abs()).max() != some(ceiling) {
    fail Broken { rule: "the peak comes out at the ceiling" }
  }

  var fresh = Limiter(settings), whole = copy input
  fresh.process(edit whole)
  if whole != in_blocks { fail Broken { rule: "blocks make no difference" } }

  // Blocks this short are limited a sample at a time, so this checks the vector code.
  var singly = Limiter(settings), in_short_blocks = copy input
  for at in 0..episode_frames by 48 {
    singly.process(edit in_short_blocks[at..min(at + 48, episode_frames)])
  }

  if whole != in_short_blocks { fail Broken { rule: "short blocks make no difference" } }
  elapsed
}

fn time_maximum(input: [i32], length: Size) -> Duration {
  var window = SlidingMax.new(length), maxima = copy input
  start = Clock.monotonic()
  for edit value in maxima { value = i32(window.push(value)) }
  elapsed = Clock.monotonic() - start

  for at in 0..episode_frames by 100_003 {
    if input[..=at].last_items(length).max() != maxima[at] {
      fail Broken { rule: "the maximum is what a scan finds" }
    }
  }

  elapsed
}
