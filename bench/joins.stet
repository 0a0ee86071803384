// Times twenty minutes of short clips through the limiter, and checks the results at that size.

import peak_limiter { Limiter, Settings }
import ../demo/speech { sample_rate }
import ./common { Broken, ceiling, episode_frames, episode_seconds, loud_noise, time_limit }

// The longer look-ahead has several clips in the delay at once.
const clip_size = 5 * sample_rate + 1
const look_aheads = [sample_rate / 200, 10 * sample_rate]

fn main() {
  run("speech", speech.make(episode_seconds, seed: 1))

  // This has peaks in the delay at every join.
  var noise = loud_noise(episode_frames)
  for at, edit sample in noise { sample >>= at / clip_size % 16 }
  run("loud noise", noise)
}

fn run(name: Str, input: [i32]) {
  for look_ahead in look_aheads {
    var in_blocks = copy input, whole = copy input
    start = Clock.monotonic()
    limit(edit in_blocks, look_ahead, block_size: 256)
    elapsed = Clock.monotonic() - start
    Console.print("{name}, look-ahead {look_ahead}: {elapsed.ms()} ms")

    if elapsed > time_limit { fail Broken { rule: "it takes seconds" } }
    if in_blocks.map(sample => sample.abs()).max() != some(ceiling) {
      fail Broken { rule: "the peak comes out at the ceiling" }
    }

    limit(edit whole, look_ahead, block_size: clip_size)
    if whole != in_blocks { fail Broken { rule: "blocks make no difference" } }
  }
}

fn limit(edit audio: [i32], look_ahead: Size, block_size: Size) {
  var limiter = Limiter(Settings { ceiling, look_ahead, release: sample_rate / 10 })
  for start in 0..episode_frames by clip_size {
    end = min(start + clip_size, episode_frames)
    limiter.join()
    for at in start..end by block_size {
      limiter.process(edit audio[at..min(at + block_size, end)])
    }
  }
}
