// Limits a few seconds of made-up speech a block at a time, as an audio callback would, and draws
// what happened to its peaks.

import peak_limiter { Limiter, Settings }
import ./speech { sample_rate }

const ceiling = 29_204  // This is 1 dB under the full scale of 16-bit audio.
const block_size = 256
const row_size = sample_rate / 10
const level_per_column = 1200

fn main() {
  input = speech.make(seconds: 3, seed: 1)
  settings = Settings { ceiling, look_ahead: sample_rate / 200, release: sample_rate / 10 }
  var limiter = Limiter(settings), audio = copy input
  for at in 0..audio.size by block_size {
    limiter.process(edit audio[at..min(at + block_size, audio.size)])
  }

  // The audio comes out late, so fetch its end, and skip the silence at its start.
  var tail = List.filled(settings.look_ahead, i32(0))
  limiter.drain(edit tail)
  audio.extend(tail)
  output = audio[settings.look_ahead..]

  Console.print("time  peak in     out  (# came out, - was taken off, | is the ceiling)")
  for at in 0..input.size by row_size {
    (before, after) = (peak_of(input[at..at + row_size]), peak_of(output[at..at + row_size]))
    time = (F64(at) / F64(sample_rate)).to_fixed(1)
    Console.print("{time}s  {column(before)} {column(after)}  {bar(before, after)}")
  }

  Console.print("The peak went from {peak_of(input)} to {peak_of(output)}.")
}

fn peak_of(samples: [i32]) -> Int { Int(samples.map(sample => sample.abs()).max() else 0) }

fn column(level: Int) -> Text { "{level}".pad_start(7) }

fn bar(before: Int, after: Int) -> Text {
  (kept, line) = (after / level_per_column, ceiling / level_per_column)
  drawn = ("#".repeat(kept) + "-".repeat(before / level_per_column - kept)).pad_end(line)
  "{drawn[..line]}|{drawn[line..]}"
}
