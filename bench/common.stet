// What the benchmarks share.

import random
import ../demo/speech { sample_rate }

pub const episode_seconds = 20 * 60
pub const episode_frames = episode_seconds * sample_rate
pub const ceiling = 29_204

// An episode should take a few seconds at most. This leaves room for a slow and busy machine, but
// not for a scan of a long window, which would take many minutes.
pub const time_limit = 20s

pub data Broken { rule: Text }

// Any i32 is as likely as another, and every call gives the same samples.
pub fn loud_noise(size: Size) -> List<i32> {
  var rng = random.new(1)
  List.filled_by(size, _ => i32.wrap(rng.next()))
}
