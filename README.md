# peak_limiter
A sliding window's maximum, and a look-ahead limiter for podcasts that's built on it. Both do an
amortised constant amount of work for each sample, and allocate nothing after setup.

Add it to a program with `stet add PATH/TO/THIS/FOLDER audio/peak_limiter`.

```stet
import audio/peak_limiter { Limiter, Settings, SlidingMax }

fn main() {
  // For speech at 48 kHz, start with a look-ahead of 240 (5 ms) and a release of 4800 (100 ms).
  var limiter = Limiter(Settings { ceiling: 1000, look_ahead: 3, release: 1 })

  // Call `process` on each block in turn. The audio comes out `look_ahead` samples late.
  var block: List<i32> = [800, 800, 800, 800, -2000, 800, 800]
  limiter.process(edit block)
  Console.print("{block}")  // [0, 0, 0, 800, 700, 600, 500]

  // At the end, fetch what's still in the delay.
  var tail = List.filled(limiter.settings.look_ahead, i32(0))
  limiter.drain(edit tail)
  Console.print("{tail}")  // [-1000, 500, 600]

  // The maximum can be used by itself, on any Ints.
  var window = SlidingMax.new(3)
  Console.print("{[1, 9, 2, 4, 3, 0].map(value => window.push(value))}")  // [1, 9, 9, 9, 4, 4]
}
```

demo/main.stet limits some made-up speech and draws its peaks. To see it, run
`stet build demo/main.stet -o tmp/demo && tmp/demo`.

## The limiter
A limiter takes one channel of `i32` samples, on any scale. So 16- or 24-bit audio can be turned up
past its full scale first, and the ceiling brings it back within range.

| Setting | Range | What it does |
|-|-|-|
| `ceiling` | 1 to 2^31 - 1 | Every output sample is between `-ceiling` and `ceiling`. |
| `look_ahead` | 0 to 2^31 - 1 samples | The delay, and how long the gain has to ease down. Each sample of it takes 24 bytes. With 0, the gain drops at once. |
| `release` | 1 sample or more | How long the gain takes to get 63% of the way back after a peak. |

A setting that's out of range panics. To check one that a user typed, call `Ceiling.of(n)`,
`LookAhead.of(n)` or `Release.of(n)`, which return none if it is.

For each sample, the limiter sets a target: the gain that brings the loudest of the last
`look_ahead + 1` samples down to the ceiling. A target can fall at once, but rises by only
1/`release` of the way to full gain. The delayed sample is scaled by the mean of the last
`look_ahead + 1` targets, and rounded to the nearest. So the gain falls in a straight line ahead of
a lone peak, which lands on the ceiling without being clipped, and then recovers exponentially. At
most `look_ahead + 22 * release` samples after the last peak, the audio is untouched again.

## Speed and memory
These are the times for twenty minutes at 48 kHz (57.6 million samples), on one core of an Intel
Xeon with AVX-512. With only AVX2, the limiter takes about 1.6 times as long on speech.

bench/episodes.stet limits made-up speech in blocks of 256, and meters it:

| Episode | Limiter, 5 ms look-ahead | Maximum alone, 300 ms |
|-|-|-|
| Only the shouts pass the ceiling | 43 ms | 67 ms |
| Turned up 12 dB | 66 ms | 66 ms |

test/twenty_minutes.sh tries other windows, and harder audio:

| Audio | Limiter, 5 ms look-ahead | Limiter, 10 s | Maximum alone, 5 ms | Maximum alone, 10 s |
|-|-|-|-|-|
| Made-up speech | 0.04 s | 0.04 s | 0.11 s | 0.07 s |
| Loud noise | 0.9 s | 0.9 s | 0.11 s | 0.06 s |
| One long falling run | 0.4 s | 0.4 s | 0.26 s | 0.29 s |

- The limiter works on 64 samples at a time, so blocks that are a multiple of 64 are fastest. With
  shorter blocks, or a look-ahead of a million or more, speech takes about 0.4 s.
- A `SlidingMax` hands values to its deque in batches of up to 4,096. That doesn't pay for a window
  of only a few values, which takes up to 0.5 s.
- The cost is amortised: one `push` may go through a batch, and a peak that ends a long falling run
  evicts up to a whole window in one call.
- A `SlidingMax` allocates 16 bytes for each value that it covers, and up to 32 KB for its batch. A
  limiter with a 5 ms look-ahead takes about 8 KB.

package.counts tells the compiler which branches are common, and only affects speed. After changing
the busiest code, take it again with
`stet build bench/episodes.stet --for-package --profile -- tmp/episodes`, which takes some minutes.

## What's proved, and what's tested
Proved:
- The gain that's worked out for a peak is the largest, up to full gain, that keeps it within the
  ceiling. That gain or any lower one leaves every sample up to the peak within the ceiling, even
  after rounding. That the limiter always uses such a gain is only tested.
- Scaling never turns a sample up or flips it, and full gain leaves it exactly as it was.
- Each step of the release raises a gain that isn't yet full.
- The 32-bit forms of scaling one sample and of one step of the release give the same answers as
  those above.

Checked by the compiler: `push`, `process` and `drain` never allocate or free memory.

Only tested:
- The maximum equals a scan of the window, including with ties and a full ring. A batch leaves the
  same candidates as its values would one at a time.
- No output sample exceeds the ceiling, and the output is the same however the audio is cut.
- The output equals that of a plain version which scans (plain.tests).
- Taking 64 samples at once gives exactly what single steps do. That covers which samples skip the
  deque, the release, and the mean, which is divided in floating point.
- Quiet audio is only delayed, the loudest sample is turned down no more than it needs, and the gain
  moves by at most 1/(`look_ahead` + 1) from one sample to the next.
- Twenty minutes take seconds, with a short window or one that's 2,000 times as long.

Checked at run time, where only a bug in this package could cause a panic: the ring never overflows,
its front never outstays the window, and peaks, gains and their sum stay in range.
