# peak_limiter
A sliding window's maximum, and a look-ahead limiter for podcasts that's built on it. Both do an
amortised constant amount of work for each sample, and allocate nothing after setup.

Add it to a program with `stet add PATH/TO/THIS/FOLDER audio/peak_limiter`.

```stet
import audio/peak_limiter { Limiter, Settings, SlidingMax }

fn main() {
  // For speech at 48 kHz, start with a look-ahead of 240 (5 ms) and a release of 4800 (100 ms).
  var limiter = Limiter(Settings { ceiling: 1000, look_ahead: 3, release: 1 })

  // Call `process` on each block in turn. The audio comes out `look_ahead` samples late.
  var block: List<i32> = [800, 800, 800, 800, -2000, 800, 800]
  limiter.process(edit block)
  Console.print("{block}")  // [0, 0, 0, 800, 700, 600, 500]

  // At the end, fetch what's still in the delay.
  var tail = List.filled(limiter.settings.look_ahead, i32(0))
  limiter.drain(edit tail)
  Console.print("{tail}")  // [-1000, 500, 600]

  // The maximum can be used by itself, on any Ints.
  var window = SlidingMax.new(3)
  Console.print("{[1, 9, 2, 4, 3, 0].map(value => window.push(value))}")  // [1, 9, 9, 9, 4, 4]
}
```

demo/main.stet limits some made-up speech and draws its peaks. To see it, run
`stet build demo/main.stet -o tmp/demo && tmp/demo`.

## The limiter
A limiter takes one channel of `i32` samples, on any scale. So 16- or 24-bit audio can be turned up
past its full scale first, and the ceiling brings it back within range.

| Setting | Range | What it does |
|-|-|-|
| `ceiling` | 1 to 2^31 - 1 | Every output sample is between `-ceiling` and `ceiling`. |
| `look_ahead` | 0 to 2^31 - 1 samples | The delay, and how long the gain has to ease down. Each sample of it takes 24 bytes. With 0, the gain drops at once. |
| `release` | 1 sample or more | How long the gain takes to get 63% of the way back after a peak. |

A setting that's out of range panics. To check one that a user typed, call `Ceiling.of(n)`,
`LookAhead.of(n)` or `Release.of(n)`, which return none if it is.

For each sample, the limiter sets a target: the gain that brings the loudest of the last
`look_ahead + 1` samples down to the ceiling. A target can fall at once, but rises by only
1/`release` of the way to full gain. The delayed sample is scaled by the mean of the last
`look_ahead + 1` targets, and rounded to the nearest. So the gain falls in a straight line ahead of
a lone peak, which lands on the ceiling without being clipped, and then recovers exponentially. At
most `look_ahead + 22 * release` samples after the last peak, the audio is untouched again.

## Speed
These are the times for twenty minutes at 48 kHz (57.6 million samples), on one core of an AMD
EPYC. test/twenty_minutes.sh measures them.

| Audio | Limiter, 5 ms look-ahead | Limiter, 10 s | Maximum alone, 5 ms | Maximum alone, 10 s |
|-|-|-|-|-|
| Made-up speech | 0.3 s | 0.4 s | 0.2 s | 0.2 s |
| Loud noise | 0.8 s | 0.7 s | 0.5 s | 0.5 s |
| One long falling run | 0.4 s | 0.4 s | 0.15 s | 0.17 s |

The cost is amortised: a peak that ends a long falling run evicts up to a whole window in one call.

## What's proved, and what's tested
Proved:
- The gain that's worked out for a peak is the largest, up to full gain, that keeps it within the
  ceiling. That gain or any lower one leaves every sample up to the peak within the ceiling, even
  after rounding. That the limiter always uses such a gain is only tested.
- Scaling never turns a sample up or flips it, and full gain leaves it exactly as it was.
- Each step of the release raises a gain that isn't yet full.

Checked by the compiler: `push`, `process` and `drain` never allocate or free memory.

Only tested:
- The maximum equals a scan of the window, including with ties and a full ring.
- No output sample exceeds the ceiling, and the output is the same however the audio is cut.
- The output equals that of a plain version which scans (plain.tests).
- Quiet audio is only delayed, the loudest sample is turned down no more than it needs, and the gain
  moves by at most 1/(`look_ahead` + 1) from one sample to the next.
- Twenty minutes take seconds, with a short window or one that's 2,000 times as long.

Checked at run time, where only a bug in this package could cause a panic: the ring never overflows,
and peaks, gains and their sum stay in range.
