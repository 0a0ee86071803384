# peak_limiter
This package keeps a podcast's peaks under a ceiling that you choose. It delays the audio a little,
so that it can ease the gain down ahead of each peak instead of clipping it. Samples are `i32`s on
any scale, so you can turn 16- or 24-bit audio up past its full scale and let the ceiling bring it
back. Nothing is allocated after setup.

There are two limiters to choose from.
- **Use `Limiter` while you record or edit.** It takes one channel, and keeps every sample under the
  ceiling. It limits twenty minutes of speech in about 0.05 s.
- **Use `DeliveryLimiter` for a finished episode.** The wave between two samples can go 3 dB higher
  than they do, or more, and its highest point is the *true peak*. This limiter keeps that under the
  ceiling too, and turns up to eight channels down together. Twenty minutes of stereo take 3 to 5 s.

You can also use two of their parts by themselves. `TruePeakMeter` reads the true peak, and
`SlidingMax` gives the largest of the last few numbers in a stream.

## Limiting a recording
Add the package to your program with `stet add PATH/TO/THIS/FOLDER audio/peak_limiter`. Then put
this in src/main.stet, and run `stet run`.

```stet
import audio/peak_limiter { Limiter, Settings, SlidingMax }

fn main() {
  // For speech at 48 kHz, start with a look-ahead of 240 (5 ms) and a release of 4800 (100 ms).
  var limiter = Limiter(Settings { ceiling: 1000, look_ahead: 3, release: 1 })

  // Call `process` on each block in turn. The audio comes out `look_ahead` samples late.
  var block: List<i32> = [800, 800, 800, 800, -2000, 800, 800]
  limiter.process(edit block)
  Console.print("{block}")  // [0, 0, 0, 800, 700, 600, 500]

  // At the end, fetch what's still in the delay.
  var tail = List.filled(limiter.settings.look_ahead, i32(0))
  limiter.drain(edit tail)
  Console.print("{tail}")  // [-1000, 500, 600]

  // The maximum can be used by itself, on any Ints.
  var window = SlidingMax.new(3)
  Console.print("{[1, 9, 2, 4, 3, 0].map(value => window.push(value))}")  // [1, 9, 9, 9, 4, 4]
}
```

| Setting | `Limiter` | `DeliveryLimiter` | What it does |
|-|-|-|-|
| `ceiling` | 1 to 2^31 - 1 | 1000 to 2^31 - 1 | Every output sample is between `-ceiling` and `ceiling`. |
| `look_ahead` | 0 to 2^31 - 1 | 48 to 2^31 - 1 | The gain has this many samples to ease down. With 0, it drops at once. |
| `release` | 1 or more | 1 or more | The gain takes this many samples to get 63% of the way back after a peak. Easing adds up to `look_ahead` more. |
| `channels` | | 1 to 8 | This many channels are interleaved. |

A setting that's out of range panics, and so does a `SlidingMax` with a length under 1. To check a
number that a user typed, call `Ceiling.of(n)`, which returns none if it's out of range.
`LookAhead`, `Release`, `DeliveryCeiling`, `DeliveryLookAhead` and `Channels` check the others in
the same way.

When clips run back to back, a thump late in one would duck the start of the next. So call
`limiter.join()` between them, and the next clip starts as it would in a new limiter. The delay runs
on across a join, so drain just once, at the end. A peak in the last `look_ahead` samples of a clip
still has to be kept under the ceiling, and that can turn down as many at the start of the next.

To see a limiter at work on made-up speech, run `stet build demo/main.stet -o tmp/demo && tmp/demo`
in this folder.

## Delivering an episode
A delivery limiter takes interleaved samples, and counts its look-ahead and release in frames, which
have one sample of each channel. Its output runs `delay()` frames late, which is `look_ahead + 12`.

```stet
import audio/peak_limiter { DeliveryLimiter, DeliverySettings, TruePeakMeter }

const channels = 2

fn main() {
  // A 12 kHz tone, which is half as loud on the right. No sample passes the ceiling.
  cycle: List<i32> = [29_000, 14_500, 29_000, 14_500, -29_000, -14_500, -29_000, -14_500]
  var audio = List.filled_by(4800 * channels, at => cycle[at % cycle.size])
  Console.print("{true_peaks(audio)}")  // [41405, 20703]

  settings = DeliverySettings { ceiling: 29_204, look_ahead: 240, release: 4800, channels }
  var limiter = DeliveryLimiter(settings)
  limiter.process(edit audio)

  // Fetch what's still in the delay, and trim as much silence from the start.
  var tail = List.filled(limiter.delay() * channels, i32(0))
  limiter.drain(edit tail)
  audio.extend(tail)
  audio.remove_range(0, tail.size)
  Console.print("{true_peaks(audio)}")  // [28712, 14356]
}

// Each channel's true peak. The recording's is the highest of them.
fn true_peaks(audio: [i32]) -> List<Int> {
  List.filled_by(channels, channel => {
    var meter = TruePeakMeter.new(), peak = 0
    for at in channel..audio.size by channels { peak = max(peak, meter.push(audio[at])) }

    // The wave goes on after the last sample.
    for _ in 0..11 { peak = max(peak, meter.push(0)) }
    peak
  })
}
```

A delivered episode can still go over the ceiling in two ways. These figures are for the ceiling,
look-ahead and release above.
- **A finer meter can read higher.** The ceiling only holds as `TruePeakMeter` reads the wave. An
  8 kHz tone that repeats 0, 60000, 60000, 0, -60000, -60000 comes out reading 28712, but its
  amplitude is 29705, which is 0.15 dB over. Loud white noise comes out about 1 dB over, and other
  audio may be worse. So if a finer meter will judge the episode, choose a lower ceiling, and check
  the result with that meter.
- **Pieces that are delivered separately can read over where they meet.** 5,000 frames of 40000 and
  5,000 of -40000 each come out reading 28712, but end to end they read 32387. So assemble the
  episode first, then give it to a new delivery limiter and drain that. Those two then read 28712.

Output that's cut off without a drain can read over the ceiling at the cut. A drain doesn't reset
the gain, so use a new limiter for each episode.

The example comes out a little under its ceiling, because a moving gain changes the wave's shape. So
the limiter leaves a margin of `4 * ceiling / (look_ahead + 1) + 16`, rounded down. The ceiling less
that margin is called the *mark*, and is 28704 here.

## What's proved, and what's only tested
The proofs cover all audio and all settings that are in range. They assume that there's enough
memory for setup.

These rules are proved of both limiters, however they were used before:
- No sample that `process` or `drain` gives back exceeds the ceiling. Your own proofs can rely on
  that, with no proof steps.
- The output is the same however the audio is cut into blocks, so long as any joins are at the same
  samples. Draining is the same as processing silence.
- The output is exactly what a model describes, which shares no code with the real limiter. The
  models are model.stet and episode.stet.

These are proved of `Limiter`, with or without joins:
- Processing a recording and then draining it neither loses a sample nor adds one. Each comes out
  `look_ahead` late, and is never turned up or flipped.
- The gain moves by at most 1/(`look_ahead` + 1) from one sample to the next, rounded up to the
  gain's 31 bits. That's before the scaled sample is rounded.
- A sample comes out untouched if nothing passes the ceiling at it, in the `look_ahead` samples
  after it, or in the `look_ahead + 22 * release` before it.
- A clip comes out as it would from a new limiter, except at its ends. Its first `look_ahead`
  samples can differ, but only if one of the `look_ahead` before the join passes the ceiling. Its
  last `look_ahead` can differ if another join follows.

These are proved of one episode that's given to a new `DeliveryLimiter`, and then drained:
- As `TruePeakMeter` reads it, the output's true peak is never over the ceiling. If the input's
  passes the mark, the output's is no lower than the mark.
- Each sample comes out `delay()` frames late, after that much silence, and is only scaled and
  rounded. All of a frame's samples get the same gain, which never turns them up, and has the same
  limit on how fast it moves as a `Limiter`'s.
- A frame comes out untouched if no reading passes the mark at it, in the `look_ahead + 32` frames
  after it, or in the `look_ahead + 32 + 22 * release` before it.

It's also proved that `SlidingMax` returns what a scan of its window would find, that the meter's
readings are those of true_peak.stet, and that every `push`, `process`, `join` and `drain` finishes
without a panic. For native builds, the compiler checks that none of them allocates or frees memory.

The rest is only tested:
- Twenty minutes take seconds, even with a join every 5 s. With no joins, a window of two million
  takes at most 4 times as long as one of 250, on speech, noise, a falling run and a sawtooth. The
  proofs limit how many candidates the maximum's deque looks up, but say nothing of the time.
- With no join, a `Limiter` turns the loudest sample down no more than it needs, or 1 more if it's
  above 2^30.
- With no join, the gain only falls ahead of a lone peak and only rises after it, and it's 63% of
  the way back after `release + look_ahead` samples. A delivery limiter may take 22 frames more.
- Settings that are out of range are refused.
- A program that says `must not panic` can use every part of the package, and still be released. One
  that trusts the published package needn't prove its claims again.
- The built vector code gives what single steps do, since the proofs are of the source.

To check all of this, run `stet prove --thorough` and then `stet test --thorough --scripts`. The
tests also compare each part with a slow, plain version of it. NOTES.md has the finer rules.
