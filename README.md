# peak_limiter
A sliding window's maximum, and a look-ahead limiter for podcasts that's built on it. For a
finished episode, there's also a delivery limiter, which limits the true peak of linked channels,
and a meter to check it. They all do an amortised constant amount of work for each sample, and
allocate nothing after setup.

Add it to a program with `stet add PATH/TO/THIS/FOLDER audio/peak_limiter`.

```stet
import audio/peak_limiter { Limiter, Settings, SlidingMax }

fn main() {
  // For speech at 48 kHz, start with a look-ahead of 240 (5 ms) and a release of 4800 (100 ms).
  var limiter = Limiter(Settings { ceiling: 1000, look_ahead: 3, release: 1 })

  // Call `process` on each block in turn. The audio comes out `look_ahead` samples late.
  var block: List<i32> = [800, 800, 800, 800, -2000, 800, 800]
  limiter.process(edit block)
  Console.print("{block}")  // [0, 0, 0, 800, 700, 600, 500]

  // At the end, fetch what's still in the delay.
  var tail = List.filled(limiter.settings.look_ahead, i32(0))
  limiter.drain(edit tail)
  Console.print("{tail}")  // [-1000, 500, 600]

  // The maximum can be used by itself, on any Ints.
  var window = SlidingMax.new(3)
  Console.print("{[1, 9, 2, 4, 3, 0].map(value => window.push(value))}")  // [1, 9, 9, 9, 4, 4]
}
```

demo/main.stet limits some made-up speech and draws its peaks. To see it, run
`stet build demo/main.stet -o tmp/demo && tmp/demo`.

## The limiter
A limiter takes one channel of `i32` samples, on any scale. So 16- or 24-bit audio can be turned up
past its full scale first, and the ceiling brings it back within range.

| Setting | Range | What it does |
|-|-|-|
| `ceiling` | 1 to 2^31 - 1 | Every output sample is between `-ceiling` and `ceiling`. |
| `look_ahead` | 0 to 2^31 - 1 samples | The delay, and how long the gain has to ease down. Each sample of it takes 28 bytes, 4 of which only a join uses. With 0, the gain drops at once. |
| `release` | 1 sample or more | How long the gain takes to get 63% of the way back after a peak. Easing adds up to `look_ahead` more. |

A setting that's out of range panics. To check one that a user typed, call `Ceiling.of(n)`,
`LookAhead.of(n)` or `Release.of(n)`, which return none if it is. `SlidingMax.new` panics if its
length is under 1.

For each sample, the limiter sets a target: the gain that brings the loudest of the last
`look_ahead + 1` samples down to the ceiling. A target can fall at once, but rises by only
1/`release` of the way to full gain. The delayed sample is scaled by the mean of the last
`look_ahead + 1` targets, and rounded to the nearest. So the gain falls in a straight line ahead of
a lone peak, which lands on the ceiling without being clipped, and then recovers exponentially. At
most `look_ahead + 22 * release` samples after the last peak, the audio is untouched again.

Gains have 31 bits. So a peak above 2^30 can land 1 under the ceiling. Each rise is rounded up, so
recovery is quicker than `release` says if that's many minutes, or a peak barely passes the ceiling.

### Joining clips
When clips run back to back, a thump late in one would duck the start of the next. So call `join`
between any two blocks, to say that the next sample starts a new clip.

```stet
import audio/peak_limiter { Limiter, Settings }

fn main() {
  var limiter = Limiter(Settings { ceiling: 1000, look_ahead: 3, release: 4 })
  var clips: List<List<i32>> = [[4000, 800, 800, 800, 800, 800], [800, 800, 800, 800]]
  var track = List<i32>()
  for edit clip in clips {
    limiter.join()
    limiter.process(edit clip)
    track.extend(clip)
  }

  // The delay runs on across a join, so drain and trim just once.
  var tail = List.filled(limiter.settings.look_ahead, i32(0))
  limiter.drain(edit tail)
  track.extend(tail)
  track.remove_range(0, tail.size)

  // With no join, the second clip would be 627, 670, 703, 727.
  Console.print("{track}")  // [1000, 238, 303, 453, 603, 716, 800, 800, 800, 800]
}
```

From a join on, each target is the one that a new limiter would set. Each sample is still scaled by
the mean of the last `look_ahead + 1` targets, whichever side of the join they were set on. A clip
may have any length. A join before any audio does nothing, and two at one place are the same as one.

There's one exception, which keeps the ceiling. The new targets know nothing of a peak in the
`look_ahead` samples before the join, so their mean may leave it too loud. Only then, the gain ramps
down to that peak and back up, by 1/(`look_ahead` + 1) a sample. That can turn down the first
`look_ahead` samples after the join, and no more. If the first clip above were 800, 800, 800, 4000,
the track would be 650, 600, 400, 1000, 400, 600, 800, 800.

## Delivering an episode
`Limiter` only looks at one channel's samples, and the wave between them can go 3 dB higher, or
more. `DeliveryLimiter` limits that wave, as `TruePeakMeter` reads it.

```stet
import audio/peak_limiter { DeliveryLimiter, DeliverySettings, TruePeakMeter }

const channels = 2

fn main() {
  // A 12 kHz tone, which is half as loud on the right. No sample passes the ceiling.
  cycle: List<i32> = [29_000, 14_500, 29_000, 14_500, -29_000, -14_500, -29_000, -14_500]
  var audio = List.filled_by(4800 * channels, at => cycle[at % cycle.size])
  Console.print("{true_peaks(audio)}")  // [41405, 20703]

  settings = DeliverySettings { ceiling: 29_204, look_ahead: 240, release: 4800, channels }
  var limiter = DeliveryLimiter(settings)
  limiter.process(edit audio)

  // Fetch what's still in the delay, and trim as much silence from the start.
  var tail = List.filled(limiter.delay() * channels, i32(0))
  limiter.drain(edit tail)
  audio.extend(tail)
  audio.remove_range(0, tail.size)
  Console.print("{true_peaks(audio)}")  // [28712, 14356]
}

// Each channel's true peak. The recording's is the highest of them.
fn true_peaks(audio: [i32]) -> List<Int> {
  List.filled_by(channels, channel => {
    var meter = TruePeakMeter.new(), peak = 0
    for at in channel..audio.size by channels { peak = max(peak, meter.push(audio[at])) }

    // The wave goes on after the last sample.
    for _ in 0..11 { peak = max(peak, meter.push(0)) }
    peak
  })
}
```

A delivered episode can still go over the ceiling in two ways. These figures are for the ceiling,
look-ahead and release above.
- **A finer meter can read higher.** The ceiling only holds as `TruePeakMeter` reads the wave. An
  8 kHz tone that repeats 0, 60000, 60000, 0, -60000, -60000 comes out reading 28712, but its
  amplitude is 29705, which is 0.15 dB over. Loud white noise comes out about 1 dB over, and other
  audio may be worse. So if a finer meter will judge the episode, choose a lower ceiling, and check
  the result with that meter.
- **Pieces that are delivered separately can read over where they meet.** 5,000 frames of 40000 and
  5,000 of -40000 each come out reading 28712, but end to end they read 32387. So assemble the
  episode first, then give it to a new delivery limiter and drain that. Those two then read 28712.

### The meter
A meter takes one channel, and `push` gives an exact reading for each sample. It multiplies the last
twelve samples, oldest first, by each of these rows and by each row reversed. Silence comes before
the start.

    14 90 -161 272 -487 1125 7964 -838 390 -218 122 -68
    -239 240 -424 730 -1364 3810 6388 -1641 832 -477 271 -155

Each sum's magnitude is divided by 8192, rounding up. The reading is the largest of those four and
the newest sample's magnitude, and may not fit 32 bits. A recording's true peak is the highest
reading in any channel, with eleven zeros added at the end.

### The delivery limiter
It takes interleaved `i32` samples. A frame is one sample of each channel, and all of them get the
same gain. A block may end in the middle of a frame, and the next goes on from there.

| Setting | Range | To check one |
|-|-|-|
| `ceiling` | 1000 to 2^31 - 1 | `DeliveryCeiling.of(n)` |
| `look_ahead` | 48 to 2^31 - 1 frames | `DeliveryLookAhead.of(n)` |
| `release` | 1 frame or more | `Release.of(n)` |
| `channels` | 1 to 8 | `Channels.of(n)` |

A setting that's out of range panics, and its check returns none.

The output runs `delay()` frames late, which is `look_ahead + 12`. That many silent frames come out
first, and draining that many gives the rest of the recording.

A moving gain changes the wave's shape, so the limiter leaves a margin under the ceiling, of
`4 * ceiling / (look_ahead + 1) + 16`, rounded down. The ceiling less the margin is the *mark*,
which is 28704 above.
- If the input's true peak passes the mark, the output's is from the mark to the ceiling.
- A frame comes out untouched if no reading passes the mark at it, in the `look_ahead + 32` frames
  after it, or in the `look_ahead + 32 + 22 * release` before it.

The gain eases and recovers as in "The limiter". But a frame's target is the gain that brings the
highest reading of the last `look_ahead + 23` frames down to 8 above the mark. So the gain is steady
for 11 frames on either side of a lone peak's highest reading, and the release starts after those.

## Speed and memory
These are the times for twenty minutes at 48 kHz (57.6 million samples), on one core of an Intel
Xeon with AVX-512. With only AVX2, the limiter takes about 1.6 times as long on speech.

bench/episodes.stet limits made-up speech in blocks of 256, and meters it:

| Episode | Limiter, 5 ms look-ahead | Maximum alone, 300 ms |
|-|-|-|
| Only the shouts pass the ceiling | 43 ms | 67 ms |
| Turned up 12 dB | 66 ms | 66 ms |

test/twenty_minutes.sh tries other windows, and harder audio:

| Audio | Limiter, 5 ms look-ahead | Limiter, 10 s | Maximum alone, 5 ms | Maximum alone, 10 s |
|-|-|-|-|-|
| Made-up speech | 0.04 s | 0.04 s | 0.11 s | 0.07 s |
| Loud noise | 0.9 s | 0.9 s | 0.11 s | 0.06 s |
| One long falling run | 0.4 s | 0.4 s | 0.26 s | 0.29 s |

- The limiter works on 64 samples at a time, so blocks that are a multiple of 64 are fastest. With
  shorter blocks, or a look-ahead of over 1.43 billion, speech takes about 0.4 s.
- A `SlidingMax` hands values to its deque in batches of up to 4,096. That doesn't pay for a window
  of only a few values, which takes up to 0.5 s.
- The cost is amortised: one `push` may go through a batch, and a peak that ends a long falling run
  evicts up to a whole window in one call.
- A `SlidingMax` allocates 16 bytes for each value that it covers, and up to 32 KB for its batch. A
  limiter with a 5 ms look-ahead takes about 9 KB.
- A join takes time in proportion to the look-ahead, and up to twice that many samples after it go
  one at a time. test/joins.sh has a join every 5 s. Its speech takes about 0.2 s with a 5 ms
  look-ahead, and 1.5 s with one of 10 s.

test/delivery.sh limits twenty minutes of stereo, a sample at a time. Speech takes about 3.5 s, loud
noise 5 s, and metering either 2.5 s. Each frame of a delivery limiter's look-ahead takes 16 bytes,
and 8 more for each channel.

package.counts tells the compiler which branches are common, and only affects speed. After changing
the busiest code, take it again with
`stet build bench/episodes.stet --for-package --profile -- tmp/episodes`, which takes some minutes.

## What's proved, and what's tested
The proofs cover all audio and all settings. They take it that there's enough memory for setup, and
that the settings are in range, which is checked where a caller makes them.

Proved of `SlidingMax`:
- `push` returns what a scan of the window would find, even with ties, a full ring or an endless
  stream.

Proved of `Limiter`, with or without joins:
- No sample that `process` or `drain` gives back exceeds the ceiling.
- With the joins at the same samples, the output is the same however the audio is cut into blocks.
  Draining is the same as processing silence.
- Processing a recording and then draining it loses nothing, and a join neither drops a sample nor
  adds one. Each sample comes out `look_ahead` late, and is never turned up or flipped.
- A sample comes out untouched if nothing passes the ceiling at it, in the `look_ahead` samples
  after it, or in the `look_ahead + 22 * release` before it.
- The gain moves by at most 1/(`look_ahead` + 1) from one sample to the next, rounded up to the
  gain's 31 bits. That's before the scaled sample is rounded.
- A sample's gain is the mean of the last `look_ahead + 1` targets. It's lower only near a join,
  where the mean would leave that sample, or one within `look_ahead` of it, over the ceiling.
- A clip comes out as it would from a new limiter, except at its ends. Its first `look_ahead`
  samples can differ, but only if one of the `look_ahead` before the join passes the ceiling. Its
  last `look_ahead` can differ if another join follows.
- The output is exactly what model.stet describes. It spells out the targets, the mean and the
  ramp, and shares no code with the real limiter.

Proved of the meter and the delivery limiter:
- The meter's readings are exactly those of true_peak.stet, which spells out "The meter" above.
- No sample that `process` or `drain` gives back exceeds the ceiling, however the limiter was used
  before.

Proved of one recording that's given to a new delivery limiter, and then drained:
- By that meter, the output's true peak is never over the ceiling.
- If the input's true peak passes the mark, the output's is no lower than the mark.
- Each sample comes out `delay()` frames late, after that much silence, and is only scaled and
  rounded. All of a frame's samples get the same gain, which never turns them up.
- That gain moves by at most 1/(`look_ahead` + 1) from one frame to the next, rounded up to 31 bits.
- A frame comes out untouched if it's far from any reading over the mark. "The delivery limiter"
  says how far.
- The output is the same however the audio is cut into blocks, and draining is the same as
  processing silence.
- The output is exactly what episode.stet describes.

Output that's cut off early can meter over the ceiling at the cut. Draining doesn't reset the gain,
so a second episode through the same limiter may start turned down.

It's also proved that every `push`, `process`, `join` and `drain` finishes, and never panics.

Little is proved about speed and size:
- The deque's loops look up a few candidates for each value on average, whatever the window's
  length. That's a count of the calls to `slot` in candidates.stet, and of no other work.
- A look-ahead of up to eight hours at 48 kHz isn't too long to go 64 samples at a time. It isn't
  proved that the limiter takes this shortcut, or any other, whenever it could.
- The limiter's window covers `look_ahead + 1` samples, and its delay's rings have at most 191 slots
  more than that.

Checked by the compiler, for native builds: no `push`, `process`, `join` or `drain` allocates or
frees memory. The system may still wait to supply a page of a long ring until it's first used.

Only tested:
- The time for each sample. Twenty minutes take seconds, and a window of two million takes at most 4
  times as long as one of 250, on speech, noise, a falling run and a sawtooth. That goes for the
  delivery limiter too. With joins, the only test is that twenty minutes with one every 5 s take
  seconds.
- With no join, the loudest sample is turned down no more than it needs, or 1 more if it's above
  2^30.
- With no join, the gain only falls ahead of a lone peak and only rises after it, and it's 63% of
  the way back after `release + look_ahead` samples. A delivery limiter may take 22 frames more.
- A delivery limiter's settings are refused if they're out of range.
- A program that says `must not panic` can use every part of the package, and still be released.
- After `stet publish`, a program that trusts the package needn't prove its claims again.
- The built vector code gives what single steps do, on twenty minutes of audio. The proofs are of
  the source.

The tests also compare the output with a plain version (plain.tests), for look-aheads from 0 to a
million, and the maximum with a scan. The meter and the delivery limiter have plain versions too,
which are compared for look-aheads from 48 to 175. Joins are compared for those from 0 to 99.

A caller's own proofs can use the claims on `push`, `process`, `join` and `drain`. For either
limiter, they say that no sample passes the ceiling, so using that takes no proof steps. Others
speak of the fields `pushed`, `heard` and `joins`, which list all the input so far. Those only exist
in proofs, and take no memory.
