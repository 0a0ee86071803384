# Reviews

## 2027-01-07, of 92a8f39
No bug found.

### What was tried
All of it went through a separate program that added the package with `stet add`.
- About 70,000 generated cases were compared with a version written for this review, in optimised
  and development builds. None differed, and none passed the ceiling.
  - The limiter had ties, falling runs, extreme samples and settings, empty and odd blocks, drains
    in mid-stream and copied limiters. Clips were empty, shorter than the delay, or ended on a peak.
    Whenever the ticket's mean kept the ceiling, the output was that mean's. Otherwise the gain was
    the highest that keeps the ceiling without a jump.
  - The delivery limiter had 1 to 8 channels, and blocks that end in mid-frame. The maximum had
    windows on either side of its batch size, and the lowest and highest Ints.
- Nine kinds of audio were timed with look-aheads from 0 to 10 s, and releases from 1 to the highest
  Int. With no join, the limiter's worst rate was 1.7 s for twenty minutes.
- Look-aheads on either side of the 1.43 billion limit put the loudest samples on the ceiling, and
  so did the longer one with a join. The largest, 2^31 - 1, needs more memory than the 24 GiB at
  hand, and stopped at setup with a message that said so.
- The README's three examples print what they say, and the checks on settings refuse what they
  should.

### For the owner to decide
Unless it says otherwise, the ceiling is 29204, the look-ahead 240 and the release 4800.
1. A click at the very end of a clip still ducks the start of the next, as NOTES.md's open question
   says. With a last sample of 232000, a next clip that's all 10000 starts at 1300, which is 18 dB
   down, and is untouched after 210 samples. The ticket wants it to start as it would by itself.
2. Draining doesn't reset a delivery limiter, and it has no `join`. So if it's used for a second
   episode, that one can start turned down. After an episode that ends on 232000 and its drain,
   1,000 frames of 30000 come out with a true peak of 10250. A new limiter gives 28712.
3. Delivered audio that's cut off without a drain can meter over the ceiling, because of the cut.
   50,000 frames of 40000, processed but not drained, have a true peak of 31987.
4. A program that says `must not panic` can't be released if it calls `Limiter.process`, `drain` or
   `join`. `stet release` says that they "may panic". No panic was seen, and a caller's
   `claim never panics` over `process` and `join` is proved. `must only panic explicitly` works too.
   The delivery limiter, the meter and the maximum are accepted. This was so before joins came.
5. Frequent joins with a long look-ahead are slow, as the ticket allows. With a look-ahead of 10 s
   and a join every 0.1 s, two minutes took 0.9 to 3.8 s, so twenty would take up to 38 s.

## 2027-01-07, of 3e31f84
No bug found. This review looked where the one above didn't, and its five questions still stand.

### What was tried
- Other builds of a separate caller. 4,000 generated cases of the limiter, the delivery limiter,
  the meter and the maximum matched a version in Python that was written for this review. They did
  so in plain, release, AVX2-only, `--min`, JavaScript and Wasm builds, and valgrind found no memory
  error. The cases had look-aheads up to 3,000, releases on either side of 200 and 2^31, tones,
  decays, joins and drains.
- Long streams. Over 4.4 billion samples, which is past 2^32, a repeating input kept giving the same
  output from the limiter (with and without joins), the delivery limiter and the maximum.
- The rules that are only tested. 3,000 lone peaks of either sign landed on the ceiling, with the
  gain only falling before and only rising after, and 63% of the way back in time. The delivery
  limiter's gain passed the same checks, wherever the look-ahead was long enough for it.
- Eleven kinds of audio that were made to defeat the shortcuts, such as decays that track the
  release, and a falling run with noise on it. Scaled from one minute to twenty, the limiter's worst
  time was 1.6 s and the maximum's 1 s. The delivery limiter's was 2.7 s for as many samples, in 1,
  2 or 8 channels.
- Memory, with look-aheads and a window of ten million, was what the README says.
- Calls from Python, with a limiter in each of four threads. Limiting twice changed nothing more,
  delivering twice moved no sample by more than 1, and swapping the channels swapped the output.
- The demo runs, and `stet publish` passes.

Builds for ARM and RISC-V compiled, but couldn't be run. Those for Windows and macOS weren't made.
Node 22 crashed on the Wasm build unless it had `--no-turbo-fast-api-calls`, but it also crashed on
a program that doesn't use this package.

### For the owner to decide
The ceiling is 29204, the look-ahead 240 and the release 4800.
1. The real wave can pass the ceiling where the meter says that it doesn't, so a finer meter could
   fail a delivered episode. The meter is exactly the one that was asked for.
   - An 8 kHz tone that repeats 0, 60000, 60000, 0, -60000, -60000 comes out with samples of 25725,
     and meters 28712. Its amplitude is 29705, which is 0.15 dB over.
   - White noise with a standard deviation of 30000 meters 28713. Interpolated 16 times by a 257-tap
     sinc, it's 0.8 to 1.3 dB over, which can pass 16-bit full scale.
2. Pieces that are delivered separately, each drained and trimmed, can meter over the ceiling where
   they meet. 5,000 frames of 40000 come out with a true peak of 28712. Followed by that output with
   its sign flipped, they meter 32387. The README doesn't say to assemble an episode first.
3. The README says that a caller's proofs can use the claims on `process`. For a delivery limiter,
   those don't state the ceiling, and a caller's claim that no sample passes it wasn't proved
   (without proof steps). The same claim for `Limiter` was, and so were simple ones on the meter and
   the maximum.
4. `stet publish` says that programs which trust the package will have to prove again the claims
   that they rely on. It gives a `malformed-claim` at targets.stet:162 as the reason.
