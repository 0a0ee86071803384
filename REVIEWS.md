# Reviews

## 2027-01-07, of 92a8f39
No bug found.

### What was tried
All of it went through a separate program that added the package with `stet add`.
- About 70,000 generated cases were compared with a version written for this review, in optimised
  and development builds. None differed, and none passed the ceiling.
  - The limiter had ties, falling runs, extreme samples and settings, empty and odd blocks, drains
    in mid-stream and copied limiters. Clips were empty, shorter than the delay, or ended on a peak.
    Whenever the ticket's mean kept the ceiling, the output was that mean's. Otherwise the gain was
    the highest that keeps the ceiling without a jump.
  - The delivery limiter had 1 to 8 channels, and blocks that end in mid-frame. The maximum had
    windows on either side of its batch size, and the lowest and highest Ints.
- Nine kinds of audio were timed with look-aheads from 0 to 10 s, and releases from 1 to the highest
  Int. With no join, the limiter's worst rate was 1.7 s for twenty minutes.
- Look-aheads on either side of the 1.43 billion limit put the loudest samples on the ceiling, and
  so did the longer one with a join. The largest, 2^31 - 1, needs more memory than the 24 GiB at
  hand, and stopped at setup with a message that said so.
- The README's three examples print what they say, and the checks on settings refuse what they
  should.

### For the owner to decide
Unless it says otherwise, the ceiling is 29204, the look-ahead 240 and the release 4800.
1. A click at the very end of a clip still ducks the start of the next, as NOTES.md's open question
   says. With a last sample of 232000, a next clip that's all 10000 starts at 1300, which is 18 dB
   down, and is untouched after 210 samples. The ticket wants it to start as it would by itself.
2. Draining doesn't reset a delivery limiter, and it has no `join`. So if it's used for a second
   episode, that one can start turned down. After an episode that ends on 232000 and its drain,
   1,000 frames of 30000 come out with a true peak of 10250. A new limiter gives 28712.
3. Delivered audio that's cut off without a drain can meter over the ceiling, because of the cut.
   50,000 frames of 40000, processed but not drained, have a true peak of 31987.
4. A program that says `must not panic` can't be released if it calls `Limiter.process`, `drain` or
   `join`. `stet release` says that they "may panic". No panic was seen, and a caller's
   `claim never panics` over `process` and `join` is proved. `must only panic explicitly` works too.
   The delivery limiter, the meter and the maximum are accepted. This was so before joins came.
5. Frequent joins with a long look-ahead are slow, as the ticket allows. With a look-ahead of 10 s
   and a join every 0.1 s, two minutes took 0.9 to 3.8 s, so twenty would take up to 38 s.
