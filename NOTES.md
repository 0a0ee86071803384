# Notes

## Open questions
None.

## Rules that must always hold
1. The maximum is what I'd find by scanning the whole window, even when a long falling run fills
   the ring.
2. No sample comes out of either limiter louder than the ceiling that I chose, however it was used
   before, and my own proofs can rely on that.
3. I get the same audio however I cut it into blocks, even in the middle of a frame, so long as any
   joins are at the same samples.
4. My audio is only delayed and turned down. No sample is lost or added, even at a join, and what's
   far from any peak comes out untouched.
5. The gain eases down ahead of a peak and back up after it, without a jump.
6. Nothing is allocated after setup.
7. A longer window doesn't cost more for each sample, and twenty minutes of speech take seconds, in
   mono or stereo. A look-ahead of over 1.43 billion may be slower, and so may frequent joins with a
   long look-ahead.
8. By the true-peak meter, nothing that leaves the delivery limiter ever reads over my ceiling,
   except where I cut it off without a drain, or where pieces that I delivered separately meet.
9. The delivery limiter turns my channels down together, so no voice moves sideways.
10. A program that must not panic can use every part of the package, and still be released.

## Other rules
- Until a window has been given `length` values, its maximum is of those that it has. It doesn't
  start out full of zeros.
- Evictions may be done a batch at a time, and a sample that can't lower the gain may skip the
  deque, so long as the answers are the same. One call may evict a whole window.
- Each sample sets a target: the gain that brings the loudest of the last `look_ahead + 1` down to
  the ceiling. A target can fall at once, but rises by only 1/`release` of the way to full gain. The
  delayed sample is scaled by the mean of the last `look_ahead + 1` targets.
- Gains have 31 bits, and each rise is rounded up. So recovery is quicker than `release` says if
  that's many minutes, or a peak barely passes the ceiling.
- A scaled sample is rounded to the nearest whole number, and a half is rounded up.
- A block or a drain can have any size. If a frame is unfinished, a drain's silence finishes it.
- The mean runs on across a join. Where it would leave a sample over the ceiling after rounding, the
  gain ramps down to that sample and back up, by no more than rules 2 and 5 need.
- A join before any audio does nothing, and two at the same place are the same as one. A join may
  take time in proportion to the look-ahead, some of it in the blocks that follow.
- In a delivery, a frame's target brings the highest reading of the last `look_ahead + 23` frames
  down to 8 above the mark. So the gain is steady for 11 frames on either side of a lone peak.
- The meter multiplies the last twelve samples, oldest first, by each of these rows and by each row
  reversed, and divides each sum's magnitude by 8192, rounding up. Its reading is the largest of
  those four and the newest sample's magnitude, and may not fit 32 bits. Silence comes before the
  start, and a true peak includes the readings for eleven zeros after the end.

      14 90 -161 272 -487 1125 7964 -838 390 -218 122 -68
      -239 240 -424 730 -1364 3810 6388 -1641 832 -477 271 -155

- Blocks that are a multiple of 64 samples are the fastest for a `Limiter`.
- Each sample of look-ahead takes 28 bytes in a `Limiter`. In a delivery it takes 16, and 8 more for
  each channel. A `SlidingMax` takes 16 for each value, and up to 32 KB more. Setup needn't touch
  every page, so the system may supply a ring's pages as they're first used.
