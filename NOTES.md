# Notes

## Open questions
None.

## Rules that must always hold
1. The maximum is what I'd find by scanning the whole window, even when a long falling run fills
   the ring.
2. No sample comes out of either limiter louder than the ceiling that I chose, however it was used
   before, and my own proofs can rely on that.
3. I get the same audio however I cut it into blocks, even in the middle of a frame, so long as any
   joins are at the same samples.
4. My audio is only delayed and turned down. No sample is lost or added, even at a join, and what's
   far from any peak comes out untouched.
5. The gain eases down ahead of a peak and back up after it, without a jump.
6. Nothing is allocated after setup.
7. A longer window doesn't cost more for each sample, and twenty minutes of speech take seconds, in
   mono or stereo. A look-ahead of over 1.43 billion may be slower, and so may frequent joins with a
   long look-ahead.
8. By the true-peak meter, nothing that leaves the delivery limiter ever reads over my ceiling,
   except where I cut it off without a drain, or where pieces that I delivered separately meet.
9. The delivery limiter turns my channels down together, so no voice moves sideways.
10. A program that must not panic can use every part of the package, and still be released.

## Other rules
- Until a window has been given `length` values, its maximum is of those that it has. It doesn't
  start out full of zeros.
- Evictions may be done a batch at a time, and a sample that can't lower the gain may skip the
  deque, so long as the answers are the same.
- A drain can be done in blocks of any size. If a frame is unfinished, the silence finishes it.
- A sample that's halfway between two whole numbers after scaling is rounded up.
- A join only calls for a ramp if the mean would leave a sample over the ceiling after rounding. The
  ramp then goes below the mean by no more than rules 2 and 5 need.
