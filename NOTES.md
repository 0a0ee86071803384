# Notes

## Open questions
None.

## Rules that must always hold
1. The maximum is what I'd find by scanning the whole window, even when a long falling run fills
   the ring.
2. No sample comes out louder than the ceiling that I chose.
3. I get the same audio however I cut it into blocks, even in the middle of a frame, so long as any
   joins are at the same samples.
4. My audio is only delayed and turned down. None of it is lost, and what's far from any peak comes
   out untouched.
5. The gain eases down ahead of a peak and back up after it, without a jump.
6. Nothing is allocated after setup.
7. A longer window doesn't cost more for each sample, and twenty minutes of speech take seconds, in
   mono or stereo. A look-ahead of over 1.43 billion may be slower, and so may frequent joins with a
   long look-ahead.
8. By the true-peak meter, nothing that leaves the delivery limiter ever reads over my ceiling,
   except where I cut it off without a drain, or where pieces that I delivered separately meet.
9. The delivery limiter turns my channels down together, so no voice moves sideways.
10. A join neither drops a sample nor adds one.
11. A program that must not panic can use every part of the package, and still be released.
12. My own proofs can rely on rule 2, for either limiter, however it was used before.

## Other rules
- Until a window has been given `length` values, its maximum is of those that it has. It doesn't
  start out full of zeros.
- Evictions may be done a batch at a time, and a sample that can't lower the gain may skip the
  deque, so long as the answers are the same.
- Setup needn't touch every page, so the system may supply a ring's pages as they're first used.
- Draining is the same as processing silence. It can be done in blocks of any size, and a limiter
  that's used afterward carries on with its release, so it doesn't reset a delivery limiter either.
  If a frame is unfinished, the silence finishes it.
- A sample that's halfway between two whole numbers after scaling is rounded up.
- From a join on, each target is the one that a new limiter would set for the audio from there on.
  The delay and the mean run on across it.
- The gain only goes below that mean around a sample that the mean would leave over the ceiling,
  after rounding, and by no more than rules 2 and 5 need. So when a peak is just before a join,
  those rules win, and the first `look_ahead` samples after the join may be turned down.
- A join before any audio does nothing, and two at the same place are the same as one.
- Marking a join can't fail, and may take time in proportion to the look-ahead. Some of that time
  may be spent in the blocks that follow it.
