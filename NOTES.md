# Notes

## Open questions
- SPEC.md says that "each new sample evicts the quieter ones from the back". That's taken to name
  the method, and not the moment. A `SlidingMax` does its evictions a batch at a time, and the
  limiter only gives its deque the samples that could lower the gain. The answers are the same.
  Does every sample have to enter the ring as it arrives? That would take about five times as long.
- SPEC.md doesn't mention channels, so a limiter takes one. Two limiters on a stereo pair turn each
  side down separately, which can move a voice sideways. Should channels be linked?
- "No output sample exceeds the ceiling" is taken to be about the samples themselves, in both
  directions. The wave that a player draws between them (the "true peak") can go higher: by 3 dB
  for a tone at a quarter of the sample rate. Should that be limited too?
- "Nothing is allocated after setup" is taken to mean that the allocator isn't called. The system
  still supplies a ring's pages as they're first used, so `process` took about 2,200 page faults
  with a 10 s look-ahead, and 2 with 5 ms. Should setup touch every page, for live audio? It would
  then always use its full memory.
- Rule 7 has one exception. A look-ahead of over 1.43 billion samples (8 hours, and 34 GB) goes a
  sample at a time, which takes about six times as long on speech. Should it be refused instead?

## Rules that must always hold
1. The maximum is what I'd find by scanning the whole window, even when a long falling run fills
   the ring.
2. No sample comes out louder than the ceiling that I chose.
3. I get the same audio however I cut it into blocks.
4. My audio is only delayed and turned down. None of it is lost, and what's far from any peak comes
   out untouched.
5. The gain eases down ahead of a peak and back up after it, without a jump.
6. Nothing is allocated after setup.
7. A longer window doesn't cost more for each sample, and twenty minutes of speech take seconds.

## Other rules
- Until a window has been given `length` values, its maximum is of those that it has. It doesn't
  start out full of zeros.
- Draining is the same as processing silence. It can be done in blocks of any size, and a limiter
  that's used afterward carries on with its release.
- A sample that's halfway between two whole numbers after scaling is rounded up.
