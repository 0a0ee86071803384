// A sliding window's maximum, and a look-ahead limiter that's built on it.

pub module

import ./sliding_max

pub type SlidingMax = sliding_max.SlidingMax
