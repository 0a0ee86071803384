// Random numbers for the tests of both limiters.

import random

// A number from `least`, which is 0 or 1, to 2^31 - 1. It's about as likely to have any number of
// bits as another.
pub fn any_scale(edit rng: random.Rng, least: Int) -> Int {
  bits = least + rng.below(32 - least)
  least + rng.below((1 << bits) - least)
}
