#!/bin/sh
# Has separate programs prove that no sample passes the ceiling, with no proof steps of their own.
set -e
. test/caller.sh

new_program one_call << 'END'
import audio/peak_limiter { DeliveryLimiter, Limiter }

pub fn deliver(edit limiter: DeliveryLimiter, edit block: [i32]) {
  claim every sample in block { -limiter.settings.ceiling <= sample <= limiter.settings.ceiling }

  limiter.process(edit block)
}

pub fn finish_delivering(edit limiter: DeliveryLimiter, edit block: [i32]) {
  claim every sample in block { -limiter.settings.ceiling <= sample <= limiter.settings.ceiling }

  limiter.drain(edit block)
}

pub fn limit(edit limiter: Limiter, edit block: [i32]) {
  claim every sample in block { -limiter.settings.ceiling <= sample <= limiter.settings.ceiling }

  limiter.process(edit block)
}

pub fn finish_limiting(edit limiter: Limiter, edit block: [i32]) {
  claim every sample in block { -limiter.settings.ceiling <= sample <= limiter.settings.ceiling }

  limiter.drain(edit block)
}

fn main() {}
END
stet prove

# What that's for: whatever a limiter has been through, what it gives back next fits 16 bits. Under
# `must not panic`, a release has to prove each conversion.
new_program sixteen_bits << 'END'
must not panic

import audio/peak_limiter { DeliveryLimiter, DeliverySettings, Limiter, Settings }

fn limited(edit limiter: Limiter, take block: List<i32>, take tail: List<i32>) -> List<i16>? {
  if limiter.settings.ceiling > i16.max_value() { return none }
  limiter.process(edit block)
  limiter.join()
  limiter.drain(edit tail)
  block.map(sample => i16(sample)) + tail.map(sample => i16(sample))
}

fn delivered(
  edit limiter: DeliveryLimiter,
  take block: List<i32>,
  take tail: List<i32>,
) -> List<i16>? {
  if limiter.settings.ceiling > i16.max_value() { return none }
  limiter.process(edit block)
  limiter.drain(edit tail)
  block.map(sample => i16(sample)) + tail.map(sample => i16(sample))
}

fn main() {
  var limiter = Limiter(Settings { ceiling: 32_767, look_ahead: 48, release: 1 })
  var delivery =
    DeliveryLimiter(DeliverySettings { ceiling: 32_767, look_ahead: 48, release: 1, channels: 2 })

  // The sizes are odd, so the second round starts in the middle of a frame.
  for _ in 0..2 {
    (block, tail) = (List.filled(301, i32.min_value()), List.filled(10, i32(0)))
    one = limited(edit limiter, block, tail) else return
    two = delivered(edit delivery, block, tail) else return
    Console.print("{one.min() else 0} {two.any(sample => sample < -20_000)}")
  }
}
END
expect_release_to_print << 'END'
-32767 true
-32767 true
END
