#!/bin/sh
# Has separate programs prove that no sample passes the ceiling, with no proof steps of their own.
set -e
. test/caller.sh

new_program one_call << 'END'
import audio/peak_limiter { DeliveryLimiter, Limiter }

pub fn deliver(edit limiter: DeliveryLimiter, edit block: [i32]) {
  claim every sample in block { -limiter.settings.ceiling <= sample <= limiter.settings.ceiling }

  limiter.process(edit block)
}

pub fn finish_delivering(edit limiter: DeliveryLimiter, edit block: [i32]) {
  claim every sample in block { -limiter.settings.ceiling <= sample <= limiter.settings.ceiling }

  limiter.drain(edit block)
}

pub fn limit(edit limiter: Limiter, edit block: [i32]) {
  claim every sample in block { -limiter.settings.ceiling <= sample <= limiter.settings.ceiling }

  limiter.process(edit block)
}

pub fn finish_limiting(edit limiter: Limiter, edit block: [i32]) {
  claim every sample in block { -limiter.settings.ceiling <= sample <= limiter.settings.ceiling }

  limiter.drain(edit block)
}

fn main() {}
END
stet prove
