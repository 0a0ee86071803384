#!/bin/sh
# Releases programs that say `must not panic` and use the package, and runs them.
set -e
. test/caller.sh

new_program one_channel << 'END'
must not panic

import audio/peak_limiter { Limiter, Settings }

fn main() {
  var limiter = Limiter(Settings { ceiling: 1000, look_ahead: 3, release: 1 })
  var block: List<i32> = [800, 800, 800, 800, -2000, 800, 800]
  var tail = List.filled(3, i32(0))
  limiter.process(edit block)
  limiter.drain(edit tail)
  Console.print("{block} {tail}")
}
END
expect_release_to_print << 'END'
[0, 0, 0, 800, 700, 600, 500] [-1000, 500, 600]
END

new_program with_a_join << 'END'
must not panic

import audio/peak_limiter { DeliveryLimiter, DeliverySettings, Limiter, Settings }
import audio/peak_limiter { SlidingMax, TruePeakMeter }

fn main() {
  var limiter = Limiter(Settings { ceiling: 1000, look_ahead: 3, release: 4 })
  var first: List<i32> = [800, 800, 800, 4000]
  var second = List.filled(4, i32(800)), tail = List.filled(3, i32(0))
  limiter.process(edit first)
  limiter.join()
  limiter.process(edit second)
  limiter.drain(edit tail)
  Console.print("{first} {second} {tail}")

  settings = DeliverySettings { ceiling: 1000, look_ahead: 48, release: 4, channels: 1 }
  var delivery = DeliveryLimiter(settings)
  var episode: List<i32> = [100, -200]
  var rest = List.filled(60, i32(0))
  delivery.process(edit episode)
  delivery.drain(edit rest)
  Console.print("{episode} {rest.last_items(2)}")

  var meter = TruePeakMeter.new(), window = SlidingMax.new(3)
  Console.print("{meter.push(-800)} {window.push(7)}")
}
END
expect_release_to_print << 'END'
[0, 0, 0, 650] [600, 400, 1000, 400] [600, 800, 800]
[0, 0] [100, -200]
800 7
END
