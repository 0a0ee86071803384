#!/bin/sh
# Releases programs that say `must not panic` and use the package, and runs them.
set -e
. test/caller.sh

new_program one_channel << 'END'
must not panic

import audio/peak_limiter { Limiter, Settings }

fn main() {
  var limiter = Limiter(Settings { ceiling: 1000, look_ahead: 3, release: 1 })
  var block: List<i32> = [800, 800, 800, 800, -2000, 800, 800]
  var tail = List.filled(3, i32(0))
  limiter.process(edit block)
  limiter.drain(edit tail)
  Console.print("{block} {tail}")
}
END
expect_release_to_print << 'END'
[0, 0, 0, 800, 700, 600, 500] [-1000, 500, 600]
END

new_program with_a_join << 'END'
must not panic

import audio/peak_limiter { DeliveryLimiter, DeliverySettings, Limiter, Settings }
import audio/peak_limiter { SlidingMax, TruePeakMeter }

fn main() {
  var limiter = Limiter(Settings { ceiling: 1000, look_ahead: 3, release: 4 })
  var first: List<i32> = [800, 800, 800, 4000]
  var second = List.filled(4, i32(800)), tail = List.filled(3, i32(0))
  limiter.process(edit first)
  limiter.join()
  limiter.process(edit second)
  limiter.drain(edit tail)
  Console.print("{first} {second} {tail}")

  settings = DeliverySettings { ceiling: 1000, look_ahead: 48, release: 4, channels: 1 }
  var delivery = DeliveryLimiter(settings)
  var episode: List<i32> = [100, -200]
  var rest = List.filled(60, i32(0))
  delivery.process(edit episode)
  delivery.drain(edit rest)
  Console.print("{episode} {rest.last_items(2)}")

  var meter = TruePeakMeter.new(), window = SlidingMax.new(3)
  Console.print("{meter.push(-800)} {window.push(7)}")
}
END
expect_release_to_print << 'END'
[0, 0, 0, 650] [600, 400, 1000, 400] [600, 800, 800]
[0, 0] [100, -200]
800 7
END

# Every function that the package offers, with settings and audio that the prover knows nothing of.
# Add any new one here.
new_program every_part << 'END'
must not panic

import audio/peak_limiter { Ceiling, Limiter, LookAhead, Release, Settings }
import audio/peak_limiter { Channels, DeliveryCeiling, DeliveryLookAhead }
import audio/peak_limiter { DeliveryLimiter, DeliverySettings, SlidingMax, TruePeakMeter }

fn limit(ceiling: Int, look_ahead: Int, release: Int, take clips: List<List<i32>>) -> List<i32>? {
  var limiter = Limiter.new(Settings {
    ceiling: try Ceiling.of(ceiling),
    look_ahead: try LookAhead.of(look_ahead),
    release: try Release.of(release),
  })

  for edit clip in clips {
    limiter.join()
    limiter.process(edit clip)
  }

  var tail = List.filled(limiter.settings.look_ahead, i32(0))
  limiter.drain(edit tail)
  tail
}

fn deliver(
  ceiling: Int,
  look_ahead: Int,
  release: Int,
  channels: Int,
  take blocks: List<List<i32>>,
) -> List<i32>? {
  var limiter = DeliveryLimiter.new(DeliverySettings {
    ceiling: try DeliveryCeiling.of(ceiling),
    look_ahead: try DeliveryLookAhead.of(look_ahead),
    release: try Release.of(release),
    channels: try Channels.of(channels),
  })

  for edit block in blocks { limiter.process(edit block) }
  var tail = List.filled(limiter.delay() * limiter.settings.channels, i32(0))
  limiter.drain(edit tail)
  tail
}

fn loudest(length: Int, audio: [i32]) -> List<Int>? {
  size = try Size.of(length)
  if size < 1 { return none }
  var meter = TruePeakMeter.new(), window = SlidingMax.new(size)
  audio.map(sample => window.push(meter.push(sample)))
}

fn main() {
  numbers = Env.args().filter_map(arg => arg.to_int())
  [ceiling, look_ahead, release, channels, ..] = numbers else return
  audio = numbers[4..].filter_map(number => i32.of(number))
  limited = limit(ceiling, look_ahead, release, [audio, audio]) else return
  delivered = deliver(ceiling, look_ahead, release, channels, [audio, audio]) else return
  peaks = loudest(look_ahead, audio) else return
  Console.print("{limited.last_items(2)} {delivered.last_items(2)} {peaks}")
}
END
expect_release_to_print 1000 48 4 2 -300 100 << 'END'
[-300, 100] [-300, 100] [300, 300]
END
