import ./plain

// Generated look-aheads are short, so that generated audio gets through the delay.
type ShortLookAhead = Int where 0 <= it <= 24
data Short { ceiling: Ceiling, look_ahead: ShortLookAhead, release: Release }

fn Short.settings(self) -> Settings {
  Settings { ceiling: @ceiling, look_ahead: @look_ahead, release: @release }
}

// All that comes out for a recording, including the silence at the start and the drained end.
fn output_for(input: [i32], settings: Settings) -> List<i32> {
  var limiter = Limiter(settings), output = copy input
  var tail = List.filled(settings.look_ahead, i32(-1))
  limiter.process(edit output)
  limiter.drain(edit tail)
  output + tail
}

fn agrees_with_plain(input: [i32], settings: Settings) -> Bool {
  padded = input + List.filled(settings.look_ahead, i32(0))
  output_for(input, settings)
    == plain.limited(padded, settings.ceiling, settings.look_ahead, settings.release)
}

fn is_under(output: [i32], ceiling: Int) -> Bool {
  output.all(sample => -ceiling <= sample <= ceiling)
}

test "the gain ramps down ahead of a peak, and recovers after it" {
  input: List<i32> = [800, 800, 800, 800, -2000, 800, 800, 800, 800, 800]
  expect output_for(input, Settings { ceiling: 1000, look_ahead: 3, release: 1 })
    == [0, 0, 0, 800, 700, 600, 500, -1000, 500, 600, 700, 800, 800]
}

test "with no look-ahead there's no delay, and the ceiling still holds" {
  expect output_for([10, 400, 10], Settings { ceiling: 100, look_ahead: 0, release: 1 })
    == [10, 100, 10]
}

test "the output is the plain version's" (input: List<i32>, short: Short) {
  expect agrees_with_plain(input, short.settings())
}

test "no sample exceeds the ceiling" (input: List<i32>, short: Short) {
  expect is_under(output_for(input, short.settings()), short.ceiling)
}

test "every short recording of extreme samples is limited as the plain version says" {
  ceiling = each(1, 1000, Int(i32.max_value()))
  settings = Settings { ceiling, look_ahead: each(0, 1, 3), release: each(1, 3, Int.max_value()) }
  levels = [i32.min_value(), -1001, 0, 1000, i32.max_value()]
  for code in 0..5.pow(4) {
    input = List.filled_by(4, at => levels[code / 5.pow(at) % 5])
    expect agrees_with_plain(input, settings) and is_under(output_for(input, settings), ceiling)
  }
}

test "a falling run over the ceiling, which fills the ring, is limited" {
  settings = Settings { ceiling: 1000, look_ahead: each(1, 7, 16), release: 1 }
  input = List.filled_by(100, at => i32((9000 - 50 * at) * if at % 2 == 0 { 1 } else { -1 }))
  expect agrees_with_plain(input, settings) and is_under(output_for(input, settings), 1000)
}

test "the output is the same however the audio is cut" (blocks: List<List<i32>>, short: Short) {
  var limiter = Limiter(short.settings()), output = List<i32>()
  for block in blocks {
    var limited = copy block
    limiter.process(edit limited)
    output.extend(limited)
  }

  for _ in 0..short.look_ahead {
    var last = [i32(-1)]
    limiter.drain(edit last)
    output.extend(last)
  }

  expect output == output_for(blocks.flat_map(block => block), short.settings())
}
