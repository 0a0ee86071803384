// The settings, by the names that callers use. Each part's own tests are beside it.

import sim
import tasks

test "a caller can check each of the limiter's settings" {
  expect Ceiling.of(1) == 1 and Ceiling.of(2_147_483_647) == 2_147_483_647
  expect Ceiling.of(0) is none and Ceiling.of(2_147_483_648) is none
  expect LookAhead.of(0) == 0 and LookAhead.of(2_147_483_647) == 2_147_483_647
  expect LookAhead.of(-1) is none and LookAhead.of(2_147_483_648) is none
  expect Release.of(1) == 1 and Release.of(0) is none
}

fn refuses_limiter(ceiling: Int, look_ahead: Int, release: Int) -> Bool {
  _ = tasks.isolated(() => Limiter(Settings { ceiling, look_ahead, release }).settings) catch _ {
    return true
  }

  false
}

test "making a limiter with a setting that's out of range panics" {
  sim.allow_panics(5)
  expect not refuses_limiter(each(1, 2_147_483_647), 0, 1)
  expect refuses_limiter(0, 0, 1) and refuses_limiter(2_147_483_648, 0, 1)
  expect refuses_limiter(1, -1, 1) and refuses_limiter(1, 2_147_483_648, 1)
  expect refuses_limiter(1, 0, 0)
}

fn refuses_window(length: Int) -> Bool {
  _ = tasks.isolated(() => SlidingMax(length)) catch _ { return true }
  false
}

test "making a sliding maximum with a length of 0 panics" {
  sim.allow_panics(1)
  expect refuses_window(0) and not refuses_window(1)
}
