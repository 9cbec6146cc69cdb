// Homes, cuts and rechecks on the longest table that the settings allow, and times the ticks.

import gantry { Ends, Gantry, Outcome, Settings }
import gantry/simulator { Table }

const longest = 1 << 26

const settings = Settings {
  tick_rate: 200_000,
  acceleration: 400_000,
  max_speed: 200_000,
  seek_speed: 200_000,
  touch_speed: 2_000,
  travel: longest,
  max_skew: 3_000,
  overtravel: 60_000,
  back_off: 2_000,
  tolerance: 10,
}

fn expect_outcome(outcome: Outcome, expected: Outcome) {
  if outcome != expected { panic("a job didn't end as it should") }
}

fn main() {
  var driver = Gantry.new(settings)
  var table = Table.new(settings, Ends { left: longest, right: longest - 3_000 })
  start = Clock.monotonic()

  driver.home()
  expect_outcome(table.run(edit driver), :homed(-3_000))
  table.ends.left.pulses_to_lose = 1_234
  driver.cut_to(longest, settings.max_speed)
  expect_outcome(table.run(edit driver), :arrived)
  driver.recheck()
  expect_outcome(table.run(edit driver), :drifted(Ends { left: -1_234, right: 0 }))
  if table.skew() != 0 or table.has_hit_a_stop { panic("the beam is skewed, or has hit a stop") }

  Console.print("{table.ticks.with_commas()} ticks in {Clock.monotonic() - start}")
}
