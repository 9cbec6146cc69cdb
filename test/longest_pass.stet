// Cuts a pass of the most stretches there can be, out and back along the longest table, and times
// the ticks. It's stopped at each joint, and resumed with the feed dial turned.

import gantry { Ends, Gantry, Settings, Stretch, max_stretches }
import gantry/simulator { Table }

const longest = 1 << 26

const settings = Settings {
  tick_rate: 200_000,
  acceleration: 400_000,
  max_speed: 200_000,
  seek_speed: 200_000,
  touch_speed: 2_000,
  travel: longest,
  max_skew: 3_000,
  overtravel: 60_000,
  back_off: 2_000,
  tolerance: 10,
}

fn stretch_at(index: Int) -> Stretch {
  half = max_stretches / 2
  Stretch { target: longest - (index + 1 - half).abs() * (longest / half), speed: 200_000 - index }
}

fn main() {
  var driver = Gantry.new(settings)
  var table = Table.new(settings, Ends { left: 0, right: 0 })
  driver.home()
  if table.run(edit driver) is not :homed(_) { panic("the homing failed") }
  zero = table.position()
  start = Clock.monotonic()

  driver.cut_pass(List.filled_by(max_stretches, i => stretch_at(i)))
  for done in 1..max_stretches {
    while driver.is_busy() and driver.stretches_done() != done { table.tick(edit driver) }
    driver.stop()
    if table.run(edit driver) != :stopped { panic("the pass didn't stop") }
    driver.set_feed_dial(if done % 2 == 0 { 90 } else { 200 })
    driver.resume()
  }

  if table.run(edit driver) != :arrived { panic("the pass didn't arrive") }
  if table.position() != zero or table.has_hit_a_stop { panic("the beam isn't back at position 0") }

  Console.print("{table.ticks.with_commas()} ticks in {Clock.monotonic() - start}")
}
