// The least that a user's program could do.

import gantry { Ends, Gantry, Settings }
import gantry/simulator { Table }

const settings = Settings {
  tick_rate: 40_000,
  acceleration: 40_000,
  max_speed: 20_000,
  seek_speed: 3_200,
  touch_speed: 160,
  travel: 336_000,
  max_skew: 240,
  overtravel: 800,
  back_off: 160,
  tolerance: 3,
}

fn main() {
  var driver = Gantry.new(settings)
  var table = Table.new(settings, Ends { left: 5_000, right: 5_130 })
  driver.home()
  if table.run(edit driver) != :homed(130) { panic("the homing didn't end as it should") }
}
