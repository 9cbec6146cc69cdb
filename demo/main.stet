// A morning at the pew maker's table, on the simulator.

import gantry { Ends, Gantry, Outcome, Settings }
import gantry/simulator { Table }

const steps_per_mm = 80

const settings = Settings {
  tick_rate: 40_000,
  acceleration: 500 * steps_per_mm,
  max_speed: 250 * steps_per_mm,
  seek_speed: 40 * steps_per_mm,
  touch_speed: 2 * steps_per_mm,
  travel: 4_200 * steps_per_mm,
  max_skew: 3 * steps_per_mm,
  overtravel: 10 * steps_per_mm,
  back_off: 2 * steps_per_mm,
  tolerance: 3,
  switch_offset: 36,
}

fn main() {
  var driver = Gantry.new(settings)
  var table = Table.new(settings, Ends { left: 52_000, right: 52_130 })
  table.ends.left.switch.scatter = 2
  table.ends.right.switch.bounce_ticks = 80

  Console.print("Power on")
  cut_board(edit driver, edit table)
  driver.home()
  show(table.run(edit driver))

  Console.print("A seat, in clear oak")
  cut_board(edit driver, edit table)

  Console.print("A back, with a knot that makes the right motor slip")
  table.ends.right.pulses_to_lose = 64
  cut_board(edit driver, edit table)

  Console.print("A kneeler, with sawdust packing the left switch")
  table.ends.left.switch.hysteresis = 5 * steps_per_mm
  cut_board(edit driver, edit table)

  Console.print("One more")
  cut_board(edit driver, edit table)
}

// Cuts the length of a board, comes back, and rechecks.
fn cut_board(edit driver: Gantry, edit table: Table) {
  for (mm, mm_per_second) in [(3_600, 100), (0, 250)] {
    driver.cut_to(mm * steps_per_mm, mm_per_second * steps_per_mm) catch refusal {
      return Console.print("  cut refused: {refusal}")
    }

    outcome = table.run(edit driver)
    if outcome is not :arrived { return show(outcome) }
  }

  driver.recheck()
  show(table.run(edit driver))
}

fn show(outcome: Outcome) {
  Console.print(match outcome {
    :homed(skew) => "  homed, and pulled out a skew of {in_mm(skew)}"
    :on_position(_) => "  no steps were lost"
    :drifted(drift) =>
      "  check this board: left drifted {in_mm(drift.left)}, right {in_mm(drift.right)}"
    :arrived => "  arrived"
    :stopped => "  stopped"
    :failed(fault) => "  failed: {fault}"
  })
}

fn in_mm(steps: Int) -> Text { "{(F64(steps) / F64(steps_per_mm)).to_fixed(2)} mm" }
