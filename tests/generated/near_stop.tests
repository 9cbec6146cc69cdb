// Cuts and passes that meet the switches early, since steps were lost.

import ../../gantry { Both, Side }
import ../rig { Rig }
import ./inputs { Few, Machine, Percent, Route, stretches_of }

test "however many steps were lost, a cut toward home stops short of the near stop" (
  machine: Machine,
  lost: Both<u8>,
  bounce_ticks: Few,
) {
  for speed in 100..=1_000 by 150 {
    var rig = Rig(0, 0, machine.settings())
    expect rig.home() == :homed(0)
    for side in Side.all { rig.table.ends.at(side).pulses_to_lose = lost.at(side) }
    expect rig.cut_to(255) == :arrived

    for side in Side.all { rig.table.ends.at(side).switch.bounce_ticks = bounce_ticks }
    outcome = rig.cut_to(0, speed)
    is_on_a_switch = Side.all.any(side => {
      end = rig.table.ends.at(side)
      end.position <= end.switch.closes_at
    })

    expect if is_on_a_switch { outcome is :failed(:switch_hit(_)) } else { outcome == :arrived }
    expect not rig.table.has_hit_a_stop
  }
}

test "however many steps were lost, a pass stops short of the near stop" (
  machine: Machine,
  lost: Both<u8>,
  route: Route,
  turned_to: Percent,
) {
  for percent in [100, turned_to] {
    var rig = Rig(0, 0, machine.settings())
    expect rig.home() == :homed(0)
    for side in Side.all { rig.table.ends.at(side).pulses_to_lose = lost.at(side) }
    expect rig.cut_to(255) == :arrived

    rig.driver.set_feed_dial(percent)
    rig.driver.cut_pass(stretches_of(route))
    expect rig.run() is :arrived | :failed(:switch_hit(_))
    expect not rig.table.has_hit_a_stop
  }
}
