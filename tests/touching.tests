import ../gantry { Ends, Side }
import ./rig { Rig }

test "touches agree up to the tolerance, and no further" {
  side = each(Side.all)
  shift = each(-3..=3)
  var rig = Rig(300, 300)
  rig.driver.home()
  rig.pass_approaches(each(2, 3))
  rig.table.ends.at(side).switch.closes_at += shift
  outcome = rig.run()
  expect rig.driver.is_homed == (shift.abs() <= 2)
  if shift.abs() > 2 { expect outcome == :failed(:touches_disagree(side)) }
}

test "switches that have moved a long way are reported as disagreeing, and not as missing" {
  var rig = Rig(300, 300)
  rig.driver.home()
  rig.pass_approaches(2)
  for side in Side.all { rig.table.ends.at(side).switch.closes_at -= 44 }  // Two search windows.
  expect rig.run() == :failed(:touches_disagree(:left)) and not rig.table.has_hit_a_stop
}

test "a switch that creeps a little on each touch fails the homing" {
  side = each(Side.all)
  var rig = Rig(300, 300)
  rig.driver.home()
  rig.pass_approaches(1)
  for _ in 0..2 {
    rig.pass_approaches(1)
    rig.table.ends.at(side).switch.closes_at -= 2
  }

  expect rig.run() == :failed(:touches_disagree(side))
}

test "a motor that slips between touches fails the homing" {
  side = each(Side.all)
  var rig = Rig(300, 300)
  rig.driver.home()
  rig.pass_approaches(2)
  rig.table.ends.at(side).pulses_to_lose = 3
  expect rig.run() == :failed(:touches_disagree(side))
}

test "a switch that sticks on any approach fails the homing" {
  side = each(Side.all)
  var rig = Rig(300, 300)
  rig.driver.home()
  rig.pass_approaches(each(0..4))
  rig.run_until(now => now.table.switches().at(side))
  rig.jam(side)
  expect rig.run() == :failed(:switch_stuck(side))
}

test "bouncing contacts and late interrupts don't move the result" {
  var rig = Rig(300, 300)
  rig.table.ends.left.switch.bounce_ticks = 30     // Three steps of a touch.
  rig.table.ends.right.switch.interrupt_delay = 8  // Four steps of the seek, but none of a touch.
  expect rig.home() == :homed(0)
  expect rig.table.position() == Ends { left: 12, right: 12 }
}

test "a latch holds its own end's count at the interrupt, and not at the switch's level" {
  side = each(Side.all)
  var rig = Rig(300, 315), drift = Ends { left: 0, right: 0 }
  expect rig.home() == :homed(15)

  // A touch takes 10 ticks a step, so this end seems to be one step further from home.
  rig.table.ends.at(side).switch.interrupt_delay = 12
  drift.at(side) = 1
  expect rig.recheck() == :on_position(drift)
}

test "a false interrupt during a touch fails the homing" {
  side = each(Side.all)
  var rig = Rig(300, 300)
  rig.driver.home()
  rig.pass_approaches(1)
  rig.run_to_position(12)
  rig.run_to_position(8)
  rig.driver.switch_closed(side)
  expect rig.run() == :failed(:false_touch(side))
}
