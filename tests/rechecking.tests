import ../driver/samples { full_size }
import ../gantry { Ends, Side }
import ./rig { Rig }

test "there's nothing to recheck before the first homing" {
  var rig = Rig(300, 300)
  expect rig.driver.recheck() fails :not_homed
}

test "a recheck says how far each side had drifted, and puts it right" {
  var rig = Rig.homed()
  rig.table.ends.left.pulses_to_lose = 7
  expect rig.cut_to(500) == :arrived
  rig.table.ends.right.pulses_to_lose = 4
  expect rig.cut_to(100) == :arrived
  expect rig.recheck() == :drifted(Ends { left: -7, right: 4 })
  expect rig.table.position() == Ends { left: 12, right: 12 }
  expect rig.recheck() == :on_position(Ends { left: 0, right: 0 })
}

test "a drift within the tolerance isn't called lost steps" {
  steps = each(-3..=3)
  side = each(Side.all)
  var rig = Rig.homed(), drift = Ends { left: 0, right: 0 }
  rig.table.ends.at(side).position += steps
  drift.at(side) = steps
  expect rig.recheck() == if steps.abs() == 3 { :drifted(drift) } else { :on_position(drift) }
}

test "a long stall of both motors is measured too" {
  var rig = Rig.homed()
  expect rig.cut_to(600) == :arrived
  for side in Side.all { rig.table.ends.at(side).pulses_to_lose = 590 }
  expect rig.cut_to(0) == :arrived
  expect rig.recheck() == :drifted(Ends { left: 590, right: 590 })
}

test "the drift is still reported after a fault" {
  var rig = Rig.homed()
  rig.table.ends.right.pulses_to_lose = 15
  expect rig.cut_to(300) == :arrived
  expect rig.cut_to(0) == :failed(:switch_hit(:right))

  rig.rewire(:left, :dead)
  expect rig.recheck() == :failed(:switch_not_found(:left))
  expect rig.driver.cut_to(100, 500) fails :not_homed

  rig.mend(:left)
  expect rig.recheck() == :drifted(Ends { left: 0, right: -15 }) and rig.driver.is_homed
}

test "scatter within the tolerance is never taken for lost steps" (seed: u64) {
  var rig = Rig(50, 50, seed: seed)
  for side in Side.all { rig.table.ends.at(side).switch.scatter = 2 }
  expect rig.home() is :homed(_)
  for _ in 0..3 { expect rig.recheck() is :on_position(_) }
}

test "a recheck is much quicker after a cut back to 0" {
  no_drift = Ends { left: 0, right: 0 }
  var far = Rig.homed(full_size), near = Rig.homed(full_size)
  expect far.cut_to(288_000, 20_000) == :arrived and near.cut_to(288_000, 20_000) == :arrived
  start = far.table.ticks
  expect far.recheck() == :on_position(no_drift) and far.table.ticks == start + 3_749_510

  expect near.cut_to(0, 20_000) == :arrived and near.table.ticks == start + 1_448_001
  expect near.recheck() == :on_position(no_drift)
  expect near.table.ticks == start + 1_448_001 + 149_510
}

test "a slip is pulled out up to what the frame allows, and is left as it is beyond that" {
  lost = each(240, 241, 244)
  var rig = Rig.homed(full_size)
  rig.table.ends.right.pulses_to_lose = lost
  expect rig.cut_to(100_000, 8_000) == :arrived
  expect rig.recheck() == match lost {
    240 => :drifted(Ends { left: 0, right: -240 })
    241 => :failed(:out_of_square(-241))
    else => :failed(:switch_not_found(:left))
  }

  expect rig.table.skew() == if lost == 240 { 0 } else { -lost }
}
