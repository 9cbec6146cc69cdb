import ../driver/samples { full_size, small }
import ../gantry { Ends, Settings, Side }
import ./rig { Rig }

test "it finds the switches from anywhere between the stops, and backs off them" {
  start = each(-57, -1, 0, 1, 12, 300, 681)
  var rig = Rig(start, start)
  expect not rig.driver.is_homed
  expect rig.home() == :homed(0) and rig.driver.is_homed
  expect rig.table.position() == Ends { left: 12, right: 12 } and not rig.table.has_hit_a_stop
}

test "a switch that stays closed after backing off fails the homing" {
  side = each(Side.all)
  var rig = Rig(612, 612)
  rig.jam(side)
  expect rig.home() == :failed(:switch_stuck(side))
  expect not rig.driver.is_homed and not rig.table.has_hit_a_stop
}

test "a retry doesn't back off again until the stuck switch has opened" {
  side = each(Side.all)
  var rig = Rig(612, 612)
  rig.jam(side)
  expect rig.home() == :failed(:switch_stuck(side))
  rig.tick()
  expect rig.driver.home() fails :still_stuck(side)

  rig.mend(side)
  rig.tick()
  expect rig.home() == :homed(0) and not rig.table.has_hit_a_stop
}

test "if both switches stick and one is freed, the retry doesn't back off into the far stop" {
  var rig = Rig(612, 612)
  for side in Side.all { rig.jam(side) }
  expect rig.home() == :failed(:switch_stuck(:left))
  rig.mend(:left)
  rig.tick()
  expect rig.home() == :failed(:switch_stuck(:right)) and not rig.table.has_hit_a_stop
}

test "if a stuck switch opens and sticks again, the retry doesn't back off into the far stop" {
  side = each(Side.all)
  var rig = Rig(612, 612)
  rig.jam(side)
  expect rig.home() == :failed(:switch_stuck(side))
  rig.mend(side)
  rig.tick()
  rig.jam(side)
  expect rig.home() == :failed(:switch_stuck(side)) and not rig.table.has_hit_a_stop
}

test "a homing that succeeds gives back the room for backing off" {
  var rig = Rig(-57, -57)
  expect rig.home() == :homed(0)
  for side in Side.all { rig.table.ends.at(side).pulses_to_lose = 500 }
  expect rig.cut_to(600) == :arrived
  expect rig.cut_to(0) == :failed(:switch_hit(:left))
  expect rig.recheck() == :drifted(Ends { left: -500, right: -500 })
}

test "a beam that's pushed onto the switches after the room is used up has to be pushed off" {
  var rig = Rig(300, 300)
  rig.jam(:left)
  expect rig.home() == :failed(:switch_stuck(:left))
  rig.mend(:left)
  rig.tick()
  rig.push_to(-10)
  expect rig.home() == :failed(:switch_stuck(:left)) and rig.table.position().left == -10

  // It has to be clear by `back_off`, less the tolerance.
  rig.push_to(each(1, 9))
  expect rig.home() == :failed(:out_of_room)
  rig.push_to(each(10, 12, 300))
  expect rig.home() == :homed(0) and rig.table.position() == Ends { left: 12, right: 12 }
}

test "a beam that's against the near stop homes, though its switches scatter" (seed: u64) {
  var rig = Rig(-800, -800, full_size, seed)
  for side in Side.all { rig.table.ends.at(side).switch.scatter = 3 }
  expect rig.home() is :homed(_) and not rig.table.has_hit_a_stop
}

// Starts a homing and stops it after 40 ms, in which it goes about 15 steps, three times over.
fn Rig.start_and_stop(edit self) {
  for _ in 0..3 {
    @driver.home()
    for _ in 0..40 { @tick() }
    @driver.stop()
    expect @run() == :stopped
  }
}

test "homings that are stopped on a stuck switch don't walk the beam into the far stop" {
  side = each(Side.all)
  var rig = Rig(612, 612)
  rig.jam(side)
  rig.start_and_stop()
  expect rig.home() == :failed(:switch_stuck(side))
  expect rig.table.position() == Ends { left: 681, right: 681 } and not rig.table.has_hit_a_stop
}

test "homings that are stopped on a sound switch still get clear of it" {
  var rig = Rig(-57, -57)
  rig.start_and_stop()
  expect rig.table.switches().left and rig.home() == :homed(0)
}

test "squaring one end doesn't use up the room that the other needs to get clear" {
  // The right end starts at its stop, and the left one is 15 steps nearer home.
  var rig = Rig(-97, -82, Settings { ..small, switch_offset: 20, overtravel: 102 })
  rig.driver.home()
  rig.run_until(now => now.table.skew() == 0 and now.table.switches().right)
  rig.driver.stop()
  expect rig.run() == :stopped
  expect rig.home() == :homed(0)
}

test "a squaring that's stopped partway still counts toward the room" {
  var rig = Rig(-97, -82, Settings { ..small, switch_offset: 20, overtravel: 102 })
  rig.driver.home()
  rig.run_until(now => now.table.skew() == 8)
  rig.driver.stop()
  expect rig.run() == :stopped
  squared_to = rig.table.position()

  // This one is stopped as it nears the switches, and the next finds one of them stuck.
  rig.driver.home()
  rig.run_until(now => now.table.switches().right)
  rig.driver.stop()
  expect rig.run() == :stopped
  rig.jam(:right)
  expect rig.home() == :failed(:switch_stuck(:right)) and rig.table.position() == squared_to
}

test "a switch that needs more room to open than the beam backs off counts as stuck" {
  side = each(Side.all)
  var rig = Rig(300, 300)
  rig.table.ends.at(side).switch.hysteresis = 12
  expect rig.home() == :failed(:switch_stuck(side))
}

test "a dead switch fails the homing, with no twist and no crash" {
  side = each(Side.all)
  skew = each(-20, 0, 20)
  var rig = Rig(300, 300 + skew)
  rig.rewire(side, :dead)
  expect rig.home() == :failed(:switch_not_found(side))
  expect rig.table.skew() == skew and not rig.table.has_hit_a_stop
}

test "the search ends even if both switches are dead" {
  var rig = Rig(300, 300)
  for side in Side.all { rig.rewire(side, :dead) }
  expect rig.home() == :failed(:switch_not_found(:left))
}

test "the beam stops at the switches even if no interrupt comes" {
  var rig = Rig(300, 300)
  for side in Side.all { rig.rewire(side, :no_interrupt) }
  expect rig.home() == :failed(:no_interrupt(:left)) and not rig.table.has_hit_a_stop
}

test "one job runs at a time" {
  var rig = Rig(300, 300)
  rig.driver.home()
  expect rig.driver.home() fails :busy
  expect rig.driver.outcome is none
  expect rig.run() == :homed(0) and rig.driver.outcome == :homed(0)
}

test "motors that lose a whole back-off look like a stuck switch, and have to be pushed clear" {
  var rig = Rig(-100, -100, full_size)
  for side in Side.all { rig.table.ends.at(side).pulses_to_lose = 960 }
  expect rig.home() == :failed(:switch_stuck(:left))
  expect rig.driver.home() fails :still_stuck(:left)

  if each(true, false) {
    rig.push_to(156)
    expect rig.home() == :failed(:out_of_room)
  } else {
    rig.push_to(157)
    expect rig.home() == :homed(0) and rig.table.position() == Ends { left: 160, right: 160 }
  }
}

test "a beam that starts against the far stop with a stuck switch is driven into that stop" {
  var rig = Rig(337_120, 337_120, full_size)
  rig.jam(:left)
  expect rig.home() == :failed(:switch_stuck(:left)) and rig.table.has_hit_a_stop
  expect rig.driver.position() == Ends { left: 960, right: 960 }
  expect rig.table.position() == Ends { left: 337_120, right: 337_120 }
}
