import ../gantry { Ends, Side }
import ./rig { Rig }

test "cuts are refused before a homing, during one, and after one that failed or was stopped" {
  var rig = Rig(300, 300)
  expect rig.driver.cut_to(100, 500) fails :not_homed
  expect rig.home() == :homed(0)

  rig.driver.home()
  expect rig.driver.cut_to(100, 500) fails :not_homed
  rig.pass_approaches(4)
  rig.driver.stop()
  expect rig.run() == :stopped
  expect rig.driver.cut_to(100, 500) fails :not_homed

  rig.rewire(:left, :dead)
  expect rig.home() is :failed(_)
  expect rig.driver.cut_to(100, 500) fails :not_homed
}

test "a cut ends exactly where it was sent" {
  var rig = Rig.homed()
  for target in [600, 599, 599, 1, 0, 250] {
    expect rig.cut_to(target) == :arrived
    expect rig.driver.position() == Ends { left: target, right: target }
    expect rig.table.position() == Ends { left: target + 12, right: target + 12 }
  }
}

test "a cut has to stay on the table, at a speed that the machine can do" {
  var rig = Rig.homed()
  for target in [Int.min_value(), -1, 601, Int.max_value()] {
    expect rig.driver.cut_to(target, 500) fails :beyond_travel
  }

  for speed in [Int.min_value(), 0, 9, 1_001, Int.max_value()] {
    expect rig.driver.cut_to(100, speed) fails :speed_out_of_range
  }

  rig.driver.cut_to(100, 10)
  expect rig.driver.cut_to(200, 500) fails :busy
  expect rig.driver.home() fails :busy
}

test "the last outcome is kept through a refusal, and is gone while a cut runs" {
  var rig = Rig.homed()
  expect rig.driver.cut_to(601, 500) fails :beyond_travel
  expect rig.driver.outcome == :homed(0)

  rig.driver.cut_to(100, 500)
  while rig.driver.is_busy() {
    expect rig.driver.outcome is none
    rig.tick()
  }

  expect rig.driver.outcome == :arrived
}

test "a cut takes as long as its speed and its ramps say" {
  var rig = Rig.homed()
  start = rig.table.ticks
  rig.driver.cut_to(600, 400)
  expect rig.run() == :arrived

  // 600 steps at 400 a second take 1.5 s, and the ramps add 0.04 s.
  expect (rig.table.ticks - start - 1_540).abs() <= 2
}

test "a cut that's stopped ramps down, and keeps its place" {
  var rig = Rig.homed()
  rig.driver.cut_to(600, 1_000)
  rig.run_to(200)
  rig.driver.stop()
  expect rig.run() == :stopped and rig.driver.is_homed
  expect rig.driver.position() == Ends { left: 250, right: 250 }
  expect rig.cut_to(0) == :arrived and rig.table.position() == Ends { left: 12, right: 12 }
}

test "a cut that runs into a switch is stopped, and the gantry has to be homed again" {
  side = each(Side.all)
  var rig = Rig.homed()
  rig.table.ends.at(side).pulses_to_lose = each(12, 18)
  expect rig.cut_to(300) == :arrived
  expect rig.cut_to(0) == :failed(:switch_hit(side))
  expect rig.driver.cut_to(100, 500) fails :not_homed
  expect rig.home() is :homed(_)
}

test "a switch that closes on any tick of a cut fails it, up to the very last" {
  side = each(Side.all)
  target = each(0, 3)
  var whole = Rig.homed()
  start = whole.table.ticks
  expect whole.cut_to(target) == :arrived
  for ticks in 0..whole.table.ticks - start {
    var rig = Rig.homed()
    rig.driver.cut_to(target, 1_000)
    for _ in 0..ticks { rig.tick() }
    rig.jam(side)
    expect rig.run() == :failed(:switch_hit(side)) and not rig.driver.is_homed
  }
}

test "a false interrupt during a cut is ignored" {
  var rig = Rig.homed()
  rig.driver.cut_to(300, 500)
  for _ in 0..100 { rig.tick() }
  rig.driver.switch_closed(each(Side.all))
  expect rig.run() == :arrived
}
