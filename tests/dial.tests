// Setting the feed dial, and what it does to each kind of job.

import ../driver/samples { full_size, small }
import ../gantry { Refusal, Settings }
import ./rig { Rig, board, stretches }

test "a cut runs at the dial's share of its speed" {
  var rig = Rig.homed(full_size)
  rig.driver.set_feed_dial(150)
  rig.expect_cut(100_000, 8_000, runs_at: 12_000, ms: 8_630)
  rig.driver.set_feed_dial(50)
  rig.expect_cut(0, 6_000, runs_at: 3_000, ms: 33_410)
}

test "a share is rounded down to a whole step a second" {
  var rig = Rig.homed(full_size)
  rig.driver.set_feed_dial(199)
  rig.expect_cut(10, 1, runs_at: 1, ms: 10_000)
}

test "a share is never below the lowest speed that a cut takes" {
  var rig = Rig.homed(full_size)
  rig.driver.set_feed_dial(10)
  rig.expect_cut(10, 5, runs_at: 1, ms: 10_000)
}

test "that lowest speed depends on the machine" {
  // A unit of speed is 11.9 steps a second here, and a step is 84 units.
  var rig = Rig.homed(Settings { ..small, acceleration: 12_001 })
  rig.driver.set_feed_dial(10)
  start = rig.table.ticks
  expect rig.cut_to(10, each(12, 119)) == :arrived and rig.table.ticks - start == 10 * 84 + 2
}

test "a share is never above max_speed, or the limit toward home" {
  var rig = Rig.homed(full_size)
  rig.driver.set_feed_dial(200)
  rig.expect_cut(100_000, 15_000, runs_at: 20_000, ms: 5_500)
  rig.expect_cut(0, 6_000, runs_at: 8_000, ms: 12_700)
}

test "toward home, the share is of the speed that was given, and not of the limit" {
  var rig = Rig.homed(full_size)
  expect rig.cut_to(100_000, 20_000) == :arrived
  rig.driver.set_feed_dial(25)
  rig.expect_cut(0, 20_000, runs_at: 5_000, ms: 20_125)
}

test "a cut is taken or refused on its speed as given" {
  var rig = Rig.homed(full_size)
  rig.driver.set_feed_dial(each(10, 200))
  for speed in [Int.min_value(), 0, 20_001, Int.max_value()] {
    expect rig.driver.cut_to(10, speed) fails :speed_out_of_range
  }

  for speed in [1, 20_000] { expect rig.cut_to(0, speed) == :arrived }
}

test "each stretch of a pass runs at the dial's share of its speed" {
  var rig = Rig.homed(full_size)
  rig.driver.set_feed_dial(125)
  start = rig.table.ticks
  rig.driver.cut_pass(board)
  expect rig.driver.set_feed_dial(50) fails :busy
  for (joint, speed) in [(4_000, 2_500), (120_000, 3_750), (128_000, 3_750), (284_000, 2_500)] {
    rig.expect_crossing(joint, speed)
  }

  rig.expect_arrival(288_000, start, ms: 32_830)
}

test "a pass is taken even if its shares are out of range, and runs at the nearest that isn't" {
  (percent, fast, slow) = each((10, 2_000, 1), (200, 20_000, 2))
  var rig = Rig.homed(full_size), plain = Rig.homed(full_size)
  rig.driver.set_feed_dial(percent)
  rig.driver.cut_pass(stretches([(30_000, 20_000), (30_002, 1), (20_000, 20_000)]))
  plain.driver.cut_pass(stretches([(30_000, fast), (30_002, slow), (20_000, fast)]))
  expect rig.run_beside(edit plain) == :arrived
}

test "turning the dial up can bring a slow stretch and a fast one both to max_speed" {
  var rig = Rig.homed(full_size), cut = Rig.homed(full_size)
  start = rig.table.ticks
  rig.driver.set_feed_dial(200)
  rig.driver.cut_pass(stretches([(50_000, 10_000), (100_000, 20_000)]))
  cut.driver.cut_to(100_000, 20_000)
  expect rig.run_beside(edit cut) == :arrived and rig.table.ticks - start == 220_001
}

test "the dial starts at 100, and goes from 10 to 200 on a gantry that was never homed" {
  var rig = Rig(300, 300, full_size)
  expect rig.driver.feed_dial() == 100
  for percent in [Int.min_value(), 9, 201, Int.max_value()] {
    expect rig.driver.set_feed_dial(percent) fails :dial_out_of_range
    expect rig.driver.feed_dial() == 100
  }

  for percent in [10, 200] {
    rig.driver.set_feed_dial(percent)
    expect rig.driver.feed_dial() == percent
    expect rig.driver.outcome is none and not rig.driver.is_busy()
  }
}

test "a homing and a recheck ignore the dial, which can't be set while they run" {
  percent = each(10, 200)
  var rig = Rig(300, 430, full_size), plain = Rig(300, 430, full_size)
  rig.driver.set_feed_dial(percent)
  rig.driver.home()
  plain.driver.home()
  for refused in [50, 9] { expect rig.driver.set_feed_dial(refused) fails :busy }
  expect rig.run_beside(edit plain) == :homed(130)

  rig.driver.recheck()
  plain.driver.recheck()
  expect rig.driver.set_feed_dial(50) fails :busy
  expect rig.run_beside(edit plain) is :on_position(_)
  expect rig.driver.feed_dial() == percent
}

test "the dial stays through a stop and a fault, and can't be set until the beam is at rest" {
  var rig = Rig.homed()
  rig.driver.set_feed_dial(70)
  rig.driver.cut_to(600, 1_000)
  rig.run_to(100)
  expect rig.driver.set_feed_dial(50) fails :busy
  rig.driver.stop()
  expect rig.driver.set_feed_dial(70) fails :busy
  expect rig.run() == :stopped and rig.driver.feed_dial() == 70

  rig.jam(:left)
  expect rig.cut_to(600) == :failed(:switch_hit(:left)) and rig.driver.feed_dial() == 70
  rig.driver.set_feed_dial(50)
  expect rig.driver.outcome == :failed(:switch_hit(:left)) and not rig.driver.is_homed
}

expect "{Refusal.dial_out_of_range}" == "the feed dial has to be from 10 to 200 percent"
