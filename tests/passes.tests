// Passes that run through, and those that are refused.

import ../driver/samples { full_size }
import ../gantry { Ends, Refusal, Stretch }
import ./rig { Rig, board, stretches }

test "a board is cut in one motion, which crosses each joint at the lower speed" {
  var rig = Rig.homed(full_size)
  start = rig.table.ticks
  rig.driver.cut_pass(board)
  expect rig.driver.is_busy() and rig.driver.outcome is none
  for (joint, speed) in [(4_000, 2_000), (120_000, 3_000), (128_000, 3_000), (284_000, 2_000)] {
    rig.expect_crossing(joint, speed)
  }

  rig.expect_arrival(288_000, start, ms: 40_910)
  expect rig.table.position() == Ends { left: 288_160, right: 288_160 }
}

test "the same board takes longer as five cuts" {
  var rig = Rig.homed(full_size)
  start = rig.table.ticks
  for stretch in board { expect rig.cut_to(stretch.target, stretch.speed) == :arrived }
  rig.expect_arrival(288_000, start, ms: 41_240)
}

test "the stretches that are done are counted, until another kind of job starts" {
  var rig = Rig.homed(full_size)
  expect rig.driver.stretches_done() is none
  rig.driver.cut_pass(board)
  expect rig.driver.stretches_done() == 0
  rig.run_to(119_999)
  expect rig.driver.stretches_done() == 1
  rig.run_to(120_000)
  expect rig.driver.stretches_done() == 2
  expect rig.run() == :arrived and rig.driver.stretches_done() == 5

  match each(0..3) {
    0 => rig.driver.recheck()
    1 => rig.driver.home()
    else => rig.driver.cut_to(0, 8_000)
  }

  expect rig.driver.stretches_done() is none
}

test "it starts slowing as many stretches earlier as it takes" {
  var rig = Rig.homed(full_size)
  start = rig.table.ticks
  rig.driver.cut_pass(stretches([
    (100_000, 20_000),
    (100_500, 20_000),
    (101_000, 20_000),
    (110_000, 1_000),
  ]))

  // At full speed, a step takes two ticks. The slowing shows within 100 steps.
  rig.run_to(90_000)
  at_full_speed = rig.table.ticks
  rig.run_to(96_012)
  expect rig.table.ticks - at_full_speed == 2 * 6_012
  rig.run_to(96_112)
  expect rig.table.ticks - at_full_speed > 2 * 6_112

  rig.expect_crossing(100_000, 9_000)
  rig.run_to(101_000)
  expect rig.shortest_gap_to(110_000) == 40
  rig.expect_arrival(110_000, start, ms: 14_540)
}

// To 100, 200 and so on.
fn short_stretches(count: Size) -> List<Stretch> {
  List.filled_by(count, i => Stretch { target: 100 * (i + 1), speed: 20_000 })
}

test "32 short stretches at one speed are just like one cut" {
  var rig = Rig.homed(full_size), cut = Rig.homed(full_size)
  start = rig.table.ticks
  rig.driver.cut_pass(short_stretches(32))
  cut.driver.cut_to(3_200, 20_000)
  expect rig.run_beside(edit cut) == :arrived
  rig.expect_arrival(3_200, start, ms: 570)
  expect rig.driver.stretches_done() == 32
}

test "a stretch of no length doesn't slow the beam, and a turn is made at rest" {
  var rig = Rig.homed(full_size)
  start = rig.table.ticks
  rig.driver.cut_pass(stretches([
    (30_000, 20_000),
    (30_000, 1),
    (50_000, 20_000),
    (10_000, 20_000),
  ]))
  rig.expect_crossing(30_000, 20_000)
  expect rig.driver.stretches_done() == 2

  // It rests for two ticks, and the first step from rest takes 283.
  rig.run_to(50_000)
  turned_at = rig.table.ticks
  rig.run_until(now => now.driver.position().left != 50_000)
  expect rig.driver.position().left == 49_999 and rig.table.ticks - turned_at == 2 + 283

  expect rig.shortest_gap_to(10_000) == 5
  rig.expect_arrival(10_000, start, ms: 8_200)
  expect rig.driver.stretches_done() == 4
}

test "a pass of no length is done at once, and arrives on the next tick" {
  var rig = Rig.homed()
  rig.driver.cut_pass(stretches([(0, 10), (0, 500)]))
  expect rig.driver.is_busy() and rig.driver.stretches_done() == 2
  rig.tick()
  expect rig.driver.outcome == :arrived and rig.driver.position() == Ends { left: 0, right: 0 }
}

fn with_third_at(target: Int) -> List<Stretch> {
  stretches([(1_000, 2_000), (2_000, 2_000), (target, 2_000), (5_000, 0)])
}

const bad_passes: List<(List<Stretch>, Refusal)> = [
  ([], :no_stretches),
  (short_stretches(33), :too_many_stretches),
  (with_third_at(-1) + short_stretches(29), :too_many_stretches),
  (with_third_at(336_001), :bad_stretch(2, :beyond_travel)),
  (with_third_at(336_000), :bad_stretch(3, :speed_out_of_range)),
  (stretches([(0, 20_001)]), :bad_stretch(0, :speed_out_of_range)),
  (stretches([(Int.min_value(), Int.max_value())]), :bad_stretch(0, :beyond_travel)),
]

test "a bad pass is refused whole, and nothing changes" {
  (bad, refusal) = each(bad_passes)
  var rig = Rig.homed(full_size)
  rig.driver.set_feed_dial(each(10, 100, 200))
  expect rig.driver.cut_pass(bad) fails Refusal(actual) and actual == refusal
  for _ in 0..1_000 { rig.tick() }
  expect rig.driver.outcome == :homed(0) and rig.driver.stretches_done() is none
  expect rig.driver.position() == Ends { left: 0, right: 0 }
}

test "any pass is first refused as not homed, and then as busy" {
  any_pass = each(bad_passes.map(bad => bad.0) + [board])
  var rig = Rig(300, 300, full_size)
  expect rig.driver.cut_pass(any_pass) fails :not_homed
  rig.driver.home()
  expect rig.driver.cut_pass(any_pass) fails :not_homed
  expect rig.run() == :homed(0)
  rig.driver.cut_pass(board)
  expect rig.driver.cut_pass(any_pass) fails :busy
  expect rig.driver.cut_to(0, 8_000) fails :busy
}

expect "{Refusal.bad_stretch(2, :beyond_travel)}"
  == "in stretch 3, the position has to be from 0 to travel"
