// Passes that are stopped and resumed, or that meet a switch.

import ../driver/samples { full_size }
import ../gantry { Ends, Side }
import ./rig { Rig, board, stretches }

// Stops the board where it's already slowing for the knot.
fn Rig.stopped_in_the_knot() -> Rig {
  var rig = Rig.homed(full_size)
  rig.driver.cut_pass(board)
  rig.run_to(119_500)
  rig.driver.stop()
  expect rig.run() == :stopped
  rig
}

test "a stop brakes on into the next stretch, and the one that it finishes counts" {
  rig = Rig.stopped_in_the_knot()
  expect (rig.driver.position().left - 120_112).abs() <= 3
  expect rig.driver.is_homed and rig.driver.stretches_done() == 2
}

test "a pass that's braking for a stop or a switch never turns back" {
  var rig = Rig.homed()
  rig.driver.cut_pass(stretches([(300, 1_000), (0, 1_000)]))
  rig.run_to(each(260, 300))
  for _ in 0..each(0..=2) { rig.tick() }  // At 300, the beam is ready to set off back after one.

  is_fault = each(true, false)
  if is_fault { rig.jam(:left) } else { rig.driver.stop() }
  expect rig.run() == if is_fault { :failed(:switch_hit(:left)) } else { :stopped }
  expect rig.driver.is_homed == not is_fault
  expect rig.driver.position() == Ends { left: 300, right: 300 }
  expect rig.driver.stretches_done() == 1
}

test "a switch that closes on any tick of a pass fails it, up to the very last" {
  side = each(Side.all)
  pass = stretches([(3, 1_000), (5, 100), (2, 1_000), (2, 10)])
  var whole = Rig.homed()
  start = whole.table.ticks
  whole.driver.cut_pass(pass)
  expect whole.run() == :arrived
  for ticks in 0..whole.table.ticks - start {
    var rig = Rig.homed()
    rig.driver.cut_pass(pass)
    for _ in 0..ticks { rig.tick() }
    rig.jam(side)
    expect rig.run() == :failed(:switch_hit(side)) and not rig.driver.is_homed
  }
}

test "after a stall, a pass stops within the overtravel and goes no further" {
  var rig = Rig.homed(full_size)
  for side in Side.all { rig.table.ends.at(side).pulses_to_lose = 8_000 }
  rig.driver.cut_pass(stretches([(100_000, 8_000), (0, 20_000), (50_000, 8_000)]))
  expect rig.run() == :failed(:switch_hit(:left)) and not rig.table.has_hit_a_stop
  for _ in 0..1_000 { rig.tick() }
  expect rig.table.position() == Ends { left: -800, right: -800 }
  expect rig.driver.stretches_done() == 1
  expect rig.driver.resume() fails :not_homed
  expect rig.recheck() == :drifted(Ends { left: -8_000, right: -8_000 })
}

test "a resume runs what's left, even after a refused call" {
  var rig = Rig.stopped_in_the_knot()
  expect rig.driver.cut_to(336_001, 8_000) fails :beyond_travel
  expect rig.driver.cut_pass([]) fails :no_stretches
  start = rig.table.ticks
  rig.driver.resume()
  expect rig.driver.outcome is none and rig.driver.stretches_done() == 2
  expect rig.driver.resume() fails :busy

  // 3,000 steps a second is 13.3 ticks a step.
  expect rig.shortest_gap_to(128_000) == 13
  rig.expect_arrival(288_000, start, ms: 24_290)
  expect rig.driver.resume() fails :no_pass_to_resume
  expect rig.driver.stretches_done() == 5 and rig.driver.outcome == :arrived
}

test "a resume uses the dial as it is then, and setting it leaves the stopped pass as it was" {
  var rig = Rig.stopped_in_the_knot()
  rest = rig.driver.position()
  rig.driver.set_feed_dial(50)
  for _ in 0..1_000 { rig.tick() }
  expect rig.driver.position() == rest and (rest.left - 120_112).abs() <= 3
  expect rig.driver.outcome == :stopped and rig.driver.stretches_done() == 2

  // 1,500 steps a second is 26.7 ticks a step.
  start = rig.table.ticks
  rig.driver.resume()
  expect rig.shortest_gap_to(128_000) == 26
  rig.expect_arrival(288_000, start, ms: 48_340)
}

test "turning the dial between resumes doesn't compound" {
  var rig = Rig.stopped_in_the_knot()
  rest = rig.driver.position()
  rig.driver.set_feed_dial(50)
  rig.driver.resume()
  rig.driver.stop()
  expect rig.run() == :stopped and rig.driver.position() == rest

  // 4,500 steps a second is 8.9 ticks a step.
  rig.driver.set_feed_dial(150)
  start = rig.table.ticks
  rig.driver.resume()
  expect rig.shortest_gap_to(128_000) == 8
  rig.expect_arrival(288_000, start, ms: 16_320)
}

test "a stopped pass is forgotten once a switch has read closed" {
  var rig = Rig.stopped_in_the_knot()
  rig.jam(:left)
  rig.tick()
  rig.mend(:left)
  expect rig.driver.resume() fails :not_homed
  expect rig.driver.stretches_done() == 2
  expect rig.recheck() is :on_position(_)
  expect rig.driver.resume() fails :no_pass_to_resume
}

test "a stopped pass is forgotten once a cut starts, and a cut can't be resumed" {
  var rig = Rig.stopped_in_the_knot()
  rig.driver.cut_to(130_000, 8_000)
  rig.run_to(125_000)
  rig.driver.stop()
  expect rig.run() == :stopped
  expect rig.driver.resume() fails :no_pass_to_resume
}

test "a stopped pass is forgotten once another pass starts" {
  var rig = Rig.stopped_in_the_knot()
  rig.driver.cut_pass(stretches([(100_000, 8_000)]))
  rig.driver.stop()
  expect rig.run() == :stopped and rig.driver.stretches_done() == 0
  rig.driver.resume()
  expect rig.run() == :arrived and rig.driver.position().left == 100_000
}

test "there's nothing to resume before any pass, or while one is still braking" {
  var rig = Rig(300, 300)
  expect rig.driver.resume() fails :not_homed
  expect rig.home() == :homed(0)
  expect rig.driver.resume() fails :no_pass_to_resume
  rig.driver.cut_pass(stretches([(600, 1_000)]))
  rig.run_to(200)
  rig.driver.stop()
  expect rig.driver.resume() fails :busy
}

test "a resume with nothing left arrives without moving" {
  var rig = Rig.homed()
  rig.driver.cut_pass(stretches([(300, 1_000), (300, 10)]))
  rig.run_to(290)
  rig.driver.stop()
  expect rig.run() == :stopped and rig.driver.stretches_done() == 2
  rig.driver.resume()
  rig.tick()
  expect rig.driver.outcome == :arrived and rig.driver.position() == Ends { left: 300, right: 300 }
}
