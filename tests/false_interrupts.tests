// Interrupts that don't come where their switches close.

import ../driver/samples { full_size }
import ../gantry { Both, Ends, Fault, Outcome, Settings, Side }
import ../simulator { Wiring }
import ./rig { Rig }

// Runs the job. Each time the switch `from` closes, the interrupt of `onto` fires too.
fn Rig.run_crossed(edit self, from: Side, onto: Side) -> Outcome {
  while @driver.is_busy() {
    was_closed = @table.switches().at(from)
    @tick()
    if @table.switches().at(from) and not was_closed { @driver.switch_closed(onto) }
  }

  @run()
}

test "crossed interrupts don't get a crooked beam called square" {
  skew = each(130, 1_000)
  var rig = Rig(5_000, 5_000 + skew, full_size)
  rig.driver.home()
  expect rig.run_crossed(:left, :right) == :failed(:false_touch(:right))
  expect rig.table.skew() == skew and rig.driver.cut_to(1_000, 8_000) fails :not_homed
}

test "crossed interrupts don't stand in for a dead switch" {
  var rig = Rig(5_000, 5_000, full_size)
  rig.rewire(:right, :dead)
  rig.driver.home()
  expect rig.run_crossed(:left, :right) == :failed(:false_touch(:right))
}

test "crossed interrupts don't hide a slip from a recheck" {
  var rig = Rig.homed(full_size)
  expect rig.cut_to(100_000, 8_000) == :arrived
  rig.table.ends.right.pulses_to_lose = 64
  expect rig.cut_to(0, 8_000) == :arrived
  rig.driver.recheck()
  expect rig.run_crossed(:left, :right) == :failed(:false_touch(:right))
  expect rig.recheck() == :drifted(Ends { left: 0, right: 64 }) and rig.table.skew() == 0
}

test "retries with crossed interrupts don't pull the beam further out" {
  var rig = Rig(5_000, 4_900, Settings { ..full_size, switch_offset: 36 })
  for _ in 0..6 {
    rig.driver.home()
    expect rig.run_crossed(:right, :left) == :failed(:false_touch(:left))
      and rig.table.worst_skew == 100
  }
}

expect "{Fault.false_touch(:right)}" == "the right switch didn't close where its interrupt came"

test "a false interrupt isn't blamed on the switch that the touch then stops short of" {
  var rig = Rig(5_000, 5_130, full_size)
  rig.driver.home()
  rig.pass_approaches(1)
  rig.run_to_position(160)
  rig.run_to_position(150)
  rig.driver.switch_closed(:left)
  expect rig.run() == :failed(:false_touch(:left))
}

const ticks_per_ms = full_size.tick_rate / 1_000

// One is a common delay. The other is README.md's limit, with the most skew that there may be.
test "switches that bounce and interrupts that are a little late still home" {
  (skew, late_ms) = each((130, 1), (240, 18))
  var rig = Rig(5_000, 5_000 + skew, full_size)
  for side in Side.all {
    rig.table.ends.at(side).switch.bounce_ticks = 5 * ticks_per_ms
    rig.table.ends.at(side).switch.interrupt_delay = late_ms * ticks_per_ms
  }

  expect rig.home() == :homed(skew) and rig.table.skew() == 0
}

// Homes with the interrupts on time, and each level faked to be as it was so many ticks before.
fn Rig.home_with_late_levels(edit self, ticks: Int) -> Outcome {
  var history = List.filled(ticks, @table.switches())
  @driver.home()
  while @driver.is_busy() {
    levels = Both { left: @table.position().left <= 0, right: @table.position().right <= 0 }
    for side in Side.all {
      if levels.at(side) and not history[history.size - 1].at(side) { @driver.switch_closed(side) }
      @fake_level(side, history[history.size - ticks].at(side))
    }

    history.push(levels)
    @tick()
  }

  @run()
}

test "levels that are read a little late still home" {
  (skew, late_ms) = each((130, 2), (240, 18))
  var rig = Rig(5_000, 5_000 + skew, full_size)
  expect rig.home_with_late_levels(late_ms * ticks_per_ms) == :homed(skew)
  expect rig.table.position() == Ends { left: 160, right: 160 }
}

test "interrupts or levels that are too late fail the homing, and pull nothing" {
  var rig = Rig(5_000, 5_130, full_size)
  outcome = if each(true, false) {
    rig.home_with_late_levels(26 * ticks_per_ms)
  } else {
    rig.table.ends.left.switch.interrupt_delay = 26 * ticks_per_ms
    rig.home()
  }

  expect outcome == :failed(:false_touch(:left)) and rig.table.skew() == 130
}

test "a level that's wrong for a moment, before or after the switch closes, doesn't spoil a touch" {
  var rig = Rig(300, 315)
  rig.driver.home()
  rig.pass_approaches(1)
  rig.run_to_position(12)
  (position, wiring) = each((5, Wiring.stuck_closed), (-8, :dead))
  rig.run_to_position(position)
  rig.rewire(:left, wiring)
  rig.tick()
  rig.mend(:left)
  expect rig.run() == :homed(15)
}

test "a stop while a touch waits for a level isn't a fault" {
  var rig = Rig(300, 300)
  rig.driver.home()
  rig.pass_approaches(1)
  rig.run_to_position(12)
  rig.run_to_position(2)
  for side in Side.all { rig.driver.switch_closed(side) }
  rig.driver.stop()
  expect rig.run() == :stopped
}
