// Interrupts that don't come where their switches close.

import ../driver/samples { full_size }
import ../gantry { Ends, Outcome, Settings, Side }
import ./rig { Rig, blames }

// Runs the job. Each time the switch `from` closes, the interrupt of `onto` fires too.
fn Rig.run_crossed(edit self, from: Side, onto: Side) -> Outcome {
  while @driver.is_busy() {
    was_closed = @table.switches().at(from)
    @tick()
    if @table.switches().at(from) and not was_closed { @driver.switch_closed(onto) }
  }

  @run()
}

test "crossed interrupts don't get a crooked beam called square" {
  skew = each(130, 1_000)
  var rig = Rig(5_000, 5_000 + skew, full_size)
  rig.driver.home()
  expect blames(rig.run_crossed(:left, :right), :right)
  expect rig.table.skew() == skew and rig.driver.cut_to(1_000, 8_000) fails :not_homed
}

test "crossed interrupts don't stand in for a dead switch" {
  var rig = Rig(5_000, 5_000, full_size)
  rig.table.ends.right.switch.wiring = :dead
  rig.driver.home()
  expect blames(rig.run_crossed(:left, :right), :right)
}

test "crossed interrupts don't hide a slip from a recheck" {
  var rig = Rig.homed(full_size)
  expect rig.cut_to(100_000, 8_000) == :arrived
  rig.table.ends.right.pulses_to_lose = 64
  expect rig.cut_to(0, 8_000) == :arrived
  rig.driver.recheck()
  expect blames(rig.run_crossed(:left, :right), :right)
  expect rig.recheck() == :drifted(Ends { left: 0, right: 64 }) and rig.table.skew() == 0
}

test "retries with crossed interrupts don't pull the beam further out" {
  var rig = Rig(5_000, 4_900, Settings { ..full_size, switch_offset: 36 })
  for _ in 0..6 {
    rig.driver.home()
    expect blames(rig.run_crossed(:right, :left), :left) and rig.table.worst_skew == 100
  }
}
