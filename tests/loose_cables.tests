// Switches that are wired normally closed, on cables that break and mend.

import ../driver/samples { full_size }
import ../gantry { Ends, Fault, Outcome, Side }
import ./rig { Rig }

const furthest = 336_000 + 800 + 160

fn Rig.at_the_far_end() -> Rig {
  var rig = Rig.homed(full_size)
  expect rig.cut_to(336_000, 20_000) == :arrived
  rig
}

fn Rig.tick_within_room(edit self) {
  @tick()
  expect max(@driver.position().left, @driver.position().right) <= furthest
  expect not @table.has_hit_a_stop
}

fn Rig.run_within_room(edit self) -> Outcome {
  while @driver.is_busy() { @tick_within_room() }
  @run()
}

test "cables that break early in each seek don't walk the beam into the far stop" {
  var rig = Rig.at_the_far_end()
  if each(true, false) {
    for side in Side.all { rig.break_cable(side) }
    expect rig.recheck() == :failed(:switch_stuck(:left))
    expect rig.driver.position() == Ends { left: furthest, right: furthest }
  }

  for _ in 0..10 {
    for side in Side.all { rig.mend(side) }
    for _ in 0..10 { rig.tick_within_room() }
    rig.driver.recheck()
    for _ in 0..400 { rig.tick_within_room() }
    for side in Side.all { rig.break_cable(side) }
    expect rig.run_within_room() == :failed(:switch_stuck(:left))
  }

  for side in Side.all { rig.mend(side) }
  rig.tick()
  expect rig.recheck() == :on_position(Ends { left: 0, right: 0 })
}

test "cables that break and mend every few ms neither home the gantry nor walk it away" {
  half_period = each(200, 40, 500, 1_300)  // The first is 5 ms.
  first_half = each(0, 1)
  var rig = Rig.at_the_far_end(), rechecks = 0, ticks = first_half * half_period
  while rechecks < 50 or rig.driver.is_busy() {
    for side in Side.all {
      if ticks % (2 * half_period) == 0 { rig.break_cable(side) }
      if ticks % (2 * half_period) == half_period { rig.mend(side) }
    }

    if not rig.driver.is_busy() {
      {
        rig.driver.recheck()
        rechecks += 1
      } catch :still_stuck(_) {}
    }

    rig.tick_within_room()
    ticks += 1
    expect not rig.driver.is_homed
  }
}

test "an end that was squared has no more room to back off than the other" {
  skew = each(-15, 15)
  var rig = Rig(300, 300 + skew)
  rig.driver.home()
  rig.run_until(now => now.table.skew() == 0)
  for side in Side.all { rig.break_cable(side) }
  expect rig.run() == :failed(:no_interrupt(:left))  // They came before the last touch began.

  // The end that was squared is the one that closed its switch first, at 0.
  expect rig.home() == :failed(:switch_stuck(:left))
  expect rig.table.position() == Ends { left: 57 + 12, right: 57 + 12 }
}

test "a cut that braked past the room isn't backed off any further" {
  var rig = Rig.homed(full_size)
  rig.driver.cut_to(336_000, 20_000)
  rig.run_to(100_000)
  for side in Side.all { rig.break_cable(side) }
  expect rig.run() == :failed(:switch_hit(:left))

  for side in Side.all { rig.mend(side) }
  rig.driver.recheck()
  rig.run_to(104_000)
  for side in Side.all { rig.break_cable(side) }
  while rig.driver.is_busy() {
    count = rig.driver.position().left
    rig.tick()
    expect rig.driver.position().left <= count
  }

  for side in Side.all { rig.mend(side) }
  rig.tick()
  expect rig.recheck() == :on_position(Ends { left: 0, right: 0 })
}

test "a cable that breaks in the seek is named as a cause, and then by the next homing" {
  var rig = Rig(100_000, 100_000, full_size)
  rig.driver.home()
  for _ in 0..full_size.tick_rate { rig.tick() }
  rig.break_cable(:left)
  expect rig.run() == :failed(:switch_not_found(:right))
  expect rig.table.position() == Ends { left: 96_558, right: 96_558 }
  expect "{Fault.switch_not_found(:right)}"
    == "the right switch didn't close: it's broken, that end is too far behind, "
      + "or the left switch stuck on the way"

  expect rig.home() is :failed(next)
    and "{next}" == "the left switch stayed closed after backing off"
}

test "whenever a cable breaks in a homing, the fault names its switch" {
  side = each(Side.all)
  skew = each(-20, 0, 20)
  var whole = Rig(60, 60 + skew)
  expect whole.home() == :homed(skew)
  for ticks in 0..whole.table.ticks by 3 {
    var rig = Rig(60, 60 + skew)
    rig.driver.home()
    for _ in 0..ticks { rig.tick() }
    rig.break_cable(side)
    expect rig.run() is :failed(fault) and "{fault}".contains("{side.name} switch")
    if rig.driver.outcome != :failed(:switch_stuck(side)) {
      expect rig.home() == :failed(:switch_stuck(side))
    }
  }
}
