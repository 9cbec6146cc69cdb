import ../gantry { Ends, Side }
import ../simulator { Wiring }
import ./rig { Rig }

// Starts a cut at full speed, which takes 50 steps to brake from, and ticks until it's at 200.
fn Rig.in_mid_cut() -> Rig {
  var rig = Rig.homed()
  rig.driver.cut_to(600, 1_000)
  rig.run_to(200)
  rig
}

test "a switch that closes during a cut brakes the beam, even if it opens again at once" {
  side = each(Side.all)
  var rig = Rig.in_mid_cut()
  rig.jam(side)
  rig.tick()
  expect not rig.driver.is_homed
  rig.rewire(side, each(:sound, :stuck_closed))
  expect rig.run() == :failed(:switch_hit(side))
  expect rig.driver.position() == Ends { left: 250, right: 250 }
}

test "a stop doesn't hide the fault that a cut is braking for" {
  side = each(Side.all)
  var rig = Rig.in_mid_cut()
  rig.jam(side)
  rig.tick()
  rig.driver.stop()
  expect rig.run() == :failed(:switch_hit(side)) and not rig.driver.is_homed
}

test "a stop doesn't hide the missing switch that a seek is braking for" {
  side = each(Side.all)
  wiring = each(Wiring.dead, :no_interrupt)
  var rig = Rig(300, 300)
  rig.rewire(side, wiring)
  rig.driver.home()

  // It gives up 22 steps past the other switch.
  rig.run_to_position(-22)
  while rig.driver.is_busy() {
    rig.driver.stop()
    rig.tick()
  }

  expect rig.run()
    == :failed(if wiring is :dead { :switch_not_found(side) } else { :no_interrupt(side) })
  expect not rig.table.has_hit_a_stop
}

test "a stop doesn't hide the stray touch that a homing is braking from" {
  side = each(Side.all)
  var rig = Rig(300, 300)
  rig.driver.home()
  rig.pass_approaches(each(2, 3))
  rig.table.ends.at(side).switch.closes_at -= 3
  rig.run_until(now => now.table.switches().at(side))
  rig.tick()
  rig.driver.stop()
  expect rig.run() == :failed(:touches_disagree(side))
}

test "a switch that closes while a cut is being stopped still fails it" {
  side = each(Side.all)
  var rig = Rig.in_mid_cut()
  rig.driver.stop()
  rig.tick()
  rig.jam(side)
  expect rig.run() == :failed(:switch_hit(side)) and not rig.driver.is_homed
}

test "a seek that's stopped brakes at once, well short of the switches" {
  var rig = Rig.homed()
  expect rig.cut_to(500) == :arrived
  if each(true, false) { rig.driver.home() } else { rig.driver.recheck() }
  rig.run_to(400)
  rig.driver.stop()
  expect rig.run() == :stopped and not rig.driver.is_homed

  // Braking from 500 steps/s at 10,000 steps/s² takes 12.5 steps.
  expect rig.driver.position() == Ends { left: 388, right: 388 }
}

test "a homing can be stopped on any tick, and then homed again" {
  var whole = Rig(20, 25)
  expect whole.home() == :homed(5)
  for ticks in 0..whole.table.ticks {
    var rig = Rig(20, 25)
    rig.driver.home()
    for _ in 0..ticks { rig.tick() }
    rig.driver.stop()
    expect rig.run() == :stopped and not rig.driver.is_homed
    expect rig.table.ticks - ticks <= 51  // The seek takes 50 ms to brake.

    skew = rig.table.skew()
    expect rig.home() == :homed(skew) and rig.table.position() == Ends { left: 12, right: 12 }
  }
}

// Its left switch needs more room to open than a back-off gives, or else is dead.
fn Rig.with_bad_switch(wiring: Wiring) -> Rig {
  var rig = Rig(20, 20)
  rig.table.ends.left.switch.hysteresis = 12
  rig.rewire(:left, wiring)
  rig
}

test "a fault that a stop came too early for is reported by the next homing" {
  wiring = each(Wiring.sound, :dead)
  var whole = Rig.with_bad_switch(wiring)
  fault = whole.home()
  expect fault
    == :failed(if wiring is :dead { :switch_not_found(:left) } else { :switch_stuck(:left) })
  for ticks in 0..whole.table.ticks {
    var rig = Rig.with_bad_switch(wiring)
    rig.driver.home()
    for _ in 0..ticks { rig.tick() }
    rig.driver.stop()
    outcome = rig.run()
    expect rig.driver.cut_to(100, 500) fails :not_homed
    expect outcome == fault or (outcome == :stopped and rig.home() == fault)
    expect not rig.table.has_hit_a_stop
  }
}

test "a stop between jobs changes nothing" {
  var rig = Rig.homed()
  rig.driver.stop()
  expect not rig.driver.is_busy() and rig.driver.is_homed and rig.driver.outcome == :homed(0)
}
