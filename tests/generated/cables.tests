// Switches and cables that fail and recover at random.

import random
import ../../driver/samples { small }
import ../../gantry { Both, Ends, Gantry, Side, Switches }
import ../../simulator { Wiring }
import ../rig { Rig }

// One switch can fail in any way. The other can only stick, since it takes one that closes to find
// home.
test "switches that fail and recover never send the beam into a stop" (seed: u64, worse: Side) {
  var rng = random.new(seed)
  start = if rng.below(2) == 0 { 612 } else { rng.below(670) - 57 }
  var rig = Rig(start, start)
  for _ in 0..60 {
    side = Side.all[rng.below(2)]
    match rng.below(8) {
      0 | 1 => rig.driver.home() catch _ {}  // A refusal moves nothing.
      2 => rig.driver.stop()
      3 | 4 => rig.jam(side)
      else => rig.mend(side)
    }

    if rng.below(8) == 0 { rig.rewire(worse, Wiring.all[rng.below(4)]) }

    if rig.driver.is_homed and not rig.driver.is_busy() { rig.driver.cut_to(600, 1_000) }
    for _ in 0..rng.below(if rng.below(8) == 0 { 2_000 } else { 100 }) { rig.tick() }
    expect not rig.table.has_hit_a_stop
  }
}

// No cable stays whole for long enough to pass for a switch that a touch has run up to.
test "however cables break and mend, retries keep within the room from the first closed switch" (
  seed: u64,
  has_interrupts: Both<Bool>,
  is_one_cable: Bool,
) {
  var rig = Rig.homed(), rng = random.new(seed), first_closed: Int? = none
  expect rig.cut_to(600 - rng.below(2) * rng.below(300)) == :arrived
  var changes_in = Ends { left: rng.below(30), right: rng.below(30) }
  for _ in 0..10_000 {
    if is_one_cable { changes_in.right = changes_in.left }
    for side in Side.all {
      changes_in.at(side) -= 1
      if changes_in.at(side) >= 0 { continue }
      is_broken = rig.table.ends.at(side).switch.wiring is :stuck_closed
      changes_in.at(side) = rng.below(if is_broken { 60 } else { 150 })
      if is_broken {
        rig.mend(side)
      } else if has_interrupts.at(side) {
        rig.break_cable(side)
      } else {
        rig.jam(side)
      }
    }

    if rng.below(500) == 0 { rig.driver.stop() }

    // It's mostly busy.
    (if rng.below(2) == 0 { rig.driver.home() } else { rig.driver.recheck() }) catch _ {}
    if first_closed is none and Side.all.any(side => rig.table.switches().at(side)) {
      first_closed = rig.driver.position().left
    }

    rig.tick()
    counts = rig.driver.position()
    expect max(counts.left, counts.right) <= (first_closed else 600) + 57 + 12
    expect not rig.driver.is_homed and not rig.table.has_hit_a_stop
  }
}

test "switches that are pure noise cause no panic, and no twist beyond the limit" (seed: u64) {
  var driver = Gantry.new(small), rng = random.new(seed), skew = 0
  var switches = Switches { left: false, right: false }
  for _ in 0..20_000 {
    if not driver.is_busy() {
      driver.home() catch :still_stuck(_) {}
    }

    for side in Side.all {
      if rng.below(if switches.at(side) { 5 } else { 150 }) == 0 {
        switches.at(side) = not switches.at(side)
        if switches.at(side) { driver.switch_closed(side) }
      }
    }

    pulses = driver.tick(switches)
    skew = if driver.is_homed { 0 } else { skew + pulses.right - pulses.left }
    expect skew.abs() <= 20
  }
}
