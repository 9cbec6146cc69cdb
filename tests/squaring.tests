import ../driver/samples { full_size, small }
import ../gantry { Ends, Gantry, Outcome, Settings, Side }
import ./rig { Rig }

test "any skew that the frame allows is measured and pulled out, and never made worse" {
  skew = each(-20..=20)
  offset = each(-7, 0, 7)
  var rig = Rig(300, 300 + skew, Settings { ..small, switch_offset: offset, overtravel: 71 })
  expect rig.home() == :homed(skew)
  zero = if offset == 7 { 19 } else { 12 }
  expect rig.table.position() == Ends { left: zero, right: zero }
  expect rig.driver.position() == Ends { left: 0, right: 0 }
  expect rig.table.worst_skew == skew.abs() and not rig.table.has_hit_a_stop
}

test "a beam that's more skewed than the frame allows is left as it is" {
  skew = each(-22, -21, 21, 22)
  var rig = Rig(300, 300 + skew)
  expect rig.home() == :failed(:out_of_square(skew))
  expect rig.table.skew() == skew and not rig.driver.is_homed
}

test "the search gives up on an end that's far behind" {
  var rig = Rig(300, 400)
  expect rig.home() == :failed(:switch_not_found(:right))
  expect rig.table.skew() == 100 and not rig.table.has_hit_a_stop
}

// Homes a beam whose left end needs correcting, while the left motor loses all 15 of those pulses.
fn Rig.home_with_correction_lost(edit self) {
  @driver.home()
  @pass_approaches(3)
  @run_to_position(12)
  @table.ends.left.pulses_to_lose = 15
  _ = @run()
}

test "a correction that the motor didn't make fails the homing" {
  var rig = Rig(300, 315)
  rig.home_with_correction_lost()
  expect rig.driver.outcome == :failed(:touches_disagree(:left))
  expect rig.table.skew() == 15 and not rig.driver.is_homed
}

test "retries can't command more than the frame allows, but squaring it by hand recovers" {
  var rig = Rig(300, 315)
  rig.home_with_correction_lost()
  expect rig.home() == :failed(:too_many_corrections)
  expect rig.driver.position().left - rig.driver.position().right == 15

  rig.table.ends.left.position += 12
  expect rig.home() == :homed(3) and rig.table.skew() == 0
}

test "corrections that were confirmed don't count against later ones" {
  var rig = Rig(300, 300)
  for _ in 0..5 {
    rig.table.ends.right.position += 20
    expect rig.home() == :homed(20)
  }
}

test "switches that scatter within the tolerance leave it square within the tolerance" (seed: u64) {
  var rig = Rig(100, 111, seed: seed)
  rig.table.ends.left.switch.scatter = 2
  rig.table.ends.right.switch.scatter = 2
  expect rig.home() is :homed(_) and rig.table.skew().abs() <= 2
}

test "no tolerance that's taken lets the switches' scatter twist the beam past its limit" {
  tolerance = each(0..=6)
  settings = Settings { ..small, max_skew: 2, tolerance }
  if tolerance > 1 {
    expect Gantry.new(settings) fails :tolerance_too_wide
    return
  }

  var rig = Rig(20, 20, settings)
  for side in Side.all { rig.table.ends.at(side).switch.scatter = tolerance }
  for _ in 0..50 { expect rig.home() is :homed(_) and rig.table.worst_skew <= 2 }
}

// Homes as if each switch were wired to the other side's input, by faking each level and interrupt
// from where the other end is.
fn Rig.home_with_wires_swapped(edit self) -> Outcome {
  @driver.home()
  while @driver.is_busy() {
    for side in Side.all {
      is_closed = @table.position().at(side.other()) <= 0
      if is_closed and not @table.switches().at(side) { @driver.switch_closed(side) }
      @fake_level(side, is_closed)
    }

    @tick()
  }

  @run()
}

test "swapped switch wires double a skew before the homing fails, as README.md warns" {
  (skew, after_retries) = each((200, 400), (50, 200))
  var rig = Rig(5_000, 5_000 + skew, full_size)
  expect rig.home_with_wires_swapped() is :failed(_) and rig.table.skew() == 2 * skew
  for _ in 0..4 { expect rig.home_with_wires_swapped() is :failed(_) }
  expect rig.table.worst_skew == after_retries
}

test "a switch that's out of line pulls the beam out of square, until it's calibrated" {
  (switch_offset, skew, left) = each((0, -36, 160), (36, 0, 196))
  var rig = Rig(5_000, 5_000, Settings { ..full_size, switch_offset })
  rig.table.ends.right.switch.closes_at = 36
  expect rig.home() == :homed(skew) and rig.table.position() == Ends { left, right: 196 }
}
