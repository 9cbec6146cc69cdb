import ../driver/samples { full_size }
import ../gantry { Ends, Side }
import ./rig { Rig }

test "a beam that's knocked onto the switches and pulled back isn't homed until it's rechecked" {
  var rig = Rig.homed(full_size)
  rig.push_to(-40)
  rig.push_to(110)  // It was at 160.
  expect not rig.driver.is_homed and rig.driver.outcome == :homed(0)
  expect rig.driver.cut_to(1_000, 8_000) fails :not_homed
  expect rig.recheck() == :drifted(Ends { left: -50, right: -50 })
  expect rig.cut_to(1_000, 8_000) == :arrived
  expect rig.table.position() == Ends { left: 1_160, right: 1_160 }
}

test "a switch that reads closed for one tick ends being homed, and keeps the last outcome" {
  side = each(Side.all)
  var rig = Rig.homed(full_size)
  expect rig.cut_to(100_000, 8_000) == :arrived
  rig.jam(side)
  rig.tick()
  expect not rig.driver.is_homed

  rig.mend(side)
  rig.tick()
  expect rig.driver.outcome == :arrived and not rig.driver.is_busy()
  expect rig.table.position() == Ends { left: 100_160, right: 100_160 }
  expect rig.driver.cut_to(1_000, 8_000) fails :not_homed
  expect rig.recheck() == :on_position(Ends { left: 0, right: 0 }) and rig.driver.is_homed
}

test "an interrupt alone between jobs changes nothing" {
  var rig = Rig.homed(full_size)
  rig.driver.switch_closed(each(Side.all))
  for _ in 0..2 { rig.tick() }
  expect rig.driver.is_homed and rig.driver.outcome == :homed(0)
  expect rig.cut_to(1_000, 8_000) == :arrived
}
