// Cuts toward home, which meet the switches early if steps were lost on the way out.

import ../driver/samples { full_size }
import ../gantry { Ends, Settings }
import ./rig { Rig }

const roomy = Settings { ..full_size, overtravel: 5_100 }

// Homes, and loses these steps on a cut to 100,000.
fn Rig.after_a_stall(settings: Settings, left: Size, right: Size) -> Rig {
  var rig = Rig.homed(settings)
  rig.table.ends.left.pulses_to_lose = left
  rig.table.ends.right.pulses_to_lose = right
  expect rig.cut_to(100_000, 8_000) == :arrived
  rig
}

test "a fast return after a stall comes to rest within the overtravel" {
  settings = each(full_size, roomy)
  var rig = Rig.after_a_stall(settings, 8_000, 8_000)
  expect rig.cut_to(0, 20_000) == :failed(:switch_hit(:left)) and not rig.table.has_hit_a_stop
  expect min(rig.table.position().left, rig.table.position().right) >= -settings.overtravel
  expect rig.recheck() == :drifted(Ends { left: -8_000, right: -8_000 })
}

test "a fast return after an uneven stall brakes for the switch that closes first" {
  var rig = Rig.after_a_stall(full_size, 2_000, 2_100)
  expect rig.cut_to(0, 20_000) == :failed(:switch_hit(:right)) and not rig.table.has_hit_a_stop
  expect min(rig.table.position().left, rig.table.position().right) >= -800
  expect rig.recheck() == :drifted(Ends { left: -2_000, right: -2_100 })
}

test "a fast cut keeps its speed away from home, and runs at the limit toward it" {
  var rig = Rig.homed(full_size)
  rig.expect_cut(288_000, 20_000, runs_at: 20_000, ms: 14_900, give_or_take: 0)
  expect rig.driver.cut_to(0, 20_001) fails :speed_out_of_range
  rig.expect_cut(0, 20_000, runs_at: 8_000, ms: 36_200)
}

test "a cut toward home that's below the limit keeps its speed" {
  (settings, speed, ms) = each((full_size, 4_000, 72_100), (roomy, 20_000, 14_900))
  var rig = Rig.homed(settings)
  expect rig.cut_to(288_000, 20_000) == :arrived
  rig.expect_cut(0, speed, runs_at: speed, ms, give_or_take: 0)
}
