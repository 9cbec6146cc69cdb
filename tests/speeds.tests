// These judge each move's speed by when the motors' counts change.

import ../driver/samples { small }
import ../gantry { Ends, Settings }
import ./rig { Rig }

// Its ramps are short enough for every move to reach its speed.
const brisk = Settings { ..small, acceleration: 50_000, max_speed: 500, seek_speed: 250 }

// A run of pulses in one direction, and the fewest ticks between two of them.
data Move { pulses: Ends, shortest_gap: Int }

// Runs the job to its end.
fn Rig.time_moves(edit self) -> List<Move> {
  var moves = List<Move>(), last_pulse_at = 0
  while @driver.is_busy() {
    before = @table.position()
    @tick()
    after = @table.position()
    if after == before { continue }

    pulses = Ends { left: after.left - before.left, right: after.right - before.right }
    if edit moves.last() is some(move) and move.pulses == pulses {
      move.shortest_gap = min(move.shortest_gap, @table.ticks - last_pulse_at)
    } else {
      moves.push(Move { pulses, shortest_gap: Int.max_value() })
    }

    last_pulse_at = @table.ticks
  }

  moves
}

const seek = Move { pulses: Ends { left: -1, right: -1 }, shortest_gap: 4 }
const back_off = Move { pulses: Ends { left: 1, right: 1 }, shortest_gap: 4 }
const touch = Move { pulses: Ends { left: -1, right: -1 }, shortest_gap: 10 }
const square_left = Move { pulses: Ends { left: 1, right: 0 }, shortest_gap: 10 }
const square_right = Move { pulses: Ends { left: 0, right: 1 }, shortest_gap: 10 }

test "each move of a homing or a recheck goes at the speed that's set for it" {
  var rig = Rig(-20, -5, brisk)
  rig.driver.home()
  expect rig.time_moves()
    == [back_off, seek, back_off, touch, back_off, touch, back_off, square_left, touch, back_off]

  rig.table.ends.left.position += 15
  rig.driver.recheck()
  expect rig.time_moves()
    == [seek, back_off, touch, back_off, touch, back_off, square_right, touch, back_off]
}

type CutSpeed = Int where 50 <= it <= 500

test "a cut is never faster than it was asked to be" (speed: CutSpeed) {
  var rig = Rig(20, 20, brisk)
  expect rig.home() == :homed(0)
  start = rig.table.ticks
  rig.driver.cut_to(200, speed)
  expect rig.time_moves() is [move] and move.shortest_gap >= 1_000 / speed
  expect (rig.table.ticks - start) * speed >= 200 * 1_000
}
