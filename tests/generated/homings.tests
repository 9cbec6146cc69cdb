// Homings and rechecks on generated machines.

import random
import ../../gantry { Ends, Outcome, Side }
import ../rig { Rig }
import ./inputs { Machine, Slip }

data Board { target: u8, left_slip: Slip, right_slip: Slip }
type Boards = List<Board> where it.size <= 4

test "every slip is reported exactly, unless it's more than the frame allows" (
  machine: Machine,
  start: u8,
  boards: Boards,
) {
  settings = machine.settings()
  var rig = Rig(start, start, settings)
  expect rig.home() == :homed(0)
  zero = rig.table.position()
  for board in boards {
    expect rig.cut_to(board.target) == :arrived
    if board.target < 6 { continue }  // A slip here could push it into the near stop.
    rig.table.ends.left.position += board.left_slip
    rig.table.ends.right.position += board.right_slip
    outcome = rig.recheck()
    if (board.right_slip - board.left_slip).abs() > settings.max_skew {
      expect outcome is :failed(:out_of_square(_) | :switch_not_found(_))
      expect rig.table.skew() == board.right_slip - board.left_slip
      return
    }

    slips = Ends { left: board.left_slip, right: board.right_slip }
    expect outcome
      == if slips.left == 0 and slips.right == 0 { :on_position(slips) } else { :drifted(slips) }
    expect rig.table.position() == zero and not rig.table.has_hit_a_stop
  }
}

type Scatter = Int where 0 <= it <= 3

test "a sound machine homes from either stop, with all the scatter and skew that it may have" (
  machine: Machine,
  scatter: Scatter,
  seed: u64,
) {
  settings = machine.settings(tolerance: scatter)
  offset = settings.switch_offset
  most_skew = settings.max_skew - scatter
  far_stop = max(offset, 0) + settings.travel + settings.overtravel + 2 * settings.back_off
  for skew in [-most_skew, 0, most_skew] {
    for left in [max(0, offset - skew) - settings.overtravel, far_stop - max(skew, 0)] {
      var rig = Rig(left, left + skew, settings, seed)
      for side in Side.all { rig.table.ends.at(side).switch.scatter = scatter }
      expect rig.home() is :homed(found) and (found - skew).abs() <= scatter
      expect rig.table.skew().abs() <= scatter
      expect rig.recheck() is :on_position(_) and not rig.table.has_hit_a_stop
    }
  }
}

// Whether the job failed, naming just this switch.
fn blames(outcome: Outcome, side: Side) -> Bool {
  outcome is :failed(fault)
    and Side.all.all(named => "{fault}".contains(named.name) == (named == side))
}

// From some touch on, one interrupt comes `early` steps before its switch closes, or else after.
test "a touch counts just if its interrupt comes within the tolerance of where its switch closes" (
  machine: Machine,
  tolerance: Scatter,
  side: Side,
  early: Slip,
) {
  settings = machine.settings(tolerance)
  most_skew = settings.max_skew - tolerance
  for skew in [-most_skew, 0, most_skew] {
    for good_touches in 0..3 {
      var rig = Rig(50, 50 + skew, settings)
      rig.driver.home()
      rig.pass_approaches(1 + good_touches)
      rig.rewire(side, :no_interrupt)
      while rig.driver.is_busy() {
        end = rig.table.ends.at(side)
        if end.position <= end.switch.closes_at + early { rig.driver.switch_closed(side) }
        rig.tick()
      }

      if early.abs() <= tolerance {
        expect rig.run() is :homed(_) and rig.table.skew().abs() <= early.abs()
      } else {
        expect blames(rig.run(), side) and not rig.driver.is_homed
        expect rig.table.skew() == if good_touches == 2 { 0 } else { skew }
      }
    }
  }
}

test "stopping a sound machine's homing never makes a later one fail" (
  machine: Machine,
  seed: u64,
) {
  settings = machine.settings()
  var rng = random.new(seed)
  for skew in [-settings.max_skew, settings.max_skew] {
    left = max(0, settings.switch_offset - skew) - settings.overtravel
    var whole = Rig(left, left + skew, settings)
    expect whole.home() == :homed(skew)
    for _ in 0..10 {
      var rig = Rig(left, left + skew, settings)
      rig.driver.home()
      for _ in 0..rng.below(whole.table.ticks) { rig.tick() }
      rig.driver.stop()
      expect rig.run() == :stopped
      expect rig.home() is :homed(_) and rig.table.position() == whole.table.position()
    }
  }
}

test "the least overtravel is enough for a dead switch on a skewed beam" (machine: Machine) {
  settings = machine.settings()
  for side in Side.all {
    for skew in [-settings.max_skew, settings.max_skew] {
      var rig = Rig(200, 200 + skew, settings)
      rig.rewire(side, :dead)
      expect rig.home() == :failed(:switch_not_found(side)) and not rig.table.has_hit_a_stop
    }
  }
}

test "the longest slip at the end of the longest cut is measured" {
  settings = Machine { acceleration: 12, seek: 0, max_skew: 0, back_off: 0, offset: 0 }.settings()
  var rig = Rig(0, 0, settings)
  expect rig.home() == :homed(0) and rig.cut_to(255) == :arrived
  for side in Side.all { rig.table.ends.at(side).position += 6 }
  expect rig.recheck() == :drifted(Ends { left: 6, right: 6 })
}
