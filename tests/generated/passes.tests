// Generated passes, stopped and resumed at random.

import random
import ../../gantry { Ends }
import ../rig { Rig }
import ./inputs { Machine, Route, steps_of, stretches_of }

test "however often a pass is stopped and resumed, it sends its steps in order and none too soon" (
  machine: Machine,
  route: Route,
  seed: u64,
) {
  steps = steps_of(route)
  for ticks_per_stop in [5, 50, 5_000] {
    var rig = Rig(0, 0, machine.settings()), rng = random.new(seed)
    expect rig.home() == :homed(0)
    rig.driver.cut_pass(stretches_of(route))
    var sent = 0, last_step_at = rig.table.ticks
    while rig.driver.outcome != :arrived {
      if rig.driver.outcome == :stopped { rig.driver.resume() }

      // A resume starts on a whole step, so stops that came too often would let it get nowhere.
      has_just_moved = rig.table.ticks - last_step_at < 50
      if has_just_moved and rng.below(ticks_per_stop) == 0 { rig.driver.stop() }
      rig.tick()
      if rig.driver.position().left != steps[sent].count {
        sent += 1
        expect rig.table.ticks - last_step_at >= 1_000 / steps[sent].speed
        last_step_at = rig.table.ticks
      }

      expect rig.driver.position() == Ends { left: steps[sent].count, right: steps[sent].count }
      expect rig.driver.stretches_done() == steps[sent].done
      expect rig.driver.is_homed and rig.table.ticks - last_step_at < 100
    }

    expect sent == steps.size - 1
  }
}
