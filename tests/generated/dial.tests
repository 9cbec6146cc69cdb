// Generated passes, with the feed dial turned at random.

import random
import ../../driver/samples { small }
import ../../gantry { Ends, Stretch }
import ../rig { Rig }
import ./inputs { Feed, Machine, Route, steps_of, stretches_of }

// What the owner had to do before there was a dial: start a pass with every speed rewritten.
fn Rig.start_rewritten_pass(edit self, route: [(u8, Feed)], percent: Int) {
  var pass = route.map(((target, speed)) => Stretch {
    target,
    speed: min(speed * percent / 100, small.max_speed),
  })

  loop {
    @driver.cut_pass(pass) catch :bad_stretch(index, :speed_out_of_range) {
      pass[index].speed += 1
      continue
    }

    return
  }
}

test "however the dial is turned between stops, a pass is just like one with its speeds rewritten" (
  machine: Machine,
  route: Route,
  seed: u64,
) {
  steps = steps_of(route)
  var rig = Rig(0, 0, machine.settings()), plain = Rig(0, 0, machine.settings())
  expect rig.home() == :homed(0) and plain.home() == :homed(0)
  var rng = random.new(seed), sent = 0
  while rig.driver.outcome != :arrived {
    percent = 10 + rng.below(191)
    rig.driver.set_feed_dial(percent)
    if rig.driver.outcome == :stopped {
      rig.driver.resume()
    } else {
      rig.driver.cut_pass(stretches_of(route))
    }

    plain.start_rewritten_pass(route[min(steps[sent].done, route.size - 1)..], percent)

    stop_at = rig.table.ticks + rng.below(500)
    while rig.driver.is_busy() {
      if rig.table.ticks == stop_at {
        rig.driver.stop()
        plain.driver.stop()
      }

      rig.tick_beside(edit plain)
      if rig.driver.position().left != steps[sent].count { sent += 1 }
      expect rig.driver.position() == Ends { left: steps[sent].count, right: steps[sent].count }
      expect rig.driver.stretches_done() == steps[sent].done
    }
  }

  expect sent == steps.size - 1
}
