// The homing sequence: seek the switches, and back off them.

import ./approach { Approach }
import ./beam { Beam }
import ./fault { Fault }
import ./setup { Setup }
import ./sides { Ends, Side, Switches, closed_side }

// The move that's under way.
pub type Leg = starting | approaching(Approach) | backing_off

// What's known of the switches so far.
pub type Progress = nothing | found(Ends)

pub type Homing { pub readonly leg: Leg = :starting, pub readonly progress: Progress = :nothing }

pub fn Homing.new() -> Homing { Homing {} }

pub fn Homing.latch(edit self, side: Side, position: Ends) {
  if edit @leg is :approaching(approach) { approach.latch(side, position) }
}

// Called on each tick of a leg. Returns whether the leg has gone far enough.
pub fn Homing.should_brake(edit self, position: Ends, switches: Switches, window: Int) -> Bool {
  :approaching(approach) = edit @leg else return false
  approach.watch(position, switches)
  approach.should_brake(position, window)
}

// Called when the beam has come to rest. Starts the next leg, or if there's none, returns where the
// switches are.
pub fn Homing.advance(edit self, edit beam: Beam, setup: Setup, switches: Switches) -> Ends? {
  require beam.is_at_rest()

  settings = setup.settings
  match @leg {
    :starting if closed_side(switches) is none => @seek(edit beam, setup)

    // It was left on a switch, and could be as far past it as there's room for.
    :starting => @back_off(edit beam, setup, settings.overtravel + settings.back_off)

    :approaching(approach) => {
      latched = approach.finish(switches)
      @progress = :found(latched)
      depth = max(latched.left - beam.position.left, latched.right - beam.position.right)
      @back_off(edit beam, setup, depth + settings.back_off)
    }

    :backing_off => {
      if closed_side(switches) is some(side) { fail Fault.switch_stuck(side) }
      match @progress {
        :nothing => @seek(edit beam, setup)
        :found(latched) => return latched
      }
    }
  }

  none
}

// Goes far enough to reach both switches from the far stop.
fn Homing.seek(edit self, edit beam: Beam, setup: Setup) {
  settings = setup.settings
  beam.move_by(-(settings.travel + 2 * (settings.overtravel + settings.back_off)), setup.seek_speed)
  @leg = :approaching(Approach.new())
}

fn Homing.back_off(edit self, edit beam: Beam, setup: Setup, distance: Int) {
  beam.move_by(distance, setup.seek_speed)
  @leg = :backing_off
}
