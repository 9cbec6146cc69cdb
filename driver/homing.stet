// The homing sequence: seek the switches quickly, and then touch them slowly twice. It backs off
// after each approach.

import ./approach { Approach }
import ./beam { Beam }
import ./fault { Fault }
import ./setup { Distance, Setup }
import ./sides { Ends, Side, Switches, closed_side }
import ./touches { Touches, touches_needed }

// The move that's under way.
pub type Leg = starting | approaching(Approach) | backing_off

pub type Homing {
  pub readonly leg: Leg = :starting,
  pub readonly has_found_switches: Bool = false,
  pub readonly touches: Touches,
}

pub fn Homing.new(tolerance: Distance) -> Homing { Homing { touches: Touches.new(tolerance) } }

pub fn Homing.latch(edit self, side: Side, position: Ends) {
  if edit @leg is :approaching(approach) { approach.latch(side, position) }
}

// Called on each tick of a leg. Returns whether the leg has gone far enough.
pub fn Homing.should_brake(edit self, position: Ends, switches: Switches, window: Int) -> Bool {
  :approaching(approach) = edit @leg else return false
  approach.watch(position, switches)
  approach.should_brake(position, window)
}

// Called when the beam has come to rest. Starts the next leg, or if there's none, returns where the
// switches are.
pub fn Homing.advance(edit self, edit beam: Beam, setup: Setup, switches: Switches) -> Ends? {
  require beam.is_at_rest()

  settings = setup.settings
  match @leg {
    :starting if closed_side(switches) is none => @seek(edit beam, setup)

    // It was left on a switch, and could be as far past it as there's room for.
    :starting => @back_off(edit beam, setup, settings.overtravel + settings.back_off)

    :approaching(approach) => {
      latched = approach.finish(switches)

      // The seek is too fast to measure by, so it doesn't count as a touch.
      if @has_found_switches { @touches.add(latched) }
      @has_found_switches = true
      depth = max(latched.left - beam.position.left, latched.right - beam.position.right)
      @back_off(edit beam, setup, depth + settings.back_off)
    }

    :backing_off => {
      if closed_side(switches) is some(side) { fail Fault.switch_stuck(side) }
      if @touches.count == touches_needed { return @touches.latched[0] }
      if @has_found_switches { @touch(edit beam, setup) } else { @seek(edit beam, setup) }
    }
  }

  none
}

// Goes far enough to reach both switches from the far stop.
fn Homing.seek(edit self, edit beam: Beam, setup: Setup) {
  settings = setup.settings
  beam.move_by(-(settings.travel + 2 * (settings.overtravel + settings.back_off)), setup.seek_speed)
  @leg = :approaching(Approach.new())
}

// The later switch is up to one window beyond the first. The second window is for one that has
// moved, so that it's reported as disagreeing and not as missing.
fn Homing.touch(edit self, edit beam: Beam, setup: Setup) {
  beam.move_by(-(setup.settings.back_off + 2 * setup.settings.search_window()), setup.touch_speed)
  @leg = :approaching(Approach.new())
}

fn Homing.back_off(edit self, edit beam: Beam, setup: Setup, distance: Int) {
  beam.move_by(distance, setup.seek_speed)
  @leg = :backing_off
}
