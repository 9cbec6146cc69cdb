// How far a homing may back off. A switch that reads closed could be stuck, with the beam at the
// far end of the table. So until the gantry is homed, every back-off shares the room that's left
// there.

import ./beam { Beam, are_in_range }
import ./ramp { Steps }
import ./setup { Settings }
import ./sides { Ends }

pub type Room {
  pub readonly closed_at: Ends? = none,   // The counts when a switch first read closed.
  pub readonly squared_to: Ends? = none,  // The counts where the latest squaring ended.
}
  claim if @closed_at is some(counts) { are_in_range(counts) }
  claim if @squared_to is some(counts) { are_in_range(counts) }

// The room at power-on, and whenever the gantry has been homed.
pub fn Room.whole() -> Room { Room {} }

// Called on each tick on which a switch reads closed. Only the first counts, or else each retry
// would get the room anew.
pub fn Room.note_closed(edit self, beam: Beam) {
  if @closed_at is none { @closed_at = beam.position }
}

// Called before each leg of a homing, with the beam at rest.
//
// A squaring is known by the beam's heading, which lasts until the next move, and not by the
// homing's leg. One that's stopped ends its homing, and so isn't noted until the next homing
// starts.
pub fn Room.note_squaring(edit self, beam: Beam) {
  if beam.heading is :left_away | :right_away { @squared_to = beam.position }
}

pub fn Room.longest_back_off(self, position: Ends, settings: Settings) -> Steps {
  whole = settings.overtravel + settings.back_off
  closed = @closed_at else return whole
  left = closed.left + whole - position.left
  right = closed.right + whole - position.right
  var steps = min(left, right)

  // Squaring one end gets the other no clearer of its switch, so the beam may go back to where
  // squaring took it. One end still keeps to its room, or else squarings could add up.
  if @squared_to is some(squared) {
    to_squared = min(squared.left - position.left, squared.right - position.right)
    steps = max(steps, min(to_squared, max(left, right)))
  }

  // A cut can brake past the room, and a seek can leave more than any back-off needs.
  steps.clamp(0, whole)
}

pub data BackOff {
  steps: Int,
  is_too_short: Bool,  // It isn't far enough to touch the switches again from.
}

// Cuts a back-off of `wanted` steps down to what there's room for.
//
// A sound beam that began at the near stop can be short of room by its switches' scatter. With less
// room than that, a flickering cable's touches would all be in one place, and agree.
pub inline fn Room.fit(self, wanted: Int, position: Ends, settings: Settings) -> BackOff {
  steps = min(wanted, @longest_back_off(position, settings))
  BackOff { steps, is_too_short: wanted - steps > settings.tolerance }
}
