// How far a homing may back off. A switch that reads closed could be stuck, with the beam at the
// far end of the table. So until the gantry is homed, every back-off shares the room that's left
// there.

import ./ramp { Steps }
import ./setup { Settings }
import ./sides { Ends }

// `closed_at` is where a switch first read closed, and `squared_to` is where the latest squaring
// since then ended.
pub fn room_left(position: Ends, closed_at: Ends?, squared_to: Ends?, settings: Settings) -> Steps {
  whole = settings.overtravel + settings.back_off
  closed = closed_at else return whole
  left = closed.left + whole - position.left
  right = closed.right + whole - position.right

  // Squaring one end gets the other no clearer of its switch, so the beam may go back to where
  // squaring took it. One end still keeps to its room, or else squarings could add up.
  back = if squared_to is some(squared) {
    min(squared.left - position.left, squared.right - position.right)
  } else {
    0
  }

  back.clamp(min(left, right), max(left, right)).clamp(0, whole)
}
