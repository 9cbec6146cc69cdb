// One run toward the switches. Neither end stops at its own switch. They carry on in step, and the
// interrupts record where each switch was, so a dead switch can't twist the beam.

import ./beam { Beam }
import ./fault { Fault }
import ./sides { Both, Ends, Side, Switches }

pub const no_latches: Both<Int?> = Both { left: none, right: none }

pub type Approach {
  pub readonly latches: Both<Int?> = no_latches,
  // Where the left end was when either switch first closed.
  pub readonly first_contact: Int? = none,
}

pub fn Approach.new() -> Approach { Approach {} }

// Only the first edge counts, since the later ones are the contacts bouncing.
pub fn Approach.latch(edit self, side: Side, position: Ends) {
  if @latches.at(side) is none { @latches.at(side) = position.at(side) }
}

// It goes by the switches' levels too, so that the beam stops even if no interrupt comes.
pub fn Approach.watch(edit self, position: Ends, switches: Switches) {
  has_contact =
    switches.left or switches.right or @latches.left is not none or @latches.right is not none
  if has_contact and @first_contact is none { @first_contact = position.left }
}

pub fn Approach.should_brake(self, position: Ends, window: Int) -> Bool {
  if @latches.left is not none and @latches.right is not none { return true }
  @first_contact is some(contact) and contact - position.left >= window
}

// Returns each end's position at the moment when its switch closed.
pub fn Approach.finish(self, switches: Switches) -> Ends fails Fault {
  claim fails == (@latches.left is none or @latches.right is none)
  claim if succeeds {
    @latches.left == result.left and @latches.right == result.right
  }

  Ends {
    left: @latches.left else fail unlatched(:left, switches),
    right: @latches.right else fail unlatched(:right, switches),
  }
}

fn unlatched(side: Side, switches: Switches) -> Fault {
  if switches.at(side) { :no_interrupt(side) } else { :switch_not_found(side) }
}

pub spec fn Approach.has_both_latches(self) -> Bool {
  @latches.left is not none and @latches.right is not none
}

// Everything that's recorded lies behind the beam, and within `reach` of where it's going.
pub spec fn Approach.is_behind(self, beam: Beam, reach: Int) -> Bool {
  beam.heading is :toward_home
    and beam.ramp.steps_left() <= reach
    and is_within(@latches.left, beam.position.left, beam.left_destination() + reach)
    and is_within(@latches.right, beam.position.right, beam.right_destination() + reach)
    and is_within(@first_contact, beam.position.left, beam.left_destination() + reach)
}

spec fn is_within(position: Int?, low: Int, high: Int) -> Bool {
  if position is some(at) { low <= at <= high } else { true }
}
