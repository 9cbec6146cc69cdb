// One run toward the switches. Neither end stops at its own switch. They carry on in step, and the
// interrupts record where each switch was, so a dead switch can't twist the beam.

import ./beam { Beam }
import ./fault { Fault }
import ./setup { Settings }
import ./sides { Both, Ends, Side, Switches }

pub const no_latches: Both<Int?> = Both { left: none, right: none }
const no_closings: Both<Int?> = Both { left: none, right: none }

// A seek is fast, and only finds the switches. A touch is slow enough to measure them by.
pub type Kind = seek | touch

pub type Approach {
  pub readonly kind: Kind,
  pub readonly latches: Both<Int?> = no_latches,
  // Where the left end was when either switch first closed.
  pub readonly first_contact: Int? = none,
  // Where each end was when its switch's level last turned closed, until that bears out its latch.
  pub readonly closings: Both<Int?> = no_closings,
  pub readonly levels: Switches = Switches { left: false, right: false },  // On the last tick.
}

pub fn Approach.new(kind: Kind) -> Approach { Approach { kind } }

// Only the first edge counts, since the later ones are the contacts bouncing.
pub fn Approach.latch(edit self, side: Side, position: Ends) {
  if @latches.at(side) is none { @latches.at(side) = position.at(side) }
}

// It goes by the switches' levels too, so that the beam stops even if no interrupt comes.
pub fn Approach.watch(edit self, position: Ends, switches: Switches, tolerance: Int) {
  has_contact =
    switches.left or switches.right or @latches.left is not none or @latches.right is not none
  if has_contact and @first_contact is none { @first_contact = position.left }

  if switches.left and @is_new_closing(:left, tolerance) { @closings.left = position.left }
  if switches.right and @is_new_closing(:right, tolerance) { @closings.right = position.right }
  @levels = switches
}

// A switch that closed long before its interrupt still reads closed, so only a change counts.
fn Approach.is_new_closing(self, side: Side, tolerance: Int) -> Bool {
  not @levels.at(side) and not @is_borne_out(side, tolerance)
}

fn Approach.is_borne_out(self, side: Side, tolerance: Int) -> Bool {
  @latches.at(side) is some(latch)
    and @closings.at(side) is some(closing)
    and (closing - latch).abs() <= tolerance
}

pub fn Approach.should_brake(self, position: Ends, settings: Settings) -> Bool {
  window = settings.search_window()
  if @first_contact is some(contact) and contact - position.left >= window { return true }
  if @latches.left is none or @latches.right is none { return false }
  @kind is :seek
    or not (@awaits_level(:left, position, settings) or @awaits_level(:right, position, settings))
}

// A level can be later than its interrupt, so a touch goes on for as long as one would still count.
fn Approach.awaits_level(self, side: Side, position: Ends, settings: Settings) -> Bool {
  @latches.at(side) is some(latch)
    and latch - position.at(side) <= settings.tolerance
    and not @is_borne_out(side, settings.tolerance)
}

// Fails if a switch's interrupt came, but its level didn't turn closed near there.
pub fn Approach.check_levels(self, tolerance: Int) fails Fault {
  if @has_false_interrupt(:left, tolerance) { fail :false_touch(:left) }
  if @has_false_interrupt(:right, tolerance) { fail :false_touch(:right) }
}

fn Approach.has_false_interrupt(self, side: Side, tolerance: Int) -> Bool {
  @latches.at(side) is not none and not @is_borne_out(side, tolerance)
}

// Returns each end's position at the moment when its switch closed.
pub fn Approach.finish(self, switches: Switches) -> Ends fails Fault {
  claim fails == (@latches.left is none or @latches.right is none)
  claim if succeeds {
    @latches.left == result.left and @latches.right == result.right
  }

  Ends {
    left: @latches.left else fail unlatched(:left, switches),
    right: @latches.right else fail unlatched(:right, switches),
  }
}

fn unlatched(side: Side, switches: Switches) -> Fault {
  if switches.at(side) { :no_interrupt(side) } else { :switch_not_found(side) }
}

pub spec fn Approach.has_both_latches(self) -> Bool {
  @latches.left is not none and @latches.right is not none
}

pub spec fn Approach.closed_near_latch(self, side: Side, tolerance: Int) -> Bool {
  @latches.at(side) is some(latch)
    and @closings.at(side) is some(closing)
    and latch - tolerance <= closing <= latch + tolerance
}

// Whether this is what `before` knows of a switch's level, after a tick that read it at this count.
pub spec fn Approach.has_read(
  self,
  before: Approach,
  side: Side,
  is_closed: Bool,
  count: Int,
  tolerance: Int,
) -> Bool {
  has_turned_closed = is_closed and not before.levels.at(side)
  is_kept = not has_turned_closed or before.closed_near_latch(side, tolerance)
  @levels.at(side) == is_closed
    and @closings.at(side) == if is_kept { before.closings.at(side) } else { some(count) }
}

pub spec fn Approach.has_read_nothing(self) -> Bool {
  @closings == no_closings and not @levels.left and not @levels.right
}

// Everything that's recorded lies behind the beam, and within `reach` of where it's going.
pub spec fn Approach.is_behind(self, beam: Beam, reach: Int) -> Bool {
  beam.heading is :toward_home
    and beam.ramp.steps_left() <= reach
    and is_within(@latches.left, beam.position.left, beam.left_destination() + reach)
    and is_within(@latches.right, beam.position.right, beam.right_destination() + reach)
    and is_within(@closings.left, beam.position.left, beam.left_destination() + reach)
    and is_within(@closings.right, beam.position.right, beam.right_destination() + reach)
    and is_within(@first_contact, beam.position.left, beam.left_destination() + reach)
}

spec fn is_within(position: Int?, low: Int, high: Int) -> Bool {
  if position is some(at) { low <= at <= high } else { true }
}
