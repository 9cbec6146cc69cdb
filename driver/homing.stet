// The homing sequence: seek the switches quickly, touch them slowly twice, pull the beam square,
// and touch them once more. It backs off after each approach, the last time to position 0.
//
// A latch holds its own motor's count, so squaring the beam doesn't change what a touch should
// read. If the last touch disagrees with the others, a motor didn't make the correction.

import ./approach { Approach, no_latches }
import ./beam { Beam, count_overflowed, max_count }
import ./fault { Fault }
import ./room { Room }
import ./setup { Distance, Settings, Setup }
import ./sides { Both, Ends, Side, Switches, closed_side, skew }
import ./touches { Touches, agree, touches_needed, touches_to_measure }

// The move that's under way.
pub type Leg = starting | approaching(Approach) | backing_off | squaring

pub type Homing {
  pub readonly leg: Leg = :starting,
  pub readonly has_found_switches: Bool = false,  // The seek is over.
  pub readonly is_out_of_room: Bool = false,      // This back-off is too short to touch again from.
  pub readonly touches: Touches,
  pub readonly found_skew: Int = 0,     // How far out of square the beam was, once that's measured.
  pub readonly start: ProofOnly<Ends>,  // The counts when it began.
}

pub fn Homing.new(tolerance: Distance, start: ProofOnly<Ends>) -> Homing {
  Homing { touches: Touches.new(tolerance), start }
}

pub fn Homing.latch(edit self, side: Side, position: Ends) {
  if edit @leg is :approaching(approach) { approach.latch(side, position) }
}

// Called on each tick of a leg. Brakes an approach that has gone far enough.
pub fn Homing.watch(edit self, edit beam: Beam, switches: Switches, setup: Setup) {
  proved require @is_on_course(beam, setup)
  claim never panics

  if edit @leg is :approaching(approach) {
    approach.watch(beam.position, switches, setup.settings.tolerance)
    if approach.should_brake(beam.position, setup.settings) { beam.brake() }
  }
}

// Whether this is an approach that has all it needs from both switches, or has given up on one.
pub fn Homing.should_brake(self, position: Ends, settings: Settings) -> Bool {
  @leg is :approaching(approach) and approach.should_brake(position, settings)
}

// Called when the beam has come to rest. Starts the next leg, or returns true if there's none. The
// helpers that start a leg are `inline`, so that the proof that it can't panic has this function's
// facts there.
//
// Only squaring and parking may go beyond the `room`.
pub fn Homing.advance(
  edit self,
  edit beam: Beam,
  setup: Setup,
  switches: Switches,
  room: Room,
) -> Bool {
  require beam.is_at_rest()
  proved require @is_on_course(beam, setup) and beam.ramp.step_size == setup.scale.step_size
  claim never panics except [count_overflowed]
  claim beam.ramp.speed == 0 and beam.ramp.phase <= old beam.ramp.phase
  claim if succeeds { @is_on_course(beam, setup) }
  claim if succeeds and result { @touches.count == touches_needed and beam.is_at_rest() }
  claim if succeeds and not result { @keeps_speed_limit(beam, setup) }
  claim (fails Fault.switch_stuck(_))
    == (old @leg is :backing_off and (switches.left or switches.right))
  claim (fails Fault.touches_disagree(_))
    == (old self).has_latched_a_stray_touch(setup.settings.tolerance)
  claim if succeeds {
    @has_recorded_the_leg_of(old self) and @latches() == no_latches
  }

  settings = setup.settings
  match @leg {
    // It was left on a switch, and could be as far past it as there's room for.
    :starting if closed_side(switches) is not none =>
      @back_off(edit beam, setup, room.longest_back_off(beam.position, settings))
    :starting => @seek(edit beam, setup)

    :approaching(approach) => {
      latched = record(approach, edit @touches, switches, settings, proof_only(beam))
      @has_found_switches = true
      if @touches.count == touches_needed {
        @park(edit beam, setup)
      } else {
        @get_clear(edit beam, setup, latched, room)
      }
    }

    :backing_off => {
      if closed_side(switches) is some(side) { fail Fault.switch_stuck(side) }
      if @is_out_of_room { fail Fault.out_of_room }
      match @touches.count {
        touches.touches_needed => return true
        touches.touches_to_measure => @square(edit beam, setup)
        _ if @has_found_switches => @touch(edit beam, setup)
        else => @seek(edit beam, setup)
      }
    }

    :squaring => @touch(edit beam, setup)
  }

  false
}

// Called in place of `advance` if the job was stopped. Fails if the approach found a fault.
pub fn Homing.judge_last_approach(edit self, beam: Beam, setup: Setup, switches: Switches)
    fails Fault {
  proved require @is_on_course(beam, setup)

  if @leg is :approaching(approach) {
    _ = record(approach, edit @touches, switches, setup.settings, proof_only(beam))
  }
}

// Returns the latches of an approach that has come to rest, and adds them to `earlier` if it's a
// touch. Were this `inline`, every tick would have to save the registers that it needs.
fn record(
  approach: Approach,
  edit earlier: Touches,
  switches: Switches,
  settings: Settings,
  beam: ProofOnly<Beam>,
) -> Ends fails Fault {
  proved require approach.is_behind(beam, longest_leg)
  proved require earlier.count < touches_needed and earlier.are_near_zero(furthest_latch)
  claim never panics

  if approach.kind is :seek { return approach.finish(switches) }

  // This comes first, since a false interrupt can end a touch short of the other switch.
  approach.check_levels(settings.tolerance)
  latched = approach.finish(switches)
  earlier.add(latched)
  latched
}

// How much further from home each end really is than its count says.
pub inline fn Homing.drift(self, settings: Settings) -> Ends {
  expected = settings.switch_positions()
  measured = @touches.measurement()
  Ends { left: expected.left - measured.left, right: expected.right - measured.right }
}

// Goes far enough to reach both switches from the far stop.
inline fn Homing.seek(edit self, edit beam: Beam, setup: Setup) {
  settings = setup.settings
  beam.move_by(-(settings.travel + 2 * (settings.overtravel + settings.back_off)), setup.seek_speed)
  @leg = :approaching(Approach.new(:seek))
}

// The later switch is up to one window beyond the first. The second window is for one that has
// moved, so that it's reported as disagreeing and not as missing.
inline fn Homing.touch(edit self, edit beam: Beam, setup: Setup) {
  beam.move_by(-(setup.settings.back_off + 2 * setup.settings.search_window()), setup.touch_speed)
  @leg = :approaching(Approach.new(:touch))
}

inline fn Homing.square(edit self, edit beam: Beam, setup: Setup) fails Fault {
  @found_skew = skew(beam.position) + skew(@drift(setup.settings))

  // Either the frame is already strained or a switch has moved, and pulling could make it worse.
  if @found_skew.abs() > setup.settings.max_skew { fail :out_of_square(@found_skew) }
  if not beam.twist_by(-@found_skew, setup.touch_speed) { fail :too_many_corrections }
  @leg = :squaring
}

// Backs off to `back_off` clear of the latch that came first, as far as there's room.
inline fn Homing.get_clear(edit self, edit beam: Beam, setup: Setup, latched: Ends, room: Room) {
  overrun = max(latched.left - beam.position.left, latched.right - beam.position.right)
  fitted = room.fit(overrun + setup.settings.back_off, beam.position, setup.settings)
  @is_out_of_room = fitted.is_too_short
  @back_off(edit beam, setup, fitted.steps)
}

// Backs off to position 0.
inline fn Homing.park(edit self, edit beam: Beam, setup: Setup) {
  @back_off(edit beam, setup, -(beam.position.left + @drift(setup.settings).left))
}

inline fn Homing.back_off(edit self, edit beam: Beam, setup: Setup, distance: Int) {
  beam.move_by(distance, setup.seek_speed)
  @leg = :backing_off
}

// A leg is at most seven of the longest distance that a setting can give.
const longest_leg = 1 << 29
const furthest_latch = max_count + 4 * longest_leg

// What holds between one tick of a homing and the next.
pub spec fn Homing.is_on_course(self, beam: Beam, setup: Setup) -> Bool {
  @touches.tolerance == setup.settings.tolerance
    and @touches.are_near_zero(furthest_latch)
    and (@has_found_switches or @touches.count == 0)
    and (@leg is not :approaching(_) or @is_touching() == @has_found_switches)
    and (not @is_out_of_room or (@is_clearing() and @has_found_switches))
    and @twists_only_to_square(beam, setup)
    and match (@leg, @touches.count) {
      (:starting, _) => not @has_found_switches
      (:approaching(approach), 0 | 1) => approach.is_behind(beam, longest_leg)
      (:backing_off, 0 | 1 | 2) => true
      (:squaring, 2) => @will_be_square(beam, setup)
      (:approaching(approach), 2) =>
        approach.is_behind(beam, longest_leg) and @will_be_square(beam, setup)
      (:backing_off, 3) => @will_be_square(beam, setup) and @will_be_at_zero(beam, setup)
      else => false
    }
}

spec fn Homing.is_touching(self) -> Bool {
  @leg is :approaching(approach) and approach.kind is :touch
}

// Whether it's backing off, and isn't yet parking.
pub spec fn Homing.is_clearing(self) -> Bool { @leg is :backing_off and @touches.count < 3 }

// The ends keep the skew that they began with, until the squaring takes out what was found.
spec fn Homing.twists_only_to_square(self, beam: Beam, setup: Setup) -> Bool {
  has_measured = @touches.count == 3 or (@touches.count == 2 and @leg is not :backing_off)
  pulled_out = @start.right - @start.left - (beam.right_destination() - beam.left_destination())
  (@leg is :starting | :squaring or beam.heading is :toward_home | :away)
    and pulled_out == if has_measured { @found_skew } else { 0 }
    and pulled_out.abs() <= setup.settings.max_skew
}

// By the first two touches, how much further from home the right end was than the left at the
// start.
pub spec fn Homing.measured_skew(self, settings: Settings) -> Int {
  right = @start.right - @touches.right_middle() + settings.switch_offset
  left = @start.left - @touches.left_middle()
  right - left
}

spec fn Homing.will_be_square(self, beam: Beam, setup: Setup) -> Bool {
  beam.right_destination() - @touches.right_middle() + setup.settings.switch_offset
    == beam.left_destination() - @touches.left_middle()
}

spec fn Homing.will_be_at_zero(self, beam: Beam, setup: Setup) -> Bool {
  beam.left_destination() - @touches.left_middle()
    == setup.settings.back_off + max(setup.settings.switch_offset, 0)
}

pub spec fn Homing.keeps_speed_limit(self, beam: Beam, setup: Setup) -> Bool {
  is_slow = @leg is :squaring or @is_touching()
  limit = if is_slow { setup.settings.touch_speed } else { setup.settings.seek_speed }
  if @leg is :starting {
    beam.is_at_rest()
  } else {
    setup.scale.is_at_most(beam.ramp.top_speed, limit)
  }
}

// Whether this leg is a touch with a latch that this switch's level hasn't borne out.
pub spec fn Homing.has_false_latch(self, side: Side, tolerance: Int) -> Bool {
  @is_touching()
    and @leg is :approaching(approach)
    and approach.latches.at(side) is not none
    and not approach.closed_near_latch(side, tolerance)
}

pub spec fn Homing.has_any_false_latch(self, tolerance: Int) -> Bool {
  @has_false_latch(:left, tolerance) or @has_false_latch(:right, tolerance)
}

// Whether this leg is a touch that both levels bear out, but that disagrees with an earlier one.
pub spec fn Homing.has_latched_a_stray_touch(self, tolerance: Int) -> Bool {
  @leg is :approaching(approach)
    and not @has_any_false_latch(tolerance)
    and approach.latches.left is some(left)
    and approach.latches.right is some(right)
    and any i in 0..@touches.count {
      not agree(@touches.latched[i], Ends { left, right }, tolerance)
    }
}

pub spec fn Homing.latches(self) -> Both<Int?> {
  if @leg is :approaching(approach) { approach.latches } else { no_latches }
}

pub spec fn Homing.first_contact(self) -> Int? {
  if @leg is :approaching(approach) { approach.first_contact } else { none }
}

// Whether it has seen the same of the levels as `before`.
pub spec fn Homing.has_levels_of(self, before: Homing) -> Bool {
  if @leg is :approaching(now) and before.leg is :approaching(then) {
    now.closings == then.closings and now.levels == then.levels
  } else {
    true
  }
}

// Whether this is an approach that has both latches, or is as far past its first contact as the
// other switch could be. A touch also goes past each latch that a level could still bear out.
pub spec fn Homing.has_gone_far_enough(self, position: Ends, settings: Settings) -> Bool {
  furthest = settings.max_skew + settings.switch_offset.abs() + settings.tolerance
  tolerance = settings.tolerance
  has_both = @latches() is Both { left: some(left), right: some(right) }
    and (not @has_false_latch(:left, tolerance) or position.left < left - tolerance)
    and (not @has_false_latch(:right, tolerance) or position.right < right - tolerance)
  has_both or (@first_contact() is some(contact) and contact - position.left >= furthest)
}

// Whether this is on the same leg as `before`, and has measured nothing more.
pub spec fn Homing.continues(self, before: Homing) -> Bool {
  is_same_leg = @leg == before.leg or (@leg is :approaching(_) and before.leg is :approaching(_))
  is_same_leg
    and @start == before.start
    and @has_found_switches == before.has_found_switches
    and @is_out_of_room == before.is_out_of_room
    and identical(@touches, before.touches)
}

// Whether this has what `before` measured, now that its leg is over. The latches of each approach
// but the seek are one more touch.
pub spec fn Homing.has_recorded_the_leg_of(self, before: Homing) -> Bool {
  was_approaching = before.leg is :approaching(_)
  @start == before.start
    and @has_found_switches == (before.has_found_switches or was_approaching)
    and if before.is_touching() {
      @touches.extends(before.touches, before.latches())
    } else {
      identical(@touches, before.touches)
    }
}

// The most legs that there can still be, counting this one.
pub spec fn Homing.legs_left(self) -> Int {
  claim result >= 1

  match @leg {
    :starting => 11
    :backing_off if not @has_found_switches => 10
    :approaching(_) if not @has_found_switches => 9
    :backing_off if @touches.count < 3 => 8 - 2 * @touches.count
    :approaching(_) if @touches.count < 2 => 7 - 2 * @touches.count
    :squaring => 3
    :approaching(_) => 2
    :backing_off => 1
  }
}
