// README.md's rules for homings and rechecks, apart from the two in far_stop.stet.

part of gantry

spec fn Gantry.can_start_homing(self) -> Bool { @job is :idle and @stuck_switch is none }

spec fn Gantry.has_started(self, purpose: Purpose) -> Bool {
  @job == :homing(purpose)
    and @homing is some(sequence)
    and sequence.leg is :starting
    and sequence.start == @position()
}

// **Speeds.** No leg is faster than the setting for it.
spec fn Gantry.keeps_leg_speeds_rule(self) -> Bool {
  if @homing is some(sequence) { sequence.keeps_speed_limit(@beam, @setup) }
}

// **Measuring.** The latches are held until the beam is at rest, and are then recorded as they are.
// No tick starts a homing, and one only drops it as its job ends.
spec fn Tick.keeps_measuring_rule(self, after: Gantry) -> Bool {
  then = @before.homing else return after.homing is none
  now = after.homing else return @was_at_rest() and after.job is :idle
  after.job == @before.job
    and if @was_at_rest() {
      now.has_recorded_the_leg_of(then) and now.latches() == no_latches
    } else {
      now.continues(then) and now.latches() == then.latches()
    }
}

// In an approach, a switch's first interrupt latches its own end's count. The rest of the homing
// stays as it was.
spec fn Gantry.has_latched(self, side: Side, before: Gantry) -> Bool {
  then = before.homing else return @homing is none
  held = then.latches()
  counts = before.position()
  expected: Both<Int?> = match (then.leg, side) {
    (:approaching(_), :left) => Both { ..held, left: some(held.left else counts.left) }
    (:approaching(_), :right) => Both { ..held, right: some(held.right else counts.right) }
    else => held
  }

  @homing is some(now)
    and now.latches() == expected
    and now.continues(then)
    and now.first_contact() == then.first_contact()
}

// Nothing but an interrupt sets a latch.
spec fn Gantry.has_no_new_latch(self, before: Gantry) -> Bool {
  @latches() == before.latches() or @latches() == no_latches
}

spec fn Gantry.latches(self) -> Both<Int?> {
  if @homing is some(sequence) { sequence.latches() } else { no_latches }
}

// **Levels.** A touch only counts if each switch's level turned closed near its interrupt.
spec fn Tick.keeps_levels_rule(self, after: Gantry) -> Bool {
  @notes_closings(after) and @fails_a_false_touch(after)
}

// An approach notes an end's count on a tick when its switch turns closed.
spec fn Tick.notes_closings(self, after: Gantry) -> Bool {
  some(:approaching(now)) = after.homing?.leg else return true
  some(:approaching(then)) = @before.homing?.leg else return now.has_read_nothing()
  tolerance = @settings().tolerance
  now.has_read(then, :left, @switches.left, @counts().left, tolerance)
    and now.has_read(then, :right, @switches.right, @counts().right, tolerance)
}

// A touch that a level didn't bear out fails the job, even if it was stopped, and names that
// switch. So it's never recorded, and nothing is pulled or homed by it.
spec fn Tick.fails_a_false_touch(self, after: Gantry) -> Bool {
  sequence = @homing_at_rest() else return true
  if after.outcome is some(:failed(:false_touch(side))) {
    sequence.has_false_latch(side, @settings().tolerance)
  } else {
    not sequence.has_any_false_latch(@settings().tolerance)
  }
}

// Only a tick starts an approach or reads the levels.
spec fn Gantry.has_no_new_level(self, before: Gantry) -> Bool {
  if @homing is some(now) and now.leg is :approaching(_) {
    before.homing is some(then) and now.continues(then) and now.has_levels_of(then)
  }
}

// **Overrun.** An approach goes just far enough, and then backs off.
spec fn Tick.keeps_overrun_rule(self, after: Gantry) -> Bool {
  then = @before.homing else return true
  now = after.homing else return true
  if @was_at_rest() { backs_off_clear(then, now, after) } else { @brakes_in_time(then, now, after) }
}

// An approach brakes as soon as it has gone far enough. No other move is cut short.
spec fn Tick.brakes_in_time(self, then: Homing, now: Homing, after: Gantry) -> Bool {
  has_contact = then.leg is :approaching(_) and (@is_closed() or then.latches() != no_latches)
  contact = then.first_contact()
  now.first_contact() == (if has_contact { some(contact else @counts().left) } else { contact })
    and if now.has_gone_far_enough(@counts(), @settings()) {
      after.beam.ramp.is_braking() and @slows_down(after)
    } else {
      after.beam.left_destination() == @before.beam.left_destination()
    }
}

// After an approach, it backs off to `back_off` clear of the latch that came first. After the last,
// it's to position 0. It's only cut short for lack of room, and is marked as out of room just if
// that's by more than the tolerance.
spec fn backs_off_clear(then: Homing, now: Homing, after: Gantry) -> Bool {
  settings = after.setup.settings
  now.first_contact() is none
    and if then.latches() is Both { left: some(left), right: some(right) } {
      clearance = min(after.beam.left_destination() - left, after.beam.right_destination() - right)
      shortfall = settings.back_off - clearance
      is_clear = shortfall == 0 or (shortfall > 0 and after.backs_off_all_it_may())
      now.leg is :backing_off
        and (now.touches.count == 3
          or (is_clear and now.is_out_of_room == (shortfall > settings.tolerance)))
    } else {
      not now.is_out_of_room
    }
}

// **Faults.** A switch that's missed, disagrees with itself or sticks fails the job.
spec fn Tick.keeps_faults_rule(self, after: Gantry) -> Bool {
  @fails_a_missed_switch(after) and @fails_a_stray_touch(after) and @fails_a_stuck_switch(after)
}

// An approach that ends without both latches fails, even if it was stopped.
spec fn Tick.fails_a_missed_switch(self, after: Gantry) -> Bool {
  some(:approaching(approach)) = @homing_at_rest()?.leg else return true
  match after.outcome {
    some(:failed(:switch_not_found(side))) =>
      approach.latches.at(side) is none and not @switches.at(side)
    some(:failed(:no_interrupt(side))) => approach.latches.at(side) is none and @switches.at(side)
    some(:failed(:false_touch(side))) => approach.latches.at(side) is not none
    some(:failed(:touches_disagree(_))) | none => approach.has_both_latches()
    some(:stopped) => approach.has_both_latches() and @before.is_cut_short()
    else => false
  }
}

// Touches that disagree fail the homing, and nothing else is blamed on them.
spec fn Tick.fails_a_stray_touch(self, after: Gantry) -> Bool {
  sequence = @homing_at_rest() else return true
  has_failed = after.outcome is some(:failed(:touches_disagree(_)))
    and not after.is_busy()
    and not after.is_homed
  has_failed == sequence.has_latched_a_stray_touch(@settings().tolerance)
}

// A switch that's closed at the end of a back-off is stuck. That's remembered until it's seen open,
// and `home` and `recheck` claim that they're refused meanwhile.
spec fn Tick.fails_a_stuck_switch(self, after: Gantry) -> Bool {
  if @ends_a_back_off() and @is_closed() {
    after.outcome is some(:failed(:switch_stuck(side)))
      and @switches.at(side)
      and after.stuck_switch == side
      and not after.is_busy()
  } else if @before.stuck_switch is some(side) and @switches.at(side) {
    after.stuck_switch == side
  } else {
    after.stuck_switch is none
  }
}

// **Square.** A homing only succeeds on a square beam, and only refuses to square a strained one.
spec fn Tick.keeps_square_rule(self, after: Gantry, pulses: Pulses) -> Bool {
  @is_square_if_homed(after)
    and @only_refuses_a_strain(after)
    // An end that moves without the other moves away from home.
    and if pulses.left != pulses.right { pulses.left + pulses.right == 1 }
}

// Only a back-off that ends with both switches open makes it homed. By each of three touches, both
// ends are then at position 0, within the tolerance. The frame's allowance starts again, so no
// touch may say that the frame is strained.
spec fn Tick.is_square_if_homed(self, after: Gantry) -> Bool {
  if @makes_homed(after) {
    @ends_a_back_off()
      and not @is_closed()
      and @before.homing is some(sequence)
      and sequence.touches.show_position_zero(@counts(), @settings())
      and sequence.touches.show_no_strain(@counts(), @settings())
  }
}

// Squaring is only refused if the skew, or the counts after it, are more than the frame allows.
spec fn Tick.only_refuses_a_strain(self, after: Gantry) -> Bool {
  sequence = @before.homing else return true
  measured = sequence.measured_skew(@settings())
  match after.outcome {
    some(:failed(:out_of_square(skew))) => skew == measured and skew.abs() > @settings().max_skew
    some(:failed(:too_many_corrections)) =>
      (@counts().right - @counts().left - measured).abs() > @settings().max_skew
    else => true
  }
}

// **Reports.** A homing reports success just if it has made the gantry homed, and then tells the
// truth.
spec fn Tick.keeps_reports_rule(self, after: Gantry) -> Bool {
  sequence = @before.homing else return true
  if after.is_homed {
    @before.job is :homing(purpose)
      and after.outcome is some(outcome)
      and @is_true_report(outcome, sequence, purpose)
  } else {
    after.outcome is none | some(:stopped | :failed(_))
  }
}

// The beam is really at position 0, so a drift is how far the counts are from that. A skew is what
// the touches measured, and just what was pulled out.
spec fn Tick.is_true_report(self, outcome: Outcome, sequence: Homing, purpose: Purpose) -> Bool {
  counts = @counts()
  settings = @settings()
  match outcome {
    :homed(skew) => purpose is :home
      and skew == sequence.measured_skew(settings)
      and skew == (counts.left - sequence.start.left) - (counts.right - sequence.start.right)
      and skew.abs() <= settings.max_skew
    :on_position(drift) | :drifted(drift) => purpose is :recheck
      and drift.left == -counts.left
      and drift.right == -counts.right
      and (outcome is :drifted(_))
        == (drift.left.abs() > settings.tolerance or drift.right.abs() > settings.tolerance)
    :arrived | :stopped | :failed(_) => false
  }
}
