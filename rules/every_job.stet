// README.md's rules for every job. **No panics** is claimed at the top of each call that it covers.

part of gantry

// **In step.** The ends are never commanded further apart than the frame allows. While it's homed,
// they're exactly in step, and are never sent off the table.
spec fn Gantry.keeps_in_step_rule(self) -> Bool {
  (@beam.position.right - @beam.position.left).abs() <= @setup.settings.max_skew
    and if @is_homed {
      @beam.position.left == @beam.position.right
        and @beam.left_destination() == @beam.right_destination()
        and 0 <= @beam.position.left <= @setup.settings.travel
        and 0 <= @beam.left_destination() <= @setup.settings.travel
    }
}

// The counts are the sums of the pulses. Only a homing that succeeds starts them again.
spec fn Tick.keeps_in_step_rule(self, after: Gantry, pulses: Pulses) -> Bool {
  if @makes_homed(after) {
    pulses == no_pulses and after.position() == Ends { left: 0, right: 0 }
  } else {
    after.position().left == @counts().left + pulses.left
      and after.position().right == @counts().right + pulses.right
  }
}

// **Speed.** No move is faster than `max_speed`.
spec fn Gantry.keeps_speed_rule(self) -> Bool {
  @setup.scale.is_at_most(@beam.ramp.top_speed, @setup.settings.max_speed)
}

spec fn Tick.keeps_speed_rule(self, after: Gantry, pulses: Pulses) -> Bool {
  @has_no_jerk(after) and @steps_at_its_speed(after, pulses)
}

// The speed changes by at most the acceleration, and the heading only at rest.
spec fn Tick.has_no_jerk(self, after: Gantry) -> Bool {
  (after.beam.ramp.speed - @before.beam.ramp.speed).abs() <= 1
    and (after.beam.heading == @before.beam.heading or after.beam.ramp.speed == 0)
}

// The pulses follow that speed. Each uses up a whole step of the distance that it has covered.
spec fn Tick.steps_at_its_speed(self, after: Gantry, pulses: Pulses) -> Bool {
  distance_used = if pulses == no_pulses { 0 } else { @before.beam.ramp.step_size }
  after.beam.ramp.phase + distance_used <= @before.beam.ramp.phase + after.beam.ramp.speed
    and if after.beam.ramp.speed == 0 or not @before.is_busy() { pulses == no_pulses }
}

// **Stopping.** A job that's cut short is braking. `stop` claims that it cuts any job short.
spec fn Gantry.keeps_stopping_rule(self) -> Bool {
  if @is_cut_short() { @beam.ramp.is_braking() }
}

// It slows down on every tick, and ends when it's at rest.
spec fn Tick.keeps_stopping_rule(self, after: Gantry) -> Bool {
  if not @before.is_cut_short() { return true }
  @slows_down(after)
    and after.beam.left_destination() == @before.beam.left_destination()
    and after.beam.right_destination() == @before.beam.right_destination()
    and if @before.beam.ramp.speed == 0 { after.job is :idle } else { after.is_cut_short() }
}

// After a stop, a homing is kept just if its approach was already braking, perhaps for a fault.
spec fn Gantry.keeps_just_an_ending_approach_of(self, before: Gantry) -> Bool {
  if before.homing is some(sequence)
      and sequence.has_gone_far_enough(@position(), @setup.settings) {
    identical(@homing, before.homing)
  } else {
    @homing is none
  }
}

// Once a cut is braking for a fault, no call can change how it ends.
spec fn Gantry.hides_no_fault(self, before: Gantry) -> Bool {
  if before.job is :stopping(:failed(_)) { @ending() == before.ending() }
}

spec fn Gantry.is_cut_short(self) -> Bool { @job is :stopping(_) }

// **Ending.** A job ends at rest, and has no outcome until then. After a fault, it isn't homed.
spec fn Gantry.keeps_ending_rule(self) -> Bool {
  (if @job is :idle { @beam.is_at_rest() } else { @outcome is none })
    and if @ending() is some(:failed(_)) { not @is_homed }
}

// Each tick finishes one of the job's moves, or brings this one nearer to rest. A job that ends
// says how, and none starts by itself.
spec fn Tick.keeps_ending_rule(self, after: Gantry) -> Bool {
  if not @before.is_busy() { return not after.is_busy() }
  is_nearer = after.moves_left() < @before.moves_left()
    or after.beam.ramp.most_ticks_left() < @before.beam.ramp.most_ticks_left()
  is_nearer and (after.is_busy() or after.outcome is not none)
}

// No call prolongs a job that's running.
spec fn Gantry.prolongs_no_job(self, before: Gantry) -> Bool {
  if not before.is_busy() { return true }
  @moves_left() <= before.moves_left()
    and (@moves_left() < before.moves_left()
      or @beam.ramp.most_ticks_left() <= before.beam.ramp.most_ticks_left())
}

spec fn Gantry.moves_left(self) -> Int {
  claim result >= 0

  match @job {
    :idle => 0
    :cutting | :stopping(_) => 1
    :passing => if @last_pass is some(plan) { plan.moves_left(@beam) } else { 1 }
    :homing(_) => if @homing is some(sequence) { sequence.legs_left() } else { 1 }
  }
}

// How the last job ended, or how the one that's being cut short will if it finds no fault.
spec fn Gantry.ending(self) -> Outcome? {
  if @job is :stopping(outcome) { outcome } else { @outcome }
}

// **Touched switch.** Whatever it was doing, it's never homed after a switch has read closed.
spec fn Tick.keeps_touched_switch_rule(self, after: Gantry) -> Bool {
  (if @is_closed() { not after.is_homed }) and @keeps_the_ending(after)
}

// Between jobs or while one brakes, only a closed switch ends being homed, and only one that's hit
// in a cut changes the outcome. An approach that a stop has kept goes by **Faults** instead.
spec fn Tick.keeps_the_ending(self, after: Gantry) -> Bool {
  if @before.job is :idle | :stopping(_) and @before.homing is none and not @hits_a_switch() {
    after.ending() == @before.ending() and after.is_homed == (@before.is_homed and not @is_closed())
  }
}

// Only a tick can move the beam, change its counts, make it homed or act on a switch's level. So
// what the rules say of ticks covers the other calls too.
spec fn Gantry.has_not_ticked(self, before: Gantry) -> Bool {
  @position() == before.position()
    and @beam.ramp.speed == before.beam.ramp.speed
    and @beam.ramp.phase <= before.beam.ramp.phase
    and (@beam.heading == before.beam.heading or @beam.ramp.speed == 0)
    and (before.is_homed or not @is_homed)
    and @setup.settings == before.setup.settings
    and identical(@room, before.room)
    and @stuck_switch == before.stuck_switch
}
