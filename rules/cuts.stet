// README.md's rules for cuts and passes. **Dial** has no section, since gantry.stet claims all of
// it on `Gantry`, `new` and `set_feed_dial`, and driver/setup.stet on `Setup.share`.

part of gantry

// **Refusals.** A cut or a pass only runs while the gantry is homed. `cut_to`, `cut_pass` and
// `resume` each claim just when they're refused.
spec fn Gantry.keeps_refusals_rule(self) -> Bool {
  if @job is :cutting | :passing { @is_homed }
}

spec fn Gantry.allows(self, target: Int, speed: Int) -> Bool {
  0 <= target <= @setup.settings.travel and @setup.takes_speed(speed)
}

spec fn Gantry.is_first_bad(self, stretches: [Stretch], index: Int, reason: BadCut) -> Bool {
  0 <= index < stretches.size
    and (every i in 0..index { @allows(stretches[i].target, stretches[i].speed) })
    and not @allows(stretches[index].target, stretches[index].speed)
    and (reason is :speed_out_of_range) == (0 <= stretches[index].target <= @setup.settings.travel)
}

// A pass from before a homing can never be resumed after it.
spec fn Gantry.forgets_pass_if_homed_anew(self, before: Gantry) -> Bool {
  if @is_homed and not before.is_homed { @last_pass is none }
}

// **Arrival.** A pass that has arrived is at the end of its last stretch.
spec fn Gantry.keeps_arrival_rule(self) -> Bool {
  if @last_pass is some(plan) and @outcome is some(:arrived) {
    plan.done == plan.size and @beam.position.left == plan.segments[plan.size - 1].end
  }
}

spec fn Tick.keeps_arrival_rule(self, after: Gantry) -> Bool {
  @is_closed() or (@cuts_to_target(after) and @passes_in_one_motion(after))
}

// A cut keeps its target, and ends when it's at rest there.
spec fn Tick.cuts_to_target(self, after: Gantry) -> Bool {
  if @before.job is not :cutting { return true }
  after.is_homed
    and after.beam.left_destination() == @before.beam.left_destination()
    and if @was_at_rest() { after.outcome is some(:arrived) } else { after.job is :cutting }
}

// A pass only rests at its end, where it arrives, or at a turn, where it sets off.
spec fn Tick.passes_in_one_motion(self, after: Gantry) -> Bool {
  if @before.job is not :passing { return true }
  plan = @before.last_pass else return true
  beam = after.beam
  after.is_homed and match (plan.current(), @was_at_rest()) {
    (none, true) => after.outcome is some(:arrived)
    (none, false) => after.job is :passing
    (some(segment), true) => after.job is :passing and beam.heading == segment.heading
    (some(segment), false) =>
      after.job is :passing and (beam.ramp.speed > 0) == (beam.heading == segment.heading)
  }
}

// **Near stop.** A cut toward home keeps to the limit. So once a switch has read closed in it,
// neither end is sent more than `overtravel` further toward home.
spec fn Gantry.keeps_near_stop_rule(self) -> Bool {
  is_returning = @is_homed and not @beam.ramp.has_stopped() and @beam.heading is :toward_home
  (if is_returning { @beam.ramp.top_speed <= @setup.return_speed })
    and if @job is :stopping(:failed(_)) {
      @room.closed_at is some(closed) and @beam.stays_within(@setup.settings.overtravel, closed)
    }
}

// A switch that reads closed fails a cut or a pass, and brakes it at once.
spec fn Tick.keeps_near_stop_rule(self, after: Gantry) -> Bool {
  if @hits_a_switch() {
    after.ending() is some(:failed(:switch_hit(side)))
      and @switches.at(side)
      and not after.is_homed
      and @slows_down(after)
  }
}

// **Feed.** The beam is in the first stretch that isn't done, and keeps to its speed. `cut_to`,
// `cut_pass` and `resume` claim what speeds they set.
spec fn Gantry.keeps_feed_rule(self) -> Bool {
  if @last_pass is some(plan) {
    plan.is_on_course(@beam, @setup) and is_fit_to_cut(@beam, @setup)
  }
}

// A tick keeps to the speed of the stretch that it leaves, as well as the one that it enters.
spec fn Tick.keeps_feed_rule(self, after: Gantry) -> Bool {
  if @before.last_pass is some(plan) and plan.current() is some(segment) {
    after.beam.ramp.speed <= segment.speed
  }
}

// A move's top speed only changes where a pass enters another stretch.
spec fn Gantry.keeps_top_speed_of(self, before: Gantry) -> Bool {
  before.beam.is_at_rest()
    or @beam.ramp.top_speed == before.beam.ramp.top_speed
    or (@job is :passing and @stretches_done() != before.stretches_done())
}

// **Same steps.** Each step of a pass is toward the end of the first stretch that isn't done, and a
// stretch is done just when the count reaches its end. So no stop can change a pass's steps.
spec fn Tick.keeps_same_steps_rule(self, after: Gantry, pulses: Pulses) -> Bool {
  then = @before.last_pass else return after.last_pass is none
  is_toward_the_end = then.current() is some(segment)
    and pulses.left == (segment.end - @counts().left).sign()
    and pulses.right == pulses.left
  after.last_pass is some(now)
    and now.segments == then.segments
    and now.size == then.size
    and now.has_counted(then.done, after.position().left)
    and (pulses == no_pulses or is_toward_the_end)
}

// Apart from a tick's counting, only starting another job changes or drops a pass.
spec fn Gantry.keeps_pass_of(self, before: Gantry) -> Bool {
  identical(@last_pass, before.last_pass) or (@is_busy() and not before.is_busy())
}
