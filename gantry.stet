// A homing driver for a gantry that has a stepper motor and a home switch at each end of its beam.
//
// It touches no hardware and never waits. Call `tick` from a timer's interrupt and send the pulses
// that it returns, and call `switch_closed` from each switch's interrupt.
//
// The claims that span several calls or ticks are only named here, and are spelled out in rules/.

pub module

part rules/tick, rules/every_job, rules/cuts, rules/homings, rules/far_stop

import ./driver/approach { no_latches }
import ./driver/beam { Beam }
import ./driver/fault
import ./driver/homing { Homing }
import ./driver/pass { Pass, is_fit_to_cut }
import ./driver/ramp
import ./driver/refusal { refusal_of }
import ./driver/room { Room }
import ./driver/setup { Dial, Setup }
import ./driver/sides { closed_side, no_pulses }

pub type Settings = setup.Settings
pub type BadSettings = setup.BadSettings
pub type BadCut = setup.BadCut
pub type Rate = ramp.Rate
pub type Distance = setup.Distance
pub type Offset = setup.Offset

pub type Side = sides.Side
pub type Both<T> = sides.Both<T>
pub type Ends = sides.Ends
pub type Switches = sides.Switches
pub type Pulse = sides.Pulse
pub type Pulses = sides.Pulses

pub type Stretch = pass.Stretch
pub const max_stretches = setup.max_stretches

pub type Fault = fault.Fault
pub type Refusal = refusal.Refusal

// How a job ended. After any of the first three, the beam is square and at position 0.
//
// A drift is how much further from home each end was than its count said.
pub type Outcome =
  | homed(Int)         // The right end was this much further from home than the left.
  | on_position(Ends)  // A recheck found this drift, which is within the tolerance.
  | drifted(Ends)      // A recheck found this drift, so steps were lost.
  | arrived
  | stopped
  | failed(Fault)

type Purpose = home | recheck

type Job =
  | idle
  | homing(Purpose)
  | cutting
  | passing
  | stopping(Outcome)  // It's braking, and will then end with this, unless `homing` finds a fault.

// It can't be copied, since a copy's counts would miss the pulses that the original sends.
pub unique type Gantry {
  setup: Setup,
  beam: Beam,
  job: Job = :idle,
  homing: Homing? = none,      // It's kept until its job ends, or a stop drops it.
  last_pass: Pass? = none,     // It's kept until another job starts.
  stuck_switch: Side? = none,  // It failed a homing, and hasn't opened since.
  room: Room = Room.whole(),
  dial: Dial = 100,
  has_ever_homed: Bool = false,
  pub readonly is_homed: Bool = false,

  // How the last job ended. It's none before the first job, and while one is running.
  pub readonly outcome: Outcome? = none,
}
  // How the fields fit together.
  claim @beam.ramp.step_size == @setup.scale.step_size
  claim @beam.max_skew == @setup.settings.max_skew
  claim if @is_homed { @room.closed_at is none and @room.squared_to is none }
  claim if @job is :passing { @last_pass is some(plan) and plan.is_running(@beam) }
  claim if @job is :cutting or @homing is not none { @last_pass is none }
  claim if @job is :stopping(outcome) { outcome is :stopped | :failed(:switch_hit(_)) }
  claim if @job is :homing(_) { @homing is not none }
  claim if @homing is some(sequence) { not @is_homed and sequence.is_on_course(@beam, @setup) }
  claim if @homing is some(sequence) and @job is not :homing(_) {
    @job is :stopping(:stopped) and sequence.has_gone_far_enough(@beam.position, @setup.settings)
  }

  claim if @is_homed { @has_ever_homed }
  claim every pub method { @has_ever_homed == (old @has_ever_homed or @is_homed) }

  // Every job, in rules/every_job.stet.
  claim @keeps_in_step_rule()
  claim @keeps_speed_rule()
  claim @keeps_stopping_rule()
  claim @keeps_ending_rule()
  claim every pub method { @hides_no_fault(old self) }
  claim every pub method { @prolongs_no_job(old self) }
  claim every pub method except [tick] { @has_not_ticked(old self) }

  // Cuts and passes, in rules/cuts.stet.
  claim @keeps_refusals_rule()
  claim @keeps_feed_rule()
  claim @keeps_arrival_rule()
  claim @keeps_near_stop_rule()
  claim every pub method { @forgets_pass_if_homed_anew(old self) }
  claim every pub method { @keeps_top_speed_of(old self) }
  claim every pub method except [tick] { @keeps_pass_of(old self) }
  claim every pub method except [set_feed_dial] { @feed_dial() == (old self).feed_dial() }

  // Homings and rechecks, in rules/homings.stet.
  claim @keeps_leg_speeds_rule()
  claim every pub method except [switch_closed] { @has_no_new_latch(old self) }
  claim every pub method except [tick] { @has_no_new_level(old self) }

  // The room for backing off, in rules/far_stop.stet.
  claim @keeps_far_stop_rule()
  claim every pub method { @regains_no_room(old self) }

pub fn Gantry.new(settings: Settings) -> Gantry fails BadSettings {
  claim if succeeds {
    not result.is_homed
      and not result.has_ever_homed
      and result.can_start_homing()
      and result.outcome is none
  }

  claim if succeeds {
    result.stretches_done() is none and result.feed_dial() == 100
  }

  claim if succeeds {
    result.setup.settings == settings and result.position() == Ends { left: 0, right: 0 }
  }

  checked = Setup.new(settings)
  Gantry { setup: checked, beam: Beam.new(settings.max_skew, checked.scale.step_size) }
}

pub fn Gantry.is_busy(self) -> Bool {
  claim result == (@moves_left() > 0)
  claim result or @beam.ramp.speed == 0

  @job is not :idle
}

// Each end's count of pulses, since the last homing that succeeded or else since power-on.
pub fn Gantry.position(self) -> Ends { @beam.position }

// Starts homing, from anywhere on the table.
pub fn Gantry.home(edit self) fails Refusal {
  claim succeeds == (old self).can_start_homing()
  claim if succeeds { @has_started(:home) } else { identical(self, old self) }

  @start_homing(:home)
}

// Starts homing again, to learn how far each end has drifted since the last homing that succeeded.
// The counts survive a fault, so this also works after one.
pub fn Gantry.recheck(edit self) fails Refusal {
  claim succeeds == (old @has_ever_homed and (old self).can_start_homing())
  claim if succeeds { @has_started(:recheck) } else { identical(self, old self) }

  if not @has_ever_homed { fail :not_homed }
  @start_homing(:recheck)
}

fn Gantry.start_homing(edit self, purpose: Purpose) fails Refusal {
  if @is_busy() { fail :busy }

  // Someone has to see to it first, since the beam may have no more room to back off.
  if @stuck_switch is some(side) { fail :still_stuck(side) }
  @is_homed = false
  @job = :homing(purpose)
  @homing = Homing.new(@setup.settings.tolerance, proof_only(@beam.position))
  @last_pass = none
  @outcome = none
}

// The percentage of their given speeds that cuts and passes aim for.
pub fn Gantry.feed_dial(self) -> Int { @dial }

// Sets the feed dial, from 10 to 200 percent, for each later cut, pass and resume. It isn't a job.
pub fn Gantry.set_feed_dial(edit self, percent: Int) fails Refusal {
  claim never panics
  claim never allocates

  // **Dial.** It's refused for just these reasons. The limits are written out to check `Dial`'s.
  claim if (old self).is_busy() {
    fails Refusal.busy
  } else if not (10 <= percent <= 200) {
    fails Refusal.dial_out_of_range
  } else {
    succeeds and @feed_dial() == percent
  }

  claim if fails { identical(self, old self) }

  // It changes nothing else.
  claim identical(self, Gantry { ..old self, dial: @dial })

  if @is_busy() { fail :busy }
  @dial = Dial.of(percent) else fail :dial_out_of_range
}

// Starts moving the beam to `target`, at up to the feed dial's share of `speed` steps per second.
// Toward home, it also keeps to a speed from which it can stop within `overtravel`.
pub fn Gantry.cut_to(edit self, target: Int, speed: Int) fails Refusal {
  claim never panics

  // **Refusals.** Nothing is cut before homing.
  claim if not old @is_homed { fails }
  claim succeeds == (old @is_homed and not (old self).is_busy() and @allows(target, speed))
  claim if succeeds { @job is :cutting and @beam.left_destination() == target }
  claim if fails { identical(self, old self) }

  // **Feed.** It's no faster than was asked, and only faster than `speed` if the dial is turned up.
  spec asked = (old @setup).asked_speed(speed, old @dial)

  claim if succeeds { @setup.scale.is_at_most(@beam.ramp.top_speed, asked) }
  claim if succeeds and @dial <= 100 { @setup.scale.is_at_most(@beam.ramp.top_speed, speed) }
  claim if succeeds and @dial == 100 { asked == speed }

  // It's only slower than was asked if it's toward home, and then it runs at the limit.
  claim if succeeds {
    @setup.scale.speed(asked) == @beam.ramp.top_speed
      or (target < @position().left and @beam.ramp.top_speed == @setup.return_speed)
  }

  if not @is_homed { fail :not_homed }
  if @is_busy() { fail :busy }
  given_speed = @setup.check_cut(target, speed) catch reason { fail refusal_of(reason) }
  start = @beam.position.left
  top_speed = @setup.cut_speed(start, target, @setup.share(given_speed, @dial))
  @beam.move_by(target - start, top_speed)
  @job = :cutting
  @last_pass = none
  @outcome = none
}

// Starts a pass, which cuts through the stretches in turn and only rests where it turns back. Each
// stretch keeps to the speed that a cut would.
pub fn Gantry.cut_pass(edit self, stretches: [Stretch]) fails Refusal {
  claim never panics
  claim never allocates

  // **Refusals.** They come in this order. The limit is written out to check `max_stretches`.
  claim if not old @is_homed {
    fails Refusal.not_homed
  } else if (old self).is_busy() {
    fails Refusal.busy
  } else if stretches.size == 0 {
    fails Refusal.no_stretches
  } else if stretches.size > 32 {
    fails Refusal.too_many_stretches
  } else if every i in 0..stretches.size { @allows(stretches[i].target, stretches[i].speed) } {
    succeeds
  } else {
    fails Refusal.bad_stretch(index, reason) and @is_first_bad(stretches, index, reason)
  }

  claim if fails { identical(self, old self) }

  // **Feed.** The plan is for just these stretches, each at the speed that a cut would have.
  claim if succeeds {
    @job is :passing
      and @last_pass is some(plan)
      and plan.is_for(stretches, @position().left)
      and plan.has_speeds(@dial, @setup)
      and plan.has_counted(0, @position().left)
  }

  if not @is_homed { fail :not_homed }
  if @is_busy() { fail :busy }
  plan = Pass.new(stretches, @beam.position.left, @dial, @setup)
  plan.set_off(edit @beam, @setup)
  @job = :passing
  @last_pass = plan
  @outcome = none
}

// Runs what's left of a pass that ended as stopped, by the feed dial as it is now.
pub fn Gantry.resume(edit self) fails Refusal {
  claim never panics
  claim never allocates

  // **Refusals.** They come in this order.
  claim if not old @is_homed {
    fails Refusal.not_homed
  } else if (old self).is_busy() {
    fails Refusal.busy
  } else if old @last_pass is none or old @outcome != :stopped {
    fails Refusal.no_pass_to_resume
  } else {
    succeeds and @job is :passing
  }

  claim if fails { identical(self, old self) }

  // **Feed.** Only the speeds are new. They come from the speeds as first given, so they never
  // compound.
  claim if succeeds {
    old @last_pass is some(before)
      and @last_pass is some(after)
      and after.has_stretches_of(before)
      and after.has_speeds(@dial, @setup)
  }

  // Only another job can make it homed again, so a pass that outlasted being homed is never
  // resumed.
  if not @is_homed { fail :not_homed }
  if @is_busy() { fail :busy }
  if @outcome is not some(:stopped) { fail :no_pass_to_resume }
  edit plan = @last_pass else fail :no_pass_to_resume
  plan.plan_speeds(@dial, @setup)
  plan.set_off(edit @beam, @setup)
  @job = :passing
  @outcome = none
}

// How many of a pass's stretches are done. It's none unless the latest job was a pass.
pub fn Gantry.stretches_done(self) -> Int? {
  claim if @last_pass is some(plan) { result == plan.done } else { result is none }

  @last_pass?.done
}

// Brakes as hard as the acceleration allows. A cut or a pass that's stopped leaves the gantry
// homed.
pub fn Gantry.stop(edit self) {
  claim never panics

  // **Stopping.** It brakes any job.
  claim @beam.ramp.is_braking() and @is_homed == old @is_homed

  // It never makes a move longer.
  claim @beam.heading == old @beam.heading
    and @beam.ramp.steps_left() <= (old @beam).ramp.steps_left()

  // A job that's already braking keeps its outcome, which may be a fault.
  claim if old @job is :idle | :stopping(_) {
    identical(self, old self)
  } else {
    @job is :stopping(:stopped) and @keeps_just_an_ending_approach_of(old self)
  }

  if @job is :idle | :stopping(_) { return }

  // An approach that was ending anyway is still judged, so that the stop can't hide its fault.
  is_ending = @homing is some(sequence) and sequence.should_brake(@beam.position, @setup.settings)
  if not is_ending { @homing = none }
  @beam.brake()
  @job = :stopping(:stopped)
}

// Call this when a switch's interrupt says that it has closed. It latches that end's position.
pub fn Gantry.switch_closed(edit self, side: Side) {
  claim never panics
  claim never allocates

  // **Measuring.** It latches that end's count if it's the first in an approach, and does no more.
  claim @has_latched(side, old self)
  claim identical(self, Gantry { ..old self, homing: @homing })

  if edit @homing is some(sequence) { sequence.latch(side, @beam.position) }
}

// Call this `tick_rate` times a second with the switches' levels, and send the pulses that it
// returns. Keep calling it between jobs, so that it sees a switch close, or a stuck one open again.
pub fn Gantry.tick(edit self, switches: Switches) -> Pulses {
  spec tick = Tick { before: old self, switches }

  claim never panics except [beam.count_overflowed]
  claim never allocates
  claim terminates
  claim @setup.settings == old @setup.settings

  // Every job, in rules/every_job.stet.
  claim tick.keeps_in_step_rule(self, result)
  claim tick.keeps_speed_rule(self, result)
  claim tick.keeps_stopping_rule(self)
  claim tick.keeps_ending_rule(self)
  claim tick.keeps_touched_switch_rule(self)

  // Cuts and passes, in rules/cuts.stet.
  claim tick.keeps_arrival_rule(self)
  claim tick.keeps_near_stop_rule(self)
  claim tick.keeps_feed_rule(self)
  claim tick.keeps_same_steps_rule(self, result)

  // Homings and rechecks, in rules/homings.stet.
  claim tick.keeps_measuring_rule(self)
  claim tick.keeps_levels_rule(self)
  claim tick.keeps_overrun_rule(self)
  claim tick.keeps_faults_rule(self)
  claim tick.keeps_square_rule(self, result)
  claim tick.keeps_reports_rule(self)

  // The room for backing off, in rules/far_stop.stet.
  claim tick.keeps_far_stop_rule(self, result)
  claim tick.keeps_short_of_room_rule(self)

  if @stuck_switch is some(side) and not switches.at(side) { @stuck_switch = none }
  if closed_side(switches) is some(side) { @notice_closed(side) }

  if @beam.is_at_rest() {
    @advance(switches)
    return no_pulses
  }

  if edit @last_pass is some(plan) {
    return plan.tick(edit @beam, @job is :stopping(_), proof_only(@setup))
  }

  if edit @homing is some(sequence) { sequence.watch(edit @beam, switches, @setup) }
  @beam.tick()
}

// Called on each tick on which a switch reads closed.
fn Gantry.notice_closed(edit self, side: Side) {
  claim never panics

  // A homed beam stays clear of the switches, so this one may not be where its count says.
  if @is_homed and @is_busy() {
    @beam.brake()

    // This step makes the proof of the near stop quicker and steadier.
    proof if @beam.heading is :toward_home {
      ramp.brakes_within(@beam.ramp, @setup.scale, @setup.return_speed, @setup.settings.overtravel)
    }

    @job = :stopping(:failed(:switch_hit(side)))
  }

  @is_homed = false
  @room.note_closed(@beam)
}

// Called when the beam is at rest. Starts the job's next move, or else ends the job.
fn Gantry.advance(edit self, switches: Switches) {
  require @beam.is_at_rest()
  claim never panics except [beam.count_overflowed]
  claim @beam.ramp.speed == 0 and @beam.ramp.phase <= old @beam.ramp.phase

  outcome: Outcome = match @job {
    :idle => return
    :passing if @last_pass is some(plan) and not plan.is_done() =>
      return plan.set_off(edit @beam, @setup)
    :cutting | :passing => :arrived
    :stopping(ending) => {
      if edit @homing is some(sequence) { sequence.judge_last_approach(@beam, @setup, switches) }
      ending
    } catch fault {
      :failed(fault)
    }

    :homing(purpose) => {
      edit sequence = @homing else panic("a homing is kept while its job runs")
      @room.note_squaring(@beam)
      if not sequence.advance(edit @beam, @setup, switches, @room) { return }
      report(sequence, purpose, @setup.settings)
    } catch fault {
      :failed(fault)
    }
  }

  @job = :idle
  @homing = none
  @outcome = outcome
  if outcome is :failed(:switch_stuck(side)) { @stuck_switch = side }
  if outcome is :homed(_) | :on_position(_) | :drifted(_) {
    @beam.set_zero()
    @room = Room.whole()
    @is_homed = true
    @has_ever_homed = true
  }
}

inline fn report(sequence: Homing, purpose: Purpose, settings: Settings) -> Outcome {
  if purpose is :home { return :homed(sequence.found_skew) }
  drift = sequence.drift(settings)
  has_lost_steps = max(drift.left.abs(), drift.right.abs()) > settings.tolerance
  if has_lost_steps { :drifted(drift) } else { :on_position(drift) }
}
