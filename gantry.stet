// A homing driver for a gantry that has a stepper motor and a home switch at each end of its beam.
//
// It touches no hardware and never waits. Call `tick` from a timer's interrupt and send the pulses
// that it returns, and call `switch_closed` from each switch's interrupt.

pub module

import ./driver/beam { Beam }
import ./driver/fault
import ./driver/homing { Homing }
import ./driver/ramp
import ./driver/setup { Setup }
import ./driver/sides { no_pulses }

pub type Settings = setup.Settings
pub type BadSettings = setup.BadSettings
pub type Rate = ramp.Rate
pub type Distance = setup.Distance
pub type Offset = setup.Offset

pub type Side = sides.Side
pub type Both<T> = sides.Both<T>
pub type Ends = sides.Ends
pub type Switches = sides.Switches
pub type Pulse = sides.Pulse
pub type Pulses = sides.Pulses

pub type Fault = fault.Fault

// How a job ended.
pub type Outcome =
  | homed(Int)  // The right end was this much further from home than the left, and now it's square.
  | failed(Fault)

// Why a job wasn't started. A refusal changes nothing.
pub type Refusal = busy

Refusal is Shown {
  fn text(self) -> Text {
    match self {
      :busy => "the gantry is still busy with its last job"
    }
  }
}

type Job = idle | homing(Homing)

pub type Gantry {
  setup: Setup,
  beam: Beam,
  job: Job = :idle,
  pub readonly is_homed: Bool = false,

  // How the last job ended. It's none before the first job, and while one is running.
  pub readonly outcome: Outcome? = none,
}
  claim @beam.max_skew == @setup.settings.max_skew
  claim if @job is :idle { @beam.is_at_rest() }

pub fn Gantry.new(settings: Settings) -> Gantry fails BadSettings {
  claim if succeeds { not result.is_homed and not result.is_busy() }

  checked = Setup.new(settings)
  Gantry { setup: checked, beam: Beam.new(settings.max_skew, checked.scale.step_size) }
}

pub fn Gantry.is_busy(self) -> Bool { @job is not :idle }

// Each end's count of pulses, since the last homing that succeeded or else since power-on.
pub fn Gantry.position(self) -> Ends { @beam.position }

// Starts homing, from anywhere on the table.
pub fn Gantry.home(edit self) fails Refusal {
  if @is_busy() { fail :busy }
  @is_homed = false
  @job = :homing(Homing.new(@setup.settings.tolerance))
  @outcome = none
}

// Call this when a switch's interrupt says that it has closed. It latches that end's position.
pub fn Gantry.switch_closed(edit self, side: Side) {
  if edit @job is :homing(sequence) { sequence.latch(side, @beam.position) }
}

// Call this `tick_rate` times a second with the switches' levels, and send the pulses that it
// returns.
pub fn Gantry.tick(edit self, switches: Switches) -> Pulses {
  if @beam.is_at_rest() {
    @advance(switches)
    return no_pulses
  }

  if edit @job is :homing(sequence) {
    window = @setup.settings.search_window()
    if sequence.should_brake(@beam.position, switches, window) { @beam.brake() }
  }

  @beam.tick()
}

// Decides what's next for a beam that's at rest.
fn Gantry.advance(edit self, switches: Switches) {
  :homing(sequence) = edit @job else return
  is_done = sequence.advance(edit @beam, @setup, switches) catch e { return @finish(:failed(e)) }
  if not is_done { return }
  outcome = Outcome.homed(sequence.found_skew)
  @beam.set_zero()
  @is_homed = true
  @finish(outcome)
}

fn Gantry.finish(edit self, take outcome: Outcome) {
  require @beam.is_at_rest()

  @job = :idle
  @outcome = outcome
}
