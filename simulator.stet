// A cutting table to try the driver on, with motors that can slip and switches that can fail.
//
// Positions here are the true ones, in steps from where the left switch closes.

pub module

import random
import ./gantry { Both, Ends, Gantry, Outcome, Pulse, Pulses, Settings, Side, Switches }

pub type Wiring = sound | stuck_closed | dead | no_interrupt

// A switch and its interrupt. Change the public fields at any time to make it worse.
pub type Switch {
  pub closes_at: Int,
  pub scatter: Size = 0,          // Each time, it closes up to this many steps early.
  pub hysteresis: Size = 0,       // It stays closed for this many steps more than it could close.
  pub bounce_ticks: Size = 0,     // Its contacts chatter for this long after each change.
  pub interrupt_delay: Size = 0,  // In ticks.
  pub wiring: Wiring = :sound,
  early_by: Size = 0,
  is_pressed: Bool = false,
  chatter_left: Size = 0,
  interrupt_in: Size? = none,
}

fn Switch.is_closed(self) -> Bool {
  match @wiring {
    :stuck_closed => true
    :dead => false
    :sound | :no_interrupt => @is_pressed != (@chatter_left % 2 == 1)
  }
}

// Lets one tick pass, with this end of the beam at `position`.
fn Switch.tick(edit self, position: Int, edit rng: random.Rng) {
  was_closed = @is_closed()
  if @chatter_left > 0 { @chatter_left -= 1 }
  if @interrupt_in is some(ticks) and ticks > 0 { @interrupt_in = ticks - 1 }

  reach = if @is_pressed { @scatter + @hysteresis } else { @early_by }
  if @is_pressed != (position <= @closes_at + reach) {
    @is_pressed = not @is_pressed
    @chatter_left = @bounce_ticks.round_up(2)
    @early_by = rng.below(@scatter + 1)
  }

  if @is_closed() and not was_closed and @wiring is :sound and @interrupt_in is none {
    @interrupt_in = @interrupt_delay
  }
}

// One end of the beam, with its motor and its switch.
pub type End {
  pub position: Int,
  pub switch: Switch,
  pub pulses_to_lose: Size = 0,  // The motor slips on this many of the next pulses.
  near_stop: Int,
  far_stop: Int,
}

// Returns false if the end ran into a stop.
fn End.step(edit self, pulse: Pulse) -> Bool {
  // A stop only blocks a step into it.
  claim result
    or (pulse == 1 and @position >= @far_stop)
    or (pulse == -1 and @position <= @near_stop)

  if pulse == 0 { return true }
  if @pulses_to_lose > 0 {
    @pulses_to_lose -= 1
    return true
  }

  is_blocked = if pulse == 1 { @position >= @far_stop } else { @position <= @near_stop }
  if is_blocked { return false }
  @position += pulse
  true
}

pub type Table {
  pub ends: Both<End>,
  pub readonly ticks: Int = 0,
  pub readonly worst_skew: Int = 0,  // The furthest out of square that the beam has been.
  pub readonly has_hit_a_stop: Bool = false,
  rng: random.Rng,
}

// A table in perfect order, with just the room that the settings promise.
pub fn Table.new(settings: Settings, start: Ends, seed: u64 = 1) -> Table {
  zero = max(settings.switch_offset, 0) + settings.back_off
  far_stop = zero + settings.travel + settings.overtravel + settings.back_off
  Table {
    ends: Both {
      left: new_end(start.left, 0, settings.overtravel, far_stop),
      right: new_end(start.right, settings.switch_offset, settings.overtravel, far_stop),
    },
    worst_skew: (start.right - start.left).abs(),
    rng: random.new(seed),
  }
}

fn new_end(position: Int, closes_at: Int, overtravel: Int, far_stop: Int) -> End {
  switch = Switch { closes_at, is_pressed: position <= closes_at }
  End { position, switch, near_stop: closes_at - overtravel, far_stop }
}

pub fn Table.position(self) -> Ends {
  Ends { left: @ends.left.position, right: @ends.right.position }
}

// How much further from home the right end is than the left.
pub fn Table.skew(self) -> Int { @ends.right.position - @ends.left.position }

pub fn Table.switches(self) -> Switches {
  Switches { left: @ends.left.switch.is_closed(), right: @ends.right.switch.is_closed() }
}

// Lets one tick pass, in which the motors are sent these pulses.
fn Table.step(edit self, pulses: Pulses) {
  for side in Side.all {
    edit end = @ends.at(side)
    if not end.step(pulses.at(side)) { @has_hit_a_stop = true }
    end.switch.tick(end.position, edit @rng)
  }

  @ticks += 1
  @worst_skew = max(@worst_skew, @skew().abs())
}

// Returns whether this switch's interrupt is due, and clears it if so.
fn Table.take_interrupt(edit self, side: Side) -> Bool {
  edit switch = @ends.at(side).switch
  if switch.interrupt_in != 0 { return false }
  switch.interrupt_in = none
  true
}

// Does what the firmware's interrupt handlers would do in one tick.
pub fn Table.tick(edit self, edit driver: Gantry) {
  for side in Side.all {
    if @take_interrupt(side) { driver.switch_closed(side) }
  }

  @step(driver.tick(@switches()))
}

// Ticks until the job that was started has ended.
pub fn Table.run(edit self, edit driver: Gantry) -> Outcome {
  while driver.is_busy() { @tick(edit driver) }
  driver.outcome else panic("start a job before you run the table")
}
