// The terms that the rules share.
//
// The files in this folder spell out the claims that gantry.stet makes by name. Each rule under
// "What's proved" in README.md has a section here, with the same name in bold. None of it is built.

part of gantry

// A call of `tick`. Its rules are also given the gantry `after` it, and the `pulses` that it sent.
spec data Tick { before: Gantry, switches: Switches }

spec fn Tick.settings(self) -> Settings { @before.setup.settings }

// The counts before its pulses.
spec fn Tick.counts(self) -> Ends { @before.position() }

spec fn Tick.is_closed(self) -> Bool { @switches.left or @switches.right }

spec fn Tick.was_at_rest(self) -> Bool { @before.beam.is_at_rest() }

// The homing whose leg is over, so that this tick judges it and starts the next.
spec fn Tick.homing_at_rest(self) -> Homing? {
  if @was_at_rest() { @before.homing } else { none }
}

spec fn Tick.ends_a_back_off(self) -> Bool {
  @homing_at_rest() is some(sequence) and sequence.leg is :backing_off
}

spec fn Tick.hits_a_switch(self) -> Bool { @before.is_homed and @before.is_busy() and @is_closed() }

spec fn Tick.slows_down(self, after: Gantry) -> Bool {
  after.beam.ramp.speed == max(@before.beam.ramp.speed - 1, 0)
}

spec fn Tick.makes_homed(self, after: Gantry) -> Bool { after.is_homed and not @before.is_homed }
