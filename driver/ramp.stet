// Times the steps of a move, with integer additions only.
//
// Distance is counted in units so small that the motors' acceleration is exactly one unit per tick
// per tick. So each tick adds 1, 0 or -1 to the speed and adds the speed to the phase, and a step
// is due whenever the phase has grown by a whole step. Only planning a move multiplies or divides.

// These two limits keep a move's length in units within 64 bits.
pub type Steps = Int where 0 <= it <= 1 << 30
pub type StepSize = Int where 1 <= it <= 1 << 32

pub type Units = Int where 0 <= it <= 1 << 62

// Ticks per second, steps per second or steps per second per second.
pub type Rate = Int where 1 <= it <= 1 << 30

// Units per tick.
pub type Speed = Int where 1 <= it <= 1 << 32

// Converts from steps and seconds to units and ticks.
pub type Scale { pub readonly tick_rate: Rate, pub readonly step_size: StepSize }

// Returns none if the timer is too fast for so gentle an acceleration.
pub fn Scale.of(tick_rate: Rate, acceleration: Rate) -> Scale? {
  // Rounding never makes the acceleration harder than was asked for.
  claim if result is some(scale) { tick_rate * tick_rate <= acceleration * scale.step_size }

  Scale { tick_rate, step_size: try StepSize.of((tick_rate * tick_rate).ceil_div(acceleration)) }
}

// Returns none if that's more than one step per tick, or less than one unit per tick.
pub fn Scale.speed(self, steps_per_second: Int) -> Speed? {
  // Rounding never makes the speed higher than was asked for.
  claim if result is some(speed) {
    speed <= @step_size and speed * @tick_rate <= steps_per_second * @step_size
  }

  // It takes off less than one unit.
  claim if result is some(speed) { steps_per_second * @step_size < (speed + 1) * @tick_rate }

  if not (1 <= steps_per_second <= @tick_rate) { return none }
  Speed.of(steps_per_second * @step_size / @tick_rate)
}

// The fewest whole steps per second that make one unit per tick.
pub fn Scale.lowest_speed(self) -> Rate {
  claim (result - 1) * @step_size < @tick_rate <= result * @step_size

  @tick_rate.ceil_div(@step_size)
}

// Whether a speed in units is at most so many steps per second. This and the next are opaque to
// keep their products out of the homing's proofs, which they slow down badly.
pub spec fn Scale.is_at_most(self, speed: Int, steps_per_second: Int) -> Bool {
  opaque
  speed * @tick_rate <= steps_per_second * @step_size
}

// Whether one unit per tick per tick is at most this acceleration.
pub spec fn Scale.is_as_gentle_as(self, acceleration: Int) -> Bool {
  opaque
  @tick_rate * @tick_rate <= acceleration * @step_size
}

// The most steps that a ramp can still take after it's told to brake from this speed.
pub fn Scale.braking_steps(self, speed: Speed) -> Int {
  require speed <= @step_size

  step_size = i128(@step_size)
  Int((i128(speed) * i128(speed - 1) / 2 + step_size - 1) / step_size)
}

// Whether slowing down on every tick, from this speed in units, covers at most so many steps.
pub spec fn Scale.stops_within(self, speed: Int, steps: Int) -> Bool {
  opaque
  speed * (speed - 1) <= 2 * steps * @step_size
}

// The highest speed from which a ramp can brake within so many steps, up to one step per tick. It
// bisects, since `isqrt` uses floats, which firmware may not have.
pub fn Scale.highest_speed_to_stop_within(self, steps: Steps) -> Speed {
  claim result <= @step_size and @stops_within(result, steps)
  claim result == @step_size or not @stops_within(result + 1, steps)

  var low = 1, high: Int = @step_size
  while low < high {
    middle = (low + high + 1) / 2
    if @braking_steps(middle) <= steps { low = middle } else { high = middle - 1 }
  }

  low
}

pub type Ramp {
  pub readonly step_size: StepSize,
  pub readonly top_speed: Speed = 1,
  pub readonly speed: Units = 0,
  pub readonly phase: Units = 0,  // How far it has gone since the last step.
  remaining: Units = 0,  // How far it still has to go.
  braking: Units = 0,  // How far it would go if it slowed down on every tick from now on.
}
  claim @speed <= @top_speed <= @step_size and @phase < @step_size
  claim 2 * @braking == @speed * (@speed - 1)
  claim @braking <= @remaining  // It can always stop in time.

pub fn Ramp.new(step_size: StepSize) -> Ramp { Ramp { step_size } }

pub fn Ramp.is_at_rest(self) -> Bool { @speed == 0 and @remaining == 0 }

// What being at rest means, for claims. It's kept apart from `is_at_rest`, which the driver runs,
// so that a slip there fails `Beam.is_at_rest`'s claim, and doesn't change what the claims say.
pub spec fn Ramp.has_stopped(self) -> Bool { @speed == 0 and @remaining == 0 }

// Whether it has just the room that it needs to stop. It then slows down on every tick.
pub spec fn Ramp.is_braking(self) -> Bool { @remaining == @braking }

pub spec fn Ramp.steps_left(self) -> Int {
  claim result >= 0
  claim if @is_at_rest() { result == 0 }

  (@phase + @remaining) / @step_size
}

// How far beyond its last step it will come to rest.
pub spec fn Ramp.reach(self) -> Int { @phase + @remaining }

// Whether it has covered its whole distance. It's at rest after one more tick, if it isn't yet.
pub spec fn Ramp.has_arrived(self) -> Bool {
  claim if result { @speed <= 1 and @steps_left() == 0 }

  @remaining == 0
}

// No fewer than the ticks that it will take to come to rest.
pub spec fn Ramp.most_ticks_left(self) -> Int {
  claim result >= 0

  if @is_at_rest() { 0 } else { @remaining + 1 }
}

pub fn Ramp.start(edit self, steps: Steps, top_speed: Speed) {
  require @is_at_rest(), top_speed <= @step_size
  claim @steps_left() == steps and @top_speed == top_speed
  claim @speed == 0 and @step_size == old @step_size

  @top_speed = top_speed
  @phase = 0
  @remaining = steps * @step_size
}

// Changes the move without stopping it. It will now come to rest `reach` beyond its last step.
pub fn Ramp.aim(edit self, reach: Units, top_speed: Speed) {
  proved require @can_aim(reach, top_speed)
  claim @reach() == reach and @top_speed == top_speed

  @top_speed = top_speed
  @remaining = reach - @phase
}

pub spec fn Ramp.can_aim(self, reach: Int, top_speed: Int) -> Bool {
  @phase + @braking <= reach and @speed <= top_speed <= @step_size
}

// How far past a point a ramp may be aimed, if it has to be down to this speed on the tick that
// gets it there. From one unit faster, it would take one unit more than this to stop.
pub fn overshoot(speed: Speed) -> i128 { i128(speed) * i128(speed + 1) / 2 - 1 }

// Cuts the move short, so that it stops as soon as the acceleration allows.
pub fn Ramp.brake(edit self) {
  claim @is_braking() and @steps_left() <= (old self).steps_left()
  claim @speed == old @speed and @step_size == old @step_size

  @remaining = @braking
}

pub proof fn brakes_within(ramp: Ramp, scale: Scale, speed: Speed, steps: Int) {
  require ramp.is_braking(), ramp.step_size == scale.step_size
  require ramp.speed <= speed, scale.stops_within(speed, steps)
  claim ramp.steps_left() <= steps
}

// Advances by one tick of the timer, and returns whether a step is due.
pub fn Ramp.tick(edit self) -> Bool {
  claim @steps_left() == (old self).steps_left() - Int(result)
  claim @phase == old @phase + @speed - if result { @step_size } else { 0 }
  claim (@speed - old @speed).abs() <= 1 and @step_size == old @step_size
  claim if (old self).is_braking() { @is_braking() and @speed == max(old @speed - 1, 0) }

  // A move never stalls short of its end.
  claim if old @remaining > 0 { @remaining < old @remaining } else { @is_at_rest() }

  slack = @remaining - @braking
  if @speed < @top_speed and slack > @speed + @speed {
    @braking += @speed
    @speed += 1
  } else if slack < @speed {
    @speed -= 1
    @braking -= @speed
  }

  @remaining -= @speed
  @phase += @speed
  if @phase < @step_size { return false }
  @phase -= @step_size
  true
}
