type Small = Int where 1 <= it <= 60

// Runs the ramp until it's at rest, and returns the tick on which each step came.
fn step_times(edit ramp: Ramp) -> List<Int> {
  var times = List<Int>(), now = 0
  while not ramp.is_at_rest() {
    now += 1
    if ramp.tick() { times.push(now) }
  }

  times
}

// The plain version: on each tick, go at the highest speed from which there's still room to stop.
fn plain_step_times(steps: Int, step_size: Int, top_speed: Int) -> List<Int> {
  var times = List<Int>(), now = 0, speed = 0, gone = 0
  while gone < steps * step_size {
    now += 1
    speed = min(speed + 1, top_speed)
    while gone + speed * (speed + 1) / 2 > steps * step_size { speed -= 1 }
    gone += speed
    if gone / step_size > times.size { times.push(now) }
  }

  times
}

fn scale_of(tick_rate: Rate, acceleration: Rate) -> Scale {
  Scale.of(tick_rate, acceleration) else panic("the test's scale is in range")
}

test "the additions agree with the plain version" (steps: u8, top_speed: Small, extra: u8) {
  var ramp = Ramp.new(top_speed + Int(extra))
  ramp.start(steps, top_speed)
  expect step_times(edit ramp) == plain_step_times(steps, ramp.step_size, top_speed)
}

test "the steps come when the laws of motion say" {
  // At 8,000 steps/s², reaching 4,000 steps/s takes 0.5 s and 1,000 steps.
  scale = scale_of(20_000, 8_000)
  var ramp = Ramp.new(scale.step_size)
  ramp.start(6_000, scale.speed(4_000) else panic("the speed is in range"))
  times = step_times(edit ramp)
  expect times.size == 6_000
  for (step, ms) in [(250, 250), (1_000, 500), (5_000, 1_500), (5_750, 1_750), (6_000, 2_000)] {
    expect (times[step - 1] - ms * 20).abs() <= 1
  }
}

test "braking takes no more steps than the scale says" (top_speed: Small, extra: u8, ticks: u8) {
  scale = Scale { tick_rate: 1, step_size: top_speed + Int(extra) }
  var ramp = Ramp.new(scale.step_size)
  ramp.start(1_000, top_speed)
  for _ in 0..ticks { _ = ramp.tick() }
  ramp.brake()
  expect step_times(edit ramp).size <= scale.braking_steps(top_speed)
}

test "a move that's aimed further in time goes as if it had been that long" (top_speed: Small) {
  var ramp = Ramp.new(60)
  ramp.start(100, top_speed)
  var steps = 0
  while steps < 10 { steps += Int(ramp.tick()) }

  var longer = Ramp.new(60)
  longer.start(200, top_speed)
  while steps > 0 { steps -= Int(longer.tick()) }

  ramp.aim(190 * 60, top_speed)
  expect step_times(edit ramp) == step_times(edit longer)
}

test "a move that's aimed past a step by the overshoot takes that step at just that speed" {
  speed = each(1..=60)
  var ramp = Ramp.new(60), steps = 0
  ramp.aim(100 * 60 + Int(overshoot(speed)), 60)
  while steps < 100 { steps += Int(ramp.tick()) }
  expect ramp.speed == speed
}

test "a speed has to be one that the timer can give" {
  scale = scale_of(1_000, 10_000)
  expect scale.speed(10) == 1 and scale.speed(1_000) == 100
  expect scale.speed(each(-1, 0, 9, 1_001, Int.max_value())) is none
}

test "the largest numbers fit" {
  expect Scale.of(1 << 30, 1) is none
  scale = scale_of(1 << 30, 1 << 28)
  expect scale.speed(1 << 30) == 1 << 32
  expect scale.braking_steps(1 << 32) == 1 << 31
  expect scale.highest_speed_to_stop_within(1 << 29) == 1 << 31
  expect overshoot(1 << 32) == (i128(1) << 63) + (1 << 31) - 1

  var ramp = Ramp.new(scale.step_size)
  ramp.start(1 << 30, 1 << 32)
  expect not ramp.tick()
}
