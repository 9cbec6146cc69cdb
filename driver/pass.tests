import ./samples { small }
import ./setup { Settings }

// A step is 100 units, and the speeds are from 1 to 100 units. Toward home, the limit is 71.
const settings = Settings { ..small, seek_speed: 100, max_skew: 4, overtravel: 25 }

// The tick of a step, counting only those on which the beam moves, and the position after it.
data Step { tick: Int, position: Int }

fn steps_of(stretches: [Stretch], dial: Dial = 100) -> List<Step> {
  setup = Setup.new(settings)
  var beam = Beam.new(settings.max_skew, setup.scale.step_size)
  var pass = Pass.new(stretches, 0, dial, setup), steps = List<Step>(), tick = 0
  while not (pass.is_done() and beam.is_at_rest()) {
    if beam.is_at_rest() { pass.set_off(edit beam, setup) }
    pulses = pass.tick(edit beam, is_cut_short: false, proof_only(setup))
    if beam.ramp.speed > 0 { tick += 1 }
    if pulses.left != 0 { steps.push(Step { tick, position: beam.position.left }) }
  }

  steps
}

// Steps that all go one way, with the speed limit for each.
data Run { way: Int, limits: List<Int> }

fn runs_of(stretches: [Stretch], dial: Int) -> List<Run> {
  var runs = List<Run>(), position = 0
  for stretch in stretches {
    while position != stretch.target {
      way = (stretch.target - position).sign()
      asked = max(stretch.speed * dial / 100, 10)
      limit = min(asked / 10, if way < 0 { 71 } else { 100 })
      if edit runs.last() is some(run) and run.way == way {
        run.limits.push(limit)
      } else {
        runs.push(Run { way, limits: [limit] })
      }

      position += way
    }
  }

  runs
}

// Whether a tick at this speed, and slowing down on every tick after it, keeps to the limits. A
// tick that ends just where two steps meet has to keep to the limits of both.
fn Run.allows(self, gone: Int, speed: Int) -> Bool {
  var at = gone
  for slower in reverse 1..=speed {
    if at + slower > 100 * @limits.size { return false }
    for step in at / 100..=(at + slower) / 100 {
      if @limits.get(step) is some(limit) and slower > limit { return false }
    }

    at += slower
  }

  true
}

// The plain version: on each tick, go at the highest speed that's allowed.
fn plain_steps_of(stretches: [Stretch], dial: Int = 100) -> List<Step> {
  var steps = List<Step>(), tick = 0, position = 0
  for run in runs_of(stretches, dial) {
    var gone = 0, speed = 0
    while gone < 100 * run.limits.size {
      tick += 1
      speed += 1
      while not run.allows(gone, speed) { speed -= 1 }
      if (gone + speed) / 100 > gone / 100 {
        position += run.way
        steps.push(Step { tick, position })
      }

      gone += speed
    }
  }

  steps
}

// Mostly away from home, and often too short to brake in.
type Move = Int where -10 <= it <= 18
type Feed = Int where 10 <= it <= 1_000
type Moves = List<(Move, Feed)> where 1 <= it.size <= 32

test "a pass is as quick as the plain version, tick for tick" (moves: Moves, dial: Dial) {
  var stretches = List<Stretch>(), target = 0
  for (distance, speed) in moves {
    target = max(target + distance, 0)
    stretches.push(Stretch { target, speed })
  }

  expect steps_of(stretches) == plain_steps_of(stretches)
  expect steps_of(stretches, dial) == plain_steps_of(stretches, dial)
}

test "so is every pass of three stretches, at the lowest and highest speeds" {
  targets = [0, 1, 2, 60]
  stretches = [
    Stretch { target: each(targets), speed: each(10, 1_000) },
    Stretch { target: each(targets), speed: each(10, 1_000) },
    Stretch { target: each(targets), speed: each(10, 1_000) },
  ]

  expect steps_of(stretches) == plain_steps_of(stretches)
}

test "a fast pass toward home keeps to the limit for a cut, in every stretch" {
  stretches = [600, 400, 200, 0].map(target => Stretch { target, speed: 1_000 })
  expect steps_of(stretches) == plain_steps_of(stretches)
}
