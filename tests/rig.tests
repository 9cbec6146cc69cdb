// What the tests share: a driver on a simulated table, and ways to run it, harm it and time it.

import ../driver/samples { full_size, small }
import ../gantry { Ends, Gantry, Outcome, Settings, Side, Stretch, Switches }
import ../simulator { Table, Wiring }

// A driver, and the table that it drives.
pub data Rig { driver: Gantry, table: Table }

pub fn Rig.new(left: Int, right: Int, settings: Settings = small, seed: u64 = 1) -> Rig {
  Rig { driver: Gantry.new(settings), table: Table.new(settings, Ends { left, right }, seed) }
}

pub fn Rig.homed(settings: Settings = small) -> Rig {
  var rig = Rig(300, 300, settings)
  expect rig.home() == :homed(0)
  rig
}

// **Whole jobs.**

pub fn Rig.run(edit self) -> Outcome { @table.run(edit @driver) }

pub fn Rig.home(edit self) -> Outcome {
  @driver.home()
  @run()
}

pub fn Rig.recheck(edit self) -> Outcome {
  @driver.recheck()
  @run()
}

pub fn Rig.cut_to(edit self, target: Int, speed: Int = 1_000) -> Outcome {
  @driver.cut_to(target, speed)
  @run()
}

// Runs both rigs' jobs, and expects the same steps on the same ticks, and the same outcome.
pub fn Rig.run_beside(edit self, edit other: Rig) -> Outcome {
  while @driver.is_busy() { @tick_beside(edit other) }
  @run()
}

// **Parts of a job.**

pub fn Rig.tick(edit self) { @table.tick(edit @driver) }

pub fn Rig.tick_beside(edit self, edit other: Rig) {
  @tick()
  other.tick()
  expect @driver.position() == other.driver.position() and @driver.outcome == other.driver.outcome
}

// Expects the job to last until this is true.
pub fn Rig.run_until(edit self, is_there: fn(Rig) -> Bool) {
  while not is_there(self) {
    expect @driver.is_busy()
    @tick()
  }
}

// Runs until the driver has this count for the left end.
pub fn Rig.run_to(edit self, count: Int) { @run_until(rig => rig.driver.position().left == count) }

// Runs until the left end is really at this position.
pub fn Rig.run_to_position(edit self, position: Int) {
  @run_until(rig => rig.table.position().left == position)
}

// Runs until both switches have closed and opened again this many times.
pub fn Rig.pass_approaches(edit self, count: Int) {
  for _ in 0..count {
    for level in [true, false] {
      @run_until(rig => rig.table.switches() == Switches { left: level, right: level })
    }
  }
}

// **Harm to the table.**

// Moves both ends by hand, and lets two ticks pass, so that the driver has read the switches there.
pub fn Rig.push_to(edit self, position: Int) {
  for side in Side.all { @table.ends.at(side).position = position }
  for _ in 0..2 { @tick() }
}

// **Switches.** Of these, only `break_cable` raises an interrupt. The simulator raises one when the
// beam closes a sound switch, and never for a change of wiring.

pub fn Rig.rewire(edit self, side: Side, wiring: Wiring) {
  @table.ends.at(side).switch.wiring = wiring
}

// The switch reads closed until it's mended.
pub fn Rig.jam(edit self, side: Side) { @rewire(side, :stuck_closed) }

pub fn Rig.mend(edit self, side: Side) { @rewire(side, :sound) }

// With normally closed wiring, the switch then reads closed, and its interrupt fires.
pub fn Rig.break_cable(edit self, side: Side) {
  @jam(side)
  @driver.switch_closed(side)
}

// Makes the driver read this level wherever the beam is. The simulator has no such control, so this
// flips the wiring between stuck and dead. The test has to raise that switch's interrupts itself.
pub fn Rig.fake_level(edit self, side: Side, is_closed: Bool) {
  @rewire(side, if is_closed { :stuck_closed } else { :dead })
}

// **Timing.** The speeds and times that are expected are for the machine in README.md.

// Runs to this count, and returns how many ticks that took.
fn Rig.ticks_to(edit self, count: Int) -> Int {
  start = @table.ticks
  @run_to(count)
  @table.ticks - start
}

// Runs to this count, and returns the fewest ticks that there were between two steps.
pub fn Rig.shortest_gap_to(edit self, count: Int) -> Int {
  var shortest = Int.max_value()
  while @driver.position().left != count {
    here = @driver.position().left
    shortest = min(shortest, @ticks_to(here + (count - here).sign()))
  }

  shortest
}

// Runs to 5 steps past this count, and expects the 10 steps around it to be within 5% of `speed`.
pub fn Rig.expect_crossing(edit self, count: Int, speed: Int) {
  @run_to(count - 5)
  expect (10 * full_size.tick_rate / @ticks_to(count + 5) - speed).abs() * 20 <= speed
}

// Expects the job to arrive at `target`, this long after the tick `start`.
pub fn Rig.expect_arrival(edit self, target: Int, start: Int, ms: Int, give_or_take: Int = 20) {
  expect @run() == :arrived and @driver.position() == Ends { left: target, right: target }
  expect ((@table.ticks - start) * 1_000 / full_size.tick_rate - ms).abs() <= give_or_take
}

// Makes a cut, and expects this top speed as well as its arrival.
pub fn Rig.expect_cut(
  edit self,
  target: Int,
  speed: Int,
  runs_at: Int,
  ms: Int,
  give_or_take: Int = 20,
) {
  start = @table.ticks
  from = @driver.position().left
  @driver.cut_to(target, speed)

  // The middle fifth is clear of both ramps.
  fifth = (target - from) / 5
  @run_to(from + 2 * fifth)
  expect (@ticks_to(from + 3 * fifth) - fifth.abs() * full_size.tick_rate / runs_at).abs() <= 1
  @expect_arrival(target, start, ms, give_or_take)
}

// **Passes.**

// Each pair is a position and a speed.
pub fn stretches(pairs: [(Int, Int)]) -> List<Stretch> {
  pairs.map(((target, speed)) => Stretch { target, speed })
}

// Slowly into the board, through a knot and out of the end grain. It's for the machine in
// README.md.
pub const board = stretches([
  (4_000, 2_000),
  (120_000, 8_000),
  (128_000, 3_000),
  (284_000, 8_000),
  (288_000, 2_000),
])
