import ../driver/samples { full_size, small }
import ../gantry { Ends, Gantry, Outcome, Settings, Side, Stretch, Switches }
import ../simulator { Table }

// A driver, and the table that it drives.
pub data Rig { driver: Gantry, table: Table }

pub fn Rig.new(left: Int, right: Int, settings: Settings = small, seed: u64 = 1) -> Rig {
  Rig { driver: Gantry.new(settings), table: Table.new(settings, Ends { left, right }, seed) }
}

pub fn Rig.tick(edit self) { @table.tick(edit @driver) }

pub fn Rig.run(edit self) -> Outcome { @table.run(edit @driver) }

pub fn Rig.home(edit self) -> Outcome {
  @driver.home()
  @run()
}

// With normally closed wiring, the switch then reads closed, and its interrupt fires.
pub fn Rig.break_cable(edit self, side: Side) {
  @table.ends.at(side).switch.wiring = :stuck_closed
  @driver.switch_closed(side)
}

// Ticks until both switches have closed and opened again this many times.
pub fn Rig.pass_approaches(edit self, count: Int) {
  for _ in 0..count {
    for level in [true, false] {
      while @table.switches() != (Switches { left: level, right: level }) {
        expect @driver.is_busy()
        @tick()
      }
    }
  }
}

pub fn Rig.homed(settings: Settings = small) -> Rig {
  var rig = Rig(300, 300, settings)
  expect rig.home() == :homed(0)
  rig
}

pub fn Rig.cut_to(edit self, target: Int, speed: Int = 1_000) -> Outcome {
  @driver.cut_to(target, speed)
  @run()
}

pub fn Rig.recheck(edit self) -> Outcome {
  @driver.recheck()
  @run()
}

// Whether the job failed, naming just this switch.
pub fn blames(outcome: Outcome, side: Side) -> Bool {
  outcome is :failed(fault)
    and Side.all.all(named => "{fault}".contains(named.name) == (named == side))
}

// Each pair is a position and a speed.
pub fn stretches(pairs: [(Int, Int)]) -> List<Stretch> {
  pairs.map(((target, speed)) => Stretch { target, speed })
}

// Slowly into the board, through a knot and out of the end grain. It's for the machine in
// README.md.
pub const board = stretches([
  (4_000, 2_000),
  (120_000, 8_000),
  (128_000, 3_000),
  (284_000, 8_000),
  (288_000, 2_000),
])

pub fn Rig.run_to(edit self, count: Int) {
  while @driver.position().left != count {
    expect @driver.is_busy()
    @tick()
  }
}

// Runs to this count, and returns the fewest ticks that there were between two steps.
pub fn Rig.shortest_gap_to(edit self, count: Int) -> Int {
  var shortest = Int.max_value()
  while @driver.position().left != count {
    start = @table.ticks
    @run_to(@driver.position().left + (count - @driver.position().left).sign())
    shortest = min(shortest, @table.ticks - start)
  }

  shortest
}

// Runs to 5 steps past this count, and expects the 10 steps around it to be within 5% of `speed`.
pub fn Rig.expect_crossing(edit self, count: Int, speed: Int) {
  @run_to(count - 5)
  start = @table.ticks
  @run_to(count + 5)
  expect (10 * full_size.tick_rate / (@table.ticks - start) - speed).abs() * 20 <= speed
}

// Expects the job to arrive at `target`, within 0.02 s of this long after the tick `start`.
pub fn Rig.expect_arrival(edit self, target: Int, start: Int, ms: Int) {
  expect @run() == :arrived and @driver.position() == Ends { left: target, right: target }
  expect ((@table.ticks - start) * 1_000 / full_size.tick_rate - ms).abs() <= 20
}

// Runs both rigs' jobs, and expects the same steps on the same ticks, and the same outcome.
pub fn Rig.run_beside(edit self, edit other: Rig) -> Outcome {
  while @driver.is_busy() {
    @tick()
    other.tick()
    expect @driver.position() == other.driver.position() and @driver.outcome == other.driver.outcome
  }

  @run()
}
