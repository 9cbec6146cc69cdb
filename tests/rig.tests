import ../driver/samples { small }
import ../gantry { Ends, Gantry, Outcome, Settings, Switches }
import ../simulator { Table }

// A driver, and the table that it drives.
pub data Rig { driver: Gantry, table: Table }

pub fn Rig.new(left: Int, right: Int, settings: Settings = small, seed: u64 = 1) -> Rig {
  Rig { driver: Gantry.new(settings), table: Table.new(settings, Ends { left, right }, seed) }
}

pub fn Rig.tick(edit self) { @table.tick(edit @driver) }

pub fn Rig.run(edit self) -> Outcome { @table.run(edit @driver) }

pub fn Rig.home(edit self) -> Outcome {
  @driver.home()
  @run()
}

// Ticks until both switches have closed and opened again this many times.
pub fn Rig.pass_approaches(edit self, count: Int) {
  for _ in 0..count {
    for level in [true, false] {
      while @table.switches() != (Switches { left: level, right: level }) {
        expect @driver.is_busy()
        @tick()
      }
    }
  }
}

pub fn Rig.homed(settings: Settings = small) -> Rig {
  var rig = Rig(300, 300, settings)
  expect rig.home() == :homed(0)
  rig
}

pub fn Rig.cut_to(edit self, target: Int, speed: Int = 1_000) -> Outcome {
  @driver.cut_to(target, speed)
  @run()
}

pub fn Rig.recheck(edit self) -> Outcome {
  @driver.recheck()
  @run()
}
