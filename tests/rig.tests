import ../driver/samples { small }
import ../gantry { Ends, Gantry, Outcome, Settings }
import ../simulator { Table }

// A driver, and the table that it drives.
pub data Rig { driver: Gantry, table: Table }

pub fn Rig.new(left: Int, right: Int, settings: Settings = small, seed: u64 = 1) -> Rig {
  Rig { driver: Gantry.new(settings), table: Table.new(settings, Ends { left, right }, seed) }
}

pub fn Rig.tick(edit self) { @table.tick(edit @driver) }

pub fn Rig.run(edit self) -> Outcome { @table.run(edit @driver) }

pub fn Rig.home(edit self) -> Outcome {
  @driver.home()
  @run()
}
