import system { FakeStdout }

test "the demo homes, finds the slip and stops at the stuck switch" {
  var stdout = FakeStdout.new()
  with Stdout, Console = edit stdout { expect main() == 0 }
  expect stdout.out.utf8_lossy().lines() == [
    "Power on",
    "  cut refused: the gantry has to be homed first",
    "  homed, and pulled out a skew of 1.64 mm",
    "A seat, in clear oak",
    "  no steps were lost",
    "A back, with a knot that makes the right motor slip",
    "  check this board: left drifted -0.01 mm, right -0.80 mm",
    "A kneeler, with sawdust packing the left switch",
    "  failed: the left switch stayed closed after backing off",
    "One more",
    "  cut refused: the gantry has to be homed first",
  ]
}
