# gantry
A homing driver, in Stet, for a gantry with a stepper motor and a home switch at each end of its
beam. It finds the switches, pulls the beam square, makes cutting moves, and between boards says how
far each side has drifted. It comes with a simulated table whose motors slip and switches fail.

Add it to a program with `stet add PATH/TO/THIS/FOLDER shop/gantry`, and then:

```stet
import shop/gantry { Ends, Gantry, Settings }
import shop/gantry/simulator { Table }

// Distances are in steps, here 80 to the millimeter, and times are in seconds.
const settings = Settings {
  tick_rate: 40_000,     // How often your timer calls `tick`.
  acceleration: 40_000,
  max_speed: 20_000,
  seek_speed: 3_200,     // For finding the switches.
  touch_speed: 160,      // For measuring them.
  travel: 336_000,       // Cuts go from position 0 to here.
  max_skew: 240,         // How far out of step the frame lets the ends be.
  overtravel: 800,       // How far an end can run past the point where its switch closes.
  back_off: 160,         // Position 0 is this far clear of the switches.
  tolerance: 3,          // How far apart touches of one switch may be.
}

fn main() {
  var driver = Gantry.new(settings)
  var table = Table.new(settings, Ends { left: 5_000, right: 5_130 })

  driver.home()
  if table.run(edit driver) is :failed(fault) { fail fault }

  table.ends.right.pulses_to_lose = 64  // A knot makes the right motor slip.
  driver.cut_to(100_000, speed: 8_000)
  if table.run(edit driver) is :failed(fault) { fail fault }

  driver.recheck()
  match table.run(edit driver) {
    :drifted(drift) => Console.print("left {drift.left}, right {drift.right}")  // left 0, right -64
    :failed(fault) => fail fault
    else => Console.print("no steps were lost")
  }
}
```

`stet run demo/main.stet` builds and runs a longer story, with a slip and a stuck switch.

## Calls
The first three start a job and return at once, or fail with a `Refusal`. When `is_busy()` turns
false, `outcome` says how the job ended. Positions count up away from home.

| Call | What it does | Outcome |
|-|-|-|
| `home()` | Seeks the switches, touches them slowly twice, squares the beam, touches once more to confirm, and parks at 0. | `:homed(skew)` |
| `recheck()` | Does the same, and reports how much further from home each end was than its count said. | `:on_position(drift)`, or `:drifted(drift)` beyond `tolerance` |
| `cut_to(target, speed)` | Moves the beam. | `:arrived` |
| `stop()` | Brakes the job that's running. | `:stopped` |

Any job can end as `:failed(fault)`. Cuts are then refused until a homing or a recheck succeeds.

## On a real machine
The driver touches no hardware. `Table.tick` in simulator.stet shows all that firmware has to do:
- In a timer's interrupt, call `tick` with the switches' levels, between jobs too. It returns 1, -1
  or 0 for each motor: a step away from home, a step toward it, or none.
- In each switch's interrupt, call `switch_closed(side)`, which latches that end's position.
- Don't let one call interrupt another. Give the handlers one priority, and mask them around the
  rest.

The switches have to allow overrun, since both ends keep moving until both are found. `Gantry.new`
says how much `overtravel` is needed. Leave `overtravel + back_off` of room at the far end too,
since a switch that's stuck closed makes it back off that far.

To calibrate, home, and measure a test cut. If the right end is n steps further from home than the
left, add n to the setting `switch_offset`, which starts at 0.

There are no encoders, so a slip only shows at a switch. A motor that stalls outright twists the
beam while the other runs, and if both switches are dead, the search runs into the stop.

## What's proved
For any settings that it accepts, and whatever the switches and interrupts do:
- The pulses sent to the two motors, counted from power-on or the last homing that succeeded, never
  differ by more than `max_skew`. While it's homed they're equal, and stay from 0 to `travel`.
- Cuts are refused until a homing succeeds. Then a cut is taken if it's in range and nothing is
  running.
- A switch that's closed at the end of a back-off fails the homing. So does a touch that's more than
  `tolerance` from an earlier one.
- A homing succeeds only with both switches open, and three touches that agree. By each of those,
  both ends are then within `tolerance` of position 0. A recheck's drift is how far the counts were
  from 0 there. That the latches hold the switches' true positions is only tested.
- The ramp's speed changes by at most the acceleration on each tick, and the direction only at rest.
- `tick` and `switch_closed` don't allocate, and don't panic unless a count would pass 2^60 steps.

## What's only tested
On the simulator, with chosen and generated machines, slips and faults:
- A sound machine does home, and its beam really ends square. The skew and the drift that are
  reported are the true ones. Every job ends, and a cut ends where it was sent.
- Each back-off is as long as it should be, and one dead switch causes no twist and no crash.
- The steps come when a plain version of the ramp and the laws of motion say.

test/longest_table.stet runs a table of 2^26 steps. On one x86-64 core a tick takes about 7 ns,
or 23 ns with the simulator.
