# gantry
This Stet package homes a cutting table whose wide beam has a stepper motor and a home switch at
each end. Either motor can slip, which leaves the beam out of square. The package finds the
switches, pulls the beam square and makes the cutting moves. Between boards, it says how far each
end has drifted, which tells you when a board needs checking.

It touches no hardware, so your firmware calls it from its interrupts and sends the pulses that it
returns. It comes with a simulated table, whose motors slip and whose switches fail, so you can try
it without a machine. Nothing has run on hardware yet.

- To put it on a machine, read [Firmware](#firmware),
  [Setting up the machine](#setting-up-the-machine) and [Limits](#limits).
- If you have a fault, see [When a job fails](#when-a-job-fails).
- To know what you can rely on, see [What's proved](#whats-proved) and
  [What's only tested](#whats-only-tested).
- To change the package, see [Working on the package](#working-on-the-package).

## A first program
Make a program, and add the package to it:

    stet new pews tool empty
    cd pews
    stet add PATH/TO/THIS/FOLDER shop/gantry

Put this in src/main.stet. It homes a crooked beam, cuts a board while one motor slips, and then
measures the slip.

```stet
import shop/gantry { Ends, Gantry, Settings, Stretch }
import shop/gantry/simulator { Table }

// Distances are in steps, here 80 to the millimeter, and times are in seconds.
const settings = Settings {
  tick_rate: 40_000,     // How often your timer calls `tick`.
  acceleration: 40_000,
  max_speed: 20_000,
  seek_speed: 3_200,     // For finding the switches.
  touch_speed: 160,      // For measuring them.
  travel: 336_000,       // Cuts go from position 0 to here.
  max_skew: 240,         // How far out of step the frame lets the ends be.
  overtravel: 800,       // How far an end can run past the point where its switch closes.
  back_off: 160,         // Position 0 is this far clear of the switches.
  tolerance: 3,          // How far apart touches of one switch may be. At most max_skew / 2.
}

fn main() {
  var driver = Gantry.new(settings)
  var table = Table.new(settings, Ends { left: 5_000, right: 5_130 })

  driver.home()
  if table.run(edit driver) is :failed(fault) { fail fault }

  table.ends.right.pulses_to_lose = 64  // A knot makes the right motor slip.
  driver.cut_to(100_000, speed: 8_000)
  if table.run(edit driver) is :failed(fault) { fail fault }

  driver.cut_to(0, speed: 20_000)  // A recheck is much quicker from here.
  if table.run(edit driver) is :failed(fault) { fail fault }

  driver.recheck()
  match table.run(edit driver) {
    :drifted(drift) => Console.print("left {drift.left}, right {drift.right}")
    :failed(fault) => fail fault
    else => Console.print("no steps were lost")
  }
}
```

`stet run` prints `left 0, right -64`. So the right end was 64 steps nearer home than the driver had
counted, and the recheck has made the beam square again.

In the package's own folder, `stet run demo/main.stet` runs a longer story, with a slip and a stuck
switch.

## Calls
The first five start a job and return at once, or fail with a `Refusal`. When `is_busy()` turns
false, `outcome` says how the job ended. Positions count up away from home. An end's *count* is
the sum of the pulses that it was sent, which is where it is unless its motor has slipped.

| Call | What it does | Outcome |
|-|-|-|
| `home()` | Seeks the switches, touches them slowly twice, squares the beam, touches once more to confirm, and parks at 0. It reports how much further from home the right end was than the left. | `:homed(skew)` |
| `recheck()` | Does the same, and reports how much further from home each end was than its count said. | `:on_position(drift)`, or `:drifted(drift)` beyond `tolerance` |
| `cut_to(target, speed)` | Moves the beam. Toward home, it keeps to the limit below. | `:arrived` |
| `cut_pass(stretches)` | Moves the beam through 1 to 32 stretches, each at its own speed, in one motion. | `:arrived` |
| `resume()` | Runs what's left of a pass that ended as stopped. | `:arrived` |
| `stop()` | Brakes the job that's running. | `:stopped`, unless it was braking for a fault |
| `set_feed_dial(percent)` | Scales the speeds of later cuts, passes and resumes. `feed_dial()` reads it. | It isn't a job. |

Cuts and passes are refused as `:not_homed` until a homing succeeds. A cut or a pass that's stopped
leaves the gantry homed, but a homing or a recheck that's stopped doesn't.

Any job can end as `:failed(fault)`, and [When a job fails](#when-a-job-fails) says what to do. Cuts
and passes are then refused until a homing or a recheck succeeds.

The same goes for a switch that reads closed on any tick between jobs, even if it opens again, since
the beam may have been knocked. `is_homed` turns false at once, but `outcome` stays as the last job
left it, and nothing moves. An interrupt alone, with no tick that reads the switch closed, changes
nothing.

### Rechecking between boards
A recheck is refused until one homing has succeeded, and after that it works even after a fault. It
searches the whole table if it has to, so it can measure a long stall.

**Cut back to 0 first, which makes it much quicker.** A recheck goes all the way home at
`seek_speed`, and a cut can go faster. With the settings above, a recheck from 288,000 takes 93.7 s.
A cut from there to 0 and the recheck after it take 39.9 s in all. If steps were lost and that cut
fails as `:switch_hit`, the recheck still measures them.

### Passes
A pass changes the feed along a board without stopping. To try one, add these lines to the end of
the first program's `main`:

```stet
driver.cut_pass([
  Stretch { target: 4_000, speed: 2_000 },    // Slowly into the board,
  Stretch { target: 120_000, speed: 8_000 },
  Stretch { target: 128_000, speed: 3_000 },  // through a knot,
  Stretch { target: 284_000, speed: 8_000 },
  Stretch { target: 288_000, speed: 2_000 },  // and out of the end grain.
])

while driver.is_busy() and driver.stretches_done() != 3 { table.tick(edit driver) }
driver.stop()  // To clear chips.
if table.run(edit driver) is :failed(fault) { fail fault }

driver.set_feed_dial(50)  // The cutter is dull, so run the rest at half of each speed.
driver.resume()
if table.run(edit driver) is :failed(fault) { fail fault }
```

- **Motion.** The beam slows down before it enters a slower stretch, as many stretches early as that
  takes, and speeds up once it has left it. Where the direction changes, it comes to rest exactly at
  the stretch's end and sets off back. A stretch toward home keeps to the limit below. One of no
  length is checked, but doesn't slow the beam.
- **Refusals.** In order, these are `:not_homed`, `:busy`, `:no_stretches` or `:too_many_stretches`,
  and `:bad_stretch(index, reason)` for the first stretch that a cut would refuse. The index counts
  from 0, and the reason is `:beyond_travel` or `:speed_out_of_range`.
- **Stops.** A stop or a closed switch brakes a pass as it does a cut. The braking may run on into
  later stretches, but never turns back.
- **Resuming.** `resume()` is refused as `:not_homed`, `:busy` or `:no_pass_to_resume`. A stopped
  pass is forgotten once another job starts or the gantry stops being homed, but not by a refused
  call. A cut can't be resumed.
- **Progress.** `stretches_done()` counts a stretch once the earlier ones are done and the count has
  reached its end. The answer stays however the pass ends, and a resume carries it on. It's none
  before any pass, and once another kind of job has started.

### The feed dial
The dial is a whole percentage, from 10 to 200. It starts at 100, and stays where it's put, through
stops, faults, homings and rechecks.

- **Share.** A cut, and each stretch of a pass, aims for that share of the speed that it was given,
  rounded down to a whole step a second. It's never below the lowest speed that a cut takes, or
  above `max_speed`. From then on that counts as the speed that was asked for, so the limit toward
  home still applies to it. Homings and rechecks ignore the dial.
- **Resuming.** A resume uses the dial as it is then, for all that's left. The share is always of
  the speed as first given, so turning the dial twice doesn't compound.
- **Refusals.** Setting it is refused as `:busy` while a job runs, and otherwise as
  `:dial_out_of_range`. The gantry needn't be homed. A cut or a pass is taken or refused on its
  speeds as given, wherever the dial is.
- **It isn't a job.** Setting it moves nothing, and leaves `outcome`, `stretches_done()` and a
  stopped pass as they were.

### The speed limit toward home
If steps were lost, a cut toward home can meet the switches anywhere. So for its whole length, it
goes no faster than the speed from which the beam stops within `overtravel`. Give or take rounding,
that's

    sqrt(2 * acceleration * overtravel)

or 8,000 steps a second with the settings above. A faster `speed`, up to `max_speed`, is still
taken, and the cut runs at the limit. More `overtravel` buys a faster return: four times as much
doubles the limit, and here 5,000 allows the full 20,000.

However many steps were lost, no cut or pass then takes an end more than `overtravel` past the point
where its switch closes. That needs both switches to work, since either end may be the nearer one.
It also needs the next tick to read the switch closed. If yours bounce or are filtered, leave room
beyond `overtravel` for the steps that the beam takes meanwhile.

## Firmware
`Table.tick` in simulator.stet shows all that firmware has to do:
- In a timer's interrupt, call `tick` with the switches' levels, between jobs too. It returns 1, -1
  or 0 for each motor: a step away from home, a step toward it, or none.
- In each switch's interrupt, call `switch_closed(side)`, which latches that end's position.
- Don't let one call interrupt another. Give the handlers one priority, and mask them around the
  rest.

## Setting up the machine
### Room at both ends
The switches have to allow overrun, since both ends keep moving until both are found. If
`overtravel` is too short for that, `Gantry.new` fails and says how much is needed.

Leave `overtravel + back_off` of room at the far end too, since a switch that's stuck closed makes
the beam back off that far. If the levels are read late, add the steps that a back-off takes
meanwhile. That room is counted from where a switch first read closed, and every retry shares it
until the gantry is homed. A back-off is cut short to keep to it, and only squaring and parking go
further.

### Wiring
Wire the switches normally closed, so that an unplugged cable reads as stuck and not as dead.
"Closed" in these pages means pressed, so with that wiring, give `tick` true for a broken circuit,
and call `switch_closed` when it breaks.

**Check the wiring by hand before the first homing,** and after any work on the cables. If the two
switches' wires are swapped, the driver pulls the wrong end and doubles a skew, so a beam that's 200
out is 400 out when the homing fails. With retries, it can be pulled up to `max_skew` further out
than it was. The switches can't show this before the pull. So with no job running:
1. Find the end whose motor is sent the `left` pulses, and press that end's switch.
2. See that `tick` is given true for `left` alone, and that `switch_closed` is called for `:left`
   alone.
3. Do the same for the right.

### Late signals
A slow touch only counts if its switch's level turns closed within `tolerance` steps of where its
interrupt came, before or after. Contacts may bounce, but an interrupt or a level may be later than
the other by at most

    tolerance / touch_speed

seconds, which is 18 ms with the settings above. If yours are later, lower `touch_speed`.

### Calibration
The driver squares the beam to its switches, so it has to be told if they're out of line. Home the
gantry, and measure a test cut. If the right end is n steps further from home than the left, add n
to the setting `switch_offset`, which starts at 0.

## When a job fails
The outcome is `:failed(fault)`, and printing the fault gives the text that's quoted here, for
whichever side it is. Deal with the cause, and then home or recheck.

**`:switch_hit(side)`**: "the left switch closed during a cut"

Steps were lost, so the beam was nearer home than its count said, or else the switch or its cable
failed. The beam has braked. Recheck to learn how far it had drifted, and look at the board.

**`:switch_stuck(side)`**: "the left switch stayed closed after backing off"

The switch is jammed, or its cable is broken. A motor that loses a whole back-off looks the same,
and so does a beam that has no room left to back off. Homing is refused as `:still_stuck(side)`
until a tick has read that switch open. Free the switch or mend its cable. If the beam is really on
its switches, push it clear as for the next fault.

**`:out_of_room`**: "backing off any further could run the beam into the far stop"

The [room for backing off](#room-at-both-ends) is used up, so a back-off after an approach was short
by more than `tolerance`. Don't cycle the power to get the room back, since the beam may be at the
far stop already.
1. Mend the switches and their cables, and home again. A beam that's far from home needs no more.
2. If it still fails as `:out_of_room` or `:switch_stuck`, and the beam is on or near its switches,
   push both ends well clear of them by hand, by `back_off` at the least. Then home again.

**`:switch_not_found(side)`**: "the left switch didn't close: it's broken, that end is too far
behind, or the right switch stuck on the way"

One seek can't tell those three apart, so home again before you move anything by hand. That homing
names a switch that's stuck. If the fault is the same, press the switch to see that it works. If it
does, that end is too far from home for the beam to be pulled square, so square it by hand. A
recheck that fails like this gives no drift.

**`:no_interrupt(side)`**: "the left switch closed, but its interrupt never came"

`tick` read the switch closed, but `switch_closed` wasn't called for it in that approach. Look at
the interrupt's wiring and its handler. A cable that breaks just before an approach does this too,
and the next homing then finds it stuck.

**`:false_touch(side)`**: "the left switch didn't close where its interrupt came"

A slow touch didn't count, and the beam is pulled no further. Look for wires that set off each
other's interrupts, or for [signals that are too late](#late-signals).

**`:touches_disagree(side)`**: "repeated touches of the left switch disagree"

Two touches were more than `tolerance` apart. Either the switch is loose or dirty, or that end's
motor slipped between the touches or didn't make the correction. Look at both, and home again.

**`:out_of_square(steps)`**: "the beam is 241 steps out of square, which is more than the frame
allows"

The skew is more than `max_skew`, so the beam was left as it is. `steps` is how much further from
home the right end is than the left. See that neither switch has moved, and then square the beam by
hand.

**`:too_many_corrections`**: "corrections that weren't confirmed would add up to more than the frame
allows"

Earlier homings pulled one end, and then failed or were stopped. With this pull too, the ends'
counts would be more than `max_skew` apart. Look for a motor that slips, square the beam by hand,
and home again.

## Limits
There are no encoders, so the driver knows only what the switches tell it. These can still happen.

The beam can be out of square, or away from where its count says:
- A motor that stalls outright twists the beam while the other runs.
- A slip after a homing's last touch leaves the beam off until the next recheck. So does a knock
  that closes neither switch.
- A recheck misses slips that cancel out.
- Backlash goes unseen. With 40 steps of slack in one drive, a recheck finds no drift, and a cut
  away from home runs 40 out of square.
- A switch that has moved looks like a slip, and the beam is pulled out of square to match it.
  There's no limit on the sum of such corrections, so a switch that creeps between boards can twist
  the beam past `max_skew`.
- Swapped switch wires double a skew, as [Wiring](#wiring) explains.
- Cables that break at the same count in all three touches, and mend between, pass for the switches.

The beam can run into a stop:
- If both switches are dead, a homing or a recheck searches the whole table and runs into the near
  stop. If even one is dead, so can a cut toward home after steps were lost.
- After lost steps, a cut whose counts are in range can run into the far stop, and still end as
  `:arrived`.
- A beam that's against the far stop at power-on, with a stuck switch, is driven into that stop.
- Retries can reach the far stop if the power is cycled between them on a stuck switch, or if noise
  sets off both switches' interrupts while no tick has read a switch closed. Each such homing moves
  the beam further from home.

A pass can also lose its changes of speed. Turning the dial up can bring a slow stretch and a fast
one both to `max_speed`. With the settings above and the dial at 200, stretches at 10,000 and at
20,000 both run at 20,000.

## What's proved
These hold for any settings that it accepts, whatever the switches and interrupts do. They're about
the pulses that the driver sends, so a position here is an end's count of pulses.

To find a rule's claims, look for its name in bold in rules/ and in gantry.stet.

### Every job
These are in rules/every_job.stet.
- **In step.** The two motors' counts never differ by more than `max_skew`. They start from 0 at
  power-on, and again at each homing or recheck that succeeds. While the gantry is homed they're
  equal, and stay from 0 to `travel`.
- **Speed.** No move is faster than `max_speed`. The speed changes by at most the acceleration, and
  the direction only at rest. Pulses come on whole ticks, so a gap between two can be short by less
  than one tick.
- **Stopping.** After `stop`, any job slows down on every tick until it's at rest. If the beam was
  already braking for a fault, that's still the outcome.
- **Ending.** Every job ends, at rest and with an outcome, if `tick` goes on being called. `outcome`
  is none while one runs. A call that's refused changes nothing.
- **Touched switch.** After any tick that reads a switch closed, the gantry isn't homed until a
  homing or a recheck succeeds. Between jobs, that tick sends no pulse and keeps `outcome`, and
  neither an interrupt nor a tick with both switches open ends being homed.
- **No panics.** `tick`, `switch_closed`, `cut_pass`, `resume` and `set_feed_dial` don't allocate or
  panic, except that `tick` panics if a count would pass 2^60 steps.

### Cuts and passes
These are in rules/cuts.stet.
- **Refusals.** Cuts, passes and resumes are refused unless the gantry is homed. Then a cut is taken
  if it's in range and nothing is running. A pass or a resume is refused for just the reasons under
  "Passes", in that order. The dial plays no part in this.
- **Arrival.** A cut or a pass ends exactly at its last position, unless it's stopped or a switch
  reads closed. On the way, a pass only rests where it turns back.
- **Near stop.** A switch that reads closed brakes a cut or a pass, and fails it. From that tick on,
  it sends neither motor more than `overtravel` steps toward home.
- **Dial.** It starts at 100, and only `set_feed_dial` changes it. That call is refused for just the
  reasons under "The feed dial", and changes nothing else. At 100, a speed's share is the speed
  itself. Below 100 it's never more, and above 100 never less.
- **Feed.** A cut or a stretch is never faster than the dial's share of its speed as first given,
  even while it brakes. The share goes by the dial at the start or the latest resume. Apart from
  rounding, it only aims for less than that share to keep to the speed limit toward home.
- **Same steps.** Each step of a pass is toward the end of the first stretch that isn't done, and a
  stretch is done just when the count reaches that end. So stops, resumes and the dial never add,
  drop or reorder a step.

### Homings and rechecks
Both approach the switches four times, and back off after each. The first approach is the seek, and
the three slow ones are the touches. The last two of these rules are in rules/far_stop.stet, and the
rest are in rules/homings.stet.
- **Speeds.** Seeking and backing off keep to `seek_speed`, and touching and squaring to
  `touch_speed`.
- **Measuring.** In each approach, a switch is measured by its own end's count at its first
  interrupt, and by nothing else.
- **Levels.** A touch only counts if each switch's level turned closed within `tolerance` steps of
  its interrupt. If one didn't, the job fails as `:false_touch`, naming such a switch. Squaring
  takes two touches that count, and success takes three.
- **Overrun.** An approach brakes once both interrupts have come, or once it's `max_skew +
  |switch_offset| + tolerance` past the first sign of either switch. Within that, a touch goes on
  while a late level could still count. With both measured, it then backs off `back_off` clear of
  them if there's room, or the last time to position 0.
- **Faults.** The job fails if an approach misses a switch, or a touch is more than `tolerance` from
  an earlier one. It fails if a switch is closed at the end of a back-off, and another is then
  refused until the switch that the fault names has opened. A `stop` in a back-off, or before an
  approach has gone as far as "Overrun" says, ends it as `:stopped` instead, and not homed.
- **Square.** It succeeds only with both switches open, and three touches that agree. By each touch,
  both ends are then within `tolerance` of position 0, and within `max_skew` of each other. Squaring
  is only refused if the skew, or the gap between the counts, would be more than `max_skew`.
- **Reports.** The skew in `:homed` is what the first two touches measured, and just what was pulled
  out. A recheck's drift is how far the counts were from 0 when the touches put the beam at 0.
- **Far stop.** No back-off takes an end more than `overtravel + back_off` beyond where a switch
  first read closed, since power-on or since the gantry was last homed. Retries don't renew that
  room, even if the switch opens between them. Only squaring and parking go further. A back-off may
  return to where squaring has taken the beam, so long as one end keeps to its room.
- **Short of room.** A homing that starts on a closed switch backs off `overtravel + back_off`. That
  and the other back-offs are only cut short if there's no room for another step. If one after an
  approach is short by more than `tolerance`, the job fails at its end: as `:switch_stuck` if a
  switch is closed, and otherwise as `:out_of_room`. Nothing else is reported as that.

### Where the proofs stop
- They can't know that a motor followed its pulses, or that a switch which reads closed is really
  pressed. [Limits](#limits) says what can come of that.
- They don't say that good settings are taken, that a sound machine's homing succeeds or stays clear
  of the stops, or that a move reaches its speed. Those are only tested.
- They take it that no call interrupts another. Nothing has run on hardware.

## What's only tested
These are tested on the simulator, with chosen and generated machines, slips and faults:
- Good settings are taken, and a sound machine does home, from anywhere between the stops. That
  takes a `travel` of at least the beam's skew, or backing off can reach the far stop.
- Its beam really ends square, and the skew and the drift that are reported are the true ones.
- The `overtravel` that `Gantry.new` asks for is enough for a homing, and one dead switch causes no
  twist and no crash. Switches that stick and recover cause no crash, with or without
  interrupts, and cables that break every few ms never get the gantry homed.
- Switches that bounce still home, and so do interrupts or levels that are late by the limit above.
- A cable that breaks in a homing is named in the fault's text, and the next homing finds it stuck.
- After a stall, a cut or a pass toward home really stops short of the near stop, and a recheck from
  there measures the stall. The limit on its speed is the one that the formula above gives.
- `touches_disagree` names the switch that's at fault. A fault that a stop came too early for is
  reported by the next homing, and stopping a sound machine's homing never makes a later one fail.
- Moves reach their speeds, and the steps come when a plain version of the ramp and the laws of
  motion say.
- A pass is as quick as its limits allow. Its steps come on the same ticks as those of a plain
  version that always takes the highest speed that's safe, apart from the rests where it turns.
- Wherever the dial is, a pass or a resume steps on the same ticks as a pass with its speeds
  rewritten by hand. A homing or a recheck steps on the same ticks as it does at 100.

## Working on the package
| Where | What it holds |
|-|-|
| gantry.stet | The calls that programs use, and how one job follows another. |
| simulator.stet | The simulated table, which programs can import too. |
| driver/ | The code behind the calls, such as the ramp, the homing and the pass, with each one's own claims and tests. |
| rules/ | The claims for the rules under "What's proved", which gantry.stet makes by name. |
| tests/ | Tests of whole jobs on the simulator. rig.tests has their helpers, and generated/ has those on generated machines and mishaps. |
| test/ | Scripts that try the built package: the longest table, the largest pass, a release of this page's first program, and that a driver can't be copied. |
| slow/ | A script that releases three more programs, and is too slow to run on every change. |
| scripts/ | The helper that both release scripts use. |
| demo/ | The longer story. |
| proofs/ | Proofs that took a long search, which `stet prove` saves. Commit them. |

SPEC.md is the owner's brief. NOTES.md has the rules that must always hold, and the small ones that
this page leaves out.

A change has to pass `stet prove --thorough`, and then `stet test --thorough --scripts`. A user's
program proves some of the package's claims again, so after changing a claim or the code under one,
run slow/release_importers.sh too.

test/longest_table.stet and test/longest_pass.stet time their ticks, on a table of 2^26 steps. On
one x86-64 core a tick takes about 7 ns, or 23 ns with the simulator.
