# Reviews

## 2027-01-07, at 70cfa86
One bug was found. Nothing was found in cuts, passes or the feed dial. Every case below is at the
README's settings, where the simulator's far stop is 960 steps beyond position 336,000.

### What was tried
All of it ran from a separate program that imports the package, on the simulator.
- The README's two examples, the demo, the resumes in the ticket's cases 3 and 4, and the largest
  pass.
- 21,976 generated machines, with varied rates and speeds, offsets, scatter and hysteresis. Each had
  up to three homings stopped at random. It then ran three passes of 1 to 32 stretches, with turns,
  stretches of no length, stops and dial changes, and a recheck after a known slip. The steps, their
  spacing and the drifts were compared with answers that were worked out separately.
- 216 homings with bounce, scatter and a late interrupt, from on and off the switches.
- Settings at the ends of their ranges, for the first 3,000,000 ticks of a homing.
- The gaps that README.md and NOTES.md name.

### Bug: a retry runs into the far stop when both switches stick early in the seek
**Input.** The switches are wired normally closed, as README.md advises, and share a loose cable. To
break it, set both switches' `wiring` to `:stuck_closed` and call `switch_closed` for each, as
README.md tells firmware to. The power stays on, and no step is lost.
1. Home, and cut to 336,000.
2. Break the cable, tick 10 times, and recheck. That fails as `:switch_stuck(:left)`, at a count of
   336,960, which is right.
3. Set both back to `:sound`, tick 10 times, and recheck. Break the cable again 400 ticks (10 ms)
   later.

**Right answer.** The recheck fails without going past 336,960. Rule 11 in NOTES.md says that while
the power stays on, retries on a stuck switch never add up to a run into the far stop.

**What it did.** It failed as `:switch_stuck(:left)`, but drove to 337,119, which is 159 steps
(2 mm) into the stop, and `has_hit_a_stop` was true. Without step 2, each repeat of step 3 moves the
beam 159 steps further, and the seventh hits the stop.

README.md warns of the same harm from noise on both interrupts. Here the switches really read
closed and stay so, and at this commit it says that "switches that stick and recover at any moment
cause no crash".

### For the owner to decide
Each of these was seen, and could hurt a machine or a board. They aren't counted as bugs, since
they're either named already or beyond what the switches can tell.

README.md or NOTES.md names these:
- **A switch that creeps twists the beam without limit.** The right switch moved 200 steps before
  each of three rechecks. Each succeeded as `:drifted`, and the beam ended homed and 600 steps out
  of square, with `max_skew` at 240.
- **A stalled motor twists the beam by the whole move.** With the right motor dead, a homing from
  100,000 pulled the ends 100,370 steps apart before it failed.
- **A late slip or a knock goes unseen.** The right motor lost 150 steps in the last back-off. The
  outcome was `:homed(0)`, with the beam 150 out of square. After a knock of 150, a cut arrived too.
- **Dead switches let the beam hit the near stop.** With both dead, a homing from 5,000 sent about
  332,000 steps into it. With the left dead, a return to 0 hit it after the motors had lost 2,000
  (left) and 1,900 steps.
- **So does a filtered switch.** Read 2 ms late, a fast return after a stall went 816 steps past the
  switch, with `overtravel` at 800.
- **Cycling the power on a stuck switch reaches the far stop.** From 336,000, the second homing did.
- **The dial can flatten a pass.** At 200, stretches at 10,000 and 20,000 both ran at `max_speed`,
  so the first was no longer the slower one. See the open question in NOTES.md.

At this commit, neither names these:
- **Steps lost toward home can put a later cut into the far stop.** Both motors lost 2,000 on a
  return to 0. With no recheck between, a cut to 336,000 hit the stop, and ended as `:arrived`.
- **Slips that cancel aren't reported.** The right motor lost 200 steps on the way out and 200 on
  the way back. The board was cut 200 out of square, and the recheck said `:on_position`, with no
  drift.
- **Swapping the two switches' wires doubles a skew.** A beam 200 out of square was pulled to 400,
  and the homing then failed as `:switch_not_found(:left)`.

## 2027-01-07, again, at 87fba96
Two more bugs were found. The code hasn't changed since the review above, so its bug is still open.
Every case below is at the README's settings, unless it says otherwise.

### What was tried
- Proving and releasing programs that import the package, and the package by itself.
- A freestanding C library around the driver, with a table written in C. It ran a homing, the
  ticket's case 3 and a recheck, and refused positions, speeds and dials as far out as the ends of
  Int. Its answers were right.
- 140,000 generated machines, with up to 25 jobs each, and stops, slips, false interrupts, failing
  switches or up to 40 ms of bounce in mid-job. They were judged by where the beam really was.
  - Of the 40,000 with false interrupts at random, 8 homed in the wrong place, which led to bug 2.
  - A stop was only hit where both switches could stick, as in the bug above.
- Six settings at the ends of their ranges, each to the end of a homing, a pass and a recheck. The
  longest took 11 billion ticks. The skews and drifts were exact.
- The README's steps for calibrating, retries on skews from 240 to 2,000, and squaring by hand after
  a correction that wasn't made.

### Bug 1: a program that imports the package can't be released
**Input.** Follow the top of README.md.
1. Run `stet new pews tool`, and delete its sample rules and tests.
2. In it, run `stet add PATH/TO/THIS/FOLDER shop/gantry`.
3. Put the README's first example in src/main.stet, and run `stet check --fix` and `stet release`.

**Right answer.** It builds a release. SPEC.md asks for "a package that other programs import", and
a release is how a Stet program ships. The example has no claim of its own.

**What it did.** It built nothing, and ended with these lines, among others:

    deps/shop.gantry/driver/pass_lemmas.stet:14: not proved: no proof was found. The search reached its limit at the end of the function.
      It couldn't prove `beam.left_destination() >= 0`.
    release: FAILED: the claim at deps/shop.gantry/driver/pass_lemmas.stet:14 isn't proved.

Every importer that was tried failed on that claim: the example, the demo, a program that only
homes, and the C library. So did the example with the package as it was at 4bd2f0f, before the dial.
The example's `stet prove` fails too, with or without `--thorough`, and copying proofs/found/ into
the program doesn't help.

The gate doesn't see it. In the package's own folder, `stet release` and `stet prove --thorough`
pass. In an importer, so do `stet run`, `stet build` and `stet prove deps`.

### Bug 2: a false interrupt that repeats leaves the beam homed and out of square
**Input.** Each time the left switch closes, the right one's interrupt fires too, as it could if
their wires share a cable. The levels that `tick` gets are true. To do that, call
`switch_closed(:right)` after each `table.tick` on which `table.switches().left` turned true.
- **A homing.** Start at 5,000 (left) and 5,130, as the README's example does, and home.
- **A recheck.** Home a square beam without the fault, and cut to 100,000. Have the right motor lose
  64 pulses on the cut back to 0, and recheck with the fault.

**Right answer.** Both fail, or else report the true skew and pull it out. NOTES.md says that a
false interrupt "in a slow touch fails the homing, unless it's within `tolerance` of the truth", and
these are 130 and 64 steps from it. Its rule 5 says that a homing that succeeds leaves the beam
square, and that a recheck says how far each side had drifted.

**What it did.**
- The homing ended as `:homed(0)`, although the right switch never read closed on any tick. The beam
  was still 130 steps (1.6 mm) out of square, and a cut was taken and arrived. The outcome was the
  same with a skew of 1,000, and with the right switch dead.
- The recheck ended as `:on_position`, with no drift, and left the beam 64 out of square. So did the
  next four, each after the same slip. The beam was then homed and 320 out, with `max_skew` at 240.

README.md says that the proofs can't know that an interrupt came when its switch closed. But its
list of what can still happen on a real machine doesn't have this.

### For the owner to decide
Each of these was seen, and isn't in the list above.
- **Backlash goes unseen.** With 40 steps of slack in the right end's drive, a homing said
  `:homed(0)` and a recheck found no drift. A cut away from home ran 40 out of square.
- **One homing on a stuck switch can hit the far stop.** The beam was against that stop at power-on,
  as if pushed there by hand, with the left switch stuck. The first homing sent 960 steps into the
  stop. NOTES.md allows that back-off.
- **A cable that breaks during the seek is blamed on the other switch.** With the left one broken,
  the fault was "the right switch didn't close: it's broken, or that end is too far behind". That
  could lead someone to pull a square beam by hand. Only the retry named the left switch.
- **Retries with bug 2's fault can twist the beam past `max_skew`.** With `switch_offset` at 36 and
  the right switch setting off the left's interrupt, each homing failed, but only after pulling the
  beam 36 further out. Six took it from 100 to 316.
