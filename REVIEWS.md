# Reviews

## 2027-01-07, at 70cfa86
One bug was found. Nothing was found in cuts, passes or the feed dial. Every case below is at the
README's settings, where the simulator's far stop is 960 steps beyond position 336,000.

### What was tried
All of it ran from a separate program that imports the package, on the simulator.
- The README's two examples, the demo, the resumes in the ticket's cases 3 and 4, and the largest
  pass.
- 21,976 generated machines, with varied rates and speeds, offsets, scatter and hysteresis. Each had
  up to three homings stopped at random. It then ran three passes of 1 to 32 stretches, with turns,
  stretches of no length, stops and dial changes, and a recheck after a known slip. The steps, their
  spacing and the drifts were compared with answers that were worked out separately.
- 216 homings with bounce, scatter and a late interrupt, from on and off the switches.
- Settings at the ends of their ranges, for the first 3,000,000 ticks of a homing.
- The gaps that README.md and NOTES.md name.

### Bug: a retry runs into the far stop when both switches stick early in the seek
**Input.** The switches are wired normally closed, as README.md advises, and share a loose cable. To
break it, set both switches' `wiring` to `:stuck_closed` and call `switch_closed` for each, as
README.md tells firmware to. The power stays on, and no step is lost.
1. Home, and cut to 336,000.
2. Break the cable, tick 10 times, and recheck. That fails as `:switch_stuck(:left)`, at a count of
   336,960, which is right.
3. Set both back to `:sound`, tick 10 times, and recheck. Break the cable again 400 ticks (10 ms)
   later.

**Right answer.** The recheck fails without going past 336,960. Rule 11 in NOTES.md says that while
the power stays on, retries on a stuck switch never add up to a run into the far stop.

**What it did.** It failed as `:switch_stuck(:left)`, but drove to 337,119, which is 159 steps
(2 mm) into the stop, and `has_hit_a_stop` was true. Without step 2, each repeat of step 3 moves the
beam 159 steps further, and the seventh hits the stop.

README.md warns of the same harm from noise on both interrupts. Here the switches really read
closed and stay so, and at this commit it says that "switches that stick and recover at any moment
cause no crash".

### For the owner to decide
Each of these was seen, and could hurt a machine or a board. They aren't counted as bugs, since
they're either named already or beyond what the switches can tell.

README.md or NOTES.md names these:
- **A switch that creeps twists the beam without limit.** The right switch moved 200 steps before
  each of three rechecks. Each succeeded as `:drifted`, and the beam ended homed and 600 steps out
  of square, with `max_skew` at 240.
- **A stalled motor twists the beam by the whole move.** With the right motor dead, a homing from
  100,000 pulled the ends 100,370 steps apart before it failed.
- **A late slip or a knock goes unseen.** The right motor lost 150 steps in the last back-off. The
  outcome was `:homed(0)`, with the beam 150 out of square. After a knock of 150, a cut arrived too.
- **Dead switches let the beam hit the near stop.** With both dead, a homing from 5,000 sent about
  332,000 steps into it. With the left dead, a return to 0 hit it after the motors had lost 2,000
  (left) and 1,900 steps.
- **So does a filtered switch.** Read 2 ms late, a fast return after a stall went 816 steps past the
  switch, with `overtravel` at 800.
- **Cycling the power on a stuck switch reaches the far stop.** From 336,000, the second homing did.
- **The dial can flatten a pass.** At 200, stretches at 10,000 and 20,000 both ran at `max_speed`,
  so the first was no longer the slower one. See the open question in NOTES.md.

At this commit, neither names these:
- **Steps lost toward home can put a later cut into the far stop.** Both motors lost 2,000 on a
  return to 0. With no recheck between, a cut to 336,000 hit the stop, and ended as `:arrived`.
- **Slips that cancel aren't reported.** The right motor lost 200 steps on the way out and 200 on
  the way back. The board was cut 200 out of square, and the recheck said `:on_position`, with no
  drift.
- **Swapping the two switches' wires doubles a skew.** A beam 200 out of square was pulled to 400,
  and the homing then failed as `:switch_not_found(:left)`.
