# Notes

## Open questions
- May a back-off return to where squaring has already taken the beam? The ticket lets only squaring
  and parking pass the room in rule 11. But it also says that a sound machine still homes, and one
  that began at the near stop, and was stopped after its squaring, can't get clear otherwise. So a
  back-off may go that far and no further, and one end always keeps to its room.

## Rules that must always hold
1. The two ends are never commanded further out of step than the frame allows.
2. Nothing is cut until a homing has succeeded.
3. A switch that stays closed after backing off fails the homing.
4. Repeated touches that disagree fail the homing.
5. A homing that succeeds leaves the beam square, and a recheck says how far each side had drifted.
6. The motors are never jerked: every move ramps up from rest and back down to it.
7. No move goes faster than the setting for it, wherever the feed dial is.
8. A stop brakes any job, and a switch that closes brakes a cut.
9. A stop never hides a fault that the beam is already braking for.
10. Every job ends, and `outcome` is none until it has.
11. While the power stays on, retries on switches that stick never add up to a run into the far
    stop, with or without interrupts. Until the gantry is homed, only squaring and parking take it
    more than `overtravel + back_off` beyond where a switch first read closed.
12. Once a switch has read closed on a homed gantry, no new cut starts until a homing or a recheck
    succeeds.
13. While both switches work, no cut takes an end more than `overtravel` past the point where its
    switch closes, however many steps were lost.
14. From a stretch's start to its end, the beam is never faster than that stretch's speed, also
    while it brakes and after a resume. That's the dial's share of the speed as first given, by the
    dial as it was when the pass was started or last resumed.
15. Every rule that holds for a cut holds for a pass, and for a pass that's resumed.
16. However often it's stopped and resumed, a pass that arrives has sent the same steps, in the same
    order, as one that ran through.
17. With the dial at 100, every step comes on the same tick as it would with no dial.
18. Wherever the dial is, a cut or a pass that arrives has sent the same steps, in the same order.
19. The dial never changes whether a cut or a pass is taken, and homings and rechecks ignore it.
20. No homing or recheck succeeds, or pulls the beam, on a slow touch that its switch's level didn't
    bear out.
21. A program that imports the package can be released.

## Other rules
- The switches can be overrun. Both motors stay in step until both switches are found, so a dead
  switch never twists the beam.
- "Out of step" counts pulses from power-on, or from the last homing that succeeded. A homing that
  fails doesn't start the count again, so retries can't add up to more than the frame allows.
- The correction uses what the switches measure, and the setting `switch_offset`.
- There's no limit on the sum of confirmed corrections, so a switch that creeps between boards can
  twist the beam past `max_skew`.
- A homing that's stopped early ends as stopped, and the next one reports a fault that's still
  there. It only keeps its fault once an approach is braking by itself.
- A recheck searches the whole table, since measuring a long stall is its job.
- A homing may back off a switch that's closed at power-on, although it could be stuck.
- A beam that's measured to be more than `max_skew` out of square is left as it is. If one end is so
  far behind that its switch isn't reached, that's reported as the switch not being found, and a
  recheck gives no drift.
- Squaring only ever moves one end, away from home.
- If corrections that were never confirmed would add up to more than `max_skew`, the homing fails.
  Square the beam by hand, and home again.
- After a stuck switch, homing is refused until a tick has seen that switch open. A motor that
  loses a whole back-off looks the same, and its end has to be pushed off the switch by hand.
- A homing that starts on a closed switch backs off `overtravel + back_off`, or the room that's
  left if that's less.
- A back-off that's cut short still runs as far as it may. If a switch is closed at its end, the
  fault is that switch, and not the room.
- Only a switch's first interrupt in each approach counts. A false one in the seek can fail the
  homing, and get the other switch blamed.
- A level bears out an interrupt by turning closed near it. One that has read closed since more than
  `tolerance` steps before doesn't, since the touch would be that far off.
- A slow touch goes on past an interrupt until the level bears it out, or no longer can.
- If a touch has a false interrupt and another fault too, the false interrupt is what's reported.
- A switch that reads closed during a cut brakes the beam and fails the cut.
- A cut that's stopped leaves the gantry homed. A homing or a recheck that's stopped doesn't.
- Where a pass turns back, the beam rests for two ticks.
- A stretch of no length is done as soon as the ones before it are, even before the first tick.
- A stretch that's finished while the beam brakes counts as done, also when it brakes for a fault.
- A pass that's stopped at its very end still ends as stopped, with every stretch done.
- A resume with nothing left is a job too: it's busy until the next tick, and then has arrived.
- If a stretch's position and speed are both bad, the reason given is its position, as for a cut.
- A recheck is refused until one homing has succeeded. After that it works even after a fault.
- A drift within `tolerance` is corrected too, but isn't called lost steps.
- Speeds are rounded down to a multiple of about `acceleration / tick_rate`. One below that is
  refused. The dial's share is worked out first, in whole steps a second, and is then rounded in the
  same way, so a small turn of the dial may change nothing.
- Setting the dial is refused as busy while a stop is still braking, even to the value that it has.
- A distance in the settings is at most 2^26 steps, and a rate at most 2^30, so that the sums fit in
  64 bits.
