# Notes

## Rules that must always hold
1. The two ends are never commanded further out of step than the frame allows.
2. Nothing is cut until a homing has succeeded. Once a switch has read closed on a homed gantry, no
   new cut starts until a homing or a recheck succeeds.
3. A switch that stays closed after backing off fails the homing.
4. Repeated touches that disagree fail the homing.
5. No homing or recheck succeeds, or pulls the beam, on a slow touch that its switch's level didn't
   bear out.
6. A homing that succeeds leaves the beam square, and a recheck says how far each side had drifted.
7. The motors are never jerked: every move ramps up from rest and back down to it.
8. No move goes faster than the setting for it, wherever the feed dial is. From a stretch's start to
   its end, the beam is never faster than that stretch's speed, also while it brakes and after a
   resume. That's the dial's share of the speed as first given, by the dial as it was when the pass
   was started or last resumed.
9. A stop brakes any job, and a switch that closes brakes a cut. A stop never hides a fault that the
   beam is already braking for.
10. Every job ends, and `outcome` is none until it has.
11. While the power stays on, retries on switches that stick never add up to a run into the far
    stop, with or without interrupts. Until the gantry is homed, only squaring and parking take it
    more than `overtravel + back_off` beyond where a switch first read closed. A back-off may return
    to where squaring has taken the beam, while one end keeps to that room.
12. While both switches work, no cut takes an end more than `overtravel` past the point where its
    switch closes, however many steps were lost.
13. Every rule that holds for a cut holds for a pass, and for a pass that's resumed.
14. Wherever the dial is, and however often a pass is stopped and resumed, a cut or a pass that
    arrives has sent the same steps, in the same order.
15. The dial never changes whether a cut or a pass is taken, and homings and rechecks ignore it.
16. A program that imports the package can be released.

## Other rules
- Squaring only ever moves one end, away from home.
- A false interrupt in the seek can fail the homing, and get the other switch blamed.
- If a touch has a false interrupt and another fault too, the false interrupt is what's reported.
- Where a pass turns back, the beam rests for two ticks.
- A stretch of no length is done as soon as the ones before it are, even before the first tick.
- A stretch that's finished while the beam brakes counts as done, also when it brakes for a fault.
- A pass that's stopped at its very end still ends as stopped, with every stretch done.
- A resume with nothing left is a job too: it's busy until the next tick, and then has arrived.
- If a stretch's position and speed are both bad, the reason given is its position, as for a cut.
- A drift within `tolerance` is corrected too, but isn't called lost steps.
- Speeds are rounded down to a multiple of about `acceleration / tick_rate`. One below that is
  refused. The dial's share is worked out first, in whole steps a second, and is then rounded in the
  same way, so a small turn of the dial may change nothing.
- Setting the dial is refused as busy while a stop is still braking, even to the value that it has.
- A distance in the settings is at most 2^26 steps, and a rate at most 2^30, so that the sums fit in
  64 bits.
