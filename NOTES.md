# Notes

## Open questions
- **Can the switches be overrun?** The spec doesn't say. I took it that they can, as a roller or a
  proximity switch can. Both motors then stay in step until both switches are found, so a dead
  switch never twists the beam.
- **What is "out of step" counted from?** At power-on nobody knows how square the beam is. I count
  pulses from power-on, and afterwards from each homing that succeeds. A homing that fails doesn't
  start the count again, so retries can't add up to more than the frame allows.
- **What is the "measured correction"?** It could be what the switches measure, or what the owner
  measures across a test cut. The driver uses both: the second is the setting `switch_offset`.

## Rules that must always hold
1. The two ends are never commanded further out of step than the frame allows.
2. Nothing is cut until a homing has succeeded.
3. A switch that stays closed after backing off fails the homing.
4. Repeated touches that disagree fail the homing.
5. A homing that succeeds leaves the beam square, and a recheck says how far each side had drifted.
6. The motors are never jerked: every move ramps up from rest and back down to it.
