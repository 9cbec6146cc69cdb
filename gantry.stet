// A homing driver for a gantry that has a stepper motor and a home switch at each end of its beam.

pub module

import ./driver/ramp
import ./driver/setup
import ./driver/sides

pub type Settings = setup.Settings
pub type Rate = ramp.Rate
pub type Distance = setup.Distance
pub type Offset = setup.Offset

pub type Side = sides.Side
pub type Both<T> = sides.Both<T>
pub type Ends = sides.Ends
pub type Switches = sides.Switches
pub type Pulse = sides.Pulse
pub type Pulses = sides.Pulses
