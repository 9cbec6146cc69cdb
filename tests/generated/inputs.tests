// The generated machines and routes that this folder's tests share. Those tests judge the driver by
// its pulses, and by where the simulated beam really is.

import ../../driver/samples { small }
import ../../gantry { Gantry, Settings, Stretch }

pub type Few = Int where 0 <= it <= 12
pub type Slip = Int where -6 <= it <= 6

pub data Machine { acceleration: Few, seek: Few, max_skew: Few, back_off: Few, offset: Slip }

// Settings with the least overtravel that the driver accepts.
pub fn Machine.settings(self, tolerance: Int = 0) -> Settings {
  var settings = Settings {
    ..small,
    acceleration: 5_000 + 7_001 * @acceleration,
    seek_speed: 300 + 57 * @seek,
    touch_speed: 300,
    travel: 255 + 6,  // A slip at the end of the longest cut has to stay between the stops.
    max_skew: 2 * tolerance + @max_skew,
    overtravel: 0,
    back_off: tolerance + 1 + @back_off,
    tolerance,
    switch_offset: @offset,
  }

  _ = Gantry.new(settings) catch :overtravel_too_short(needed) { settings.overtravel = needed }
  settings
}

pub type Feed = Int where 100 <= it <= 1_000
pub type Route = List<(u8, Feed)> where 1 <= it.size <= 6

pub fn stretches_of(route: Route) -> List<Stretch> {
  route.map(((target, speed)) => Stretch { target, speed })
}

// A step of a pass: the count after it, its stretch's speed, and the stretches that are then done.
pub data Step { count: Int, speed: Int, done: Int }

// Returns the steps from position 0, after one that stands for the start.
pub fn steps_of(route: Route) -> List<Step> {
  var steps: List<Step> = [Step { count: 0, speed: 0, done: 0 }], count = 0
  for (target, speed) in route {
    while count != target {
      count += (target - count).sign()
      steps.push(Step { count, speed, done: steps[steps.size - 1].done })
    }

    steps[steps.size - 1].done += 1
  }

  steps
}

pub type Percent = Int where 10 <= it <= 200
