// What the owner says about the machine, and the checks that it can be homed safely.

import ./ramp { Rate, Scale, Speed }
import ./sides { Ends }

// A move is at most a few of these, so it always fits a ramp. At 1,000 steps to the millimeter,
// this is 67 meters.
const max_distance = 1 << 26

pub type Distance = Int where 0 <= it <= max_distance
pub type Offset = Int where -max_distance <= it <= max_distance

pub const max_stretches = 32  // In one pass.

// The feed dial's position, as a percentage.
pub type Dial = Int where min_dial <= it <= max_dial
pub const min_dial = 10
pub const max_dial = 200

// Distances are in steps, and speeds in steps per second.
pub data Settings {
  tick_rate: Rate,     // Timer interrupts per second.
  acceleration: Rate,  // In steps per second per second.
  max_speed: Rate,     // For any move.
  seek_speed: Rate,    // For finding the switches and backing off them.
  touch_speed: Rate,   // For measuring and squaring.

  travel: Distance,      // Cuts go from position 0 to here.
  max_skew: Distance,    // How far out of step the frame lets the two ends be.
  overtravel: Distance,  // How far an end can run past the point where its switch closes.
  back_off: Distance,    // How far clear of the switches it backs off. Position 0 is there.
  tolerance: Distance,   // How far apart touches of one switch may be, and still agree.

  // With the beam square, how much further from home the right switch closes than the left.
  switch_offset: Offset = 0,
}

pub type BadSettings =
  | acceleration_too_low
  | speeds_out_of_order
  | touch_speed_too_low
  | back_off_too_short
  | tolerance_too_wide
  | overtravel_too_short(Int)  // The least that would do.

BadSettings is Shown {
  fn text(self) -> Text {
    match self {
      :acceleration_too_low => "acceleration has to be at least tick_rate squared over 2^32"
      :speeds_out_of_order =>
        "the speeds have to satisfy touch_speed <= seek_speed <= max_speed <= tick_rate"
      :touch_speed_too_low => "touch_speed has to be at least acceleration over tick_rate"
      :back_off_too_short => "back_off has to be more than tolerance"
      :tolerance_too_wide => "tolerance has to be at most half of max_skew"
      :overtravel_too_short(needed) =>
        "overtravel has to be at least {needed} steps, or seek_speed lower"
    }
  }
}

// Why a machine can't make a cut.
pub type BadCut = beyond_travel | speed_out_of_range

BadCut is Shown {
  fn text(self) -> Text {
    match self {
      :beyond_travel => "the position has to be from 0 to travel"
      :speed_out_of_range => "the speed has to be from acceleration over tick_rate to max_speed"
    }
  }
}

// Once one switch has closed, the other has to close within this many steps, unless it's broken or
// the beam is more skewed than the frame allows.
pub fn Settings.search_window(self) -> Int { @max_skew + @switch_offset.abs() + @tolerance }

// The position at which each switch closes, on a gantry that's homed and has lost no steps.
pub fn Settings.switch_positions(self) -> Ends {
  claim result.right - result.left == @switch_offset
  claim max(result.left, result.right) == -@back_off

  left = -@back_off - max(@switch_offset, 0)
  Ends { left, right: left + @switch_offset }
}

// Settings that have passed their checks, with the speeds in a ramp's units.
pub type Setup {
  pub readonly settings: Settings,
  pub readonly scale: Scale,
  pub readonly seek_speed: Speed,
  pub readonly touch_speed: Speed,
  pub readonly return_speed: Speed,  // The limit for a cut toward home.
}
  claim @seek_speed <= @scale.step_size and @touch_speed <= @scale.step_size
  claim @settings.max_speed <= @settings.tick_rate and @scale.tick_rate == @settings.tick_rate
  claim @settings.tolerance < @settings.back_off and 2 * @settings.tolerance <= @settings.max_skew

  // In a ramp's units, nothing is faster or harder than its setting.
  claim @scale.is_at_most(@seek_speed, @settings.seek_speed)
  claim @scale.is_at_most(@seek_speed, @settings.max_speed)
  claim @scale.is_at_most(@touch_speed, @settings.touch_speed)
  claim @scale.is_at_most(@touch_speed, @settings.max_speed)
  claim @scale.is_as_gentle_as(@settings.acceleration)

  // The limit toward home is as high as is safe.
  claim @scale.stops_within(@return_speed, @settings.overtravel)
  claim @return_speed == @scale.step_size
    or not @scale.stops_within(@return_speed + 1, @settings.overtravel)

pub fn Setup.new(settings: Settings) -> Setup fails BadSettings {
  claim if succeeds { result.settings == settings }

  if not (settings.touch_speed <= settings.seek_speed <= settings.max_speed <= settings.tick_rate) {
    fail :speeds_out_of_order
  }

  if settings.back_off <= settings.tolerance { fail :back_off_too_short }

  // A homing can leave each end off by the tolerance, and the frame has to allow that much skew.
  if 2 * settings.tolerance > settings.max_skew { fail :tolerance_too_wide }
  scale = Scale.of(settings.tick_rate, settings.acceleration) else fail :acceleration_too_low
  touch_speed = scale.speed(settings.touch_speed) else fail :touch_speed_too_low
  seek_speed = scale.speed(settings.seek_speed) else panic("it's no less than touch_speed")

  // At worst the leading end's switch is dead. That end is then up to one window past it when the
  // other switch closes, and goes on for another window before it brakes.
  needed = 2 * settings.search_window() + scale.braking_steps(seek_speed)
  if settings.overtravel < needed { fail :overtravel_too_short(needed) }

  return_speed = scale.highest_speed_to_stop_within(settings.overtravel)
  Setup { settings, scale, seek_speed, touch_speed, return_speed }
}

// Checks a cut as it was given, and returns its speed.
pub fn Setup.check_cut(self, target: Int, speed: Int) -> Rate fails BadCut {
  claim if succeeds { result == speed and @takes_speed(speed) }

  if not (0 <= target <= @settings.travel) { fail :beyond_travel }
  if not (@scale.lowest_speed() <= speed <= @settings.max_speed) { fail :speed_out_of_range }
  speed
}

// The dial's share of a speed that has been checked. It's still one that a cut takes.
pub fn Setup.share(self, speed: Rate, dial: Dial) -> Rate {
  claim result == @asked_speed(speed, dial) and @takes_speed(result)

  // Turning it down never speeds a cut up, turning it up never slows one, and 100 changes nothing.
  claim if @takes_speed(speed) and dial <= 100 { result <= speed }
  claim if @takes_speed(speed) and dial >= 100 { result >= speed }

  (speed * dial / 100).clamp(@scale.lowest_speed(), @settings.max_speed)
}

// The speed for a cut that has been checked, in a ramp's units.
pub fn Setup.cut_speed(self, start: Int, target: Int, speed: Rate) -> Speed {
  proved require @takes_speed(speed)
  claim never panics
  claim @is_speed_for(result, start, target, speed)
    and result <= @scale.step_size
    and @scale.is_at_most(result, speed)
    and @scale.is_at_most(result, @settings.max_speed)
    and (target >= start or result <= @return_speed)

  asked = @scale.speed(speed) else panic("it's a speed that a cut takes")

  // If steps were lost, a switch could close anywhere on the way toward home.
  if target < start { min(asked, @return_speed) } else { asked }
}

pub spec fn Setup.takes_speed(self, speed: Int) -> Bool {
  1 <= speed <= @settings.max_speed and speed * @scale.step_size >= @settings.tick_rate
}

// What counts as the speed that was asked for, with the dial at this percentage.
pub spec fn Setup.asked_speed(self, given: Int, percent: Int) -> Int {
  opaque
  lowest = @settings.tick_rate.ceil_div(@scale.step_size)
  min(max(given * percent / 100, lowest), @settings.max_speed)
}

// Whether `units` is the speed for this cut. It's never more than was asked, and it's only less if
// the cut is toward home, and then it's the limit.
pub spec fn Setup.is_speed_for(self, units: Speed, start: Int, target: Int, speed: Int) -> Bool {
  opaque
  @scale.is_at_most(units, speed)
    and (@scale.speed(speed) == units or (target < start and units == @return_speed))
}
