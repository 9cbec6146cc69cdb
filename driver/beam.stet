// Drives both motors from one ramp and counts their pulses. Every pulse comes from here, so this is
// where the frame's limit is kept.

import ./ramp { Ramp, Speed, StepSize, Steps, Units }
import ./sides { Ends, Pulse, Pulses, no_pulses, skew }

// The ends move in step, except to correct a skew. Then one of them moves away from home, where
// there's always room.
pub table Heading | left: Pulse | right: Pulse {
  toward_home     | -1          | -1
  away            | 1           | 1
  left_away       | 1           | 0
  right_away      | 0           | 1
}

// Counts start again at each homing that succeeds. To get this far, homings would have to fail for
// 36,000 years on end, at a million steps a second.
pub const max_count = 1 << 60

// Whether a beam could have had these counts. The right one can lead the left by a skew.
pub spec fn are_in_range(counts: Ends) -> Bool {
  counts.left.abs() <= max_count and counts.right.abs() <= 2 * max_count
}

pub fn count_overflowed() -> never { panic("an end is more than 2^60 steps from position 0") }

pub type Beam {
  pub readonly max_skew: Steps,
  pub readonly position: Ends = Ends { left: 0, right: 0 },
  pub readonly heading: Heading = :away,
  pub readonly ramp: Ramp,
}
  // The ends are within the limit now, and will be when this move is over.
  claim (@position.right - @position.left).abs() <= @max_skew
  claim (@right_destination() - @left_destination()).abs() <= @max_skew

  claim max(@position.left.abs(), @left_destination().abs()) <= max_count

pub fn Beam.new(max_skew: Steps, step_size: StepSize) -> Beam {
  Beam { max_skew, ramp: Ramp.new(step_size) }
}

pub spec fn Beam.left_destination(self) -> Int {
  @position.left + @heading.left * @ramp.steps_left()
}

pub spec fn Beam.right_destination(self) -> Int {
  @position.right + @heading.right * @ramp.steps_left()
}

// Whether neither end is more than `room` nearer home than these counts, or will be in this move.
pub spec fn Beam.stays_within(self, room: Int, counts: Ends) -> Bool {
  min(@position.left, @left_destination()) >= counts.left - room
    and min(@position.right, @right_destination()) >= counts.right - room
}

pub fn Beam.is_at_rest(self) -> Bool {
  // Many claims are worded by this function, so this one checks its code against the definition.
  claim result == @ramp.has_stopped()

  @ramp.is_at_rest()
}

// Starts both ends moving in step. A negative distance is toward home.
pub inline fn Beam.move_by(edit self, distance: Int, speed: Speed) {
  claim @left_destination() == @position.left + distance
  claim @right_destination() == @position.right + distance

  @check_count(distance)
  @ramp.start(distance.abs(), speed)
  @heading = if distance < 0 { :toward_home } else { :away }
}

// Starts moving one end so as to add `change` to the skew, unless the frame doesn't allow that.
pub inline fn Beam.twist_by(edit self, change: Int, speed: Speed) -> Bool {
  claim result == ((skew(@position) + change).abs() <= @max_skew)
  claim if result {
    @left_destination() == @position.left + max(-change, 0)
      and @right_destination() == @position.right + max(change, 0)
  } else {
    identical(self, old self)
  }

  if (skew(@position) + change).abs() > @max_skew { return false }
  @check_count(max(-change, 0))
  @ramp.start(change.abs(), speed)
  @heading = if change < 0 { :left_away } else { :right_away }
  true
}

inline fn Beam.check_count(self, distance: Int) {
  if (@position.left + distance).abs() > max_count { count_overflowed() }
}

// Changes how far and how fast a move of both ends goes, without stopping it.
pub inline fn Beam.aim(edit self, reach: Units, speed: Speed) {
  proved require @ramp.can_aim(reach, speed) and @heading is :toward_home | :away
  proved require @position.left.abs() + reach <= max_count

  @ramp.aim(reach, speed)
}

pub fn Beam.brake(edit self) { @ramp.brake() }

// Counts from here. This starts the frame's allowance again, so it's only for a beam that has just
// been measured to be square.
pub fn Beam.set_zero(edit self) {
  require @is_at_rest()

  @position = Ends { left: 0, right: 0 }
}

pub fn Beam.tick(edit self) -> Pulses {
  claim @position.left == old @position.left + result.left
  claim @position.right == old @position.right + result.right
  claim @left_destination() == (old self).left_destination()
  claim @right_destination() == (old self).right_destination()
  claim @ramp.phase
    == old @ramp.phase + @ramp.speed - if result == no_pulses { 0 } else { @ramp.step_size }

  if not @ramp.tick() { return no_pulses }
  @position.left += @heading.left
  @position.right += @heading.right
  Pulses { left: @heading.left, right: @heading.right }
}
