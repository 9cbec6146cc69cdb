// A pass: one motion through several stretches, each with its own speed.
//
// A ramp only knows how to come to rest at a point. So in each stretch it's aimed past the end, at
// the point where it would come to rest if it went on braking from the speed that the later
// stretches allow. It never gets there, since it's aimed again on the step that ends the stretch.
// Those points are all worked out before the beam moves.

import ./beam { Beam, Heading }
import ./ramp { Speed, StepSize, Units, overshoot }
import ./refusal { Refusal }
import ./setup { Distance, Setup }
import ./sides { Pulses }

pub const max_stretches = 32

// It ends at position `target`, and goes at up to `speed` steps per second.
pub data Stretch { target: Int, speed: Int }

// The plan for a stretch.
pub data Segment {
  start: Distance = 0,
  end: Distance = 0,
  heading: Heading = :away,
  speed: Speed = 1,
  reach: Units = 0,  // How far from `start` the ramp is aimed.
}

// The plan for a stretch that nothing follows.
fn Segment.new(start: Distance, end: Distance, speed: Speed, step_size: StepSize) -> Segment {
  heading: Heading = if end < start { :toward_home } else { :away }
  Segment { start, end, heading, speed, reach: (end - start).abs() * step_size }
}

// Plans ahead for the stretch that follows, whose own plan has to be complete.
fn Segment.leading_into(self, next: Segment) -> Segment {
  // One of no length only passes the next one's plan on.
  if @start == @end { return Segment { ..next, end: @end } }
  if @heading != next.heading { return self }
  Segment { ..self, reach: @reach + Int(min(overshoot(next.speed), next.reach)) }
}

type Count = Int where 0 <= it <= max_stretches

pub type Pass {
  pub readonly segments: [Segment; max_stretches],
  pub readonly size: Count,
  pub readonly done: Count = 0,
}

// Checks and plans a pass for a beam that's at `start`.
pub fn Pass.new(stretches: [Stretch], start: Distance, setup: Setup) -> Pass fails Refusal {
  if stretches.is_empty() { fail :no_stretches }
  if stretches.size > max_stretches { fail :too_many_stretches }

  var segments = [Segment {}; max_stretches], from = start
  for i, stretch in stretches {
    speed = setup.cut_speed(from, stretch.target, stretch.speed) catch reason {
      fail :bad_stretch(i, reason)
    }

    segments[i] = Segment.new(from, stretch.target, speed, setup.scale.step_size)
    from = stretch.target
  }

  for i in reverse 1..stretches.size { segments[i - 1] = segments[i - 1].leading_into(segments[i]) }

  var pass = Pass { segments, size: stretches.size }
  pass.count_done(start)
  pass
}

pub fn Pass.is_done(self) -> Bool { @done == @size }

// Starts a beam that's at rest on what's left, if anything is.
pub fn Pass.set_off(self, edit beam: Beam) {
  require beam.is_at_rest()

  if @is_done() { return }
  segment = @segments[@done]
  gone = (beam.position.left - segment.start).abs()
  beam.move_by(segment.end - beam.position.left, segment.speed)
  beam.aim(segment.reach - gone * beam.ramp.step_size, segment.speed)
}

// Moves the beam by one tick. It comes to rest where the direction changes, and has to be set off
// again there. Once it has been told to brake, the stretches are only counted.
pub fn Pass.tick(edit self, edit beam: Beam, is_cut_short: Bool) -> Pulses {
  pulses = beam.tick()
  was_done = @done
  @count_done(beam.position.left)
  if @done > was_done and not @is_done() and not is_cut_short {
    next = @segments[@done]
    if next.heading == beam.heading { beam.aim(next.reach, next.speed) }
  }

  pulses
}

fn Pass.count_done(edit self, position: Int) {
  while @done < @size and @segments[@done].end == position { @done += 1 }
}
