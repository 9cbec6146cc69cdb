// A pass: one motion through several stretches, each with its own speed.
//
// A ramp only knows how to come to rest at a point. So in each stretch it's aimed past the end, at
// the point where it would come to rest if it went on braking from the speed that the later
// stretches allow. It never gets there, since it's aimed again on the step that ends the stretch.
// Those points are all worked out before the beam moves, and again before it resumes.

part pass_lemmas

import ./beam { Beam, Heading }
import ./ramp { Ramp, Rate, Speed, Units, overshoot }
import ./refusal { Refusal }
import ./setup { Dial, Distance, Setup, max_stretches }
import ./sides { Pulses, no_pulses }

// It ends at position `target`, and goes at up to the dial's share of `speed` steps per second.
pub data Stretch { target: Int, speed: Int }

// The plan for a stretch.
pub data Segment {
  start: Distance = 0,
  end: Distance = 0,
  given_speed: Rate = 1,  // In steps per second. The rest is worked out from these and the dial.
  heading: Heading = :away,
  speed: Speed = 1,
  reach: Units = 0,  // How far from `start` the ramp is aimed.
}

// Plans the stretch as if nothing followed it.
fn Segment.alone(self, dial: Dial, setup: Setup) -> Segment {
  proved require max(@start, @end) <= setup.settings.travel
  claim never panics
  claim result.has_stretch_of(self) and result.has_speed(dial, setup)
  claim result.is_safe(setup) and result.reach_from(@end, setup.scale.step_size) == 0

  Segment {
    ..self,
    heading: if @end < @start { :toward_home } else { :away },
    speed: setup.cut_speed(@start, @end, setup.share(@given_speed, dial)),
    reach: (@end - @start).abs() * setup.scale.step_size,
  }
}

// Plans ahead for the stretch that follows, whose own plan has to be complete.
fn Segment.leading_into(self, next: Segment, setup: ProofOnly<Setup>) -> Segment {
  proved require @is_safe(setup) and next.is_safe(setup) and @end == next.start
  proved require @reach_from(@end, setup.scale.step_size) == 0
  claim never panics
  claim result.is_safe(setup) and result.leads_into(next, setup.scale.step_size)
  claim result.has_stretch_of(self) and (@start == @end or result.speed == @speed)

  // One of no length only passes the next one's plan on.
  if @start == @end {
    return Segment { ..next, end: @end, given_speed: @given_speed }
  }

  if @heading != next.heading { return self }
  Segment { ..self, reach: @reach + Int(min(overshoot(next.speed), next.reach)) }
}

type Count = Int where 0 <= it <= max_stretches

pub type Pass {
  pub readonly segments: [Segment; max_stretches],
  pub readonly size: Count,
  pub readonly done: Count = 0,
}

// Checks and plans a pass for a beam that's at `start`.
pub fn Pass.new(stretches: [Stretch], start: Distance, dial: Dial, setup: Setup) -> Pass
    fails Refusal {
  claim never panics
  claim if succeeds {
    is_plan(result.segments, result.size, setup) and result.is_at(start)
  }

  claim if succeeds {
    result.is_for(stretches, start)
      and result.has_speeds(dial, setup)
      and result.has_counted(0, start)
  }

  proved require start <= setup.settings.travel

  if stretches.is_empty() { fail :no_stretches }
  if stretches.size > max_stretches { fail :too_many_stretches }

  var segments = [Segment {}; max_stretches], from = start
  for i, stretch in stretches {
    invariant from == if i == 0 { start } else { stretches[i - 1].target }
    invariant from <= setup.settings.travel
    invariant every j in 0..i {
      segments[j].is_for(stretches[j], if j == 0 { start } else { stretches[j - 1].target })
        and segments[j].end <= setup.settings.travel
    }

    given_speed = setup.check_cut(stretch.target, stretch.speed) catch reason {
      fail :bad_stretch(i, reason)
    }

    segments[i] = Segment { start: from, end: stretch.target, given_speed }
    from = stretch.target
  }

  var pass = Pass { segments, size: stretches.size }
  pass.plan_speeds(dial, setup)
  pass.count_done(start)
  pass
}

// Works out each stretch's speed and aim. It starts with the last, since each depends on the next.
pub fn Pass.plan_speeds(edit self, dial: Dial, setup: Setup) {
  proved require is_route(@segments, @size, setup)
  claim never panics
  claim is_plan(@segments, @size, setup)
    and @has_speeds(dial, setup)
    and @has_stretches_of(old self)

  for i in reverse 0..@size {
    invariant @has_stretches_of(old self)
    invariant every j in i..@size {
      @segments[j].is_safe(setup) and @segments[j].has_speed(dial, setup)
    }

    invariant every j in i..@size {
      if j + 1 < @size {
        @segments[j].leads_into(@segments[j + 1], setup.scale.step_size)
      } else {
        @segments[j].reach_from(@segments[j].end, setup.scale.step_size) == 0
      }
    }

    alone = @segments[i].alone(dial, setup)
    @segments[i] = if i + 1 < @size {
      alone.leading_into(@segments[i + 1], proof_only(setup))
    } else {
      alone
    }
  }
}

pub fn Pass.is_done(self) -> Bool { @done == @size }

// The first stretch that isn't done.
pub fn Pass.current(self) -> Segment? {
  if @done < @size { @segments[@done] } else { none }
}

// Starts a beam that's at rest on what's left, if anything is.
pub fn Pass.set_off(self, edit beam: Beam, setup: Setup) {
  require beam.is_at_rest()
  proved require @is_on_course(beam, setup) and is_fit_to_cut(beam, setup)
  claim never panics
  claim @is_on_course(beam, setup) and @is_running(beam) and is_fit_to_cut(beam, setup)
  claim beam.ramp.has_arrived() == @is_done()
  claim beam.position == old beam.position and beam.max_skew == old beam.max_skew
  claim beam.ramp.speed == 0 and beam.ramp.phase <= old beam.ramp.phase

  segment = @current() else return
  proof is_aimed_ahead(segment, beam.position.left, setup)
  gone = (beam.position.left - segment.start).abs()
  beam.move_by(segment.end - beam.position.left, segment.speed)
  beam.aim(segment.reach - gone * setup.scale.step_size, segment.speed)
  proof stays_on_the_table(segment, beam, setup)
}

// Moves the beam by one tick. It comes to rest where the direction changes, and has to be set off
// again there. Once it has been told to brake, the stretches are only counted.
pub fn Pass.tick(
  edit self,
  edit beam: Beam,
  is_cut_short: Bool,
  setup: ProofOnly<Setup>,
) -> Pulses {
  proved require @is_on_course(beam, setup) and is_fit_to_cut(beam, setup)
  proved require if is_cut_short { beam.ramp.is_braking() } else { @is_running(beam) }
  claim never panics
  claim @is_on_course(beam, setup) and is_fit_to_cut(beam, setup)
  claim if not is_cut_short { @is_running(beam) }
  claim (beam.ramp.speed - old beam.ramp.speed).abs() <= 1 and beam.heading == old beam.heading
  claim beam.ramp.phase
    == old beam.ramp.phase
      + beam.ramp.speed
      - if result == no_pulses { 0 } else { old beam.ramp.step_size }

  // The proof is of `is_on_course`. Each lemma carries it over the line of code above.
  spec before = beam
  pulses = beam.tick()
  proof stays_in_its_stretch(self, before, beam, setup)
  if pulses == no_pulses { return no_pulses }

  was_done = @done
  @count_done(beam.position.left)
  proof is_ready_for_current(self, was_done, beam, setup)

  // On the step that ends a stretch, the ramp is aimed for the next, unless that one turns back.
  if @done > was_done and not is_cut_short and @current() is some(next) {
    if next.heading == beam.heading {
      beam.aim(next.reach, next.speed)
      proof stays_on_the_table(next, beam, setup)
    }
  }

  Pulses { left: beam.heading.left, right: beam.heading.right }
}

fn Pass.count_done(edit self, position: Int) {
  proved require @done <= @size
  claim @segments == old @segments and @size == old @size and @has_counted(old @done, position)

  while @done < @size and @segments[@done].end == position { @done += 1 }
}

// Whether the plan is for these stretches.
pub spec fn Pass.is_for(self, stretches: [Stretch], start: Int) -> Bool {
  @size == stretches.size and every i in 0..@size {
    @segments[i].is_for(stretches[i], if i == 0 { start } else { stretches[i - 1].target })
  }
}

spec fn Segment.is_for(self, stretch: Stretch, start: Int) -> Bool {
  @start == start and @end == stretch.target and @given_speed == stretch.speed
}

// Whether it has the same stretches as they were given, and as many of them are done.
pub spec fn Pass.has_stretches_of(self, other: Pass) -> Bool {
  @size == other.size
    and @done == other.done
    and every i in 0..@size { @segments[i].has_stretch_of(other.segments[i]) }
}

spec fn Segment.has_stretch_of(self, other: Segment) -> Bool {
  @start == other.start and @end == other.end and @given_speed == other.given_speed
}

// Whether each stretch that has any length is planned at the speed that a cut would have.
pub spec fn Pass.has_speeds(self, dial: Int, setup: Setup) -> Bool {
  every i in 0..@size { @segments[i].has_speed(dial, setup) }
}

spec fn Segment.has_speed(self, dial: Int, setup: Setup) -> Bool {
  @start == @end or setup.is_speed_for(@speed, @start, @end, setup.asked_speed(@given_speed, dial))
}

// Whether `done` has gone on from this many, over just the stretches that end at this position.
pub spec fn Pass.has_counted(self, before: Int, position: Int) -> Bool {
  0 <= before <= @done <= @size
    and (every i in before..@done { @segments[i].end == position })
    and (@done == @size or @segments[@done].end != position)
}

// Whether this position is in the first stretch that isn't done, or else is the end of the last.
pub spec fn Pass.is_at(self, position: Int) -> Bool {
  @size >= 1
    and @done <= @size
    and if @current() is some(segment) {
      0 <= segment.along(position) < segment.along(segment.end)
    } else {
      position == @segments[@size - 1].end
    }
}

// What holds between one tick of a pass and the next, however it's stopped: the beam keeps to its
// stretch's speed, and is aimed no further than was planned.
pub spec fn Pass.is_on_course(self, beam: Beam, setup: Setup) -> Bool {
  position = beam.position.left
  @is_at(position)
    and is_plan(@segments, @size, setup)
    and beam.ramp.step_size == setup.scale.step_size
    and beam.position.right == position
    and 0 <= position <= setup.settings.travel
    and if @current() is some(segment) {
      beam.ramp.speed <= segment.speed
        and (beam.ramp.has_arrived()
          or (beam.heading == segment.heading
            and beam.ramp.reach() <= segment.reach_from(position, beam.ramp.step_size)))
    } else {
      beam.ramp.has_arrived()
    }
}

// Whether the ramp is aimed just as was planned, or else is at a turn or the end.
pub spec fn Pass.is_running(self, beam: Beam) -> Bool {
  if @current() is some(segment) and segment.heading == beam.heading {
    beam.ramp.reach() == segment.reach_from(beam.position.left, beam.ramp.step_size)
      and beam.ramp.top_speed == segment.speed
      and not beam.ramp.has_arrived()
  } else {
    beam.ramp.has_arrived()
  }
}

// Each stretch counts as two, since the beam may have to be set off on it first.
pub spec fn Pass.moves_left(self, beam: Beam) -> Int {
  claim result >= 1

  max(2 * (@size - @done) + Int(beam.ramp.has_arrived()), 1)
}

// Whether the beam's move keeps to the limits for a cut.
pub spec fn is_fit_to_cut(beam: Beam, setup: Setup) -> Bool {
  0 <= beam.left_destination() <= setup.settings.travel
    and beam.right_destination() == beam.left_destination()
    and setup.scale.is_at_most(beam.ramp.top_speed, setup.settings.max_speed)
    and (beam.heading is not :toward_home
      or beam.ramp.has_stopped()
      or beam.ramp.top_speed <= setup.return_speed)
}

// Whether the stretches join up, and stay on the table.
spec fn is_route(segments: [Segment; max_stretches], size: Count, setup: Setup) -> Bool {
  size >= 1
    and (every i in 0..size {
      max(segments[i].start, segments[i].end) <= setup.settings.travel
    })
    and every i in 1..size { segments[i - 1].end == segments[i].start }
}

spec fn is_plan(segments: [Segment; max_stretches], size: Count, setup: Setup) -> Bool {
  opaque
  size >= 1
    and (every i in 0..size { segments[i].is_safe(setup) })
    and (every i in 1..size {
      segments[i - 1].leads_into(segments[i], setup.scale.step_size)
    })
    and segments[size - 1].reach_from(segments[size - 1].end, setup.scale.step_size) == 0
}

// How many steps past its start this position is.
spec fn Segment.along(self, position: Int) -> Int {
  if @heading is :toward_home { @start - position } else { position - @start }
}

// How far the ramp is aimed beyond this position.
spec fn Segment.reach_from(self, position: Int, step_size: Int) -> Int {
  opaque
  @reach - @along(position) * step_size
}

// Whether it keeps to a cut's limits, and is aimed no nearer than its end and not off the table.
spec fn Segment.is_safe(self, setup: Setup) -> Bool {
  edge = if @heading is :toward_home { 0 } else { setup.settings.travel }
  @heading is :toward_home | :away
    and 0 <= @along(@end) <= @along(edge)
    and @start <= setup.settings.travel
    and @reach_from(edge, setup.scale.step_size) <= 0 <= @reach_from(@end, setup.scale.step_size)
    and @speed <= setup.scale.step_size
    and setup.scale.is_at_most(@speed, setup.settings.max_speed)
    and (@heading is :away or @speed <= setup.return_speed)
}

// Whether a ramp that's aimed by this plan can go on to keep the next one.
spec fn Segment.leads_into(self, next: Segment, step_size: Int) -> Bool {
  past_end = @reach_from(@end, step_size)
  @end == next.start
    and if @start == @end {
      @heading == next.heading and @speed == next.speed and @reach == next.reach
    } else if @heading == next.heading {
      past_end == min(overshoot(next.speed), next.reach)
    } else {
      past_end == 0
    }
}
