// The reasons that the prover needs for pass.stet's claims. None of this is built.

part of pass

// A tick takes the beam no further than its stretch's end. It shortens the ramp's reach by just
// what it shortens the plan's, so a ramp that kept to the plan still does.
proof fn stays_in_its_stretch(pass: Pass, before: Beam, after: Beam, setup: Setup) {
  spec steps = before.ramp.steps_left() - after.ramp.steps_left()
  spec step_size = setup.scale.step_size

  require pass.is_on_course(before, setup), 0 <= steps <= 1
  require after.position.left == before.position.left + steps * before.heading.left
  require after.ramp.reach() == before.ramp.reach() - if steps == 1 { step_size } else { 0 }

  claim if before.ramp.has_arrived() { steps == 0 }
  claim if pass.current() is some(segment) {
    segment.is_safe(setup)
      and 0 <= segment.along(after.position.left) <= segment.along(segment.end)
      and segment.reach_from(after.position.left, step_size) - after.ramp.reach()
        == segment.reach_from(before.position.left, step_size) - before.ramp.reach()
  }
}

// After a step, the plan for the stretch that the beam is now in reaches at least one more. If it
// has just left another, that one's plan led into this one, or else to rest at the end of the pass.
proof fn is_ready_for_current(pass: Pass, was_done: Int, beam: Beam, setup: Setup) {
  spec position = beam.position.left
  spec step_size = setup.scale.step_size
  spec last = pass.segments[was_done]

  require is_plan(pass.segments, pass.size, setup), pass.has_counted(was_done, position)
  require was_done < pass.size, 0 <= last.along(position) <= last.along(last.end)

  claim if pass.done > was_done {
    if pass.current() is some(next) {
      last.leads_into(next, step_size)
        and next.is_safe(setup)
        and next.reach_from(position, step_size) == next.reach <= 1 << 58
        and if beam.ramp.reach() <= overshoot(next.speed) { beam.ramp.speed <= next.speed }
    } else {
      last.reach_from(position, step_size) == 0
    }
  }

  claim if pass.current() is some(segment) { segment.reach_from(position, step_size) >= step_size }

  if pass.done > was_done { joins(pass.segments, pass.size, setup, was_done, pass.done) }
  if pass.current() is some(segment) {
    is_aimed_ahead(segment, position, setup)  // This is why the plan reaches one more step.
    is_slow_enough(beam.ramp, segment.speed)
  }
}

// In a stretch, the ramp is aimed at least one whole step ahead.
proof fn is_aimed_ahead(segment: Segment, position: Int, setup: Setup) {
  require segment.is_safe(setup), 0 <= segment.along(position) < segment.along(segment.end)
  claim segment.reach_from(position, setup.scale.step_size) >= setup.scale.step_size
  claim segment.reach_from(segment.start, setup.scale.step_size) == segment.reach <= 1 << 58
}

// A ramp that's aimed no further than a stretch's plan comes to rest on the table.
proof fn stays_on_the_table(segment: Segment, beam: Beam, setup: Setup) {
  require segment.is_safe(setup), beam.ramp.step_size == setup.scale.step_size
  require beam.heading == segment.heading, 0 <= beam.position.left <= setup.settings.travel
  require beam.ramp.reach() <= segment.reach_from(beam.position.left, setup.scale.step_size)
  claim 0 <= beam.left_destination() <= setup.settings.travel

  // Without these steps the search is so long that it fails in a program that imports the package.
  position = beam.position.left
  room = if segment.heading is :toward_home { position } else { setup.settings.travel - position }
  prove segment.reach_from(position, beam.ramp.step_size) <= room * beam.ramp.step_size

  // From units to whole steps.
  prove beam.ramp.steps_left() <= room
}

// A ramp can always stop in time, so one that's aimed no further than this can't be too fast.
proof fn is_slow_enough(ramp: Ramp, speed: Speed) {
  claim if ramp.reach() <= overshoot(speed) { ramp.speed <= speed }
}

// A stretch leads into the next that has any length, as if those between weren't there.
proof fn joins(
  segments: [Segment; max_stretches],
  size: Count,
  setup: Setup,
  first: Int,
  next: Int,
) {
  require is_plan(segments, size, setup), 0 <= first < next <= size
  require every i in first..next { segments[i].end == segments[first].end }
  decreases next - first
  claim if next < size {
    segments[first].leads_into(segments[next], setup.scale.step_size)
  } else {
    segments[first].reach_from(segments[first].end, setup.scale.step_size) == 0
  }

  if first + 1 < next { joins(segments, size, setup, first + 1, next) }
}
