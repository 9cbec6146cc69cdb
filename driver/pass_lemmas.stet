part of pass

// In a stretch, the ramp is aimed at least one whole step ahead.
proof fn is_aimed_ahead(segment: Segment, position: Int, setup: Setup) {
  require segment.is_safe(setup), 0 <= segment.along(position) < segment.along(segment.end)
  claim segment.reach_from(position, setup.scale.step_size) >= setup.scale.step_size
  claim segment.reach_from(segment.start, setup.scale.step_size) == segment.reach <= 1 << 58
}

proof fn stays_on_the_table(segment: Segment, beam: Beam, setup: Setup) {
  require segment.is_safe(setup), beam.ramp.step_size == setup.scale.step_size
  require beam.heading == segment.heading, 0 <= beam.position.left <= setup.settings.travel
  require beam.ramp.reach() <= segment.reach_from(beam.position.left, setup.scale.step_size)
  claim 0 <= beam.left_destination() <= setup.settings.travel

  // Without these steps the search is so long that it fails in a program that imports the package.
  position = beam.position.left
  room = if segment.heading is :toward_home { position } else { setup.settings.travel - position }
  prove segment.reach_from(position, beam.ramp.step_size) <= room * beam.ramp.step_size

  // From units to whole steps.
  prove beam.ramp.steps_left() <= room
}

proof fn is_slow_enough(ramp: Ramp, speed: Speed) {
  require ramp.reach() <= overshoot(speed)
  claim ramp.speed <= speed
}

// A stretch leads into the next that has any length, as if those between weren't there.
proof fn joins(
  segments: [Segment; max_stretches],
  size: Count,
  setup: Setup,
  first: Int,
  next: Int,
) {
  require is_plan(segments, size, setup), 0 <= first < next <= size
  require every i in first..next { segments[i].end == segments[first].end }
  decreases next - first
  claim if next < size {
    segments[first].leads_into(segments[next], setup.scale.step_size)
  } else {
    segments[first].reach_from(segments[first].end, setup.scale.step_size) == 0
  }

  if first + 1 < next { joins(segments, size, setup, first + 1, next) }
}
