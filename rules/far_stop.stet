// README.md's rules on the room for backing off. They say by themselves how much room there is, so
// that they check the sums in driver/room.stet.

part of gantry

// Whether a back-off may take the ends to these counts. Both are within `overtravel + back_off` of
// where a switch first read closed, or else one is, and squaring has already taken both that far.
spec fn Gantry.has_room_at(self, left: Int, right: Int) -> Bool {
  room = @setup.settings.overtravel + @setup.settings.back_off
  closed = @room.closed_at else @beam.position
  has_been_there = @room.closed_at is not none
    and @room.squared_to is some(squared)
    and left <= squared.left
    and right <= squared.right
  max(left - closed.left, right - closed.right) <= room
    or (min(left - closed.left, right - closed.right) <= room and has_been_there)
}

// **Far stop.** Every back-off but the parking ends within the room. If no switch has read closed
// yet, it's short enough to do so wherever one first does.
spec fn Gantry.keeps_far_stop_rule(self) -> Bool {
  if @homing is some(sequence) and sequence.is_clearing() and not @beam.ramp.has_stopped() {
    @has_room_at(@beam.left_destination(), @beam.right_destination())
  }
}

spec fn Tick.keeps_far_stop_rule(self, after: Gantry, pulses: Pulses) -> Bool {
  @steps_within_room(after, pulses) and @notes_first_closed(after) and @notes_squaring(after)
}

// A homing only steps away from home within the room, or else to square the beam after two touches
// that agree, or to park it after three.
spec fn Tick.steps_within_room(self, after: Gantry, pulses: Pulses) -> Bool {
  sequence = @before.homing else return true
  if max(pulses.left, pulses.right) != 1 { return true }
  if sequence.leg is :squaring { return sequence.touches.count == 2 }
  counts = after.position()
  pulses.left == pulses.right
    and (sequence.touches.count == 3 or after.has_room_at(counts.left, counts.right))
}

// The room is counted from where a switch first read closed, even if it has opened since.
spec fn Tick.notes_first_closed(self, after: Gantry) -> Bool {
  if @is_closed() {
    after.room.closed_at == some(@before.room.closed_at else @counts())
  } else if after.is_homed {
    after.room.closed_at is none
  } else {
    after.room.closed_at == @before.room.closed_at
  }
}

// Only where one end has moved by itself can count as where squaring has taken the beam.
spec fn Tick.notes_squaring(self, after: Gantry) -> Bool {
  after.room.squared_to == @before.room.squared_to
    or after.is_homed
    or (@before.beam.heading is :left_away | :right_away and after.room.squared_to == @counts())
}

// Only being homed gives any of the room back.
spec fn Gantry.regains_no_room(self, before: Gantry) -> Bool {
  if before.room.closed_at is not none and not @is_homed {
    @room.closed_at == before.room.closed_at
  }
}

// **Short of room.** A back-off is only cut short if it has to be. `backs_off_clear`, in
// homings.stet, says so of those after an approach, and which of them are out of room.
spec fn Tick.keeps_short_of_room_rule(self, after: Gantry) -> Bool {
  @starts_by_backing_off(after) and @fails_if_out_of_room(after)
}

// A homing that starts on a closed switch backs off as far as it may, and any other doesn't at all.
spec fn Tick.starts_by_backing_off(self, after: Gantry) -> Bool {
  some(:starting) = @before.homing?.leg else return true
  room = @settings().overtravel + @settings().back_off
  distance = after.beam.left_destination() - @counts().left
  if @is_closed() { 0 <= distance <= room and after.backs_off_all_it_may() } else { distance <= 0 }
}

// Whether this back-off is as long as any may be, or has no room for one more step.
spec fn Gantry.backs_off_all_it_may(self) -> Bool {
  @beam.left_destination() - @beam.position.left
      == @setup.settings.overtravel + @setup.settings.back_off
    or not @has_room_at(@beam.left_destination() + 1, @beam.right_destination() + 1)
}

// A back-off that was short by more than the tolerance ends the job.
spec fn Tick.fails_if_out_of_room(self, after: Gantry) -> Bool {
  sequence = @before.homing else return true
  (after.outcome == :failed(:out_of_room))
    == (@ends_a_back_off() and sequence.is_out_of_room and not @is_closed())
}
