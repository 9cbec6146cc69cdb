// Runs the move to its end, and returns the sum of the pulses that each motor was sent.
fn finish(edit beam: Beam) -> Ends {
  var sent = Ends { left: 0, right: 0 }
  while not beam.is_at_rest() {
    pulses = beam.tick()
    sent.left += pulses.left
    sent.right += pulses.right
  }

  sent
}

test "both ends move together" (distance: i8) {
  var beam = Beam.new(max_skew: 0, step_size: 10)
  beam.move_by(distance, 7)
  expect finish(edit beam) == Ends { left: distance, right: distance }
  expect beam.position == Ends { left: distance, right: distance }
}

test "a twist moves one end away from home" {
  var beam = Beam.new(max_skew: 10, step_size: 10)
  expect beam.twist_by(10, 3) and finish(edit beam) == Ends { left: 0, right: 10 }
  expect beam.twist_by(-20, 3) and finish(edit beam) == Ends { left: 20, right: 0 }
}

test "twists can't add up to more than the frame allows, until the beam is known to be square" {
  var beam = Beam.new(max_skew: 10, step_size: 10)
  way = each(1, -1)
  expect beam.twist_by(6 * way, 3)
  _ = finish(edit beam)
  expect not beam.twist_by(5 * way, 3) and beam.is_at_rest()
  beam.set_zero()
  expect beam.twist_by(5 * way, 3)
}
