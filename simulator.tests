import ./driver/samples { small }

fn table_at(position: Int) -> Table { Table.new(small, Ends { left: position, right: position }) }

// Sends both motors one pulse on each tick, and draws the left switch: - for open, # for closed,
// and ! for an interrupt.
fn Table.trace(edit self, pulse: Pulse, ticks: Int) -> Text {
  var drawn = ""
  for _ in 0..ticks {
    @step(Pulses { left: pulse, right: pulse })
    drawn.add(if @take_interrupt(:left) { "!" } else if @switches().left { "#" } else { "-" })
  }

  drawn
}

test "a switch closes on the way in, and opens later on the way out" {
  var table = table_at(3)
  table.ends.left.switch.hysteresis = 2
  expect table.trace(-1, 5) == "--!##"
  expect table.trace(1, 6) == "####--"
}

test "a switch can bounce, and its interrupt can be late" {
  var bouncing = table_at(2), late = table_at(2)
  bouncing.ends.left.switch.bounce_ticks = 4
  late.ends.left.switch.interrupt_delay = 2
  expect bouncing.trace(-1, 8) == "-!-!-!##"
  expect late.trace(-1, 6) == "-##!##"
}

test "a switch can be broken" {
  (wiring, drawn) = each((Wiring.dead, "----"), (:stuck_closed, "####"), (:no_interrupt, "-###"))
  var table = table_at(2)
  table.ends.left.switch.wiring = wiring
  expect table.trace(-1, 4) == drawn
}

test "a motor that slips skews the beam" {
  var table = table_at(100)
  table.ends.right.pulses_to_lose = 3
  _ = table.trace(1, 10)
  expect table.position() == Ends { left: 110, right: 107 }
  expect table.skew() == -3 and table.worst_skew == 3
}

test "the beam can't pass a stop" {
  var table = table_at(0)
  _ = table.trace(-1, small.overtravel)
  expect not table.has_hit_a_stop
  _ = table.trace(-1, 1)
  expect table.has_hit_a_stop and table.position().left == -small.overtravel
}

test "an end that's put past a stop can come back" {
  far = table_at(0).ends.left.far_stop
  var past_far = table_at(far + 2), past_near = table_at(-small.overtravel - 2)
  _ = past_far.trace(-1, 5)
  _ = past_near.trace(1, 5)
  expect past_far.position().left == far - 3 and not past_far.has_hit_a_stop
  expect past_near.position().left == 3 - small.overtravel and not past_near.has_hit_a_stop
}
