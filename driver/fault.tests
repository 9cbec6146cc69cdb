test "each fault's text names its own side" {
  (side, name, other) = each((Side.left, "left", "right"), (:right, "right", "left"))
  expect "{Fault.switch_stuck(side)}" == "the {name} switch stayed closed after backing off"
  expect "{Fault.switch_not_found(side)}"
    == "the {name} switch didn't close: it's broken, that end is too far behind, "
      + "or the {other} switch stuck on the way"
  expect "{Fault.no_interrupt(side)}" == "the {name} switch closed, but its interrupt never came"
  expect "{Fault.false_touch(side)}" == "the {name} switch didn't close where its interrupt came"
  expect "{Fault.touches_disagree(side)}" == "repeated touches of the {name} switch disagree"
  expect "{Fault.switch_hit(side)}" == "the {name} switch closed during a cut"
}

test "a skew's text gives its size, whichever end is ahead" {
  expect "{Fault.out_of_square(each(-241, 241))}"
    == "the beam is 241 steps out of square, which is more than the frame allows"
}

expect "{Fault.out_of_room}" == "backing off any further could run the beam into the far stop"
