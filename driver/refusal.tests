test "a refusal names the switch that's still stuck" {
  (side, name) = each((Side.left, "left"), (:right, "right"))
  expect "{Refusal.still_stuck(side)}" == "the {name} switch hasn't opened since it was found stuck"
}

expect "{Refusal.too_many_stretches}" == "a pass can have at most 32 stretches"
