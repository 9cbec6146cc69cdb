import ./samples { full_size, small }

test "speeds are converted to a ramp's units" {
  setup = Setup.new(small)
  expect (setup.scale.step_size, setup.seek_speed, setup.touch_speed) == (100, 50, 10)
}

test "settings that can't work are refused" {
  expect Setup.new(Settings { ..small, touch_speed: 501 }) fails :speeds_out_of_order
  expect Setup.new(Settings { ..small, max_speed: 499 }) fails :speeds_out_of_order
  expect Setup.new(Settings { ..small, max_speed: 1_001 }) fails :speeds_out_of_order
  expect Setup.new(Settings { ..small, touch_speed: 9 }) fails :touch_speed_too_low
  expect Setup.new(Settings { ..small, back_off: 2 }) fails :back_off_too_short
  expect Setup.new(Settings { ..small, max_skew: 3 }) fails :tolerance_too_wide
  expect Setup.new(Settings { ..small, tick_rate: 10_000_000 }) fails :acceleration_too_low
}

test "there has to be room to stop past the switches" {
  expect Setup.new(Settings { ..small, overtravel: 56 }) fails :overtravel_too_short(57)
  expect Setup.new(Settings { ..small, switch_offset: -5 }) fails :overtravel_too_short(67)
  expect Setup.new(Settings { ..small, seek_speed: 1_000 }) fails :overtravel_too_short(94)
}

test "the machine in README.md needs 614 steps of overtravel, and is told so" {
  expect Setup.new(Settings { ..full_size, overtravel: 613 }) fails BadSettings(reason)
    and "{reason}" == "overtravel has to be at least 614 steps, or seek_speed lower"
  expect Setup.new(Settings { ..full_size, overtravel: 614 }) succeeds
}

test "more overtravel buys a faster return" {
  // On this machine, a unit of speed is one step per second.
  for (overtravel, limit) in [(800, 8_000), (3_200, 16_000), (5_000, 20_000)] {
    expect Setup.new(Settings { ..full_size, overtravel }).return_speed == limit
  }
}

test "any settings are either taken or refused with a reason" (settings: Settings) {
  setup = Setup.new(settings) catch e {
    expect not "{e}".is_empty()
    return
  }

  expect setup.touch_speed <= setup.seek_speed <= setup.return_speed
}

test "a cut takes just the speeds that a ramp can go at, up to max_speed" {
  (acceleration, lowest) = each((10_000, 10), (12_001, 12), (30_000, 30), (89_012, 84))
  setup = Setup.new(Settings { ..small, acceleration })
  expect setup.scale.speed(lowest - 1) is none and setup.scale.speed(lowest) == 1
  for speed in [lowest, 1_000] { expect setup.check_cut(0, speed) == speed }
  for speed in [lowest - 1, 1_001] { expect setup.check_cut(0, speed) fails :speed_out_of_range }
}
