import ./setup { Settings }

// A short table, so that tests are quick. It has just the overtravel that it needs.
pub const small = Settings {
  tick_rate: 1_000,
  acceleration: 10_000,
  max_speed: 1_000,
  seek_speed: 500,
  touch_speed: 100,
  travel: 600,
  max_skew: 20,
  overtravel: 57,
  back_off: 12,
  tolerance: 2,
}

// The machine in README.md.
pub const full_size = Settings {
  tick_rate: 40_000,
  acceleration: 40_000,
  max_speed: 20_000,
  seek_speed: 3_200,
  touch_speed: 160,
  travel: 336_000,
  max_skew: 240,
  overtravel: 800,
  back_off: 160,
  tolerance: 3,
}
