// Generated jobs on generated machines. These judge the driver by its pulses and by where the
// simulated beam really is.

import random
import ../driver/samples { small }
import ../gantry { Both, Ends, Gantry, Outcome, Settings, Side, Stretch, Switches }
import ../simulator { Wiring }
import ./rig { Rig, stretches }

type Few = Int where 0 <= it <= 12
type Slip = Int where -6 <= it <= 6

data Machine { acceleration: Few, seek: Few, max_skew: Few, back_off: Few, offset: Slip }

// Settings with the least overtravel that the driver accepts.
fn Machine.settings(self, tolerance: Int = 0) -> Settings {
  var settings = Settings {
    ..small,
    acceleration: 5_000 + 7_001 * @acceleration,
    seek_speed: 300 + 57 * @seek,
    touch_speed: 300,
    travel: 255 + 6,  // A slip at the end of the longest cut has to stay between the stops.
    max_skew: 2 * tolerance + @max_skew,
    overtravel: 0,
    back_off: tolerance + 1 + @back_off,
    tolerance,
    switch_offset: @offset,
  }

  _ = Gantry.new(settings) catch :overtravel_too_short(needed) { settings.overtravel = needed }
  settings
}

data Board { target: u8, left_slip: Slip, right_slip: Slip }
type Boards = List<Board> where it.size <= 4

test "every slip is reported exactly, unless it's more than the frame allows" (
  machine: Machine,
  start: u8,
  boards: Boards,
) {
  settings = machine.settings()
  var rig = Rig(start, start, settings)
  expect rig.home() == :homed(0)
  zero = rig.table.position()
  for board in boards {
    expect rig.cut_to(board.target) == :arrived
    if board.target < 6 { continue }  // A slip here could push it into the near stop.
    rig.table.ends.left.position += board.left_slip
    rig.table.ends.right.position += board.right_slip
    outcome = rig.recheck()
    if (board.right_slip - board.left_slip).abs() > settings.max_skew {
      expect outcome is :failed(:out_of_square(_) | :switch_not_found(_))
      expect rig.table.skew() == board.right_slip - board.left_slip
      return
    }

    slips = Ends { left: board.left_slip, right: board.right_slip }
    expect outcome
      == if slips.left == 0 and slips.right == 0 { :on_position(slips) } else { :drifted(slips) }
    expect rig.table.position() == zero and not rig.table.has_hit_a_stop
  }
}

type Scatter = Int where 0 <= it <= 3

test "a sound machine homes from either stop, with all the scatter and skew that it may have" (
  machine: Machine,
  scatter: Scatter,
  seed: u64,
) {
  settings = machine.settings(tolerance: scatter)
  offset = settings.switch_offset
  most_skew = settings.max_skew - scatter
  far_stop = max(offset, 0) + settings.travel + settings.overtravel + 2 * settings.back_off
  for skew in [-most_skew, 0, most_skew] {
    for left in [max(0, offset - skew) - settings.overtravel, far_stop - max(skew, 0)] {
      var rig = Rig(left, left + skew, settings, seed)
      for side in Side.all { rig.table.ends.at(side).switch.scatter = scatter }
      expect rig.home() is :homed(found) and (found - skew).abs() <= scatter
      expect rig.table.skew().abs() <= scatter
      expect rig.recheck() is :on_position(_) and not rig.table.has_hit_a_stop
    }
  }
}

// Whether the job failed, naming just this switch.
fn blames(outcome: Outcome, side: Side) -> Bool {
  outcome is :failed(fault)
    and Side.all.all(named => "{fault}".contains(named.name) == (named == side))
}

// From some touch on, one interrupt comes `early` steps before its switch closes, or else after.
test "a touch counts just if its interrupt comes within the tolerance of where its switch closes" (
  machine: Machine,
  tolerance: Scatter,
  side: Side,
  early: Slip,
) {
  settings = machine.settings(tolerance)
  most_skew = settings.max_skew - tolerance
  for skew in [-most_skew, 0, most_skew] {
    for good_touches in 0..3 {
      var rig = Rig(50, 50 + skew, settings)
      rig.driver.home()
      rig.pass_approaches(1 + good_touches)
      rig.rewire(side, :no_interrupt)
      while rig.driver.is_busy() {
        end = rig.table.ends.at(side)
        if end.position <= end.switch.closes_at + early { rig.driver.switch_closed(side) }
        rig.tick()
      }

      if early.abs() <= tolerance {
        expect rig.run() is :homed(_) and rig.table.skew().abs() <= early.abs()
      } else {
        expect blames(rig.run(), side) and not rig.driver.is_homed
        expect rig.table.skew() == if good_touches == 2 { 0 } else { skew }
      }
    }
  }
}

test "stopping a sound machine's homing never makes a later one fail" (
  machine: Machine,
  seed: u64,
) {
  settings = machine.settings()
  var rng = random.new(seed)
  for skew in [-settings.max_skew, settings.max_skew] {
    left = max(0, settings.switch_offset - skew) - settings.overtravel
    var whole = Rig(left, left + skew, settings)
    expect whole.home() == :homed(skew)
    for _ in 0..10 {
      var rig = Rig(left, left + skew, settings)
      rig.driver.home()
      for _ in 0..rng.below(whole.table.ticks) { rig.tick() }
      rig.driver.stop()
      expect rig.run() == :stopped
      expect rig.home() is :homed(_) and rig.table.position() == whole.table.position()
    }
  }
}

test "the least overtravel is enough for a dead switch on a skewed beam" (machine: Machine) {
  settings = machine.settings()
  for side in Side.all {
    for skew in [-settings.max_skew, settings.max_skew] {
      var rig = Rig(200, 200 + skew, settings)
      rig.rewire(side, :dead)
      expect rig.home() == :failed(:switch_not_found(side)) and not rig.table.has_hit_a_stop
    }
  }
}

test "however many steps were lost, a cut toward home stops short of the near stop" (
  machine: Machine,
  lost: Both<u8>,
  bounce_ticks: Few,
) {
  for speed in 100..=1_000 by 150 {
    var rig = Rig(0, 0, machine.settings())
    expect rig.home() == :homed(0)
    for side in Side.all { rig.table.ends.at(side).pulses_to_lose = lost.at(side) }
    expect rig.cut_to(255) == :arrived

    for side in Side.all { rig.table.ends.at(side).switch.bounce_ticks = bounce_ticks }
    outcome = rig.cut_to(0, speed)
    is_on_a_switch = Side.all.any(side => {
      end = rig.table.ends.at(side)
      end.position <= end.switch.closes_at
    })

    expect if is_on_a_switch { outcome is :failed(:switch_hit(_)) } else { outcome == :arrived }
    expect not rig.table.has_hit_a_stop
  }
}

type Feed = Int where 100 <= it <= 1_000
type Route = List<(u8, Feed)> where 1 <= it.size <= 6

fn Rig.start_pass(edit self, route: Route) {
  @driver.cut_pass(stretches(route.map(((target, speed)) => (Int(target), Int(speed)))))
}

// A step of a pass: the count after it, its stretch's speed, and the stretches that are then done.
data Step { count: Int, speed: Int, done: Int }

// Returns the steps from position 0, after one that stands for the start.
fn steps_of(route: Route) -> List<Step> {
  var steps: List<Step> = [Step { count: 0, speed: 0, done: 0 }], count = 0
  for (target, speed) in route {
    while count != target {
      count += (target - count).sign()
      steps.push(Step { count, speed, done: steps[steps.size - 1].done })
    }

    steps[steps.size - 1].done += 1
  }

  steps
}

test "however often a pass is stopped and resumed, it sends its steps in order and none too soon" (
  machine: Machine,
  route: Route,
  seed: u64,
) {
  steps = steps_of(route)
  for ticks_per_stop in [5, 50, 5_000] {
    var rig = Rig(0, 0, machine.settings()), rng = random.new(seed)
    expect rig.home() == :homed(0)
    rig.start_pass(route)
    var sent = 0, last_step_at = rig.table.ticks
    while rig.driver.outcome != :arrived {
      if rig.driver.outcome == :stopped { rig.driver.resume() }

      // A resume starts on a whole step, so stops that came too often would let it get nowhere.
      has_just_moved = rig.table.ticks - last_step_at < 50
      if has_just_moved and rng.below(ticks_per_stop) == 0 { rig.driver.stop() }
      rig.tick()
      if rig.driver.position().left != steps[sent].count {
        sent += 1
        expect rig.table.ticks - last_step_at >= 1_000 / steps[sent].speed
        last_step_at = rig.table.ticks
      }

      expect rig.driver.position() == Ends { left: steps[sent].count, right: steps[sent].count }
      expect rig.driver.stretches_done() == steps[sent].done
      expect rig.driver.is_homed and rig.table.ticks - last_step_at < 100
    }

    expect sent == steps.size - 1
  }
}

type Percent = Int where 10 <= it <= 200

// What the owner had to do before there was a dial: start a pass with every speed rewritten.
fn Rig.start_rewritten_pass(edit self, route: [(u8, Feed)], percent: Int) {
  var pass = route.map(((target, speed)) => Stretch {
    target,
    speed: min(speed * percent / 100, small.max_speed),
  })

  loop {
    @driver.cut_pass(pass) catch :bad_stretch(index, :speed_out_of_range) {
      pass[index].speed += 1
      continue
    }

    return
  }
}

test "however the dial is turned between stops, a pass is just like one with its speeds rewritten" (
  machine: Machine,
  route: Route,
  seed: u64,
) {
  steps = steps_of(route)
  var rig = Rig(0, 0, machine.settings()), plain = Rig(0, 0, machine.settings())
  expect rig.home() == :homed(0) and plain.home() == :homed(0)
  var rng = random.new(seed), sent = 0
  while rig.driver.outcome != :arrived {
    percent = 10 + rng.below(191)
    rig.driver.set_feed_dial(percent)
    if rig.driver.outcome == :stopped { rig.driver.resume() } else { rig.start_pass(route) }
    plain.start_rewritten_pass(route[min(steps[sent].done, route.size - 1)..], percent)

    stop_at = rig.table.ticks + rng.below(500)
    while rig.driver.is_busy() {
      if rig.table.ticks == stop_at {
        rig.driver.stop()
        plain.driver.stop()
      }

      rig.tick_beside(edit plain)
      if rig.driver.position().left != steps[sent].count { sent += 1 }
      expect rig.driver.position() == Ends { left: steps[sent].count, right: steps[sent].count }
      expect rig.driver.stretches_done() == steps[sent].done
    }
  }

  expect sent == steps.size - 1
}

test "however many steps were lost, a pass stops short of the near stop" (
  machine: Machine,
  lost: Both<u8>,
  route: Route,
  turned_to: Percent,
) {
  for percent in [100, turned_to] {
    var rig = Rig(0, 0, machine.settings())
    expect rig.home() == :homed(0)
    for side in Side.all { rig.table.ends.at(side).pulses_to_lose = lost.at(side) }
    expect rig.cut_to(255) == :arrived

    rig.driver.set_feed_dial(percent)
    rig.start_pass(route)
    expect rig.run() is :arrived | :failed(:switch_hit(_))
    expect not rig.table.has_hit_a_stop
  }
}

type Event =
  | home
  | recheck
  | cut(u8)
  | pass(Route)
  | resume
  | stop
  | turn_dial(Percent)
  | false_interrupt(Side)
  | slip(Side, Few)
  | move_switch(Side, Slip)
  | jam(Side)
  | mend(Side)

type Events = List<(Event, u8)> where it.size <= 16

fn Rig.apply(edit self, event: Event) {
  match event {
    :home => @driver.home()
    :recheck => @driver.recheck()
    :cut(target) => @driver.cut_to(target, 800)
    :pass(route) => @start_pass(route)
    :resume => @driver.resume()
    :stop => @driver.stop()
    :turn_dial(percent) => @driver.set_feed_dial(percent)
    :false_interrupt(side) => @driver.switch_closed(side)
    :slip(side, pulses) => @table.ends.at(side).pulses_to_lose += pulses
    :move_switch(side, steps) => @table.ends.at(side).switch.closes_at += steps
    :jam(side) => @jam(side)
    :mend(side) => @mend(side)
  }
}

test "whatever happens in mid-move, the limits hold and the job ends" (events: Events, skew: Slip) {
  var rig = Rig(40, 40 + 3 * skew)
  rig.driver.home()
  for (event, wait) in events {
    for _ in 0..8 * Int(wait) {
      rig.tick()
      expect rig.driver.is_busy() == (rig.driver.outcome is none)
      counts = rig.driver.position()
      expect (counts.right - counts.left).abs() <= 20
      if rig.driver.is_homed {
        expect counts.left == counts.right and 0 <= counts.left <= 255
      }
    }

    rig.apply(event) catch _ {}  // A refusal is as good as any other answer here.
  }

  // The longest route, at the lowest feed, takes over 15,000 ticks with the dial at 100. A share
  // is rounded down to a multiple of 10 steps a second.
  pass_ticks = 16_000 * 10 / min(rig.driver.feed_dial() / 10, 10)
  for _ in 0..if rig.driver.stretches_done() is none { 10_000 } else { pass_ticks } {
    if rig.driver.is_busy() { rig.tick() }
  }

  expect not rig.driver.is_busy()
}

// One switch can fail in any way. The other can only stick, since it takes one that closes to find
// home.
test "switches that fail and recover never send the beam into a stop" (seed: u64, worse: Side) {
  var rng = random.new(seed)
  start = if rng.below(2) == 0 { 612 } else { rng.below(670) - 57 }
  var rig = Rig(start, start)
  for _ in 0..60 {
    side = Side.all[rng.below(2)]
    rig.apply(match rng.below(8) {
      0 | 1 => :home
      2 => :stop
      3 | 4 => :jam(side)
      else => :mend(side)
    }) catch _ {}  // A refusal moves nothing.

    if rng.below(8) == 0 { rig.rewire(worse, Wiring.all[rng.below(4)]) }

    if rig.driver.is_homed and not rig.driver.is_busy() { rig.driver.cut_to(600, 1_000) }
    for _ in 0..rng.below(if rng.below(8) == 0 { 2_000 } else { 100 }) { rig.tick() }
    expect not rig.table.has_hit_a_stop
  }
}

// No cable stays whole for long enough to pass for a switch that a touch has run up to.
test "however cables break and mend, retries keep within the room from the first closed switch" (
  seed: u64,
  has_interrupts: Both<Bool>,
  is_one_cable: Bool,
) {
  var rig = Rig.homed(), rng = random.new(seed), first_closed: Int? = none
  expect rig.cut_to(600 - rng.below(2) * rng.below(300)) == :arrived
  var changes_in = Ends { left: rng.below(30), right: rng.below(30) }
  for _ in 0..10_000 {
    if is_one_cable { changes_in.right = changes_in.left }
    for side in Side.all {
      changes_in.at(side) -= 1
      if changes_in.at(side) >= 0 { continue }
      is_broken = rig.table.ends.at(side).switch.wiring is :stuck_closed
      changes_in.at(side) = rng.below(if is_broken { 60 } else { 150 })
      if is_broken {
        rig.mend(side)
      } else if has_interrupts.at(side) {
        rig.break_cable(side)
      } else {
        rig.jam(side)
      }
    }

    if rng.below(500) == 0 { rig.driver.stop() }
    rig.apply(if rng.below(2) == 0 { :home } else { :recheck }) catch _ {}  // It's mostly busy.
    if first_closed is none and Side.all.any(side => rig.table.switches().at(side)) {
      first_closed = rig.driver.position().left
    }

    rig.tick()
    counts = rig.driver.position()
    expect max(counts.left, counts.right) <= (first_closed else 600) + 57 + 12
    expect not rig.driver.is_homed and not rig.table.has_hit_a_stop
  }
}

test "switches that are pure noise cause no panic, and no twist beyond the limit" (seed: u64) {
  var driver = Gantry.new(small), rng = random.new(seed), skew = 0
  var switches = Switches { left: false, right: false }
  for _ in 0..20_000 {
    if not driver.is_busy() {
      driver.home() catch :still_stuck(_) {}
    }

    for side in Side.all {
      if rng.below(if switches.at(side) { 5 } else { 150 }) == 0 {
        switches.at(side) = not switches.at(side)
        if switches.at(side) { driver.switch_closed(side) }
      }
    }

    pulses = driver.tick(switches)
    skew = if driver.is_homed { 0 } else { skew + pulses.right - pulses.left }
    expect skew.abs() <= 20
  }
}

test "the longest slip at the end of the longest cut is measured" {
  settings = Machine { acceleration: 12, seek: 0, max_skew: 0, back_off: 0, offset: 0 }.settings()
  var rig = Rig(0, 0, settings)
  expect rig.home() == :homed(0) and rig.cut_to(255) == :arrived
  for side in Side.all { rig.table.ends.at(side).position += 6 }
  expect rig.recheck() == :drifted(Ends { left: 6, right: 6 })
}
