// Any calls and mishaps, in any order.

import ../../gantry { Side }
import ../rig { Rig }
import ./inputs { Few, Percent, Route, Slip, stretches_of }

type Event =
  | home
  | recheck
  | cut(u8)
  | pass(Route)
  | resume
  | stop
  | turn_dial(Percent)
  | false_interrupt(Side)
  | slip(Side, Few)
  | move_switch(Side, Slip)
  | jam(Side)
  | mend(Side)

type Events = List<(Event, u8)> where it.size <= 16

fn Rig.apply(edit self, event: Event) {
  match event {
    :home => @driver.home()
    :recheck => @driver.recheck()
    :cut(target) => @driver.cut_to(target, 800)
    :pass(route) => @driver.cut_pass(stretches_of(route))
    :resume => @driver.resume()
    :stop => @driver.stop()
    :turn_dial(percent) => @driver.set_feed_dial(percent)
    :false_interrupt(side) => @driver.switch_closed(side)
    :slip(side, pulses) => @table.ends.at(side).pulses_to_lose += pulses
    :move_switch(side, steps) => @table.ends.at(side).switch.closes_at += steps
    :jam(side) => @jam(side)
    :mend(side) => @mend(side)
  }
}

test "whatever happens in mid-move, the limits hold and the job ends" (events: Events, skew: Slip) {
  var rig = Rig(40, 40 + 3 * skew)
  rig.driver.home()
  for (event, wait) in events {
    for _ in 0..8 * Int(wait) {
      rig.tick()
      expect rig.driver.is_busy() == (rig.driver.outcome is none)
      counts = rig.driver.position()
      expect (counts.right - counts.left).abs() <= 20
      if rig.driver.is_homed {
        expect counts.left == counts.right and 0 <= counts.left <= 255
      }
    }

    rig.apply(event) catch _ {}  // A refusal is as good as any other answer here.
  }

  // The longest route, at the lowest feed, takes over 15,000 ticks with the dial at 100. A share
  // is rounded down to a multiple of 10 steps a second.
  pass_ticks = 16_000 * 10 / min(rig.driver.feed_dial() / 10, 10)
  for _ in 0..if rig.driver.stretches_done() is none { 10_000 } else { pass_ticks } {
    if rig.driver.is_busy() { rig.tick() }
  }

  expect not rig.driver.is_busy()
}
