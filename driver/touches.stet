// The positions that were latched in one homing's slow touches.

import ./fault { Fault }
import ./setup { Distance, Settings }
import ./sides { Both, Ends, Side }

// Two touches measure the beam, and one more confirms the correction.
pub const touches_to_measure = 2
pub const touches_needed = 3

type Count = Int where 0 <= it <= touches_needed

pub type Touches {
  pub readonly tolerance: Distance,
  pub readonly count: Count = 0,
  pub readonly latched: [Ends; touches_needed] = [Ends { left: 0, right: 0 }; touches_needed],
}
  claim every i in 0..@count {
    every j in 0..@count { agree(@latched[i], @latched[j], @tolerance) }
  }

pub spec fn agree(a: Ends, b: Ends, tolerance: Int) -> Bool {
  (a.left - b.left).abs() <= tolerance and (a.right - b.right).abs() <= tolerance
}

pub fn Touches.new(tolerance: Distance) -> Touches { Touches { tolerance } }

// A touch is compared with all the earlier ones, so a switch that creeps is caught too.
pub inline fn Touches.add(edit self, touch: Ends) fails Fault {
  require @count < touches_needed
  claim succeeds == every i in 0..old @count { agree((old @latched)[i], touch, @tolerance) }
  claim if succeeds { @count == old @count + 1 and @latched[old @count] == touch }

  for earlier in @latched[..@count] {
    if (touch.left - earlier.left).abs() > @tolerance { fail :touches_disagree(:left) }
    if (touch.right - earlier.right).abs() > @tolerance { fail :touches_disagree(:right) }
  }

  @latched[@count] = touch
  @count += 1
}

// Where the switches are: halfway between the two touches that measure them.
pub inline fn Touches.measurement(self) -> Ends {
  require @count >= touches_to_measure

  Ends {
    left: (@latched[0].left + @latched[1].left).floor_div(2),
    right: (@latched[0].right + @latched[1].right).floor_div(2),
  }
}

// Whether these are the earlier touches, and then one with just these latches.
pub spec fn Touches.extends(self, earlier: Touches, latches: Both<Int?>) -> Bool {
  @count == earlier.count + 1
    and latches.left == @latched[earlier.count].left
    and latches.right == @latched[earlier.count].right
    and every i in 0..earlier.count { @latched[i] == earlier.latched[i] }
}

// Whether every touch of three says that a beam with these counts is square and at position 0. That
// is `back_off` clear of the switch that closes first.
pub spec fn Touches.show_position_zero(self, counts: Ends, settings: Settings) -> Bool {
  left_gap = settings.back_off + max(settings.switch_offset, 0)
  right_gap = settings.back_off + max(-settings.switch_offset, 0)
  @count == 3 and every touch in @latched {
    (counts.left - touch.left - left_gap).abs() <= settings.tolerance
      and (counts.right - touch.right - right_gap).abs() <= settings.tolerance
  }
}

// Whether every touch says that a beam with these counts is no more skewed than the frame allows.
pub spec fn Touches.show_no_strain(self, counts: Ends, settings: Settings) -> Bool {
  every touch in @latched {
    (counts.right - touch.right + settings.switch_offset - (counts.left - touch.left)).abs()
      <= settings.max_skew
  }
}

pub spec fn Touches.left_middle(self) -> Int { (@latched[0].left + @latched[1].left).floor_div(2) }

pub spec fn Touches.right_middle(self) -> Int {
  (@latched[0].right + @latched[1].right).floor_div(2)
}

pub spec fn Touches.are_near_zero(self, limit: Int) -> Bool {
  every touch in @latched { touch.left.abs() <= limit and touch.right.abs() <= limit }
}
