// Values that come in pairs, one for each end of the beam.

pub type Side = left | right

pub fn Side.other(self) -> Side {
  if self is :left { :right } else { :left }
}

pub data Both<T: Plain> { left: T, right: T }

pub fn Both.at(self, side: Side) -> edit T {
  match side {
    :left => @left
    :right => @right
  }
}

// A number of steps for each end. Positions count up away from home.
pub type Ends = Both<Int>

// 1 is a step away from home, -1 is a step toward it, and 0 is no step.
pub type Pulse = Int where -1 <= it <= 1
pub type Pulses = Both<Pulse>

pub const no_pulses = Pulses { left: 0, right: 0 }

// True for a home switch that's closed.
pub type Switches = Both<Bool>

pub fn closed_side(switches: Switches) -> Side? {
  if switches.left { :left } else if switches.right { :right } else { none }
}

// How much further from home the right end is than the left.
pub fn skew(ends: Ends) -> Int { ends.right - ends.left }
