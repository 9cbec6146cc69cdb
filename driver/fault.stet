import ./sides { Side }

// Why a job failed. After any of these, the gantry has to be homed before it cuts.
pub type Fault =
  | switch_stuck(Side)
  | switch_not_found(Side)
  | no_interrupt(Side)
  | false_touch(Side)  // In a slow touch, its level didn't bear out its interrupt.
  | touches_disagree(Side)
  | out_of_square(Int)  // How much further from home the right end is than the left.
  | too_many_corrections
  | out_of_room  // Getting clear of the switches could have taken the beam into the far stop.
  | switch_hit(Side)

Fault is Shown {
  fn text(self) -> Text {
    match self {
      :switch_stuck(side) => "the {side.name} switch stayed closed after backing off"
      :switch_not_found(side) =>
        "the {side.name} switch didn't close: it's broken, that end is too far behind, "
          + "or the {side.other().name} switch stuck on the way"
      :no_interrupt(side) => "the {side.name} switch closed, but its interrupt never came"
      :false_touch(side) => "the {side.name} switch didn't close where its interrupt came"
      :touches_disagree(side) => "repeated touches of the {side.name} switch disagree"
      :out_of_square(steps) =>
        "the beam is {steps.abs()} steps out of square, which is more than the frame allows"
      :too_many_corrections =>
        "corrections that weren't confirmed would add up to more than the frame allows"
      :out_of_room => "backing off any further could run the beam into the far stop"
      :switch_hit(side) => "the {side.name} switch closed during a cut"
    }
  }
}
