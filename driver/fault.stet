import ./sides { Side }

// Why a job failed. After any of these, the gantry has to be homed before it cuts.
pub type Fault =
  | switch_stuck(Side)
  | switch_not_found(Side)
  | no_interrupt(Side)
  | touches_disagree(Side)

Fault is Shown {
  fn text(self) -> Text {
    match self {
      :switch_stuck(side) => "the {side.name} switch stayed closed after backing off"
      :switch_not_found(side) =>
        "the {side.name} switch didn't close: it's broken, or that end is too far behind"
      :no_interrupt(side) => "the {side.name} switch closed, but its interrupt never came"
      :touches_disagree(side) => "repeated touches of the {side.name} switch disagree"
    }
  }
}
