import ./setup { BadCut, max_dial, max_stretches, min_dial }
import ./sides { Side }

// Why a job wasn't started, or the feed dial wasn't set. A refusal changes nothing.
pub type Refusal =
  | busy
  | not_homed
  | beyond_travel
  | speed_out_of_range
  | still_stuck(Side)
  | no_stretches
  | too_many_stretches
  | bad_stretch(Int, BadCut)  // The first that a cut would refuse, by its index from 0.
  | no_pass_to_resume
  | dial_out_of_range

Refusal is Shown {
  fn text(self) -> Text {
    match self {
      :busy => "the gantry is still busy with its last job"
      :not_homed => "the gantry has to be homed first"
      :beyond_travel => "{BadCut.beyond_travel}"
      :speed_out_of_range => "{BadCut.speed_out_of_range}"
      :still_stuck(side) => "the {side.name} switch hasn't opened since it was found stuck"
      :no_stretches => "a pass needs at least one stretch"
      :too_many_stretches => "a pass can have at most {max_stretches} stretches"
      :bad_stretch(index, reason) => "in stretch {index + 1}, {reason}"
      :no_pass_to_resume => "there's no stopped pass to resume"
      :dial_out_of_range => "the feed dial has to be from {min_dial} to {max_dial} percent"
    }
  }
}

pub table refusal_of(reason: BadCut) -> Refusal {
  :beyond_travel      => :beyond_travel
  :speed_out_of_range => :speed_out_of_range
}
