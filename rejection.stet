// What a caller is told when a phase doesn't take a measurement or a renamed entry.

import ./entry { Misfit }
import ./units { Index, Width }

// Why a measurement, or a renamed entry, wasn't merged.
// - `too_wide`: the entry would have had this spread, which is over the phase's tolerance.
// - `overflow`: the entry's count or total wouldn't fit in 64 bits.
// - `index_differs`: its run already has the compound, at this other index.
pub type Rejection =
  | too_wide(spread: Width, tolerance: Width)
  | overflow
  | index_differs(recorded: Index)

pub Rejection is Shown {
  fn text(self) -> Text {
    match self {
      :too_wide(spread, tolerance) =>
        "the spread would be {spread}, and the phase's tolerance is {tolerance}"
      :overflow => "the entry's count or total would be too large to store"
      :index_differs(recorded) => "the run already has this compound at {recorded}"
    }
  }
}

pub fn rejection_for(misfit: Misfit) -> Rejection {
  claim misfit_in(result) == misfit

  match misfit {
    :too_wide(spread, tolerance) => :too_wide(spread, tolerance)
    :overflow => :overflow
  }
}

// The misfit that a rejection reports, or none if it's about a run and not about an entry.
pub spec fn misfit_in(reason: Rejection) -> Misfit? {
  match reason {
    :too_wide(spread, tolerance) => some(:too_wide(spread, tolerance))
    :overflow => some(:overflow)
    :index_differs(_) => none
  }
}
