// What an amendment asks for, once its terms have been read.
import ./grants { Grants }
import ./rights { Rights }

// What becomes of the deal's grants.
pub type Change = keep | replace(Grants) | release(Rights)

// `revision` is the one that it's meant to change.
pub data Amendment { revision: Int, change: Change, hold_seconds: Int? }

pub fn Change.applied_to(self, held: Grants) -> Grants {
  match self {
    :keep => held
    :replace(wanted) => wanted
    :release(released) => grants.release(held, released)
  }
}
