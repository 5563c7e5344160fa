// What an amendment asks for, once amend_requests.stet has read it.
import ./grants { Grants }
import ./rights { Rights }

// What becomes of the deal's grants.
pub type Change = keep | replace(Grants) | release(Rights)

// `revision` is the one that it's meant to change.
pub data Amendment { revision: Int, change: Change, hold_seconds: Int? }

pub fn Change.applied_to(self, held: Grants) -> Grants {
  match self {
    :keep => held
    :replace(wanted) => wanted
    :release(released) => grants.release(held, released)
  }
}

// Whether both are the same request, as when the app sends one again after a lost reply.
pub fn Amendment.is_repeat_of(self, earlier: Amendment) -> Bool {
  (@revision, @hold_seconds) == (earlier.revision, earlier.hold_seconds)
    and if @change is :replace(ours) and earlier.change is :replace(theirs) {
      grants.are_same(ours, theirs)
    } else {
      @change == earlier.change
    }
}
