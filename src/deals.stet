// A deal grants one buyer some of the rights to one title. It's either an offer or a contract.
import ./names { Name }
import ./terms { Terms }

// The agency's own reference for a deal. No two deals have the same one.
pub type Ref = Name

// An offer is `open` until it ends in one of the other ways. A contract is a deal that's `signed`.
pub type Status = open | signed | withdrawn

pub type Action = sign | withdraw

pub data Deal {
  title: Text,  // its `title_key`
  buyer: Name,
  terms: Terms,
  staff: Text,  // who sent it
  made: Moment,
  status: Status,
}

// Whether the deal holds its rights.
pub fn Deal.stands(self) -> Bool { @status is :open | :signed }

// Whether both are the same request, as when the app sends one again after a lost reply. An offer
// may have ended since, but an offer's ref can't be sent as a contract until it's signed.
pub fn Deal.is_repeat_of(self, earlier: Deal) -> Bool {
  @title == earlier.title
    and @buyer == earlier.buyer
    and @terms == earlier.terms
    and (@status is :open or earlier.status is :signed)
}

pub table Action.goal(self) -> Status {
  :sign     => :signed
  :withdraw => :withdrawn
}

// Only an open offer can be signed or withdrawn. Any other deal stays as it is.
pub fn Status.after(self, action: Action) -> Status {
  if self is :open { action.goal() } else { self }
}
