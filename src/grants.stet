// The grants of one deal. Each is exclusive or not by itself.
import ./terms { Terms }

pub const max_grants = 20

pub type Grants = List<Terms> where 1 <= it.size <= max_grants

// Whether some grant of one list clashes with some grant of the other.
pub fn any_clash(held: [Terms], wanted: [Terms]) -> Bool {
  claim result == any one in held {
    any other in wanted { one.rules_out(other) }
  }

  held.any(one => wanted.any(other => one.clashes_with(other)))
}

// Whether they're the same grants, in any order.
pub fn are_same(ours: [Terms], theirs: [Terms]) -> Bool {
  claim result == every grant: Terms { ours.has(grant) == theirs.has(grant) }

  ours.all(grant => theirs.has(grant)) and theirs.all(grant => ours.has(grant))
}
