// The grants of one deal. Each is exclusive or not by itself.
import time { Date }
import ./terms { Terms }
import ./vocabulary { has_words }
import ./wording { BadTerms }

pub const max_grants = 20

pub type Grants = List<Terms> where 1 <= it.size <= max_grants

pub fn parse(texts: [Text], default_start: Date?) -> Grants fails BadTerms {
  require 1 <= texts.size <= max_grants
  claim if succeeds {
    result.size == texts.size and every i, text in texts {
      wording.parse(text, default_start) returns terms and identical(result[i], terms)
    }
  }

  claim if succeeds {
    are_apart(result) and every grant in result { has_words(grant.rights) }
  }

  grants = texts.map(text => wording.parse(text, default_start))
  refuse_overlaps(grants)
  grants
}

// Whether no two of them share a right.
pub spec fn are_apart(grants: [Terms]) -> Bool {
  every i in 0..grants.size {
    every j in 0..i { not grants[j].rights.overlaps(grants[i].rights) }
  }
}

fn refuse_overlaps(grants: [Terms]) fails BadTerms {
  claim succeeds == are_apart(grants)

  for i, later in grants {
    for j, earlier in grants[..i] {
      if earlier.rights.overlaps(later.rights) {
        fail BadTerms { message: "grants {j + 1} and {i + 1} share some rights" }
      }
    }
  }
}

// Whether some grant of one list clashes with some grant of the other.
pub fn any_clash(held: [Terms], wanted: [Terms]) -> Bool {
  claim result == any one in held {
    any other in wanted { one.rules_out(other) }
  }

  held.any(one => wanted.any(other => one.clashes_with(other)))
}

// Whether they're the same grants, in any order.
pub fn are_same(ours: [Terms], theirs: [Terms]) -> Bool {
  claim result == every grant: Terms { ours.has(grant) == theirs.has(grant) }

  ours.all(grant => theirs.has(grant)) and theirs.all(grant => ours.has(grant))
}
