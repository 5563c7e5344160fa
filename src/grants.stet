// The grants of one deal. Each is exclusive or not by itself.
import time { Date }
import ./rights { Right, Rights }
import ./terms { Terms }
import ./vocabulary { has_words }
import ./wording { BadTerms }

// The most that a deal can hold. It's above `max_grants_per_request`, since releases cut grants up.
const max_grants = 100

pub type Grants = List<Terms> where 1 <= it.size <= max_grants

pub fn parse(texts: [Text], default_start: Date?) -> Grants fails BadTerms {
  require 1 <= texts.size <= max_grants
  claim if succeeds {
    result.size == texts.size and every i, text in texts {
      wording.parse(text, default_start) returns terms and identical(result[i], terms)
    }
  }

  claim if succeeds { are_apart(result) and have_words(result) }

  grants = texts.map(text => wording.parse(text, default_start))
  refuse_overlaps(grants)
  grants
}

pub spec fn have_words(grants: [Terms]) -> Bool {
  every grant in grants { has_words(grant.rights) }
}

// Whether no two of them share a right.
pub spec fn are_apart(grants: [Terms]) -> Bool {
  every right: Right {
    times_held(grants, right, true) + times_held(grants, right, false) <= 1
  }
}

fn refuse_overlaps(grants: [Terms]) fails BadTerms {
  claim succeeds == are_apart(grants)

  for i, later in grants {
    invariant are_apart(grants[..i])

    for j, earlier in grants[..i] {
      if earlier.rights.overlaps(later.rights) {
        fail BadTerms { message: "grants {j + 1} and {i + 1} share some rights" }
      }
    }
  }
}

// Whether some grant of one list clashes with some grant of the other.
pub fn any_clash(held: [Terms], wanted: [Terms]) -> Bool {
  claim result == any one in held {
    any other in wanted { one.rules_out(other) }
  }

  held.any(one => wanted.any(other => one.clashes_with(other)))
}

// Whether they're the same grants, in any order.
pub fn are_same(ours: [Terms], theirs: [Terms]) -> Bool {
  claim result == every grant: Terms { ours.has(grant) == theirs.has(grant) }

  ours.all(grant => theirs.has(grant)) and theirs.all(grant => ours.has(grant))
}

// ## Releases

// How many of the exclusive grants have the right, or how many of the non-exclusive ones do.
pub spec fn times_held(grants: [Terms], right: Right, is_exclusive: Bool) -> Int {
  grants.count(grant => grant.is_exclusive == is_exclusive and grant.rights.has(right))
}

// Whether what's left is just what was held less what was released, each right as exclusive as it
// was.
pub spec fn is_remainder(left: [Terms], held: [Terms], released: Rights) -> Bool {
  every right: Right {
    every is_exclusive: Bool {
      times_held(left, right, is_exclusive)
        == if released.has(right) { 0 } else { times_held(held, right, is_exclusive) }
    }
  }
}

// A release is refused just when it takes nothing, leaves nothing or leaves over 100 grants.
pub spec fn can_release(held: Grants, released: Rights) -> Bool {
  1 <= remainder(held, released).size <= 100 and any grant in held {
    any right: Right { grant.rights.has(right) and released.has(right) }
  }
}

// Takes the rights out of every grant, and returns what's left.
pub fn release(held: Grants, released: Rights) -> Grants fails BadTerms {
  claim if succeeds { is_remainder(result, held, released) }
  claim if succeeds and have_words(held) and has_words(released) { have_words(result) }
  claim if succeeds and are_apart(held) { are_apart(result) }
  claim succeeds == can_release(held, released)

  if not held.any(grant => grant.rights.overlaps(released)) {
    fail BadTerms { message: "the deal has none of the rights to release" }
  }

  left = remainder(held, released)
  if left.is_empty() {
    fail BadTerms { message: "the release would leave the deal no rights" }
  }

  if left.size > max_grants {
    fail BadTerms { message: "the release would leave over {max_grants} grants" }
  }

  left
}

fn remainder(held: [Terms], released: Rights) -> List<Terms> {
  claim is_remainder(result, held, released)
  claim if have_words(held) and has_words(released) { have_words(result) }

  var left = List<Terms>()
  for done, grant in held {
    invariant is_remainder(left, held[..done], released)

    left.append(cut(grant, released))
  }

  left
}

fn cut(grant: Terms, released: Rights) -> List<Terms> {
  claim is_remainder(result, [grant], released)
  claim if has_words(grant.rights) and has_words(released) { have_words(result) }

  grant.rights.minus(released).map(rights => Terms { ..grant, rights })
}
