// Splits a question into the pieces that are free and those that are taken.
import ./rights { holders, one_if, Right, Rights }
import ./terms { Terms }
import ./vocabulary { has_words }

// `grant` is the position of the grant that holds these rights.
pub data TakenPiece { rights: Rights, grant: Size }

pub data Answer { free: List<Rights>, taken: List<TakenPiece> = [] }

// Whether a grant stops this right from being sold as the question asks.
pub spec fn blocks(grant: Terms, question: Terms, right: Right) -> Bool {
  (grant.is_exclusive or question.is_exclusive) and grant.rights.has(right)
}

// How many of the answer's pieces, free or taken, have the right.
spec fn Answer.pieces_with(self, right: Right) -> Int {
  holders(@free, right) + @taken.count(piece => piece.rights.has(right))
}

// Each right that was asked about is in just one piece, and no other right is in any.
pub spec fn Answer.covers_exactly(self, question: Terms) -> Bool {
  every right: Right { @pieces_with(right) == one_if(question.rights.has(right)) }
}

// No grant stands in the way of a right that's shown as free.
pub spec fn Answer.free_can_be_sold(self, question: Terms, grants: [Terms]) -> Bool {
  every right: Right {
    if holders(@free, right) > 0 {
      every grant in grants { not blocks(grant, question, right) }
    }
  }
}

// The grant that a taken piece names stands in the way of all of it.
pub spec fn Answer.taken_is_held(self, question: Terms, grants: [Terms]) -> Bool {
  every piece in @taken {
    piece.grant < grants.size and every right: Right {
      if piece.rights.has(right) { blocks(grants[piece.grant], question, right) }
    }
  }
}

// Every piece can be put into words.
pub spec fn Answer.has_words(self) -> Bool {
  (every rights in @free { has_words(rights) })
    and every piece in @taken { has_words(piece.rights) }
}

// How many of the grants are in the way of some of the question.
pub spec fn count_in_the_way(question: Terms, grants: [Terms]) -> Int {
  grants.count(grant => grant.clashes_with(question))
}

// Each grant can cut each free piece into five, and take a sixth from it. So six grants leave at
// most 19,531 pieces.
pub spec fn most_pieces(grant_count: Int) -> Int { (5.power(grant_count + 1) - 1) / 4 }

// A right that several grants hold is put down to the first of them. Returns none if the answer has
// more than `max_pieces` pieces.
pub fn split(question: Terms, grants: [Terms], max_pieces: Size) -> Answer? {
  claim if result is some(answer) { answer.covers_exactly(question) }
  claim if result is some(answer) { answer.free_can_be_sold(question, grants) }
  claim if result is some(answer) { answer.taken_is_held(question, grants) }
  claim if most_pieces(count_in_the_way(question, grants)) <= max_pieces { result is not none }
  spec is_given_in_words = has_words(question.rights)
    and every grant in grants { has_words(grant.rights) }
  claim if is_given_in_words and result is some(answer) { answer.has_words() }

  var answer = Answer { free: [question.rights] }
  for position, grant in grants {
    // At every step, this is a right answer for the grants so far.
    invariant answer.covers_exactly(question)
      and answer.free_can_be_sold(question, grants[..position])
      and answer.taken_is_held(question, grants)

    // A grant that's in the way leaves at most five free pieces for each one, and takes one more.
    invariant answer.free.size <= 5.power(count_in_the_way(question, grants[..position]))
    invariant 4 * answer.taken.size < 5.power(count_in_the_way(question, grants[..position]))

    if grant.clashes_with(question) { answer.subtract(grant.rights, position) }
    spec so_far = count_in_the_way(question, grants[..position + 1])
    proof power_grows_with_exponent(5, so_far + 1, count_in_the_way(question, grants) + 1)

    // So the limit is only passed here if the bound for all of the grants passes it too.
    prove answer.free.size + answer.taken.size <= most_pieces(so_far)
    if answer.free.size + answer.taken.size > max_pieces { return none }
  }

  answer
}

// Moves the granted rights from the free pieces to the taken ones.
fn Answer.subtract(edit self, granted: Rights, grant: Size) {
  claim every right: Right { @pieces_with(right) == (old self).pieces_with(right) }
  claim every right: Right {
    holders(@free, right) == if granted.has(right) { 0 } else { holders(old @free, right) }
  }

  claim @only_adds_parts_of(old self, granted, grant)
  claim if (old self).has_words() and has_words(granted) { @has_words() }
  claim @free.size <= 5 * (old @free).size
  claim @taken.size <= (old @taken).size + (old @free).size

  pieces = replace(edit @free, [])
  for done, piece in take pieces {
    invariant every right: Right {
      @pieces_with(right) + holders((old @free)[done..], right) == (old self).pieces_with(right)
    }

    if piece.overlaps(granted) {
      @taken.push(TakenPiece { rights: piece.intersection(granted), grant })
      @free.append(piece.minus(granted))
    } else {
      @free.push(piece)
    }
  }
}

// Each taken piece was there before, or is a part of this grant.
spec fn Answer.only_adds_parts_of(self, before: Answer, granted: Rights, grant: Int) -> Bool {
  every i, piece in @taken {
    if i < before.taken.size {
      identical(piece, before.taken[i])
    } else {
      piece.grant == grant and every right: Right {
        if piece.rights.has(right) { granted.has(right) }
      }
    }
  }
}
