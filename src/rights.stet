// Sets of rights, and how to intersect and subtract them. Languages, formats and territories are
// only numbers here.
import bitset { BitSet }
import time { DayNumber }
import server/store
import ./vocabulary { canada, has_words }

// The smallest thing that can be sold. Only claims and tests go down to this level.
pub data Right { language: Int, format: Int, territory: Int, day: Int }

// Every combination of these languages, formats and territories, on each day of a period.
pub data Rights {
  languages: BitSet,
  formats: BitSet,
  territories: BitSet,
  first_day: DayNumber,
  last_day: DayNumber,
}

pub Rights is store.Row {
  version = 2
  fn upgrade(take old: RightsV1) -> Rights { old.with_canada_divided() }
}

// Rights as they were saved when the rest of Canada's number stood for all of it, and Quebec's was
// one of the unlisted ones.
data RightsV1 {
  languages: BitSet,
  formats: BitSet,
  territories: BitSet,
  first_day: DayNumber,
  last_day: DayNumber,
}

pub RightsV1 is store.Row

fn RightsV1.with_canada_divided(self) -> Rights {
  // Each part is held just if Canada was, and nothing else changes.
  claim every n: Int {
    result.territories.has(n) == @territories.has(if n == canada.part { canada.rest } else { n })
  }

  claim identical(result.languages, @languages) and identical(result.formats, @formats)
  claim (result.first_day, result.last_day) == (@first_day, @last_day)

  var territories = copy @territories
  if territories.has(canada.rest) {
    territories.add(canada.part)
  } else {
    territories.remove(canada.part)
  }

  Rights {
    languages: @languages,
    formats: @formats,
    territories,
    first_day: @first_day,
    last_day: @last_day,
  }
}

// The upgrade never makes two grants overlap if they shared no territory before.
pub proof fn dividing_canada_sells_nothing_twice(one: RightsV1, other: RightsV1) {
  claim if not one.territories.has_any(other.territories) {
    not one.with_canada_divided().overlaps(other.with_canada_divided())
  }
}

pub spec fn Rights.has(self, right: Right) -> Bool {
  @languages.has(right.language)
    and @formats.has(right.format)
    and @territories.has(right.territory)
    and @first_day <= right.day <= @last_day
}

// How many of these pieces have the right.
pub spec fn holders(pieces: [Rights], right: Right) -> Int {
  pieces.count(piece => piece.has(right))
}

pub spec fn one_if(condition: Bool) -> Int {
  if condition { 1 } else { 0 }
}

// Returns one of these rights, or none if there aren't any.
fn Rights.example(self) -> Right? {
  claim if result is some(right) { @has(right) }
  claim if result is none {
    every right: Right { not @has(right) }
  }

  if @first_day > @last_day { return none }
  Right {
    language: try @languages.first_from(0),
    format: try @formats.first_from(0),
    territory: try @territories.first_from(0),
    day: @first_day,
  }
}

pub fn Rights.overlaps(self, other: Rights) -> Bool {
  claim result == any right: Right { @has(right) and other.has(right) }

  spec witness = @intersection(other).example()
  prove if witness is some(right) { @has(right) and other.has(right) }

  max(@first_day, other.first_day) <= min(@last_day, other.last_day)
    and @languages.has_any(other.languages)
    and @formats.has_any(other.formats)
    and @territories.has_any(other.territories)
}

pub fn Rights.intersection(self, other: Rights) -> Rights {
  claim every right: Right { result.has(right) == (@has(right) and other.has(right)) }
  claim if has_words(self) and has_words(other) { has_words(result) }

  var common = copy self
  common.languages.retain_all(other.languages)
  common.formats.retain_all(other.formats)
  common.territories.retain_all(other.territories)
  common.first_day = max(@first_day, other.first_day)
  common.last_day = min(@last_day, other.last_day)
  common
}

// Returns what's left of these rights without the other's, in at most five pieces. It cuts by
// language, then format, then territory and then time, which is how an agent would list them.
pub fn Rights.minus(self, other: Rights) -> List<Rights> {
  // Each right that's left is in exactly one piece, and no other right is in any.
  claim every right: Right {
    holders(result, right) == one_if(@has(right) and not other.has(right))
  }

  claim result.size <= 5
  claim if has_words(self) and has_words(other) {
    every piece in result { has_words(piece) }
  }

  if not @overlaps(other) { return [self] }
  var pieces = List<Rights>(), rest = copy self

  add_piece(edit pieces, Rights { ..rest, languages: without(rest.languages, other.languages) })
  rest.languages.retain_all(other.languages)

  add_piece(edit pieces, Rights { ..rest, formats: without(rest.formats, other.formats) })
  rest.formats.retain_all(other.formats)

  add_piece(edit pieces, Rights {
    ..rest,
    territories: without(rest.territories, other.territories),
  })

  rest.territories.retain_all(other.territories)

  if @first_day < other.first_day {
    add_piece(edit pieces, Rights { ..rest, last_day: other.first_day - 1 })
  }

  if other.last_day < @last_day {
    add_piece(edit pieces, Rights { ..rest, first_day: other.last_day + 1 })
  }

  pieces
}

fn add_piece(edit pieces: List<Rights>, take piece: Rights) {
  claim every right: Right {
    holders(pieces, right) == holders(old pieces, right) + one_if((old piece).has(right))
  }

  claim identical(pieces, old pieces) or identical(pieces, old pieces + [old piece])

  if piece.example() is not none { pieces.push(piece) }
}

fn without(all: BitSet, some_of_them: BitSet) -> BitSet {
  claim every n: Int { result.has(n) == (all.has(n) and not some_of_them.has(n)) }

  var rest = copy all
  rest.remove_all(some_of_them)
  rest
}
