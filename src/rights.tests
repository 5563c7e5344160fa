// These tests use a world with two languages, two formats, two territories and four days, which is
// small enough to look at every right in it.

pub type Choice = first | second | both
pub type Day = Int where 0 <= it <= 3
pub data Sample { languages: Choice, formats: Choice, territories: Choice, days: (Day, Day) }

// The second number is in another word of the set's bits.
const numbers: [Size; 2] = [1, 200]

fn Choice.numbers(self) -> List<Size> {
  match self {
    :first => [numbers[0]]
    :second => [numbers[1]]
    :both => [numbers[0], numbers[1]]
  }
}

pub fn Sample.rights(self) -> Rights {
  Rights {
    languages: BitSet.of(@languages.numbers()),
    formats: BitSet.of(@formats.numbers()),
    territories: BitSet.of(@territories.numbers()),
    first_day: min(@days.0, @days.1),
    last_day: max(@days.0, @days.1),
  }
}

// Lists the rights one by one.
pub fn spelled_out(rights: Rights) -> List<(Int, Int, Int, Int)> {
  var all = List<(Int, Int, Int, Int)>()
  for language in rights.languages.list() {
    for format in rights.formats.list() {
      for territory in rights.territories.list() {
        for day in rights.first_day..=rights.last_day {
          all.push((language, format, territory, day))
        }
      }
    }
  }

  all
}

test "overlapping, intersecting and subtracting agree with plain lists" (a: Sample, b: Sample) {
  ours = spelled_out(a.rights())
  theirs = spelled_out(b.rights())
  expect a.rights().overlaps(b.rights()) == ours.any(right => theirs.has(right))
  expect spelled_out(a.rights().intersection(b.rights())) == ours.filter(right => theirs.has(right))

  pieces = a.rights().minus(b.rights()).map(piece => spelled_out(piece))
  expect pieces.flat_map(piece => piece).sorted() == ours.filter(right => not theirs.has(right))
  expect pieces.all(piece => not piece.is_empty())
}

test "periods overlap if they share a day, but not if one follows the other" {
  early = Sample { languages: :both, formats: :both, territories: :both, days: (0, 1) }
  expect early.rights().overlaps(Sample { ..early, days: (1, 3) }.rights())
  expect not early.rights().overlaps(Sample { ..early, days: (2, 3) }.rights())
}

test "a hole in the middle leaves five pieces" {
  all = Sample { languages: :both, formats: :both, territories: :both, days: (0, 3) }
  hole = Sample { languages: :first, formats: :first, territories: :first, days: (1, 2) }
  expect all.rights().minus(hole.rights()).map(piece => spelled_out(piece).size) == [16, 8, 4, 1, 1]
}
