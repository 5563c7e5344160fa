import random
import ./typing { retyped }
import ./world { Phrases, Scope }

const today: Date = Date { year: 2027, month: 3, day: 1 }

// Returns the terms as the server would say them back, or why they're refused.
fn restated(text: Str) -> Text {
  describe(parse(text, today)) catch e { e.message }
}

fn period(text: Str) -> Text {
  restated("French audio, Canada, {text}").trim_prefix("French audio, Canada, ")
}

test "the spec's example" {
  expect restated("French audio, worldwide except Canada, for five years.")
    == "French audio, worldwide except Canada, from 2027-03-01 through 2032-02-29"
}

test "lists, groups and exceptions" {
  expect restated(
    "german, and FRENCH print except large print, the UK, the US and Malta, through 2030"
  )
    == "French and German, hardcover and paperback, Malta, United Kingdom and United States,"
      + " from 2027-03-01 through 2030-12-31"
  expect restated("all languages except English all formats worldwide in perpetuity")
    == "all languages except English, all formats, worldwide, from 2027-03-01 in perpetuity"
  expect restated("French audio, French Guiana, Trinidad and Tobago and Cuba, for 1 year")
    == "French audio, Cuba, French Guiana and Trinidad and Tobago, from 2027-03-01 through 2028-02-29"
}

test "terms are exclusive unless they say otherwise" {
  expect parse("Dutch ebook, Belgium, for 2 years", today).is_exclusive
  expect parse("Exclusive Dutch ebook, Belgium, for 2 years", today).is_exclusive
  expect not parse("Non-exclusive Dutch ebook, Belgium, for 2 years", today).is_exclusive
}

test "a period includes its first and last days" {
  expect period("from 2020 through 2029") == "from 2020-01-01 through 2029-12-31"
  expect period("from 2020-05-05 through 2020-05-05") == "from 2020-05-05 through 2020-05-05"
  expect period("for eighteen months from 2028") == "from 2028-01-01 through 2029-06-30"
  expect period("from 2028-06-15 for 10 years") == "from 2028-06-15 through 2038-06-14"
  expect period("in perpetuity from 1999") == "from 1999-01-01 in perpetuity"
  expect period("for one year from 2028-02-29") == "from 2028-02-29 through 2029-02-28"
  expect period("for one month from 2027-01-31") == "from 2027-01-31 through 2027-02-28"
  expect period("for one month from 2027-01-28") == "from 2027-01-28 through 2027-02-27"
}

test "a period can end on the calendar's last day" {
  expect period("from 9999 for one year") == period("from 9999 through 9999")
  expect period("from 9999-01-02 for one year") == "the period ends after 9999"
}

test "terms can be pasted from a contract" {
  expect period("from 2028 for 5\u{a0}years") == "from 2028-01-01 through 2032-12-31"
  expect period("from 2028 for 5 years.\u{a0}\u{200b}") == "from 2028-01-01 through 2032-12-31"
}

test "a bad period is refused" {
  expect period("from 2030 through 2029") == "the period ends before it starts"
  expect period("for 9999 years") == "the period ends after 9999"
  expect period(each("for 0 years", "for -1 years", "for 99999999999999999999 years", "for"))
    .starts_with("expected a number from 1 to 9999")
  expect period(each("through 2027-02-30", "through 30", "from")).starts_with("expected a date")
  expect period("for five weeks") == `expected "years" or "months", but found "weeks"`
  expect period(each("from 2030", "in for five years")).starts_with("expected ")
  expect period("from 2030 for 1 year from 2031")
    == `expected the end of the terms, but found "from"`
  expect parse("French audio, Canada, for five years", none) fails BadTerms { .. }
}

test "a word that isn't understood is never skipped" {
  expect restated("") == "expected a language, but found nothing"
  expect restated("Klingon audio, Canada, for 1 year") == `expected a language, but found "klingon"`
  expect restated("French, Canada, for 1 year") == `expected a format, but found "canada"`
  expect restated("French audio, worldwide except Canada and Narnia, for 1 year")
    == `expected a territory, but found "narnia"`
  expect restated("French audio, Canada, Narnia, for 1 year")
    == `expected a period, such as "for five years", but found "narnia"`
  expect restated("French audio, Canada except Canada, for 1 year")
    == "the exceptions leave no territory"
}

test "an exception has to take something away" {
  expect restated("French audio, the EU except Malta, and Norway, for 1 year")
    == `a territory after "except" isn't among those before it`
}

test "an exception that another one covers is refused, naming both" {
  (rights, inner, outer) = each(
    ("English audio, worldwide except the EU, and Ireland", "Ireland", "the EU"),
    ("French audio, worldwide except Ireland and the EU", "Ireland", "the EU"),
    ("French audio, worldwide except the UK and United Kingdom", "United Kingdom", "the UK"),
    ("French all formats except print, and paperback, France", "paperback", "print"),
    (
      "all languages except Chinese and Simplified Chinese audio, France",
      "Simplified Chinese",
      "Chinese",
    ),
  )
  expect parse("{rights}, from 2028 through 2032", none) fails BadTerms { message }
    and message.contains("\"{inner}\"")
    and message.contains("\"{outer}\"")
}

test "every other name after \"except\" is left out, and those before it may overlap" {
  (territories, meaning) = each(
    ("worldwide except France, Spain, and Italy", "worldwide except France, Italy and Spain"),
    ("worldwide except Guinea and Guinea-Bissau", "worldwide except Guinea and Guinea-Bissau"),
    ("the EU except Ireland, and Malta", most_of_the_eu),
    ("Ireland and the EU", "{most_of_the_eu}, Ireland and Malta"),
    ("Ireland and the EU except Ireland", "{most_of_the_eu} and Malta"),
  )
  expect parse("French audio, {territories}, from 2028 through 2032", none)
    == parse("French audio, {meaning}, from 2028 through 2032", none)
}

const most_of_the_eu =
  "Austria, Belgium, Bulgaria, Croatia, Cyprus, Czechia, Denmark, Estonia, Finland, France,"
    + " Germany, Greece, Hungary, Italy, Latvia, Lithuania, Luxembourg, Netherlands, Poland,"
    + " Portugal, Romania, Slovakia, Slovenia, Spain, Sweden"

data Picks { first: u8, others: List<u8>, are_exceptions: Bool }

// A pick past the last name stands for all that's unlisted.
fn Picks.set(self, name_count: Size, size: Size) -> BitSet {
  var set = BitSet.new()
  for pick in @others + [@first] {
    number = Int(pick) % (name_count + 1)
    _ = set.add_range(number, if number == name_count { size } else { number + 1 })
  }

  if @are_exceptions and set.count() < size { set.complement(size) } else { set }
}

test "any terms read back from their description, however it's typed" (
  seed: Int,
  is_exclusive: Bool,
  picks: (Picks, Picks, Picks),
  days: (time.DayNumber, time.DayNumber),
) {
  rights = Rights {
    languages: picks.0.set(113, 256),
    formats: picks.1.set(10, 64),
    territories: picks.2.set(251, 320),
    first_day: min(days.0, days.1),
    last_day: max(days.0, days.1),
  }

  terms = Terms { is_exclusive, rights }
  expect parse(describe(terms), none) == terms

  var rng = random.new(seed)
  expect parse(retyped(describe(terms), edit rng), none) == terms
}

test "how terms are typed changes neither what they mean nor why they're refused" {
  text = each(
    "non-exclusive Māori e-book, Côte d'Ivoire and Timor-Leste, from 2028-06-01 for 18 months.",
    "French audio, worldwide except the EU, and Ireland, for five years",
    "French audio, Guinea - Bissau, for five years",
    `French audio, "France", for five years`,
    "French audio, France, for five years...",
  )
  var rng = random.new(each(0..50))
  expect restated(retyped(text, edit rng)) == restated(text)
}

test "no text makes the parser panic" (text: Text, cut_at: u8) {
  example = "non-exclusive French and Dutch audio, worldwide except the UK, from 2020 for 5 years"
  _ = restated("{example.first_bytes(cut_at)}{text}")
}

// There are 250 countries and what's unlisted, so the two ways to say a set tie at about 125 names.
test "Canada or a part of it counts as one name in choosing the shorter list" {
  (has, lacks, most_others) = each(
    ("Canada", "", 124),
    ("", "Canada", 125),
    ("Quebec", "rest of Canada", 125),
    ("rest of Canada", "Quebec", 125),
  )
  other_count = each(123..=127)
  others = world.other_countries
  var present = copy others[..other_count], missing = copy others[other_count..]
  if has != "" { present.insert(40, has) }
  if lacks != "" { missing.insert(0, lacks) }
  listed = "{present[..present.size - 1].join(", ")} and {present[present.size - 1]}"
  excepted = "worldwide except {missing.join(", ")} and unlisted territories"

  expect restated("French audio, {listed}, in perpetuity")
    == "French audio, {if other_count <= most_others { listed } else { excepted }}, from {today} in perpetuity"
}

// ## Compared with meanings that are written out by hand, in the letters of world.tests

test "terms are said back with the meaning that they were given" {
  (is_exclusive, pick, other) = (each(true, false), each(0..12), each(0..8))
  scope = Scope { is_exclusive, language: pick % 8, format: other, territory: pick, period: other }
  expect world.read(describe(parse(scope.text(), none))) == scope.block()
}

const territory_names: Phrases = [
  ("Canada", "CQ"),
  ("Quebec", "Q"),
  ("Québec", "Q"),
  ("the rest of Canada", "C"),
  ("Malta", "M"),
  ("the EU", "EM"),
  ("European Union", "EM"),
  ("unlisted territories", "U"),
  ("worldwide", "CEMOQU"),
]

test "a list of territories is refused if it names Quebec and Canada, or else has all that it names" {
  names = List.filled_by(each(1..=3), _ => territory_names[each(0..territory_names.size)])
  spelled = names.map(name => name.0)
  text = "French audio, {spelled.join(each(", ", " and ", ", and "))}, from 2029 through 2029"
  if spelled.has("Canada") and (spelled.has("Quebec") or spelled.has("Québec")) {
    unclear = each(text, text.replace(", from", " except Quebec, from"))
    expect parse(unclear, none) fails BadTerms { message }
      and message.contains("Quebec")
      and message.contains("Canada")
  } else {
    expect world.read(describe(parse(text, none))).territories.bytes
      == "CEMOQU".bytes.filter(cell => names.any(name => name.1.bytes.has(cell)))
  }
}

// Terms with a gap for a list of exceptions, all of the cells there, and names to leave out of
// them.
data Gap { terms: Text, cells: Text, names: Phrases }

const gaps: List<Gap> = [
  Gap {
    terms: "all languages except _ audio, Canada",
    cells: "CFOSU",
    names: [
      ("French", "F"),
      ("Chinese", "CS"),
      ("Complex Chinese", "C"),
      ("Traditional Chinese", "C"),
      ("Simplified Chinese", "S"),
      ("unlisted languages", "U"),
      ("all languages", "CFOSU"),
    ],
  },
  Gap {
    terms: "French all formats except _, Canada",
    cells: "AHOPU",
    names: [
      ("audio", "A"),
      ("audiobook", "A"),
      ("print", "HP"),
      ("paperback", "P"),
      ("unlisted formats", "U"),
      ("all formats", "AHOPU"),
    ],
  },
  Gap { terms: "French audio, worldwide except _", cells: "CEMOQU", names: territory_names },
]

test "a list of exceptions is refused if one name covers another, or else is all left out" {
  (position, joint) = (each(0..gaps.size), each(", ", " and ", ", and "))
  gap = gaps[position]
  names = List.filled_by(each(1..=3), _ => gap.names[each(0..gap.names.size)])
  text = "{gap.terms.replace("_", names.map(name => name.0).join(joint))}, from 2029 through 2029"

  var nested = List<(Text, Text)>()
  for i, inner in names {
    for j, outer in names {
      if i != j and inner.1.bytes.all(cell => outer.1.bytes.has(cell)) {
        nested.push((inner.0, outer.0))
      }
    }
  }

  left = gap.cells.bytes.filter(cell => not names.any(name => name.1.bytes.has(cell)))
  if not nested.is_empty() {
    expect parse(text, none) fails BadTerms { message }
      and nested.any(pair => message.contains("\"{pair.0}\"") and message.contains("\"{pair.1}\""))
  } else if left.is_empty() {
    expect parse(text, none) fails BadTerms { .. }
  } else {
    block = world.read(describe(parse(text, none)))
    expect [block.languages, block.formats, block.territories][position].bytes == left
  }
}
