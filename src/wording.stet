// Reads and writes terms as staff say them, as in "French audio, worldwide except Canada, for five
// years". README.md has the grammar.
import bitset { BitSet }
import time { Date }
import ./names { look_of }
import ./rights { Rights }
import ./terms { Terms }
import ./vocabulary { Division, Vocabulary }

pub data BadTerms { message: Text }

const end_of_time: Date = Date { year: 9999, month: 12, day: 31 }

const number_words: List<Text> = vocabulary.words_of(
  "one two three four five six seven eight nine ten eleven twelve thirteen fourteen fifteen"
    + " sixteen seventeen eighteen nineteen twenty"
)

// A period that doesn't say when it starts begins on `default_start`, and is refused without one.
pub fn parse(text: Str, default_start: Date?) -> Terms fails BadTerms {
  claim if succeeds { vocabulary.has_words(result.rights) }

  var reader = Reader { words: vocabulary.words_of(look_of(text).trim_suffix(".")) }
  is_exclusive = reader.skip("exclusive") or not reader.skip("non-exclusive")
  languages = reader.selection(vocabulary.languages)
  formats = reader.selection(vocabulary.formats)
  territories = reader.selection(vocabulary.territories)
  (first, last) = reader.period(default_start)
  if reader.peek() is not none { fail reader.expected("the end of the terms") }

  Terms {
    is_exclusive,
    rights: Rights {
      languages,
      formats,
      territories,
      first_day: first.day_number(),
      last_day: last.day_number(),
    },
  }
}

// `parse` reads the result back as the same terms, on any day.
pub fn describe(terms: Terms) -> Text {
  prefix = if terms.is_exclusive { "" } else { "non-exclusive " }
  languages = vocabulary.languages.describe(terms.rights.languages)
  formats = vocabulary.formats.describe(terms.rights.formats)
  territories = vocabulary.territories.describe(terms.rights.territories)
  first = Date.from_day_number(terms.rights.first_day)
  last = Date.from_day_number(terms.rights.last_day)
  end = if last == end_of_time { "in perpetuity" } else { "through {last}" }

  // Without a comma, "all languages except French audio" would mislead a person.
  is_simple = terms.rights.languages.count() == 1 and not formats.starts_with("all ")
  gap = if is_simple { " " } else { ", " }
  "{prefix}{languages}{gap}{formats}, {territories}, from {first} {end}"
}

// Whether the text is how these terms are written.
pub spec fn says(text: Str, terms: Terms) -> Bool {
  describe(terms) returns _ and describe(terms) == text
}

type Reader { words: List<Text>, at: Size = 0 } where at <= words.size

fn Reader.peek(self) -> Text? { @words.get(@at) }

// Moves past the next word if it's this one.
fn Reader.skip(edit self, word: Str) -> ignorable Bool {
  if @at == @words.size or @words[@at] != word { return false }
  @at += 1
  true
}

fn Reader.expected(self, what: Str) -> BadTerms {
  found = if @peek() is some(word) { "\"{word}\"" } else { "nothing" }
  BadTerms { message: "expected {what}, but found {found}" }
}

// ## Languages, formats and territories

fn Reader.selection(edit self, known: Vocabulary) -> BitSet fails BadTerms {
  claim if succeeds { known.has_words_for(result) }

  var chosen = union(@names(known))
  if @skip("except") {
    excepted = @names(known)
    refuse_covered(excepted)

    // "The EU except Malta, and Norway" is meant to add Norway, so it mustn't pass for an
    // exception.
    exceptions = union(excepted)
    if not chosen.has_all(exceptions) {
      fail BadTerms { message: "a {known.noun} after \"except\" isn't among those before it" }
    }

    chosen.remove_all(exceptions)
  }

  if chosen.is_empty() {
    fail BadTerms { message: "the exceptions leave no {known.noun}" }
  }

  chosen
}

// "Worldwide except the EU, and Ireland" may be meant to include Ireland, or to leave it out.
fn refuse_covered(exceptions: [Named]) fails BadTerms {
  claim succeeds == every i in 0..exceptions.size {
    every j in 0..exceptions.size { i == j or not exceptions[i].covers(exceptions[j]) }
  }

  // This stops at a repeated name, so it never gets far into a long list.
  for at, later in exceptions {
    for earlier in exceptions[..at] {
      if earlier.meaning.has_all(later.meaning) { fail covered(later, earlier) }
      if later.meaning.has_all(earlier.meaning) { fail covered(earlier, later) }
    }
  }
}

fn covered(inner: Named, outer: Named) -> BadTerms {
  BadTerms {
    message: "it's unclear whether \"{inner.name}\" is left out, since \"{outer.name}\" is also"
      + " after \"except\" and covers it",
  }
}

// One of the names in a list.
data Named { name: Text, meaning: BitSet }

fn Named.means_just(self, numbers: [Size]) -> Bool {
  @meaning.count() == numbers.size and numbers.all(number => @meaning.has(number))
}

spec fn Named.covers(self, other: Named) -> Bool {
  every n: Int {
    if other.meaning.has(n) { @meaning.has(n) }
  }
}

fn union(list: [Named]) -> BitSet {
  claim every n: Int {
    result.has(n) == any named in list { named.meaning.has(n) }
  }

  var all = BitSet.new()
  for named in list { all.add_all(named.meaning) }
  all
}

// Reads a list such as "Spain, Andorra and Mexico", and any comma after it.
fn Reader.names(edit self, known: Vocabulary) -> List<Named> fails BadTerms {
  claim if succeeds {
    every named in result { known.has_words_for(named.meaning) }
  }

  var all = List<Named>()
  loop {
    article = if @skip("the") { "the " } else { "" }
    found = known.match_start(@words[@at..]) else fail @expected("a {known.noun}")
    all.push(Named { name: "{article}{found.spelling}", meaning: found.meaning })
    @at += found.word_count

    has_comma = @skip(",")
    if @skip("and") { continue }
    next = if @peek() == "the" { @at + 1 } else { @at }
    if not has_comma or known.match_start(@words[next..]) is none { break }
  }

  refuse_part_with_whole(all, known)
  all
}

// "Quebec, Canada" may be meant as a list, or as an address.
fn refuse_part_with_whole(list: [Named], known: Vocabulary) fails BadTerms {
  Division { whole, rest, part } = known.division else return
  inner = list.first_where(named => named.means_just([part])) else return
  outer = list.first_where(named => named.means_just([part, rest])) else return
  fail BadTerms {
    message: "it's unclear whether \"{inner.name}\" with \"{outer.name}\" means"
      + " {known.names[part]} alone or all of {whole}, so name just one of them",
  }
}

// ## Periods

type Months = Int where it >= 1
type End = after_months(Months) | on(Date)

// Returns the first day and the last.
fn Reader.period(edit self, default_start: Date?) -> (Date, Date) fails BadTerms {
  start_before = @start()
  end = @end()
  start = if start_before is none { @start() } else { start_before }

  first = start
    else default_start
    else fail BadTerms { message: "say when it starts, as in \"from 2024-01-01\"" }
  last = match end {
    :on(day) => day
    :after_months(months) => last_day_of(first, months)
      else fail BadTerms { message: "the period ends after 9999" }
  }

  if last < first {
    fail BadTerms { message: "the period ends before it starts" }
  }

  (first, last)
}

fn Reader.start(edit self) -> Date? fails BadTerms {
  if @skip("from") { @date(year_means: "01-01") } else { none }
}

fn Reader.end(edit self) -> End fails BadTerms {
  if @skip("through") { return :on(@date(year_means: "12-31")) }
  if @skip("in") {
    if not @skip("perpetuity") { fail @expected("\"perpetuity\"") }
    return :on(end_of_time)
  }

  if not @skip("for") { fail @expected("a period, such as \"for five years\"") }

  count = parse_count(@peek() else "") else fail @expected("a number from 1 to 9999")
  @at += 1
  if @skip("years") or @skip("year") { return :after_months(12 * count) }
  if @skip("months") or @skip("month") { return :after_months(count) }
  fail @expected("\"years\" or \"months\"")
}

// Reads a date, or a year by itself.
fn Reader.date(edit self, year_means: Str) -> Date fails BadTerms {
  word = @peek() else ""
  day = Date.read(word)
    else Date.read("{word}-{year_means}")
    else fail @expected("a date or a year, such as 2027-03-01 or 2027")
  @at += 1
  day
}

type Count = Int where 1 <= it <= 9999

fn parse_count(word: Str) -> Count? {
  if number_words.find(word) is some(index) { return Count.of(index + 1) }
  Count.of(try word.parse_digits(10))
}

// A period ends on the day before its anniversary. If that month is too short to have one, as when
// it starts on February 29, it ends with the month.
fn last_day_of(first: Date, months: Months) -> Date? {
  // It's refused only if it would reach into the year 10000.
  claim (result is none) == is_before_anniversary(10_000, 1, 1, first, months)
  claim if result is some(last) {
    every date: Date {
      (date <= last) == is_before_anniversary(date.year, date.month, date.day, first, months)
    }
  }

  // `with_day` stops at the month's end.
  if first.day == 1 { return (try first.plus_months(months - 1)).with_day(31) }
  (try first.plus_months(months)).with_day(first.day - 1)
}

// Whether this day comes before the one that's so many months after `first`, which needn't exist.
spec fn is_before_anniversary(year: Int, month: Int, day: Int, first: Date, months: Int) -> Bool {
  months_since = 12 * (year - first.year) + month - first.month
  months_since < months or (months_since == months and day < first.day)
}
