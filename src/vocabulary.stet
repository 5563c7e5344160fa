// The names of the languages, formats and territories, and the numbers that stand for them.
//
// Each line of a file in words/ is a name and its other spellings, as in `United Kingdom | UK`, or
// else a group, as in `print = hardcover, paperback`. A name's number is its position among the
// names, and saved deals hold those numbers, so only ever add a name after the last one.
//
// The numbers that have no name yet go together as "unlisted". They're part of "worldwide", so a
// country that's added later is already covered by the worldwide deals that were made before.
// That's wrong for a part of a listed country, so dividing one takes a new version of `Rights`.
import bitset { BitSet }
import ./names { look_of }
import ./rights { Rights }

pub type Vocabulary {
  pub readonly noun: Text,
  everything: Text,  // what all of them together are called
  unlisted: Text,
  size: Size,  // how many numbers there are, with or without a name
  pub readonly names: List<Text> = [],
  entries: Map<List<Text>, Entry> = Map(),  // by the words of each spelling
  max_words: Size = 0,
  pub readonly division: Division? = none,
}
  claim every _, entry in @entries { is_whole(entry.meaning, @names.size, @size) }

data Entry { spelling: Text, meaning: BitSet }

// A name that's sold as two pieces, a part and the rest, which each have a number. The rest's
// number is the whole's place among the names, and the part's is a later one.
pub data Division { whole: Text, rest: Size, part: Size }

// How many of the two pieces the set has.
pub fn Division.pieces_in(self, set: BitSet) -> Int {
  [@rest, @part].count(piece => set.has(piece))
}

// Whether the set has all of the unlisted numbers or none of them, and nothing beyond them.
spec fn is_whole(set: BitSet, first_unlisted: Int, size: Int) -> Bool {
  every n: Int {
    if first_unlisted <= n < size {
      set.has(n) == set.has(first_unlisted)
    } else if set.has(n) {
      0 <= n < size
    }
  }
}

// There are no words for just some of what's unlisted.
pub spec fn Vocabulary.has_words_for(self, set: BitSet) -> Bool {
  is_whole(set, @names.size, @size)
}

pub spec fn has_words(rights: Rights) -> Bool {
  languages.has_words_for(rights.languages)
    and formats.has_words_for(rights.formats)
    and territories.has_words_for(rights.territories)
}

const language_lines: [u8] = embed "words/languages.txt"
const format_lines: [u8] = embed "words/formats.txt"
const territory_lines: [u8] = embed "words/territories.txt"

pub const languages: Vocabulary = Vocabulary {
  noun: "language",
  everything: "all languages",
  unlisted: "unlisted languages",
  size: 256,
}.with_lines(language_lines)

pub const formats: Vocabulary = Vocabulary {
  noun: "format",
  everything: "all formats",
  unlisted: "unlisted formats",
  size: 64,
}.with_lines(format_lines)

// Its part is Quebec.
pub const canada: Division = Division { whole: "Canada", rest: 40, part: 250 }

pub const territories: Vocabulary = Vocabulary {
  noun: "territory",
  everything: "worldwide",
  unlisted: "unlisted territories",
  size: 320,
  division: canada,
}.with_lines(territory_lines)

// Splits a text into plainly typed words in lower case. A comma is a word of its own.
pub fn words_of(text: Str) -> List<Text> {
  look_of(text).replace(",", " , ").words().map(word => Text(word))
}

// ## Building

fn Vocabulary.with_lines(take self, lines: [u8]) -> Vocabulary {
  for line in (lines.utf8() else panic("the lists are UTF-8")).lines() {
    (left, members) = line.cut('=')
    spellings = left.split('|').map(spelling => Text(spelling.trim()))
    var meaning = BitSet.new()
    if members is some(group) {
      for member in group.split(',') {
        entry = @entries.get(words_of(member)) else panic("a group's members come first")
        meaning.add_all(entry.meaning)
      }
    } else {
      if @names.size + 1 >= @size { panic("there has to be a number left for what's unlisted") }
      meaning.add(@names.size)
      @names.push(spellings[0])
    }

    for spelling in spellings { @define(spelling, meaning) }
  }

  @define(@everything, numbers_between(0, @size))
  @define(@unlisted, numbers_between(@names.size, @size))
  self
}

fn Vocabulary.define(edit self, spelling: Str, meaning: BitSet) {
  proved require @has_words_for(meaning)

  words = words_of(spelling)
  if @entries.has(words) { panic("a spelling has two meanings") }
  @max_words = max(@max_words, words.size)
  @entries[words] = Entry { spelling, meaning }
}

fn numbers_between(from: Size, to: Size) -> BitSet {
  claim every n: Int { result.has(n) == (from <= n < to) }

  var numbers = BitSet.new()
  for number in from..to { numbers.add(number) }
  numbers
}

// ## Reading and writing

pub data Match { spelling: Text, meaning: BitSet, word_count: Size }

// Finds the longest name that the words begin with, so "Trinidad and Tobago" is one territory.
pub fn Vocabulary.match_start(self, words: [Text]) -> Match? {
  claim if result is some(found) { @has_words_for(found.meaning) }

  for word_count in reverse 1..min(words.size, @max_words) + 1 {
    if @entries.get(words[..word_count]) is some(Entry { spelling, meaning }) {
      return Match { spelling, meaning, word_count }
    }
  }

  none
}

// Lists what's in the set, or what's missing from it if that's shorter.
pub fn Vocabulary.describe(self, set: BitSet) -> Text {
  // The first unlisted number speaks for all of them, so any other set would be misreported.
  require not @splits_unlisted(set)

  (present, missing) = @name_counts(set)
  if missing == 0 { return @everything }
  if present <= missing { return @list(set) }
  "{@everything} except {@list(set.complement(@size))}"
}

// Returns how many names it takes to list what the set has, and what it lacks.
fn Vocabulary.name_counts(self, set: BitSet) -> (Int, Int) {
  // What's unlisted takes one name, so only its first number is counted.
  present = set.count_in(0, @names.size + 1)
  missing = @names.size + 1 - present

  // A list that has both pieces of a division gives them one name, which is the whole's.
  match @division?.pieces_in(set) {
    some(2) => (present - 1, missing)
    some(0) => (present, missing - 1)
    else => (present, missing)
  }
}

fn Vocabulary.has_unlisted(self, set: BitSet) -> Bool { set.has(@names.size) }

fn Vocabulary.splits_unlisted(self, set: BitSet) -> Bool {
  0 < set.count_in(@names.size, @size) < @size - @names.size
}

fn Vocabulary.list(self, set: BitSet) -> Text {
  var names = List<Str>()
  if @division is some(Division { whole, rest, part }) {
    // Whatever the set has of the whole gets one name, in the whole's place.
    @add_names(edit names, set, 0, rest)
    match (set.has(rest), set.has(part)) {
      (true, true) => names.push(whole)
      (true, false) => names.push(@names[rest])
      (false, true) => names.push(@names[part])
      (false, false) => {}
    }

    @add_names(edit names, set, rest + 1, part)
    @add_names(edit names, set, part + 1, @names.size)
  } else {
    @add_names(edit names, set, 0, @names.size)
  }

  if @has_unlisted(set) { names.push(@unlisted) }

  last = names.pop() else panic("no set of rights is empty")
  if names.is_empty() { last } else { "{names.join(", ")} and {last}" }
}

fn Vocabulary.add_names(self, edit names: List<Str>, set: BitSet, start: Size, end: Size) {
  from self

  set.each_in(start, end, number => names.push(@names[number]))
}

// ## Measuring

// How many countries these territories amount to. Canada is one, which its two pieces share. The
// world counts as a country for each number, and what's unlisted is all of those that have no name.
pub fn country_count(set: BitSet) -> F64 {
  named_countries = territories.names.size - 1  // Canada has two names.
  unlisted = if territories.has_unlisted(set) { territories.size - named_countries } else { 0 }
  pieces = canada.pieces_in(set)
  undivided = set.count_in(0, territories.names.size) - pieces
  F64(undivided + unlisted) + F64(pieces) / 2.0
}
