// The names of the languages, formats and territories, and the numbers that stand for them.
//
// Each line of a file in words/ is a name and its other spellings, as in `United Kingdom | UK`, or
// else a group, as in `print = hardcover, paperback`. A name's number is its position among the
// names, and saved deals hold those numbers, so only ever add a name after the last one.
//
// The numbers that have no name yet go together as "unlisted". They're part of "worldwide", so a
// country that's added later is already covered by the worldwide deals that were made before.
import bitset { BitSet }
import unicode

pub type Vocabulary {
  pub readonly noun: Text,
  everything: Text,  // what all of them together are called
  unlisted: Text,
  size: Size,  // how many numbers there are, with or without a name
  names: List<Text> = [],
  meanings: Map<List<Text>, BitSet> = Map(),  // by the words of each spelling
  max_words: Size = 0,
}

const language_lines: [u8] = embed "words/languages.txt"
const format_lines: [u8] = embed "words/formats.txt"
const territory_lines: [u8] = embed "words/territories.txt"

pub const languages: Vocabulary = Vocabulary {
  noun: "language",
  everything: "all languages",
  unlisted: "unlisted languages",
  size: 256,
}.with_lines(language_lines)

pub const formats: Vocabulary = Vocabulary {
  noun: "format",
  everything: "all formats",
  unlisted: "unlisted formats",
  size: 64,
}.with_lines(format_lines)

pub const territories: Vocabulary = Vocabulary {
  noun: "territory",
  everything: "worldwide",
  unlisted: "unlisted territories",
  size: 320,
}.with_lines(territory_lines)

// Splits a text into words in lower case. A comma is a word of its own.
pub fn words_of(text: Str) -> List<Text> {
  unicode.name_key(text).replace(",", " , ").words().map(word => Text(word))
}

// ## Building

fn Vocabulary.with_lines(take self, lines: [u8]) -> Vocabulary {
  for line in (lines.utf8() else panic("the lists are UTF-8")).lines() {
    (left, members) = line.cut('=')
    spellings = left.split('|').map(spelling => Text(spelling.trim()))
    var meaning = BitSet.new()
    if members is some(group) {
      for member in group.split(',') {
        meaning.add_all(@meanings.get(words_of(member)) else panic("a group's members come first"))
      }
    } else {
      meaning.add(@names.size)
      @names.push(spellings[0])
    }

    for spelling in spellings { @define(spelling, meaning) }
  }

  if @names.size >= @size { panic("there has to be a number left for what's unlisted") }
  @define(@everything, numbers_between(0, @size))
  @define(@unlisted, numbers_between(@names.size, @size))
  self
}

fn Vocabulary.define(edit self, spelling: Str, meaning: BitSet) {
  words = words_of(spelling)
  if @meanings.has(words) { panic("a spelling has two meanings") }
  @max_words = max(@max_words, words.size)
  @meanings[words] = meaning
}

fn numbers_between(from: Size, to: Size) -> BitSet {
  var numbers = BitSet.new()
  _ = numbers.add_range(from, to)
  numbers
}

// ## Reading and writing

pub data Match { meaning: BitSet, word_count: Size }

// Finds the longest name that the words begin with, so "Trinidad and Tobago" is one territory.
pub fn Vocabulary.match_start(self, words: [Text]) -> Match? {
  for word_count in reverse 1..min(words.size, @max_words) + 1 {
    if @meanings.get(words[..word_count]) is some(meaning) { return Match { meaning, word_count } }
  }

  none
}

// Lists what's in the set, or what's missing from it if that's shorter.
pub fn Vocabulary.describe(self, set: BitSet) -> Text {
  present = set.count_in(0, @names.size + 1)
  missing = @names.size + 1 - present
  if missing == 0 { return @everything }
  if present <= missing { return @list(set) }
  "{@everything} except {@list(set.complement(@size))}"
}

fn Vocabulary.list(self, set: BitSet) -> Text {
  var names = List<Str>()
  set.each_in(0, @names.size, number => names.push(@names[number]))
  if set.has(@names.size) { names.push(@unlisted) }

  last = names.pop() else panic("no set of rights is empty")
  if names.is_empty() { last } else { "{names.join(", ")} and {last}" }
}
