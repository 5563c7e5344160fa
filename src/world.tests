// A small world for the model. It sorts the languages, the formats, the territories and the days
// into a few cells each, and gives each cell a letter. What a phrase means is written out by hand,
// and the server's words are read without its parser.

// Some rights, as the letters of their cells.
pub data Block { is_exclusive: Bool, languages: Text, formats: Text, territories: Text, days: Text }

// A language's letter, a format's, a territory's and a day's.
pub type Right = (u8, u8, u8, u8)

pub fn Block.has(self, right: Right) -> Bool {
  @languages.bytes.has(right.0)
    and @formats.bytes.has(right.1)
    and @territories.bytes.has(right.2)
    and @days.bytes.has(right.3)
}

pub fn Block.rights(self) -> List<Right> {
  var all = List<Right>()
  for language in @languages.bytes {
    for format in @formats.bytes {
      for territory in @territories.bytes {
        for day in @days.bytes { all.push((language, format, territory, day)) }
      }
    }
  }

  all
}

// ## What staff say

// Each phrase comes with its cells. U is what's unlisted, and O is all the other names.
pub type Phrases = List<(Text, Text)>

// F is French, C is Complex Chinese and S is Simplified Chinese.
const language_phrases: Phrases = [
  ("all languages", "CFOSU"),
  ("French", "F"),
  ("Chinese", "CS"),
  ("all languages except French", "COSU"),
  ("Chinese except Traditional Chinese", "S"),
  ("unlisted languages and French", "FU"),
  ("French and Simplified Chinese", "FS"),
  ("all languages except Chinese and unlisted languages", "FO"),
]

// A is audio, P is paperback and H is the rest of print.
const format_phrases: Phrases = [
  ("all formats", "AHOPU"),
  ("audio", "A"),
  ("print", "HP"),
  ("all formats except audio", "HOPU"),
  ("paperback", "P"),
  ("audiobook and print except paperback", "AH"),
  ("audio, paperback and unlisted formats", "APU"),
  ("all formats except unlisted formats", "AHOP"),
]

// Q is Quebec, C is the rest of Canada, M is Malta and E is the rest of the EU.
const territory_phrases: Phrases = [
  ("worldwide", "CEMOQU"),
  ("Canada", "CQ"),
  ("the EU", "EM"),
  ("worldwide except Canada", "EMOU"),
  ("Malta and Canada", "CMQ"),
  ("the EU and unlisted territories except Malta", "EU"),
  ("worldwide except the EU", "COQU"),
  ("worldwide except Malta and unlisted territories", "CEOQ"),
  ("Québec", "Q"),
  ("Canada except Quebec", "C"),
  ("worldwide except Quebec", "CEMOU"),
  ("worldwide except the rest of Canada and Malta", "EOQU"),
]

// The first and last day of each cell, from a to g.
const day_cells: List<(Text, Text)> = [
  ("from 2029-01-01", "through 2029-12-31"),
  ("from 2030-01-01", "through 2030-06-14"),
  ("from 2030-06-15", "through 2030-06-15"),
  ("from 2030-06-16", "through 2030-12-31"),
  ("from 2031-01-01", "through 2031-12-31"),
  ("from 2032-01-01", "through 2099-12-31"),
  ("from 2100-01-01", "in perpetuity"),
]

const period_phrases: Phrases = [
  ("from 2029 in perpetuity", "abcdefg"),
  ("from 2030 for one year", "bcd"),
  ("from 2030-06-15 through 2030-06-15", "c"),
  ("from 2030 through 2031", "bcde"),
  ("for twelve months from 2031", "e"),
  ("from 2030-06-16 through 2099", "def"),
  ("from 2029 through 2030-06-15", "abc"),
  ("in perpetuity from 2031", "efg"),
]

pub type Pick = Int where 0 <= it < 8
pub type TerritoryPick = Int where 0 <= it < 12

// Some terms, as a phrase from each list.
pub data Scope {
  is_exclusive: Bool,
  language: Pick,
  format: Pick,
  territory: TerritoryPick,
  period: Pick,
}

pub fn Scope.text(self) -> Text {
  [
    if @is_exclusive { "exclusive " } else { "non-exclusive " },
    "{language_phrases[@language].0} {format_phrases[@format].0}, ",
    "{territory_phrases[@territory].0}, {period_phrases[@period].0}",
  ].join("")
}

pub fn Scope.block(self) -> Block {
  Block {
    is_exclusive: @is_exclusive,
    languages: language_phrases[@language].1,
    formats: format_phrases[@format].1,
    territories: territory_phrases[@territory].1,
    days: period_phrases[@period].1,
  }
}

// ## What the server says

const language_lines: [u8] = embed "words/languages.txt"
const format_lines: [u8] = embed "words/formats.txt"
const territory_lines: [u8] = embed "words/territories.txt"

fn names_in(lines: [u8]) -> List<Text> {
  lines.utf8_lossy()
    .lines()
    .filter(line => not line.has('='))
    .map(line => Text(line.cut('|').0.trim()))
}

// Every listed country but Canada, in the order that a reply gives them.
pub const other_countries: List<Text> =
  names_in(territory_lines).filter(name => name is not "Quebec" | "rest of Canada")

const rest_of_the_eu =
  "Austria,Belgium,Bulgaria,Croatia,Cyprus,Czechia,Denmark,Estonia,Finland,France,Germany,Greece,"
    + "Hungary,Ireland,Italy,Latvia,Lithuania,Luxembourg,Netherlands,Poland,Portugal,Romania,"
    + "Slovakia,Slovenia,Spain,Sweden"

const language_spellings: Phrases = spellings("all languages", language_lines, [
  ("French", "F"),
  ("Complex Chinese", "C"),
  ("Simplified Chinese", "S"),
  ("unlisted languages", "U"),
])

const format_spellings: Phrases = spellings("all formats", format_lines, [
  ("audio", "A"),
  ("paperback", "P"),
  ("hardcover,large print", "H"),
  ("unlisted formats", "U"),
])

// In a reply, both parts of Canada stand where it would.
const listed_territories: Text = territory_lines.utf8_lossy()
  .replace("Quebec | Québec\n", "")
  .replace("Cameroon\n", "Cameroon\nQuebec\n")

const territory_spellings: Phrases = spellings("worldwide", listed_territories, [
  ("Quebec", "Q"),
  ("rest of Canada", "C"),
  ("Malta", "M"),
  (rest_of_the_eu, "E"),
  ("unlisted territories", "U"),
])

// Writes each set of cells in two ways: by the names that it has, and by those that it lacks.
fn spellings(everything: Str, lines: [u8], cells: Phrases) -> Phrases {
  names = names_in(lines)
  lettered = (names + [cells[cells.size - 1].0]).map(
    name => (name, cells.first_where(cell => cell.0.split(',').has(name))?.1 else "O")
  )

  var sets: List<Text> = [""]
  for letter in (cells.map(cell => cell.1) + ["O"]).sorted() {
    sets += sets.map(set => set + letter)
  }

  sets[1..].flat_map(set => {
    present = lettered.filter(name => set.contains(name.1)).map(name => name.0)
    missing = lettered.filter(name => not set.contains(name.1)).map(name => name.0)
    exception = if missing.is_empty() { "" } else { " except {listed(missing)}" }
    [(listed(present), set), ("{everything}{exception}", set)]
  })
}

fn listed(parts: [Text]) -> Text {
  names =
    parts.join("|").replace("Quebec|rest of Canada", "Canada").split('|').map(name => Text(name))
  last = names[names.size - 1]
  if names.size == 1 { last } else { "{names[..names.size - 1].join(", ")} and {last}" }
}

// Reads terms from a reply. The test fails if they have just a part of some cell.
pub fn read(text: Str) -> Block {
  var rest = Text(text.trim_prefix("non-exclusive "))
  is_exclusive = rest == text
  languages = take_cells(edit rest, language_spellings)
  formats = take_cells(edit rest, format_spellings)
  territories = take_cells(edit rest, territory_spellings)
  first = day_cells.find_where(cell => rest.starts_with(cell.0)) else panic("a bad start: {text}")
  last = day_cells.find_where(cell => rest == "{day_cells[first].0} {cell.1}")
    else panic("a bad end: {text}")
  expect first <= last
  Block { is_exclusive, languages, formats, territories, days: "abcdefg"[first..last + 1] }
}

fn take_cells(edit rest: Text, known: Phrases) -> Text {
  (words, cells) = known
      .filter(phrase => rest.starts_with(phrase.0))
      .max_by(phrase => phrase.0.size)
    else panic("bad words: {rest}")
  rest = Text(rest.trim_prefix(words).trim_prefix(",").trim_prefix(" "))
  cells
}
