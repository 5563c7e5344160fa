import crc

// Returns the description of the longest name that the text begins with.
fn first_name(vocabulary: Vocabulary, text: Str) -> Text? {
  vocabulary.describe((try vocabulary.match_start(words_of(text))).meaning)
}

test "a name is found in any case and by any of its spellings" {
  expect first_name(languages, "FRENCH audio") == "French"
  expect first_name(formats, "E-Book, worldwide") == "ebook"
  expect first_name(territories, each("uk", "United   Kingdom")) == "United Kingdom"
  expect first_name(territories, each("Réunion", "Re\u{301}union", "Reunion")) == "Réunion"
  expect first_name(territories, each("Côte d’Ivoire", "Cote d’Ivoire")) == "Côte d'Ivoire"
  expect first_name(territories, each("Narnia", "", "United", "United, Kingdom")) is none
}

test "the longest name wins" {
  expect first_name(territories, "US Virgin Islands") == "US Virgin Islands"
  expect first_name(territories, "Trinidad and Tobago and Cuba") == "Trinidad and Tobago"
}

test "a group stands for its members" {
  expect first_name(formats, "print") == "hardcover, paperback and large print"
  expect first_name(languages, "Chinese") == "Complex Chinese and Simplified Chinese"
  expect territories.match_start(["eu"]) is some(found) and found.meaning.count() == 27
}

fn territory(name: Str) -> BitSet {
  territories.match_start(words_of(name))?.meaning else panic("there's no {name}")
}

test "Canada is exactly Quebec and the rest of Canada, and no other name has just one of them" {
  expect territory(each("Quebec", "Québec", "QUE\u{301}BEC")).list() == [canada.part]
  expect territory("rest of Canada").list() == [canada.rest]
  expect territory("Canada").list() == [canada.rest, canada.part]
  expect territories.entries.values()
      .filter(entry => entry.meaning.has(canada.part) != entry.meaning.has(canada.rest))
      .map(entry => entry.spelling)
    == ["rest of Canada", "Quebec", "Québec"]
}

test "Canada counts as one country, and the world as one for each number" {
  names = ["Quebec", "rest of Canada", "Canada", "Chad", "EU", "unlisted territories", "worldwide"]
  expect names.map(name => country_count(territory(name)))
    == [0.5, 0.5, 1.0, 1.0, 27.0, 70.0, 320.0]
}

test "a large set is described by what it lacks" {
  var set = numbers_between(0, formats.size)
  expect formats.describe(set) == "all formats"
  set.remove(4)
  expect formats.describe(set) == "all formats except audio"
  set.remove_all(numbers_between(formats.names.size, formats.size))
  expect formats.describe(set) == "all formats except audio and unlisted formats"
}

test "a set with only some of what's unlisted is noticed" {
  first_unlisted = formats.names.size
  expect formats.splits_unlisted(BitSet.of([0, each(first_unlisted, formats.size - 1)]))
  expect formats.splits_unlisted(numbers_between(0, formats.size - 1))
  expect not formats.splits_unlisted(numbers_between(0, each(first_unlisted, formats.size)))
}

test "a name that's added later belongs to the sets that had what was unlisted" {
  colors = Vocabulary { noun: "color", everything: "all colors", unlisted: "other colors", size: 8 }
  before = colors.with_lines("red\ngreen")
  after = colors.with_lines("red\ngreen\nblue")
  restated =
    each(("all colors", "all colors"), ("other colors", "blue and other colors"), ("red", "red"))
  expect before.match_start(words_of(restated.0)) is some(found)
    and after.describe(found.meaning) == restated.1
}

// Saved deals hold these numbers. If this fails, put the names back in their order.
test "the names keep their numbers" {
  expect (languages.size, formats.size, territories.size) == (256, 64, 320)
  expect checksum(languages.names[..113]) == 0x171c6287
  expect checksum(formats.names[..10]) == 0x46863df0

  // The rest of Canada has the number that Canada had.
  expect checksum(territories.names[..250].map(name => Text(name.trim_prefix("rest of "))))
    == 0x00c36209
  expect (territories.names[canada.rest], territories.names[canada.part])
    == ("rest of Canada", "Quebec")
}

fn checksum(names: [Text]) -> u32 { crc.crc32(0, names.join("\n")) }
