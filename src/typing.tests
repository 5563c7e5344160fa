// Types a text in the other ways that README.md says are the same. It shares nothing with the code
// that reads them.
import random
import unicode

pub const invisibles: List<Text> = [
  "\u{ad}",
  "\u{200b}",
  "\u{200c}",
  "\u{200d}",
  "\u{2060}",
  "\u{feff}",
]

// Unicode's space separators.
pub const spaces: List<Text> = [
  " ",
  "\u{a0}",
  "\u{1680}",
  "\u{2000}",
  "\u{2001}",
  "\u{2002}",
  "\u{2003}",
  "\u{2004}",
  "\u{2005}",
  "\u{2006}",
  "\u{2007}",
  "\u{2008}",
  "\u{2009}",
  "\u{200a}",
  "\u{202f}",
  "\u{205f}",
  "\u{3000}",
]

// Each list has the ways to type its first item.
pub const look_alikes: List<List<Text>> = [
  ["'", "‘", "’", "\u{2bc}"],
  [`"`, "“", "”", "„"],
  ["-", "\u{2010}", "\u{2011}", "\u{2012}", "\u{2013}", "\u{2014}", "\u{2015}", "\u{2212}"],
  ["...", "…"],
]

// Any space at either end is behind an invisible character, so a valid title stays valid.
pub fn retyped(text: Str, edit rng: random.Rng) -> Text {
  accented = if rng.chance(0.5) { unicode.nfd(text) } else { Text(text) }
  dotted = if rng.chance(0.5) { accented.replace("...", "…") } else { accented }
  var typed = ""
  if rng.chance(0.2) {
    typed.add(draw(edit rng, invisibles) + draw(edit rng, spaces))
  }

  for c in dotted.chars {
    if rng.chance(0.1) { typed.add(draw(edit rng, invisibles)) }
    typed.add(retyped_char("{c}", edit rng))
  }

  if rng.chance(0.2) {
    typed.add(draw(edit rng, spaces) + draw(edit rng, invisibles))
  }

  typed
}

fn retyped_char(c: Text, edit rng: random.Rng) -> Text {
  if look_alikes.first_where(ways => ways.has(c)) is some(ways) { return draw(edit rng, ways) }
  if c != " " {
    return if rng.chance(0.2) { unicode.upper(c) } else { c }
  }

  var run = draw(edit rng, spaces)
  while rng.chance(0.3) { run.add(draw(edit rng, spaces + invisibles)) }
  run
}

pub fn draw<T: Copy>(edit rng: random.Rng, choices: [T]) -> T {
  rng.choice(choices) else panic("there's a choice")
}
