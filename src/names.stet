// The names that people give to things, and which ways of typing them are the same.
import unicode

const max_name_size = 300

// The name of a title, a buyer or a deal.
pub type Name = Text
  where is_name(it), "must be 1 to 300 bytes on one line, with no space at either end"

fn is_name(text: Str) -> Bool {
  1 <= text.size <= max_name_size
    and unicode.trim(text) == text
    and not text.chars.any(c => c.is_unsafe_to_print())
}

// The key that a title is saved under, which only ignores case and how an accent was typed. Saved
// titles and deals hold these keys, and they're all that tells twins apart, so it mustn't change.
pub fn title_key(title: Str) -> Text { unicode.name_key(title) }

// Two spellings look alike if this is the same for both.
pub fn look_of(text: Str) -> Text {
  // An invisible character can part a letter from its accent, so it has to go first. But folding
  // the case of "ŉ" makes a new apostrophe, so that takes a second pass.
  plain(unicode.name_key(plain(text)))
}

// Gives quotes, dashes, dots and spaces as a plain keyboard types them, and drops what's invisible.
fn plain(text: Str) -> Text {
  var typed = ""
  for c in text.chars {
    match c {
      '‘' | '’' | '\u{2bc}' => typed.push('\'')
      '“' | '”' | '„' => typed.push('"')
      '\u{2010}'..='\u{2015}' | '\u{2212}' => typed.push('-')
      '…' => typed.add("...")
      '\u{ad}' | '\u{200b}'..='\u{200d}' | '\u{2060}' | '\u{feff}' => {}
      else => typed.push_char(c)
    }
  }

  unicode.words(typed).join(" ")
}
