// The names that people give to things.
import unicode

const max_name_size = 300

// The name of a title, a buyer or a deal.
pub type Name = Text
  where is_name(it), "must be 1 to 300 bytes on one line, with no space at either end"

fn is_name(text: Str) -> Bool {
  1 <= text.size <= max_name_size
    and unicode.trim(text) == text
    and not text.chars.any(c => c.is_unsafe_to_print())
}

// Two spellings are the same title if they differ only in case, or in how an accent was typed.
pub fn title_key(title: Str) -> Text { unicode.name_key(title) }
