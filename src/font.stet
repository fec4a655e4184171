// The pages' fonts, and how much room a text needs in them.
import unicode

pub const plain: Str = "Helvetica, Arial, sans-serif"
pub const serif: Str = "Georgia, serif"

// How much wider a title's bold serif may be than the plain font.
pub const title_stretch = 1.22

// The room that a character needs in the plain font, at a size of 1. The reader's font isn't
// known, so these are on the wide side.
fn letter_width(letter: Char) -> F64 {
  match letter {
    ' ' | '(' | ')' | '.' | ',' | ':' | '\'' | '-' => 0.39
    'M' | 'W' | 'm' | 'w' | '@' | '%' => 1.02
    'a'..='z' | '0'..='9' => 0.6
    else => min(0.78 * F64(unicode.char_width(letter)), 1.24)
  }
}

pub fn text_width(text: Str) -> F64 { text.char_list().sum(letter_width) }

// Returns `size`, or a smaller font size if the text wouldn't fit in `width`.
pub fn fitted_size(text: Str, size: F64, width: F64) -> F64 {
  min(size, width / max(text_width(text), 1.0))
}

pub fn fitted_title_size(title: Str, size: F64, width: F64) -> F64 {
  fitted_size(title, size, width / title_stretch)
}
