// The kinds of character that people type in several ways, or can't see.
import unicode

pub const soft_hyphen = "\u{ad}"

pub fn is_apostrophe(char: Char) -> Bool { char is '\'' | '’' | '‘' | 'ʼ' }

pub fn is_hyphen(char: Char) -> Bool { char is '-' | '\u{2010}' | '\u{2011}' }

pub fn is_invisible(char: Char) -> Bool { unicode.is_default_ignorable(char) }

pub fn without_invisibles(written: Str) -> Text {
  unicode.split_where(written, is_invisible).join("")
}

pub fn without_direction_marks(written: Str) -> Text {
  if written.is_ascii() { return written }
  unicode.split_where(written, is_direction_mark).join("")
}

fn is_direction_mark(char: Char) -> Bool {
  char is '\u{61c}' | '\u{200e}' | '\u{200f}' | '\u{202a}'..='\u{202e}' | '\u{2066}'..='\u{2069}'
}
