// Where a line ends, in an article or in one of a grammar's files.
import unicode

pub const paragraph_separator = "\u{2029}"

// Splits a text at every kind of line ending. What follows the last is a line, even if it's empty.
pub fn split_lines(text: Str) -> List<Str> {
  from text

  text.split_text("\r\n").flat_map(part => unicode.split_where(part, ends_line))
}

fn ends_line(char: Char) -> Bool { char is '\n' | '\r' | '\u{85}' | '\u{2028}' | '\u{2029}' }
