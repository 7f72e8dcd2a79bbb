// The different ways in which people type the same word.
import unicode

pub fn is_apostrophe(char: Char) -> Bool { char is '\'' | '’' | '‘' | 'ʼ' }

pub fn is_hyphen(char: Char) -> Bool { char is '-' | '\u{2010}' | '\u{2011}' }

// The spelling by which words are compared: lower case, with one kind of apostrophe, hyphen and
// accent, and nothing invisible, such as a typesetter's soft hyphen.
pub fn normalize(written: Str) -> Text {
  if written.is_ascii() { return written.lower_ascii() }

  var plain = ""
  for char in written.chars {
    if is_apostrophe(char) {
      plain.push('\'')
    } else if is_hyphen(char) {
      plain.push('-')
    } else if not unicode.is_default_ignorable(char) {
      plain.push_char(unicode.lower_char(char))
    }
  }

  unicode.nfc(plain)
}

pub fn has_capital(written: Str) -> Bool { written.char_list().any(char => unicode.is_upper(char)) }
