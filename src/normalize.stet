// Gives one form to all the ways of typing the same thing, so that they compare as equal.
import unicode
import ./characters

// The spelling by which words are compared: lower case, with one kind of apostrophe, hyphen and
// accent, and nothing invisible, such as a typesetter's soft hyphen.
pub fn spelling(written: Str) -> Text {
  if written.is_ascii() { return written.lower_ascii() }

  var plain = ""
  for char in written.chars {
    if characters.is_apostrophe(char) {
      plain.push('\'')
    } else if characters.is_hyphen(char) {
      plain.push('-')
    } else if not characters.is_invisible(char) {
      plain.push_char(unicode.lower_char(char))
    }
  }

  unicode.nfc(plain)
}

// The name of a tag, a mutation, a set or a rule, as it's compared and printed: with each accent
// joined to its letter.
pub fn name(written: Str) -> Text { unicode.nfc(written) }
