// The different ways in which people type the same word.
import unicode

pub fn is_apostrophe(char: Char) -> Bool { char is '\'' | '’' | '‘' | 'ʼ' }

pub fn is_hyphen(char: Char) -> Bool { char is '-' | '\u{2010}' | '\u{2011}' }

// The spelling by which words are compared: lower case, with one kind of apostrophe, hyphen and
// accent, and nothing invisible, such as a typesetter's soft hyphen.
pub fn normalize(written: Str) -> Text {
  if written.is_ascii() { return written.lower_ascii() }

  var plain = ""
  for char in written.chars {
    if is_apostrophe(char) {
      plain.push('\'')
    } else if is_hyphen(char) {
      plain.push('-')
    } else if not unicode.is_default_ignorable(char) {
      plain.push_char(unicode.lower_char(char))
    }
  }

  unicode.nfc(plain)
}

pub fn has_capital(written: Str) -> Bool { written.char_list().any(char => unicode.is_upper(char)) }

// Puts a normalized spelling in the writer's style. The end that the two share is kept as it was
// typed, and a capital moves to the new first character: "Pen-y-Bont" becomes "Mhen-y-Bont".
pub fn respell(written: Str, spelling: Str) -> Text {
  kept = shared_end(written, spelling)
  start = spelling.trim_suffix(normalize(kept))
  if is_all_capitals(written) { return unicode.upper(start) + kept }

  // The first character that's kept may gain or lose the capital, as in "Ardd" and "Hafal".
  pivot = unicode.first_graphemes(kept, 1)
  rest = kept[pivot.size..]
  respelled = start + unicode.lower_simple(pivot) + rest
  if has_capital(written.trim_suffix(rest)) { capitalize(respelled) } else { respelled }
}

fn shared_end(written: Str, spelling: Str) -> Str {
  from written

  for (at, _) in unicode.char_indices(written) {
    if spelling.ends_with(normalize(written[at..])) { return written[at..] }
  }

  ""
}

fn is_all_capitals(written: Str) -> Bool {
  chars = written.char_list()
  chars.count(char => unicode.is_upper(char)) > 1 and not chars.any(char => unicode.is_lower(char))
}

fn capitalize(text: Str) -> Text {
  first = unicode.first_graphemes(text, 1)
  unicode.upper(first) + text[first.size..]
}
