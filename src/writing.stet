// The different ways in which people type the same thing.
import unicode

pub const soft_hyphen = "\u{ad}"
pub const paragraph_separator = "\u{2029}"

pub fn is_apostrophe(char: Char) -> Bool { char is '\'' | '’' | '‘' | 'ʼ' }

pub fn is_hyphen(char: Char) -> Bool { char is '-' | '\u{2010}' | '\u{2011}' }

pub fn is_invisible(char: Char) -> Bool { unicode.is_default_ignorable(char) }

// Splits a text at every kind of line ending. What follows the last is a line, even if it's empty.
pub fn split_lines(text: Str) -> List<Str> {
  from text

  text.split_text("\r\n").flat_map(part => unicode.split_where(part, ends_line))
}

fn ends_line(char: Char) -> Bool { char is '\n' | '\r' | '\u{85}' | '\u{2028}' | '\u{2029}' }

// The spelling by which words are compared: lower case, with one kind of apostrophe, hyphen and
// accent, and nothing invisible, such as a typesetter's soft hyphen.
pub fn normalize(written: Str) -> Text {
  if written.is_ascii() { return written.lower_ascii() }

  var plain = ""
  for char in written.chars {
    if is_apostrophe(char) {
      plain.push('\'')
    } else if is_hyphen(char) {
      plain.push('-')
    } else if not is_invisible(char) {
      plain.push_char(unicode.lower_char(char))
    }
  }

  unicode.nfc(plain)
}

// The spelling by which names are compared and printed, with each accent joined to its letter.
pub fn normalize_name(written: Str) -> Text { unicode.nfc(written) }

pub fn without_invisibles(written: Str) -> Text {
  unicode.split_where(written, is_invisible).join("")
}

pub fn without_direction_marks(written: Str) -> Text {
  if written.is_ascii() { return written }
  unicode.split_where(written, is_direction_mark).join("")
}

fn is_direction_mark(char: Char) -> Bool {
  char is '\u{61c}' | '\u{200e}' | '\u{200f}' | '\u{202a}'..='\u{202e}' | '\u{2066}'..='\u{2069}'
}

pub fn has_capital(written: Str) -> Bool { written.char_list().any(char => unicode.is_upper(char)) }

// Puts a normalized spelling in the writer's style. The stem is the normalized end that both share.
pub fn respell(written: Str, spelling: Str, stem: Str) -> Text {
  claim normalize(result) == spelling or result == spelling

  styled_or_plain(restyle(written, spelling, stem), spelling)
}

// Gives a normalized spelling the capitals of the word that it replaces. A single capital could
// begin a sentence or be part of a headline, so what's written next decides.
pub fn swap_in(written: Str, spelling: Str, following: Str, is_name: Bool = false) -> Text {
  claim normalize(result) == spelling or result == spelling

  is_headline = is_all_capitals(written)
    or (has_capital(written) and not has_small_letter(written) and is_all_capitals(following))
  if is_headline { return styled_or_plain(unicode.upper(spelling), spelling) }
  if not (has_capital(written) or is_name) { return spelling }
  styled_or_plain(recase_first(spelling, unicode.upper_char), spelling)
}

// A capital can make another word, as when ß becomes SS, and the spelling matters more.
fn styled_or_plain(take styled: Text, spelling: Str) -> Text {
  if normalize(styled) == spelling { styled } else { spelling }
}

// The stem is kept as it was typed, and a capital moves to the new first character: "Pen-y-Bont"
// becomes "Mhen-y-Bont".
fn restyle(written: Str, spelling: Str, stem: Str) -> Text {
  (old_start, kept) = cut_at_stem(written, stem)
  start = spelling.trim_suffix(stem)
  if is_all_capitals(written) { return unicode.upper(start) + kept }
  if has_capital(old_start) { return recase_first(start + kept, unicode.upper_char) }

  // Where the first letter was dropped, the stem has the word's capital, as in "Ardd".
  lowered = recase_first(kept, unicode.lower_char)
  if old_start.is_empty() and lowered != kept {
    recase_first(start + lowered, unicode.upper_char)
  } else {
    start + kept
  }
}

fn cut_at_stem(written: Str, stem: Str) -> (Str, Str) {
  from written

  // There can be any number of invisible characters, and a cut after one is no different.
  var is_new_cut = true
  for (at, char) in unicode.char_indices(written) {
    if is_new_cut and normalize(written[at..]) == stem { return (written[..at], written[at..]) }
    is_new_cut = not is_invisible(char)
  }

  (written, "")
}

fn is_all_capitals(written: Str) -> Bool {
  written.char_list().count(char => unicode.is_upper(char)) > 1 and not has_small_letter(written)
}

fn has_small_letter(written: Str) -> Bool { written.chars.any(char => unicode.is_lower(char)) }

// Changes the first character that has a case.
fn recase_first(text: Str, recase: fn(Char) -> Char) -> Text {
  (before, rest) =
    unicode.split_prefix_where(text, char => not (unicode.is_lower(char) or unicode.is_upper(char)))
  first = rest.chars.first() else return text
  "{before}{recase(first)}{rest[first.utf8_size()..]}"
}
