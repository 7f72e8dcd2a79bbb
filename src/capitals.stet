// Gives a suggestion the capitals of the word that it corrects.
import unicode
import ./characters
import ./normalize

// A normalized spelling as it's printed, where only the start of the written word changes. The stem
// is the normalized end that both share.
pub fn for_mutation(written: Str, spelling: Str, stem: Str) -> Text {
  claim normalize.spelling(result) == spelling or result == spelling

  styled_or_plain(replace_start(written, spelling, stem), spelling)
}

// A normalized spelling as it's printed, where it's another word than the written one. A single
// capital could begin a sentence or be part of a headline, so what's written next decides.
pub fn for_swap(written: Str, spelling: Str, following: Str, needs_capital: Bool = false) -> Text {
  claim normalize.spelling(result) == spelling or result == spelling

  is_headline = is_all_capitals(written)
    or (has_capital(written) and not has_small_letter(written) and is_all_capitals(following))
  if is_headline { return styled_or_plain(unicode.upper(spelling), spelling) }
  if not (has_capital(written) or needs_capital) { return spelling }
  styled_or_plain(recase_first(spelling, unicode.upper_char), spelling)
}

// A capital can make another word, as when ß becomes SS, and the spelling matters more.
fn styled_or_plain(take styled: Text, spelling: Str) -> Text {
  if normalize.spelling(styled) == spelling { styled } else { spelling }
}

// The stem is kept as it was typed, and a capital moves to the new first character: "Pen-y-Bont"
// becomes "Mhen-y-Bont".
fn replace_start(written: Str, spelling: Str, stem: Str) -> Text {
  (old_start, kept) = start_and_stem(written, stem)
  start = spelling.trim_suffix(stem)
  if is_all_capitals(written) { return unicode.upper(start) + kept }
  if has_capital(old_start) { return recase_first(start + kept, unicode.upper_char) }

  // Where the first letter was dropped, the stem has the word's capital, as in "Ardd".
  lowered = recase_first(kept, unicode.lower_char)
  if old_start.is_empty() and lowered != kept {
    recase_first(start + lowered, unicode.upper_char)
  } else {
    start + kept
  }
}

fn start_and_stem(written: Str, stem: Str) -> (Str, Str) {
  from written

  // There can be any number of invisible characters, and a cut after one is no different.
  var is_new_cut = true
  for (at, char) in unicode.char_indices(written) {
    if is_new_cut and normalize.spelling(written[at..]) == stem {
      return (written[..at], written[at..])
    }

    is_new_cut = not characters.is_invisible(char)
  }

  (written, "")
}

pub fn has_capital(written: Str) -> Bool { written.char_list().any(char => unicode.is_upper(char)) }

fn is_all_capitals(written: Str) -> Bool {
  written.char_list().count(char => unicode.is_upper(char)) > 1 and not has_small_letter(written)
}

fn has_small_letter(written: Str) -> Bool { written.chars.any(char => unicode.is_lower(char)) }

// Changes the first character that has a case.
fn recase_first(text: Str, recase: fn(Char) -> Char) -> Text {
  (before, rest) =
    unicode.split_prefix_where(text, char => not (unicode.is_lower(char) or unicode.is_upper(char)))
  first = rest.chars.first() else return text
  "{before}{recase(first)}{rest[first.utf8_size()..]}"
}
