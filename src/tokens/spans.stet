// Finds where words and marks start and end, in characters that all show and are read as one line.
part of tokens

data Span { start: Size, end: Size, is_mark: Bool }

fn spans_in(chars: [Char]) -> List<Span> {
  var found = List<Span>(), start = 0, run_end = 0
  while start < chars.size {
    is_mark = not is_word_char(chars[start])
    var end = if is_mark { start + 1 } else { word_end(chars, start) }

    // An address stays in one piece, so that no part of it is "corrected". A run is tried once.
    if not is_mark and start >= run_end {
      run_end = unspaced_end(chars, end)
      if chars[end..run_end].any(char => char is '@' | '/') { end = run_end }
    }

    if not chars[start].is_space() { found.push(Span { start, end, is_mark }) }
    start = end
  }

  found
}

fn word_end(chars: [Char], start: Int) -> Int {
  for at in start + 1..chars.size {
    if is_word_char(chars[at]) { continue }
    if is_joiner(chars[at]) and chars.get(at + 1) is some(next) and is_word_char(next) { continue }
    return at
  }

  chars.size
}

// Where the last word ends, of those that only have an address's marks between them.
fn unspaced_end(chars: [Char], first_word_end: Int) -> Int {
  var end = first_word_end
  for at in first_word_end..chars.size {
    if is_word_char(chars[at]) {
      end = at + 1
    } else if not (chars[at] is '!'..='~' or is_joiner(chars[at])) {
      break
    }
  }

  end
}

fn is_word_char(char: Char) -> Bool {
  if characters.is_apostrophe(char) { return false }  // Unicode counts one of them as a letter.
  unicode.is_letter(char) or unicode.is_digit(char) or unicode.category(char) == :nonspacing_mark
}

// The . and _ are for names such as papur.cymru.
fn is_joiner(char: Char) -> Bool {
  characters.is_apostrophe(char) or characters.is_hyphen(char) or char is '.' | '_'
}
