// Splits an article into sentences of words and punctuation marks.
import unicode
import ./writing

pub data Token {
  text: Text,
  kind: Kind,
  line: Int,
  column: Int,  // in characters, from 1
  follows_space: Bool,
  wraps: List<Wrap> = [],  // if the word is broken over lines
}

// Where a broken word goes on: at which byte of its text, and where in the article.
pub data Wrap { at: Size, line: Int, column: Int }

pub type Kind = word | mark

// A sentence ends at its closing mark, a blank line or a paragraph separator, but not at a single
// line break, since paragraphs may be wrapped.
pub fn each_sentence<E>(article: Str, handle: fn([Token]) fails E) {
  var sentence = List<Token>(), line = 0
  for paragraph in article.split_text(writing.paragraph_separator) {
    for text in writing.split_lines(paragraph) {
      line += 1
      var found = split_line(text, line)
      if found.is_empty() { finish(edit sentence, handle) }
      join_broken_word(edit sentence, edit found)
      for token in take found {
        is_last = token.text is "." | "!" | "?" | "…"
        sentence.push(token)
        if is_last { finish(edit sentence, handle) }
      }
    }

    finish(edit sentence, handle)
  }
}

fn finish<E>(edit sentence: List<Token>, handle: fn([Token]) fails E) {
  // Half a word that wasn't joined shows its soft hyphen, so that it isn't taken for a whole one.
  for edit token in sentence {
    if token.text.strip_suffix(writing.soft_hyphen) is some(half) { token.text = "{half}-" }
  }

  if not sentence.is_empty() { handle(sentence) }
  sentence.clear()
}

// If the sentence so far ends in half a word, moves the next line's first word onto it.
fn join_broken_word(edit sentence: List<Token>, edit next_line: List<Token>) {
  edit half = sentence.last() else return
  if not (half.is_half_a_word() and next_line.first()?.kind == :word) { return }

  rest = next_line.remove(0)
  half.wraps.push(Wrap { at: half.text.size, line: rest.line, column: rest.column })
  half.text += rest.text
}

fn Token.is_half_a_word(self) -> Bool {
  has_hyphen = not unicode.split_suffix_where(@text, writing.is_hyphen).1.is_empty()
  @kind == :word and (has_hyphen or @text.ends_with(writing.soft_hyphen))
}

// Whether an article could have this text as one of its words.
pub fn is_one_word(text: Str) -> Bool { split_line(text, 1) is [only] and only.kind == :word }

// Cuts a word in two at a byte offset, as "i'r" is cut into "i" and "'r".
pub fn Token.split_at(self, at: Size) -> (Token, Token) {
  claim result.0.text.bytes + result.1.text.bytes == @text.bytes

  before = @wraps.filter(wrap => wrap.at <= at)
  after = @wraps.filter(wrap => wrap.at > at).map(wrap => Wrap { ..wrap, at: wrap.at - at })
  cut = before.last() else Wrap { at: 0, line: @line, column: @column }
  ending = Token {
    text: @text[at..],
    kind: @kind,
    line: cut.line,
    column: cut.column + @text[cut.at..at].char_count(),
    follows_space: false,
    wraps: after,
  }

  (Token { ..self, text: @text[..at], wraps: before }, ending)
}

// Only the characters that show decide where a token ends. Its text keeps the others inside it.
fn split_line(source: Str, line: Int) -> List<Token> {
  (written, margin) =
    unicode.split_suffix_where(source, char => char.is_space() or writing.is_invisible(char))
  typed = written.char_list()
  var places = List<Size>()
  for place, char in typed {
    if not writing.is_invisible(char) { places.push(place) }
  }

  chars = places.map(place => typed[place])
  spans(chars).map(((start, end)) => {
    var text = ""
    for char in typed[places[start]..places[end - 1] + 1] { text.push_char(char) }
    if end == chars.size and is_word_char(chars[end - 1]) and has_soft_break(margin) {
      text += writing.soft_hyphen
    }

    kind: Kind = if is_word_char(chars[start]) { :word } else { :mark }
    follows_space = start == 0 or chars[start - 1].is_space()
    Token { text, kind, line, column: places[start] + 1, follows_space }
  })
}

// Whether a soft hyphen comes before any space, in what follows a line's last word.
fn has_soft_break(margin: Str) -> Bool {
  unicode.split_prefix_where(margin, writing.is_invisible).0.contains(writing.soft_hyphen)
}

// Where each word and mark of a line starts and ends.
fn spans(chars: [Char]) -> List<(Int, Int)> {
  var found = List<(Int, Int)>(), at = 0, run_end = 0
  while at < chars.size {
    var end = at + 1
    if is_word_char(chars[at]) {
      end = word_end(chars, at)

      // An address stays in one piece, so that no part of it is "corrected". A run is tried once.
      if at >= run_end {
        run_end = unspaced_end(chars, at)
        if chars[at..run_end].any(char => char is '@' | '/') { end = word_end(chars, run_end - 1) }
      }
    }

    if not chars[at].is_space() { found.push((at, end)) }
    at = end
  }

  found
}

// Where the last word ends, of those that only have an address's marks between them.
fn unspaced_end(chars: [Char], start: Int) -> Int {
  var end = start + 1
  for at in start + 1..chars.size {
    if is_word_char(chars[at]) {
      end = at + 1
    } else if not (chars[at] is '!'..='~' or is_joiner(chars[at])) {
      break
    }
  }

  end
}

fn word_end(chars: [Char], start: Int) -> Int {
  for at in start + 1..chars.size {
    if is_word_char(chars[at]) { continue }
    goes_on = match chars.get(at + 1) {
      some(next) => is_joiner(chars[at]) and is_word_char(next)
      // Half a word keeps its hyphen, so that the "cath-" of "cathod" isn't taken for "cath".
      none => writing.is_hyphen(chars[at])
    }

    if not goes_on { return at }
  }

  chars.size
}

fn is_word_char(char: Char) -> Bool {
  if writing.is_apostrophe(char) { return false }  // Unicode counts one of them as a letter.
  unicode.is_letter(char) or unicode.is_digit(char) or unicode.category(char) == :nonspacing_mark
}

// The . and _ are for names such as papur.cymru.
fn is_joiner(char: Char) -> Bool {
  writing.is_apostrophe(char) or writing.is_hyphen(char) or char is '.' | '_'
}
