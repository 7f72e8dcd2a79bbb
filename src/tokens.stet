// Splits an article into sentences of words and punctuation marks.
import unicode
import ./characters
import ./line_endings

pub data Token {
  text: Text,
  kind: Kind,
  line: Int,
  column: Int,  // in characters, from 1
  follows_space: Bool,
  wraps: List<Wrap> = [],  // if the word is broken over lines
}

// Where a broken word goes on: at which byte of its text, and where in the article.
pub data Wrap { at: Size, line: Int, column: Int }

// A half is what's on either side of a line's last hyphen, where the two couldn't be joined.
pub type Kind = word | half | mark

// A sentence ends at its closing mark, a blank line or a paragraph separator, but not at a single
// line break, since paragraphs may be wrapped.
pub fn each_sentence<E>(article: Str, handle: fn([Token]) fails E) {
  var sentence = List<Token>(), passage = Passage {}, number = 0, follows_first_half = false
  for paragraph in article.split_text(line_endings.paragraph_separator) {
    texts = line_endings.split_lines(paragraph)
    for at, text in texts {
      number += 1
      line = passage.add_line(text, number)
      if line.hyphen is not none and at < texts.size - 1 { continue }

      var found = passage.tokens()
      find_second_halves(edit found, edit follows_first_half)
      for token in take found {
        is_last = token.text is "." | "!" | "?" | "…"
        sentence.push(token)
        if is_last { finish(edit sentence, handle) }
      }

      passage = Passage {}
      if line.is_blank() { finish(edit sentence, handle) }
    }

    finish(edit sentence, handle)
  }
}

fn finish<E>(edit sentence: List<Token>, handle: fn([Token]) fails E) {
  if not sentence.is_empty() { handle(sentence) }
  sentence.clear()
}

// The word after a first half is the second, whatever marks or blank lines come between them.
fn find_second_halves(edit found: List<Token>, edit follows_first_half: Bool) {
  for edit token in found {
    if token.kind == :mark { continue }
    is_first_half = token.kind == :half
    if follows_first_half { token.kind = :half }
    follows_first_half = is_first_half
  }
}

// Whether an article could have this text as one of its words.
pub fn is_one_word(text: Str) -> Bool {
  var passage = Passage {}
  _ = passage.add_line(text, 1)
  passage.tokens() is [only] and only.kind != :mark
}

// Cuts a word in two at a byte offset, as "i'r" is cut into "i" and "'r".
pub fn Token.split_at(self, at: Size) -> (Token, Token) {
  claim result.0.text.bytes + result.1.text.bytes == @text.bytes

  before = @wraps.filter(wrap => wrap.at <= at)
  after = @wraps.filter(wrap => wrap.at > at).map(wrap => Wrap { ..wrap, at: wrap.at - at })
  cut = before.last() else Wrap { at: 0, line: @line, column: @column }
  ending = Token {
    text: @text[at..],
    kind: @kind,
    line: cut.line,
    column: cut.column + @text[cut.at..at].char_count(),
    follows_space: false,
    wraps: after,
  }

  (Token { ..self, text: @text[..at], wraps: before }, ending)
}

// A line of an article, or several that are read as one, since all but the last end in a hyphen.
// Only the characters that show decide where a token ends. Its text keeps the others inside it.
type Passage {
  typed: List<Char> = [],  // without each line's indent and margin
  shown: List<Char> = [],
  places: List<Size> = [],  // where each that's shown was typed
  lines: List<Line> = [],
}

// Its start and end count the characters that its passage shows.
data Line { number: Int, indent: Size, start: Size, end: Size, hyphen: Hyphen? }

type Hyphen = hard | soft

fn Line.is_blank(self) -> Bool { @start == @end }

fn Passage.add_line(edit self, source: Str, number: Int) -> Line {
  (indent, rest) = unicode.split_prefix_where(source, looks_blank)
  (written, margin) = unicode.split_suffix_where(rest, looks_blank)
  start = @shown.size
  for char in written.chars {
    if not characters.is_invisible(char) {
      @shown.push(char)
      @places.push(@typed.size)
    }

    @typed.push(char)
  }

  var line = Line { number, indent: indent.char_count(), start, end: @shown.size, hyphen: none }
  if @shown[start..].last() is some(last) and characters.is_hyphen(last) {
    line.hyphen = :hard
  } else if has_soft_break(margin) {
    line.hyphen = :soft
  }

  @lines.push(line)
  line
}

fn looks_blank(char: Char) -> Bool { char.is_space() or characters.is_invisible(char) }

// Whether a soft hyphen comes before any space, in a line's margin.
fn has_soft_break(margin: Str) -> Bool {
  unicode.split_prefix_where(margin, characters.is_invisible).0.contains(characters.soft_hyphen)
}

fn Passage.tokens(self) -> List<Token> { @spans().map(((start, end)) => @token(start, end)) }

fn Passage.token(self, start: Int, end: Int) -> Token {
  lines = @lines[@line_index(start)..@line_index(end - 1) + 1]
  var text = "", wraps = List<Wrap>()
  for line in lines {
    if line.start > start {
      wraps.push(Wrap { at: text.size, line: line.number, column: line.indent + 1 })
    }

    for char in @typed[@places[max(start, line.start)]..@places[min(end, line.end) - 1] + 1] {
      text.push_char(char)
    }

    if line.hyphen == :soft and line.end < end { text += characters.soft_hyphen }
  }

  (first, last) = (lines[0], lines[lines.size - 1])
  is_cut = last.end == end and last.hyphen is not none
  kind: Kind = if not is_word_char(@shown[start]) { :mark } else if is_cut { :half } else { :word }

  // A first half shows its soft hyphen, so that a report's reader doesn't take it for a whole word.
  if kind == :half and last.hyphen == :soft { text += "-" }

  column = first.indent + @places[start] - @places[first.start] + 1
  follows_space = start == first.start or @shown[start - 1].is_space()
  Token { text, kind, line: first.number, column, follows_space, wraps }
}

// Which of the lines shows a character.
fn Passage.line_index(self, at: Int) -> Int { @lines.partition_point(line => line.end <= at) }

// Where each word and mark starts and ends.
fn Passage.spans(self) -> List<(Int, Int)> {
  var found = List<(Int, Int)>(), at = 0, run_end = 0
  while at < @shown.size {
    var end = at + 1
    if is_word_char(@shown[at]) {
      end = @word_end(at)

      // An address stays in one piece, so that no part of it is "corrected". A run is tried once.
      if at >= run_end {
        run_end = unspaced_end(@shown, at)
        if @shown[at..run_end].any(char => char is '@' | '/') { end = @word_end(run_end - 1) }
      }
    }

    if not @shown[at].is_space() { found.push((at, end)) }
    at = end
  }

  found
}

// Where the last word ends, of those that only have an address's marks between them.
fn unspaced_end(chars: [Char], start: Int) -> Int {
  var end = start + 1
  for at in start + 1..chars.size {
    if is_word_char(chars[at]) {
      end = at + 1
    } else if not (chars[at] is '!'..='~' or is_joiner(chars[at])) {
      break
    }
  }

  end
}

fn Passage.word_end(self, start: Int) -> Int {
  for at in start + 1..@shown.size {
    char = @shown[at]
    if is_word_char(char) { continue }
    if is_joiner(char) and @shown.get(at + 1) is some(next) and is_word_char(next) { continue }

    // Half a word keeps its hyphen, so that the "cath-" of "cathod" isn't taken for "cath".
    is_half = characters.is_hyphen(char) and @lines[@line_index(at)].end == at + 1
    return if is_half { at + 1 } else { at }
  }

  @shown.size
}

fn is_word_char(char: Char) -> Bool {
  if characters.is_apostrophe(char) { return false }  // Unicode counts one of them as a letter.
  unicode.is_letter(char) or unicode.is_digit(char) or unicode.category(char) == :nonspacing_mark
}

// The . and _ are for names such as papur.cymru.
fn is_joiner(char: Char) -> Bool {
  characters.is_apostrophe(char) or characters.is_hyphen(char) or char is '.' | '_'
}
