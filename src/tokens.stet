// Reads an article as sentences of words and marks. These three terms are kept apart:
// - A *wrapped* word goes on in the next line after a hyphen. It's still one token.
// - A *broken* word ends a line with a hyphen, and doesn't go on. It's two tokens, its halves.
// - A *split* word has had its ending taken off, as when "i'r" becomes "i" and "'r".
// tokens/hyphens.stet decides which words are wrapped or broken, and words.stet which are split.
import unicode
import ./characters
import ./line_endings

part tokens/hyphens, tokens/passages, tokens/spans

pub data Token {
  text: Text,
  kind: Kind,
  line: Int,
  column: Int,  // in characters, from 1
  follows_space: Bool,
  wraps: List<Wrap> = [],
}

// Where a wrapped word goes on: at which byte of its text, and where in the article.
pub data Wrap { at: Size, line: Int, column: Int }

// A half is either half of a broken word.
pub type Kind = word | half | mark

// A sentence ends at its closing mark, a blank line or a paragraph separator, but not at a single
// line break, since a paragraph may have many lines.
pub fn each_sentence<E>(article: Str, handle: fn([Token]) fails E) {
  var sentence = List<Token>(), reader = LineReader {}
  for section in article.split_text(line_endings.paragraph_separator) {
    lines = line_endings.split_lines(section)
    for at, line in lines {
      ends_paragraph = at == lines.size - 1 or line.chars.all(looks_blank)
      for token in take reader.read_line(line, ends_paragraph) {
        is_closing_mark = token.text is "." | "!" | "?" | "…"
        sentence.push(token)
        if is_closing_mark { end_sentence(edit sentence, handle) }
      }

      if ends_paragraph { end_sentence(edit sentence, handle) }
    }
  }
}

fn end_sentence<E>(edit sentence: List<Token>, handle: fn([Token]) fails E) {
  if not sentence.is_empty() { handle(sentence) }
  sentence.clear()
}

// Whether an article could have this text as one of its words.
pub fn is_one_word(text: Str) -> Bool {
  var reader = LineReader {}
  reader.read_line(text, ends_paragraph: true) is [only] and only.kind != :mark
}

// Splits a word at the byte where its ending begins.
pub fn Token.split_at(self, at: Size) -> (Token, Token) {
  claim result.0.text.bytes + result.1.text.bytes == @text.bytes

  before = @wraps.filter(wrap => wrap.at <= at)
  after = @wraps.filter(wrap => wrap.at > at).map(wrap => Wrap { ..wrap, at: wrap.at - at })
  on_same_line = before.last() else Wrap { at: 0, line: @line, column: @column }
  ending = Token {
    text: @text[at..],
    kind: @kind,
    line: on_same_line.line,
    column: on_same_line.column + @text[on_same_line.at..at].char_count(),
    follows_space: false,
    wraps: after,
  }

  (Token { ..self, text: @text[..at], wraps: before }, ending)
}
