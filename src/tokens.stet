// Splits an article into sentences of words and punctuation marks.
import unicode
import ./writing

pub data Token {
  text: Text,
  kind: Kind,
  line: Int,
  column: Int,  // in characters, from 1
  follows_space: Bool,
}

pub type Kind = word | mark

// A sentence ends at its closing mark, a blank line or a paragraph separator, but not at a single
// line break, since paragraphs may be wrapped.
pub fn each_sentence<E>(article: Str, handle: fn([Token]) fails E) {
  var sentence = List<Token>(), line = 0
  for paragraph in article.split_text(writing.paragraph_separator) {
    for text in writing.split_lines(paragraph) {
      line += 1
      found = split_line(text, line)
      if found.is_empty() { finish(edit sentence, handle) }
      for token in take found {
        is_last = token.text is "." | "!" | "?" | "…"
        sentence.push(token)
        if is_last { finish(edit sentence, handle) }
      }
    }

    finish(edit sentence, handle)
  }
}

fn finish<E>(edit sentence: List<Token>, handle: fn([Token]) fails E) {
  if not sentence.is_empty() { handle(sentence) }
  sentence.clear()
}

// Whether an article could have this text as one of its words.
pub fn is_one_word(text: Str) -> Bool { split_line(text, 1) is [only] and only.kind == :word }

// Cuts a word in two at a byte offset, as "i'r" is cut into "i" and "'r".
pub fn Token.split_at(self, at: Size) -> (Token, Token) {
  claim result.0.text.bytes + result.1.text.bytes == @text.bytes

  head = @text[..at]
  column = @column + head.char_count()
  (Token { ..self, text: head }, Token { ..self, text: @text[at..], column, follows_space: false })
}

fn split_line(source: Str, line: Int) -> List<Token> {
  chars = unicode.split_suffix_where(source, char => char.is_space()).0.char_list()
  var found = List<Token>(), at = 0
  while at < chars.size {
    if chars[at].is_space() or unicode.is_default_ignorable(chars[at]) {
      at += 1
      continue
    }

    kind: Kind = if is_word_char(chars[at]) { :word } else { :mark }
    end = if kind == :word { word_end(chars, at) } else { at + 1 }
    var text = ""
    for char in chars[at..end] { text.push_char(char) }
    follows_space = at == 0 or chars[at - 1].is_space()
    found.push(Token { text, kind, line, column: at + 1, follows_space })
    at = end
  }

  found
}

fn word_end(chars: [Char], start: Int) -> Int {
  for at in start + 1..chars.size {
    if is_word_char(chars[at]) { continue }
    goes_on = match chars.get(at + 1) {
      some(next) => is_joiner(chars[at]) and is_word_char(next)
      // Half a word keeps its hyphen, so that the "cath-" of "cathod" isn't taken for "cath".
      none => writing.is_hyphen(chars[at]) or chars[at] == writing.soft_hyphen
    }

    if not goes_on { return at }
  }

  chars.size
}

fn is_word_char(char: Char) -> Bool {
  if writing.is_apostrophe(char) { return false }  // Unicode counts one of them as a letter.
  unicode.is_letter(char) or unicode.is_digit(char) or unicode.category(char) == :nonspacing_mark
}

// These keep a web or mail address in one piece, so that no part of it is "corrected".
fn is_address_mark(char: Char) -> Bool { char is '.' | '@' | '/' | '_' }

fn is_joiner(char: Char) -> Bool {
  writing.is_apostrophe(char)
    or writing.is_hyphen(char)
    or is_address_mark(char)
    or unicode.is_default_ignorable(char)
}
