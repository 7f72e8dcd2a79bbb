// Decides all that a hyphen does at the end of a line. That line is read as one with the next line
// of its paragraph. A word that then goes on past the hyphen is wrapped, and needs nothing more. A
// word that still stops at it is broken, and the article's next word is its second half.
part of tokens

// Reads an article's lines in order.
type LineReader {
  passage: Passage = Passage { first_line: 1 },  // the lines whose tokens are still to come
  hyphens: List<LastHyphen> = [],                // the ones that those lines end in
  awaits_second_half: Bool = false,
}

// The hyphen that ends a line, and how many characters its passage shows before it.
data LastHyphen { kind: HyphenKind, at: Size }

type HyphenKind = hard | soft

// The tokens that this line completes. There are none yet if it's to be joined to the next.
fn LineReader.read_line(edit self, line: Str, ends_paragraph: Bool) -> List<Token> {
  (indent, rest) = unicode.split_prefix_where(line, looks_blank)
  (written, margin) = unicode.split_suffix_where(rest, looks_blank)
  @passage.add_line(written, indent.char_count())
  if not written.is_empty() and last_hyphen(@passage.shown, margin) is some(hyphen) {
    @hyphens.push(hyphen)
    if hyphen.kind == :soft { @passage.add_invisible(characters.soft_hyphen) }
    if not ends_paragraph { return [] }
  }

  @take_tokens()
}

// A soft hyphen doesn't show, so it's in the line's margin. It only counts before any space there.
fn last_hyphen(shown: [Char], margin: Str) -> LastHyphen? {
  if characters.is_hyphen(try shown.last()) {
    return LastHyphen { kind: :hard, at: shown.size - 1 }
  }

  (unspaced, _) = unicode.split_prefix_where(margin, characters.is_invisible)
  if not unspaced.contains(characters.soft_hyphen) { return none }
  LastHyphen { kind: :soft, at: shown.size }
}

// Turns the passage into tokens, and begins a new one.
fn LineReader.take_tokens(edit self) -> List<Token> {
  var found = List<Token>(), kept_hyphen: Size? = none
  for span in spans_in(@passage.shown) {
    if span.is_mark {
      if span.start != kept_hyphen { found.push(@passage.token(span, :mark)) }
    } else if @hyphen_after(span) is some(hyphen) {
      found.push(@first_half(span, hyphen))
      if hyphen == :hard { kept_hyphen = span.end }
      @awaits_second_half = true
    } else {
      found.push(@passage.token(span, if @awaits_second_half { :half } else { :word }))
      @awaits_second_half = false
    }
  }

  @passage = @passage.following()
  @hyphens.clear()
  found
}

// The hyphen that a word stops at, if it's broken. There are two if a soft one is followed by a
// line that has only a hard one, and then the later one counts.
fn LineReader.hyphen_after(self, word: Span) -> HyphenKind? {
  hyphen = try @hyphens[..@hyphens.partition_point(other => other.at <= word.end)].last()
  if hyphen.at == word.end { hyphen.kind } else { none }
}

// A first half keeps its hyphen, and shows even a soft one, so that a report's reader doesn't take
// the "cath-" of "cathod" for "cath".
fn LineReader.first_half(self, word: Span, hyphen: HyphenKind) -> Token {
  match hyphen {
    :hard => @passage.token(Span { ..word, end: word.end + 1 }, :half)
    :soft => Token { ..@passage.token(word, :half), text: @passage.text(word) + "-" }
  }
}

fn looks_blank(char: Char) -> Bool { char.is_space() or characters.is_invisible(char) }
