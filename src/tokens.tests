import random { Rng }
import ./drawn

// Each sentence, with a space between its tokens.
fn sentences(article: Str) -> List<Text> {
  var found = List<Text>()
  each_sentence(article, sentence => found.push(sentence.map(token => token.text).join(" ")))
  found
}

test "a sentence ends at its mark or at a blank line" {
  expect sentences("Un, dau. Tri?\r\n \r\nPennawd\n\npedwar\npump")
    == ["Un , dau .", "Tri ?", "Pennawd", "pedwar pump"]
  expect sentences(each("", " \n\n")).is_empty()
}

test "an apostrophe is part of a word only between its letters" {
  expect sentences("'Mae'r gath' ‘i’r dref’") == ["' Mae'r gath ' ‘ i’r dref ’"]
  expect sentences("ʼiʼr drefʼ") == ["ʼ iʼr dref ʼ"]
}

test "compounds, numbers and addresses stay whole" {
  word = each("pêl-droed", "7.30", "post@papur.cymru/tŷ_bach", "Caer\u{ad}dydd", "ty\u{302}")
  expect sentences("i\u{a0}{word}.") == ["i {word} ."]
  expect is_one_word(word)
}

test "a wrapped word is one token and a broken one is two, and both keep their hyphen" {
  expect sentences("y cath-\nod -\nci") == ["y cath-od - ci"]
  expect sentences("y cath- \t\r\nod") == ["y cath-od"]
  expect sentences("cath-\n(od) cath-\n\nod") == ["cath- ( od ) cath-", "od"]
}

test "an address goes on after any of its hyphens, even one that's beside a mark" {
  wrapped = each("p.cymru/a--\nb", "p.cymru/-\nb", "p.cymru/a-\n?b=c", "a-\n@b", "a/\u{ad}\nb")
  expect sentences("at {wrapped}, y") == ["at {wrapped.replace("\n", "")} , y"]
}

test "an address stays in pieces at any other line break" {
  expect sentences("p.cymru/\ntud=a") == ["p.cymru / tud = a"]
  expect sentences("p.cymru/a\ntud=a") == ["p.cymru/a tud = a"]
  expect sentences("> p.cymru/a-\n> tud=a") == ["> p.cymru/a- > tud = a"]
  expect sentences("p.cymru/a-{each("\n\n", "\u{2029}")}tud=a") == ["p.cymru/a-", "tud = a"]
}

test "marks and phrases aren't words" {
  expect not is_one_word(each("", ",", "dau air", "ayb.", "'r"))
}

test "a word and the ending that's split off it each know their column" {
  (head, ending) = tokens_of("  tŷ’r")[0].split_at(3)
  expect (head.text, head.column, head.follows_space) == ("tŷ", 3, true)
  expect (ending.text, ending.column, ending.follows_space) == ("’r", 5, false)
}

table Piece  | text: Str {
  letter     | "a"
  accented   | "ŵ"
  apostrophe | "’"
  stop       | "."
  space      | " "
  line_break | "\n"
}

test "nothing is lost, and each token is where it says it is" (pieces: List<Piece>) {
  article = pieces.map(piece => piece.text).join("")
  var seen = ""
  each_sentence(article, sentence => {
    for token in sentence {
      rest = article.lines()[token.line - 1].char_list()[token.column - 1..]
      expect rest.first_items(token.text.char_count()) == token.text.char_list()
      seen += token.text
    }
  })

  expect seen == article.replace(" ", "").replace("\n", "")
}

const address_marks = "-._~:/?#[]@!$&'()*+,;=%"

// Some of the marks that an address may have, and then letters.
data Part { marks: List<u8> }

fn typed(parts: [Part]) -> Text {
  var text = "mam"
  for part in parts {
    for mark in part.marks { text.push(address_marks[Int(mark) % address_marks.size]) }
    text += "tŷ"
  }

  text
}

test "any address is one word, without the marks around it" (
  before: List<Part>,
  after: List<Part>,
) {
  for middle in ["@", "://", ".cymru/", "’r@", "\u{2011}r/"] {
    address = typed(before) + middle + typed(after)
    expect sentences("at ({address}), y—{address}—ci. Un,dau")
      == ["at ( {address} ) , y — {address} — ci .", "Un , dau"]
  }
}

fn tokens_of(article: Str) -> List<Token> {
  var found = List<Token>()
  each_sentence(article, sentence => found.extend(sentence))
  found
}

// One line of words, addresses and marks, with a hyphen of any kind beside any of them.
fn jumble(edit rng: Rng) -> Text {
  var text = ""
  for _ in 0..rng.below(40) {
    text += match rng.below(10) {
      0..=3 => drawn.pick<Text>(edit rng, ["a", "tŷ", "w\u{302}", "7"])
      4..=6 => drawn.pick<Text>(edit rng, ["-", "\u{2010}", "\u{2011}", "\u{ad}"])
      7 => "{Char(drawn.pick(edit rng, address_marks.bytes))}"
      else => drawn.pick<Text>(edit rng, [" ", " ", "/", "@", ".", "’", "—", "\u{200b}"])
    }
  }

  text
}

// Wraps a line after some of the hyphens that are inside its words. Also gives the line and
// column to which each character has moved.
fn wrap(edit rng: Rng, unwrapped: Str) -> (Text, List<(Int, Int)>) {
  whole = tokens_of(unwrapped)
  var text = "", moved = List<(Int, Int)>(), line = "", number = 1
  for at, char in unwrapped.char_list() {
    line.push_char(char)
    moved.push((number, line.char_count()))
    can_break = char is '-' | '\u{2010}' | '\u{2011}' | '\u{ad}'
      and whole.any(token => 0 <= at + 1 - token.column < token.text.char_count() - 1)
      and not drawn.visible(line).is_blank()
    if can_break and rng.chance(0.7) {
      text += line + drawn.pick<Text>(edit rng, ["", " ", "\u{200b}\t"]) + drawn.line_end(edit rng)
      line = drawn.pick<Text>(edit rng, ["", "  ", "\u{2060}"])
      number += 1
    }
  }

  (text + line, moved)
}

// How a token reads, wherever it stands.
fn Token.as_read(self) -> (Text, Kind, Bool) { (drawn.visible(@text), @kind, @follows_space) }

test "wrapping at hyphens moves a text's words and marks, and changes none" (seed: u64) {
  var rng = random.new(seed)
  for _ in 0..20 {
    unwrapped = jumble(edit rng)
    (wrapped, moved) = wrap(edit rng, unwrapped)
    expect tokens_of(wrapped).map(token => (token.as_read(), (token.line, token.column)))
      == tokens_of(unwrapped).map(token => (token.as_read(), moved[token.column - 1]))
    expect sentences(wrapped).map(drawn.visible) == sentences(unwrapped).map(drawn.visible)
  }
}
