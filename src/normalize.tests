import ./drawn

test "a word is the same however it's typed" {
  expect spelling(each("tŷ", "TŶ", "Ty\u{302}")) == "tŷ"
  expect spelling(each("i'r", "I’r", "i‘r", "iʼr")) == "i'r"
  expect spelling("Caer\u{ad}dydd") == "caerdydd"
  expect spelling("pêl\u{2011}droed") == "pêl-droed"
}

test "an accent makes another word" { expect spelling("tân") != spelling("tan") }

// A piece of a word, as it may be typed and once it's normalized.
pub table Piece | typed: Str  | plain: Str {
  small         | "h"         | "h"
  capital       | "H"         | "h"
  doubled       | "L"         | "l"
  accented      | "Ŵ"         | "ŵ"
  two_part      | "y\u{302}"  | "ŷ"
  apostrophe    | "’r"        | "'r"
  hyphen        | "\u{2011}B" | "-b"
  soft_hyphen   | "\u{ad}a"   | "a"
}

test "invisible characters never make another word" (before: List<Piece>, after: List<Piece>) {
  start = before.map(piece => piece.typed).join("")
  end = after.map(piece => piece.typed).join("")
  for hidden in drawn.invisibles {
    expect spelling(start + hidden + end) == (before + after).map(piece => piece.plain).join("")
  }
}
