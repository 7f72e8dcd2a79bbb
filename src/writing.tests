test "a word is the same however it's typed" {
  expect normalize(each("tŷ", "TŶ", "Ty\u{302}")) == "tŷ"
  expect normalize(each("i'r", "I’r", "i‘r", "iʼr")) == "i'r"
  expect normalize("Caer\u{ad}dydd") == "caerdydd"
  expect normalize("pêl\u{2011}droed") == "pêl-droed"
}

test "an accent makes another word" { expect normalize("tân") != normalize("tan") }
