test "a word is the same however it's typed" {
  expect normalize(each("tŷ", "TŶ", "Ty\u{302}")) == "tŷ"
  expect normalize(each("i'r", "I’r", "i‘r", "iʼr")) == "i'r"
  expect normalize("Caer\u{ad}dydd") == "caerdydd"
  expect normalize("pêl\u{2011}droed") == "pêl-droed"
}

test "an accent makes another word" { expect normalize("tân") != normalize("tan") }

test "a capital moves to the new first character" {
  expect respell("cath", "gath") == "gath"
  expect respell(each("Caerdydd", "Gaerdydd", "CHaerdydd"), "nghaerdydd") == "Nghaerdydd"
  expect respell("nGhaerdydd", "gaerdydd") == "Gaerdydd"
  expect respell(each("Llanelli", "LLanelli"), "lanelli") == "Lanelli"
  expect respell("Gwynedd", "wynedd") == "Wynedd"
  expect respell("Wynedd", "ngwynedd") == "Ngwynedd"
  expect respell("Dinbych", "ddinbych") == "Ddinbych"
  expect respell("Ôl", "hôl") == "Hôl"
  expect respell("O", "go") == "Go"
}

test "a headline stays in capitals" {
  expect respell("CŴN", "nghŵn") == "NGHŴN"
  expect respell("GARDD", "ardd") == "ARDD"
}

test "the rest of the word stays as it was typed" {
  expect respell("Pen-y-Bont", "mhen-y-bont") == "Mhen-y-Bont"
  expect respell("Tre’r-ddôl", "dre'r-ddôl") == "Dre’r-ddôl"
  expect respell("ty\u{302}", "dŷ") == "dy\u{302}"
  expect respell("Caer\u{ad}dydd", "gaerdydd") == "Gaer\u{ad}dydd"
}

test "what's printed is the spelling that was wanted" {
  rest = each("", "a", "ŴN", "hal", "y\u{302}’r", "\u{ad}la-Ll")
  spelling = each("g", "ngh", "l", "ha", "") + normalize(rest)
  expect normalize(respell(each("c", "Ch", "LL", "A", "nG") + rest, spelling)) == spelling
}
