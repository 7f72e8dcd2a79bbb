import ./drawn

test "a word is the same however it's typed" {
  expect normalize(each("tŷ", "TŶ", "Ty\u{302}")) == "tŷ"
  expect normalize(each("i'r", "I’r", "i‘r", "iʼr")) == "i'r"
  expect normalize("Caer\u{ad}dydd") == "caerdydd"
  expect normalize("pêl\u{2011}droed") == "pêl-droed"
}

test "an accent makes another word" { expect normalize("tân") != normalize("tan") }

test "a capital moves to the new first character" {
  expect respell("cath", "gath", "ath") == "gath"
  expect respell(each("Caerdydd", "Gaerdydd", "CHaerdydd"), "nghaerdydd", "aerdydd") == "Nghaerdydd"
  expect respell("nGhaerdydd", "gaerdydd", "aerdydd") == "Gaerdydd"
  expect respell(each("Llanelli", "LLanelli"), "lanelli", "anelli") == "Lanelli"
  expect respell("Gwynedd", "wynedd", "wynedd") == "Wynedd"
  expect respell("Wynedd", "ngwynedd", "wynedd") == "Ngwynedd"
  expect respell("Dinbych", "ddinbych", "inbych") == "Ddinbych"
  expect respell("Ôl", "hôl", "l") == "Hôl"
  expect respell("O", "go", "o") == "Go"
}

test "a headline stays in capitals" {
  expect respell("CŴN", "nghŵn", "ŵn") == "NGHŴN"
  expect respell("GARDD", "ardd", "ardd") == "ARDD"
}

test "the rest of the word stays as it was typed" {
  expect respell("Pen-y-Bont", "mhen-y-bont", "en-y-bont") == "Mhen-y-Bont"
  expect respell("Tre’r-ddôl", "dre'r-ddôl", "re'r-ddôl") == "Dre’r-ddôl"
  expect respell("ty\u{302}", "dŷ", "ŷ") == "dy\u{302}"
  expect respell("Caer\u{ad}dydd", "gaerdydd", "aerdydd") == "Gaer\u{ad}dydd"
}

test "what's printed is the spelling that was wanted" {
  rest = each("", "a", "ŴN", "hal", "y\u{302}’r", "\u{ad}la-Ll")
  spelling = each("g", "ngh", "l", "ha", "") + normalize(rest)
  written = each("c", "Ch", "LL", "A", "nG") + rest
  expect normalize(restyle(written, spelling, normalize(rest))) == spelling
}

test "a capital in the second letter stays" {
  expect respell("CDau", "nghdau", "dau") == "NghDau"
  expect respell("mRNA", "frna", "rna") == "fRNA"
}

test "a capital isn't lost on a soft hyphen" {
  expect respell("G\u{ad}ardd", "ardd", "ardd") == "\u{ad}Ardd"
}

test "a capital that would make another word is left out" {
  expect respell("SAL", "ßal", "al") == "ßal"
  expect respell("Ial", "ıal", "al") == "ıal"
}

test "a swapped word begins with a capital if the written word has one" {
  expect swap_in("y", "yr", each("ardd", "ARDD", "")) == "yr"
  expect swap_in(each("Yn", "yN"), "yng", each("Caerdydd", "CAERDYDD")) == "Yng"
  expect swap_in(each("Ddeg", "DDeg"), "ddeng", "MUNUD") == "Ddeng"
}

test "a swapped word in a headline stays in capitals" {
  expect swap_in("YN", "yng", each("CAERDYDD", "Caerdydd", "")) == "YNG"
  expect swap_in("YR", "y", "GATH") == "Y"
}

test "the next word says whether a single capital is in a headline" {
  single = each("Y", "Y\u{302}", "Y\u{ad}", "’R")
  expect swap_in(single, "yr", each("GARDD", "ŴY", "PÊL-DROED")) == "YR"
  expect swap_in(single, "yr", each("gardd", "Gardd", "CDau", "A", "A5", ",", "")) == "Yr"
}

test "a name that's swapped in has a capital, since it's unknown without one" {
  expect swap_in(each("ynys", "Ynys"), "fôn", "", is_name: true) == "Fôn"
  expect swap_in("YNYS", "fôn", "", is_name: true) == "FÔN"
}

test "a capital never makes a swapped word another word" {
  expect swap_in("YN", "maß", "") == "maß"
  expect swap_in("Yn", "ıal", "") == "ıal"
}

table Start | plain: Str | capital: Str | typed: Str {
  single    | "c"        | "C"          | "C"
  double    | "ll"       | "Ll"         | "LL"
  triple    | "ngh"      | "Ngh"        | "nGh"
  accented  | "hô"       | "Hô"         | "hO\u{302}"
}

table Piece   | typed: Str  | plain: Str {
  small       | "h"         | "h"
  capital     | "H"         | "h"
  doubled     | "L"         | "l"
  accented    | "Ŵ"         | "ŵ"
  two_part    | "y\u{302}"  | "ŷ"
  apostrophe  | "’r"        | "'r"
  hyphen      | "\u{2011}B" | "-b"
  soft_hyphen | "\u{ad}a"   | "a"
}

test "invisible characters never make another word" (before: List<Piece>, after: List<Piece>) {
  start = before.map(piece => piece.typed).join("")
  end = after.map(piece => piece.typed).join("")
  for hidden in drawn.invisibles {
    expect normalize(start + hidden + end) == (before + after).map(piece => piece.plain).join("")
  }
}

test "any stem is kept as it was typed" (from: Start, to: Start, pieces: List<Piece>) {
  // The last letter keeps the word from being a headline.
  kept = pieces.map(piece => piece.typed).join("") + "a"
  stem = pieces.map(piece => piece.plain).join("") + "a"
  expect respell(from.plain + kept, to.plain + stem, stem) == to.plain + kept
  expect respell(from.capital + kept, to.plain + stem, stem) == to.capital + kept
  expect respell(from.typed + kept, to.plain + stem, stem) == to.capital + kept

  // A first letter is dropped, and put back.
  expect respell(from.plain + kept, stem, stem) == kept
  expect respell(from.typed + "w" + kept, "w" + stem, "w" + stem) == "W" + kept
  expect respell("w" + kept, to.plain + "w" + stem, "w" + stem) == to.plain + "w" + kept
  expect respell("W" + kept, to.plain + "w" + stem, "w" + stem) == to.capital + "w" + kept
}
