import ./normalize { Piece }

test "a capital moves to the new first character" {
  expect for_mutation("cath", "gath", "ath") == "gath"
  expect for_mutation(each("Caerdydd", "Gaerdydd", "CHaerdydd"), "nghaerdydd", "aerdydd")
    == "Nghaerdydd"
  expect for_mutation("nGhaerdydd", "gaerdydd", "aerdydd") == "Gaerdydd"
  expect for_mutation(each("Llanelli", "LLanelli"), "lanelli", "anelli") == "Lanelli"
  expect for_mutation("Gwynedd", "wynedd", "wynedd") == "Wynedd"
  expect for_mutation("Wynedd", "ngwynedd", "wynedd") == "Ngwynedd"
  expect for_mutation("Dinbych", "ddinbych", "inbych") == "Ddinbych"
  expect for_mutation("Ôl", "hôl", "l") == "Hôl"
  expect for_mutation("O", "go", "o") == "Go"
}

test "a headline stays in capitals" {
  expect for_mutation("CŴN", "nghŵn", "ŵn") == "NGHŴN"
  expect for_mutation("GARDD", "ardd", "ardd") == "ARDD"
}

test "the rest of the word stays as it was typed" {
  expect for_mutation("Pen-y-Bont", "mhen-y-bont", "en-y-bont") == "Mhen-y-Bont"
  expect for_mutation("Tre’r-ddôl", "dre'r-ddôl", "re'r-ddôl") == "Dre’r-ddôl"
  expect for_mutation("ty\u{302}", "dŷ", "ŷ") == "dy\u{302}"
  expect for_mutation("Caer\u{ad}dydd", "gaerdydd", "aerdydd") == "Gaer\u{ad}dydd"
}

test "what's printed is the spelling that was wanted" {
  rest = each("", "a", "ŴN", "hal", "y\u{302}’r", "\u{ad}la-Ll")
  spelling = each("g", "ngh", "l", "ha", "") + normalize.spelling(rest)
  written = each("c", "Ch", "LL", "A", "nG") + rest
  expect normalize.spelling(replace_start(written, spelling, normalize.spelling(rest))) == spelling
}

test "a capital in the second letter stays" {
  expect for_mutation("CDau", "nghdau", "dau") == "NghDau"
  expect for_mutation("mRNA", "frna", "rna") == "fRNA"
}

test "a capital isn't lost on a soft hyphen" {
  expect for_mutation("G\u{ad}ardd", "ardd", "ardd") == "\u{ad}Ardd"
}

test "a capital that would make another word is left out" {
  expect for_mutation("SAL", "ßal", "al") == "ßal"
  expect for_mutation("Ial", "ıal", "al") == "ıal"
}

test "a swapped word begins with a capital if the written word has one" {
  expect for_swap("y", "yr", each("ardd", "ARDD", "")) == "yr"
  expect for_swap(each("Yn", "yN"), "yng", each("Caerdydd", "CAERDYDD")) == "Yng"
  expect for_swap(each("Ddeg", "DDeg"), "ddeng", "MUNUD") == "Ddeng"
}

test "a swapped word in a headline stays in capitals" {
  expect for_swap("YN", "yng", each("CAERDYDD", "Caerdydd", "")) == "YNG"
  expect for_swap("YR", "y", "GATH") == "Y"
}

test "the next word says whether a single capital is in a headline" {
  single = each("Y", "Y\u{302}", "Y\u{ad}", "’R")
  expect for_swap(single, "yr", each("GARDD", "ŴY", "PÊL-DROED")) == "YR"
  expect for_swap(single, "yr", each("gardd", "Gardd", "CDau", "A", "A5", ",", "")) == "Yr"
}

test "a proper noun that's swapped in has a capital, since it's unknown without one" {
  expect for_swap(each("ynys", "Ynys"), "fôn", "", needs_capital: true) == "Fôn"
  expect for_swap("YNYS", "fôn", "", needs_capital: true) == "FÔN"
}

test "a capital never makes a swapped word another word" {
  expect for_swap("YN", "maß", "") == "maß"
  expect for_swap("Yn", "ıal", "") == "ıal"
}

table Start | plain: Str | capital: Str | typed: Str {
  single    | "c"        | "C"          | "C"
  double    | "ll"       | "Ll"         | "LL"
  triple    | "ngh"      | "Ngh"        | "nGh"
  accented  | "hô"       | "Hô"         | "hO\u{302}"
}

test "any stem is kept as it was typed" (from: Start, to: Start, pieces: List<Piece>) {
  // The last letter keeps the word from being a headline.
  kept = pieces.map(piece => piece.typed).join("") + "a"
  stem = pieces.map(piece => piece.plain).join("") + "a"
  expect for_mutation(from.plain + kept, to.plain + stem, stem) == to.plain + kept
  expect for_mutation(from.capital + kept, to.plain + stem, stem) == to.capital + kept
  expect for_mutation(from.typed + kept, to.plain + stem, stem) == to.capital + kept

  // A first letter is dropped, and put back.
  expect for_mutation(from.plain + kept, stem, stem) == kept
  expect for_mutation(from.typed + "w" + kept, "w" + stem, "w" + stem) == "W" + kept
  expect for_mutation("w" + kept, to.plain + "w" + stem, "w" + stem) == to.plain + "w" + kept
  expect for_mutation("W" + kept, to.plain + "w" + stem, "w" + stem) == to.capital + "w" + kept
}
