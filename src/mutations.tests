import ./lines { mistake_in }

fn table_of(source: Str) -> Table {
  parse(source, alphabet.parse("a c ch d dd g ng h l ll n r rh"))
}

const sample = """
  letter  soft    nasal  aspirate
  c       g       ngh    ch
  d       dd      n      .
  g       (drop)  ng     .
  LL      L       .      .
  a       .       .      ha
  """

test "a mutation replaces, drops or adds to the first letter" {
  changes = table_of(sample)
  expect changes.apply("soft", "cath") == "gath"
  expect changes.apply("nasal", "cŵn") == "nghŵn"
  expect changes.apply("soft", "gardd") == "ardd"
  expect changes.apply("soft", "llong") == "long"
  expect changes.apply("aspirate", "afal") == "hafal"
}

test "a letter isn't mistaken for its first character" {
  word = each("chwaer", "ddoe")
  expect table_of(sample).apply(each("soft", "nasal", "aspirate"), word) == word
}

test "it's the alphabet that joins two characters" {
  expect parse("letter soft\nc g", alphabet.parse("c g h")).apply("soft", "chwaer") == "ghwaer"
}

test "a word stays as it is where the table has nothing for it" {
  changes = table_of(sample)
  expect changes.apply("aspirate", "dyn") == "dyn"
  expect changes.apply("soft", "kilo") == "kilo"
  expect changes.apply(radical, "cath") == "cath"
}

test "mistakes in the table are explained" {
  expect mistake_in(table_of, "# nothing") == "1: the table is empty"
  expect mistake_in(table_of, each("c g", "letter"))
    == "1: expected a heading, as in: letter soft nasal aspirate"
  expect mistake_in(table_of, "letter soft soft") == "1: the name 'soft' is taken"
  expect mistake_in(table_of, "letter radical") == "1: the name 'radical' is taken"
  expect mistake_in(table_of, "letter soft\nth d") == "2: 'th' isn't a letter of the alphabet"
  expect mistake_in(table_of, "letter soft\nc g\nc g") == "3: 'c' already has a row"
  expect mistake_in(table_of, "letter soft nasal\nc g")
    == "2: expected a cell for each of: soft, nasal"
  expect mistake_in(table_of, "letter soft\ng -")
    == "2: '-' isn't in the alphabet; write . for no change, or (drop) to drop the letter"
}

test "a cell that only looks empty is a mistake" {
  cell = each("\u{200b}", "\u{feff}\u{2060}")
  expect mistake_in(table_of, "letter soft nasal\nd dd {cell}")
    == "2: a cell has only invisible characters; write . for no change, or (drop) to drop the letter"
}
