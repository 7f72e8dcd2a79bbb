import ./samples

// The suggestion for the last word.
fn suggested(text: Str, rules_file: Str) -> Text? {
  sentence = samples.sentence(text)
  suggest(samples.grammar_of(rules_file), sentence, sentence.size - 1)
}

const feminine = "a: expect soft on noun fem\nif -1 is article\n"

test "a missing, wrong or needless mutation is corrected" {
  expect suggested(each("y cath", "y chath", "y nghath"), feminine) == "gath"
  expect suggested("y gardd", feminine) == "ardd"
  expect suggested("y gi", "a: expect radical on masc") == "ci"
}

test "a word that's right is left alone" {
  expect suggested(each("y gath", "y Gath", "y chwaer", "y gêm"), feminine) is none
}

test "a word that no rule covers is left alone" {
  expect suggested(each("y gi", "ei cath", "y cathod", "xyz cath"), feminine) is none
}

test "every reading has to call for the correction" {
  expect suggested("y cân", feminine) is none
  expect suggested("y cân", feminine + "b: expect radical on verb") is none
  expect suggested("y cân", feminine + "b: expect soft on verb") == "gân"
}

test "every reading has to call for the same correction" {
  expect suggested("y cân", feminine + "b: expect nasal on verb") is none
  expect suggested("Fôn", "a: expect radical on noun|place") is none
  expect suggested("Fôn", "a: expect nasal on noun|place") == "môn"
}

test "rules that disagree suggest nothing" {
  expect suggested("y cath", feminine + "b: expect nasal on noun") is none
  expect suggested("y cath", feminine + "b: expect soft on noun") == "gath"
}

test "a neighbor that's still ambiguous causes no correction" {
  expect suggested("ei cath", "a: expect soft on noun\nif -1 is his") is none
}

const garden = "w: write \"gardd\" for noun\n"

test "a swapped word keeps the reading's mutation, unless a rule expects another" {
  expect suggested("cath", garden) == "gardd"
  expect suggested("nghath", garden) == "ngardd"
  expect suggested(each("y cath", "y gath", "y nghath", "y gardd"), garden + feminine) == "ardd"
  expect suggested(each("y ardd", "gardd", "ngardd"), garden + feminine) is none
}

test "a word is only swapped for one with the same tags, where the conditions hold" {
  expect suggested(each("ci", "gêm", "xyz"), garden) is none
  expect suggested("y cath", garden + "if -1 is my") is none
  expect suggested("fy cath", garden + "if -1 is my") == "gardd"
}

test "rules that name different words suggest nothing, not even a mutation" {
  expect suggested("y cath", garden + feminine + "b: write \"{each("llong", "cath")}\" for noun")
    is none
  expect suggested("y cath", garden + feminine + "b: write \"{each("gardd", "ci")}\" for noun")
    == "ardd"
}

test "a swap needs every reading, and one mutation" {
  expect suggested("cân", garden) is none
  expect suggested("y cath", garden + feminine + "b: expect nasal on noun") is none
}

test "an expect rule matches the word as it's written, and mutates its form" {
  expect suggested("cath", garden + "a: expect soft on c-") == "ardd"
  expect suggested("cath", garden + "a: expect soft on g-") == "gardd"
}
