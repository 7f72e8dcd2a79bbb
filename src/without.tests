import ./samples { remaining }

test "every word loses the readings that have the tag, however it's mutated" {
  expect remaining("cân glas gân", without_tags: ["verb"]) == "noun adj/noun noun"
  expect remaining("cân glas gân", without_tags: ["fem", "masc"]) == "verb adj verb"
}

test "a word keeps its readings if they all have the tag" {
  expect remaining("mae cân,", without_tags: ["verb", "punctuation"]) == "verb noun punctuation"
}

test "the tags act in order, and the last reading stays" {
  expect remaining("cân", without_tags: ["noun", "verb"]) == "verb"
  expect remaining("cân", without_tags: ["verb", "noun"]) == "noun"
  expect remaining("cân", without_tags: ["verb", "noun", "verb"]) == "noun"
}

test "an unknown word stays unknown" { expect remaining("xyz", without_tags: ["verb"]) == "" }

test "a reading is put down to the first of its tags that's given" {
  word = apply(["adj", "fem", "noun"], samples.sentence("cân"))[0]
  expect word.removed.map(removal => (removal.reading.describe(), removal.cause))
    == [(`"cân" noun fem`, :without("fem"))]
}
