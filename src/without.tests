import ./samples

// The first tag of each reading that's left.
fn remaining(text: Str, tags: [Text]) -> Text {
  sentence = apply(tags, samples.sentence(text))
  sentence.map(word => word.readings.map(reading => reading.entry.tags[0]).join("/")).join(" ")
}

test "every word loses the readings that have the tag, however it's mutated" {
  expect remaining("cân glas gân", ["verb"]) == "noun adj/noun noun"
  expect remaining("cân glas gân", ["fem", "masc"]) == "verb adj verb"
}

test "a word keeps its readings if they all have the tag" {
  expect remaining("mae cân,", ["verb", "punctuation"]) == "verb noun punctuation"
}

test "the tags act in order, and the last reading stays" {
  expect remaining("cân", ["noun", "verb"]) == "verb"
  expect remaining("cân", ["verb", "noun"]) == "noun"
  expect remaining("cân", ["verb", "noun", "verb"]) == "noun"
}

test "an unknown word stays unknown" { expect remaining("xyz", ["verb"]) == "" }

test "a reading is put down to the first of its tags that's given" {
  word = apply(["adj", "fem", "noun"], samples.sentence("cân"))[0]
  expect word.removed.map(removal => (removal.reading.describe(), removal.cause))
    == [(`"cân" noun fem`, :without("fem"))]
}
