import ./samples { remaining }

test "a rule keeps or discards readings where its conditions hold" {
  rule = "a: {each("keep noun", "discard verb")}\nif -1 is article"
  expect remaining("cân y gân", rule) == "noun/verb article noun"
}

test "the last reading is never removed" {
  expect remaining("cân", "a: discard noun\nb: discard verb") == "verb"
  expect remaining("cân", "a: keep noun\nb: keep verb") == "noun"
  expect remaining("cân", each("a: discard noun|verb", "a: keep adj")) == "noun/verb"
}

test "the rules run again, for as long as one removal allows another" {
  expect remaining("cân cân cân cân ci", "a: keep noun\nif +1 is noun")
    == "noun noun noun noun noun"
  expect remaining("y gân las", "a: keep adj\nif -1 is noun\nb: keep noun\nif -1 is article")
    == "article noun adj"
}

test "a removal is seen at once by the next word" {
  expect remaining("cân cân cân", "a: discard verb\nif -1 may be verb")
    == "noun/verb noun noun/verb"
}

test "a rule about mutations removes nothing" {
  expect remaining("cân", "a: expect soft on noun") == "noun/verb"
}

test "a word remembers which rule removed a reading" {
  var sentence = samples.sentence("cân")
  run(samples.rules_of("a: discard adj\nb: keep noun"), edit sentence)
  expect sentence[0].removed.map(removal => (removal.reading.describe(), removal.cause))
    == [(`"cân" verb`, :rule(1))]
}
