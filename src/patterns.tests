import ./samples

// The last line is a pattern, and any before it define sets.
fn pattern_of(source: Str) -> Pattern {
  changes = samples.changes()
  word_list = samples.word_list()
  var vocabulary = Vocabulary(changes, word_list), sets = lines.split(source)
  last = sets.pop() else panic("the test gives a pattern")
  for line in sets { vocabulary.define_set(line) }
  vocabulary.pattern(last, last.fields)
}

fn matching(source: Str) -> Text {
  pattern = pattern_of(source) catch mistake { return mistake.message }
  samples.sentence("cath gath chath chwaer ci bach ,")
    .filter(word => word.readings.any(reading => pattern.matches(reading)))
    .map(word => word.token.text)
    .join(" ")
}

test "a pattern names tags, listed words and mutations" {
  expect matching("noun masc") == "ci"
  expect matching(`"Cath"`) == "cath gath chath"
  expect matching("soft|aspirate") == "gath chath"
  expect matching("fem radical") == "cath chwaer"
  expect matching(each("punctuation", "not noun|adj")) == ","
}

test "a first letter is the listed word's, and is a whole letter" {
  expect matching("c-") == "cath gath chath ci"
  expect matching("ch-") == "chwaer"
}

test "a set stands for any of its members" {
  expect matching("set a = masc ch-\nset b = a adj\nb") == "chwaer ci bach"
  expect matching("set a = masc ch-\nnot a noun") == "cath gath chath"
}

test "mistakes in a pattern are explained" {
  expect matching("nuon") == "'nuon' isn't a tag, a mutation or an earlier set"
  expect matching(`"gath"`) == `"gath" isn't in the word list`
  expect matching("ca-") == "'ca' isn't a letter of the alphabet"
  expect matching("noun | adj") == "| needs a choice on each side, with no spaces"
  expect matching("noun not") == "expected something to match, such as a tag"
  expect matching("set a noun\na")
    == "expected a name and its members, as in: set nominal = noun place"
}

test "a set can't hide another name" {
  name = each("noun", "soft", "radical", "a")
  expect matching("set a = adj\nset {name} = adj\nadj") == "the name '{name}' is taken"
}
