import ./lines { mistake_in }
import ./samples

fn lexicon_of(source: Str) -> Lexicon { parse(source, samples.changes()) }

fn readings_of(written: Str, words_file: Str = samples.words_file) -> List<Text> {
  lexicon_of(words_file).readings(written).map(reading => reading.describe())
}

test "a word has a reading for each line and mutation that could spell it" {
  expect readings_of("Cân") == [`"cân" noun fem`, `"cân" verb`]
  expect readings_of("nghath") == [`"cath" noun fem nasal`]
  expect readings_of("ardd") == [`"gardd" noun fem soft`]
  expect readings_of("Fôn") == [`"bôn" noun masc soft`, `"môn" place soft`]
}

test "a proper noun is only found with a capital" {
  expect readings_of("fôn") == [`"bôn" noun masc soft`]
}

test "a spelling that the table can't give is unknown" {
  expect readings_of(each("ghwaer", "êm", "can", "cathod")).is_empty()
}

test "a line that's repeated counts once" {
  expect readings_of("gi", "ci noun\nci noun") == [`"ci" noun soft`]
}

test "a soft hyphen at the end of a listed word doesn't hide it" {
  expect readings_of("gi", "ci\u{ad} noun") == [`"ci" noun soft`]
}

test "a word is never mutated to nothing" { expect readings_of("", "g noun").is_empty() }

test "a word is found by exactly its tags, in any order" {
  listed = lexicon_of("cath noun fem\ncath verb")
  expect listed.find("cath", ["fem", "noun"])?.word == "cath"
  expect listed.find("cath", ["verb", "verb"])?.word == "cath"
  expect listed.find("cath", ["noun"]) is none
  expect listed.find("cath", ["noun", "fem", "verb"]) is none
  expect listed.find(each("gath", "ci"), ["verb"]) is none
}

test "a word that's listed with and without a capital is found without" {
  listed = lexicon_of(each("Môn noun\nmôn noun", "môn noun\nMôn noun"))
  expect listed.find("môn", ["noun"])?.needs_capital == false
}

test "mistakes in the word list are explained" {
  expect mistake_in(lexicon_of, "ci noun\ncath") == "2: 'cath' needs a tag, as in: cath noun"
  expect mistake_in(lexicon_of, "cath, noun")
    == "1: 'cath,' isn't one word, or an ending such as 'r"
  expect mistake_in(lexicon_of, "gath noun soft") == "1: 'soft' is a mutation, so it can't be a tag"
  expect mistake_in(lexicon_of, "ddim not") == "1: 'not' is a keyword, so it can't be a name"
}
