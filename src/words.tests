import ./samples

// Each word, and how many readings it has.
fn counts(text: Str) -> Text {
  samples.sentence(text).map(word => "{word.token.text}:{word.readings.size}").join(" ")
}

test "a listed ending is a word of its own" {
  expect counts("Mae’r gân, heno'r") == "Mae:1 ’r:1 gân:2 ,:1 heno:0 'r:1"
}

test "a word with any other apostrophe is unknown as a whole" {
  expect counts("cath's i'rallt") == "cath's:0 i'rallt:0"
}

test "half a word isn't looked up, however its line ends" {
  hyphen = each("-", "\u{2010}", "\u{ad}")
  space = each("", " ")
  expect counts("y cath{hyphen}{space}\nod") == "y:1 cath{hyphen}od:0"
  shown = hyphen.replace("\u{ad}", "-")
  expect counts("y cath{hyphen}{space}\n\nod") == "y:1 cath{shown}:0 od:0"
  expect counts("y cath{hyphen}{space}\n(") == "y:1 cath{shown}:0 (:1"
  expect counts("y cath \u{ad}\nddu") == "y:1 cath:1 ddu:1"
  expect counts("y cath\u{ad} ddu") == "y:1 cath:1 ddu:1"
}

test "a word that wraps just before or inside its ending is read as on one line" {
  wrapped = each("mae\u{ad}\n'r", "mae'\u{ad}\nr")
  expect counts(wrapped).replace("\u{ad}", "") == "mae:1 'r:1"
}

test "a second half may itself wrap, or be broken again" {
  expect counts("y-\n> ca\u{ad}\nth ddu") == "y-:0 >:1 ca\u{ad}th:0 ddu:1"
  expect counts("y-\n> y-\n> cath ddu") == "y-:0 >:1 y-:0 >:1 cath:0 ddu:1"
}

test "a dash that stands apart, or is two hyphens, doesn't break a word" {
  expect counts("ci{each(" -", "--", "–")}\n\ncath").ends_with(" cath:1")
}

test "a first half is unknown even if it's listed with its hyphen" {
  word_list = lexicon.parse("cyd- prefix", samples.changes())
  tokens.each_sentence("cyd-\n", written => { expect look_up(written, word_list)[0].is_unknown() })
}

test "only the last apostrophe begins an ending, and a word that's listed whole isn't split" {
  word_list = lexicon.parse("'r article\ni prep\no prep\no'r prep\no'i prep", samples.changes())
  var found = List<Text>()
  tokens.each_sentence("i'r o'r o'i'r", written => {
    found += look_up(written, word_list).map(word => word.token.text)
  })

  expect found == ["i", "'r", "o'r", "o'i", "'r"]
}
