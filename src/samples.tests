// A little Welsh for the other tests to share.
import ./alphabet
import ./grammar { Grammar }
import ./lexicon { Lexicon }
import ./mutations { Table }
import ./rules { Rule }
import ./tokens
import ./words { Word }

pub const alphabet_file = "a b c ch d dd e f ff g ng h i l ll m n o p ph r rh s t th u w y"

pub const mutations_file = """
  letter  soft    nasal  aspirate
  t       d       nh     th
  c       g       ngh    ch
  b       f       m      .
  d       dd      n      .
  g       (drop)  ng     .
  m       f       .      .
  ll      l       .      .
  """

pub const words_file = """
  y article
  'r article
  i prep
  ei his
  ei her
  fy my
  mae verb fixed
  cath noun fem
  chwaer noun fem
  llong noun fem
  gardd noun fem
  gêm noun fem fixed
  cân noun fem
  cân verb
  ci noun masc
  bôn noun masc
  Môn place
  bach adj
  du adj
  glas adj
  glas noun masc
  """

pub fn changes() -> Table {
  mutations.parse(mutations_file, alphabet.parse(alphabet_file))
}

pub fn word_list() -> Lexicon { lexicon.parse(words_file, changes()) }

pub fn sentence(text: Str) -> List<Word> {
  var found = List<Word>()
  tokens.each_sentence(text, written => found.append(words.look_up(written, word_list())))
  found
}

pub fn rules_of(source: Str) -> List<Rule> { rules.parse(source, changes(), word_list()) }

pub fn grammar_of(rules_file: Str) -> Grammar {
  Grammar(changes(), word_list(), rules_of(rules_file))
}

// The first tag of each reading that's left of a sentence's words.
pub fn remaining(text: Str, rules_file: Str = "", without_tags: [Text] = []) -> Text {
  left = grammar_of(rules_file).analyze(sentence(text).map(word => word.token), without_tags)
  left.map(word => word.readings.map(reading => reading.entry.tags[0]).join("/")).join(" ")
}
