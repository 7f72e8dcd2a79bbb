// Compares the sentences that the rules start from with the slow model's. model/comparison.tests
// only sees the reports, which don't list where each sentence ends, or a mark's place and reading.
import random
import unicode
import ./drawn
import ./drawn_grammar

test "in any language, an article's words are found with all their readings" (seed: u64) {
  var rng = random.new(seed)
  language = drawn.language(edit rng)
  article = drawn.article(edit rng, language)
  expected = article.sentences.map(items => items.map(item => {
    (item.typed(), item.line, item.column, language.readings(item).map(reading => reading.shown()))
  }))

  line_end = drawn.line_end(edit rng)
  grammar = drawn_grammar.parse(edit rng, language, "", line_end)
  var found = List<List<(Text, Int, Int, List<Text>)>>()
  tokens.each_sentence(article.text, written => {
    found.push(grammar.analyze(written).map(word => {
      token = word.token
      readings = word.readings.map(reading => reading.describe())
      text = unicode.split_where(drawn.visible(token.text), drawn.is_direction_mark).join("")
      (text, token.line, token.column, readings)
    }))
  })

  expect found == expected
}
