// Compares all that the commands print with the slow model, on random grammars and articles.
import random
import ../drawn { Article }
import ../drawn_grammar
import ../drawn_rules
import ../grammar { Grammar }
import ../report
import ../tokens
import ./checker { Model, Output }

fn real_output(grammar: Grammar, without_tags: [Text], article: Article) -> Output {
  var output = Output {}
  tokens.each_sentence(article.text, written => {
    sentence = grammar.analyze(written, without_tags)
    output.readings += drawn.visible(report.readings("in", sentence, grammar.rules))
    output.check += drawn.visible(report.suggestions("in", sentence, grammar, edit output.totals))
  })

  output
}

// Returns what both printed.
fn compare(seed: u64, has_swaps: Bool = false, tag_count: Size = 0) -> Output {
  var rng = random.new(seed), expected = Output {}
  var language = drawn.language(edit rng)
  if has_swaps { drawn.add_forms(edit rng, edit language) }
  book = drawn_rules.rulebook(edit rng, language, has_swaps)
  article = drawn.article(edit rng, language)
  tags = language.entries.flat_map(entry => entry.tags)
  without_tags = List.filled_by(tag_count, _ => drawn.pick(edit rng, tags))
  for sentence in article.sentences {
    Model(language, book.rules, without_tags, sentence).print(edit expected)
  }

  grammar = drawn_grammar.parse(edit rng, language, book.file, article.line_end)
  found = real_output(grammar, without_tags, article)
  if found != expected {
    files = [
      drawn.alphabet_file(language),
      drawn.mutations_file(language),
      drawn.words_file(language),
      book.file,
    ]
    Console.print("{files.join("\n")}\nwithout {without_tags}\n{article.text}")
  }

  expect found == expected
  found
}

test "the checker agrees with the model" (seed: u64) { _ = compare(seed) }

// This fails if the drawing is changed so that the model has little left to check.
test "it agrees on plenty of removals, corrections and explanations" {
  set_time_limit(120s)
  var removals = 0, corrections = 0, explained = 0
  for seed in 0..2_000 {
    output = compare(u64(seed))
    removals += output.readings.count("  not ")
    corrections += output.totals.suggestions
    explained += output.check.count(" is not ")
  }

  expect removals > 2_000 and corrections > 500 and explained > 250
}

test "the checker agrees with the model on swaps" (seed: u64) { _ = compare(seed, has_swaps: true) }

test "it agrees on plenty of swaps" {
  set_time_limit(120s)
  var swaps = 0, linked = 0
  for seed in 0..2_500 {
    output = compare(u64(seed), has_swaps: true)
    swaps += output.check.count("\n  write-")
    linked += output.check.count("\n  with ")
  }

  expect swaps > 1_000 and linked > 100
}

type TagCount = Int where 1 <= it <= 5

test "the checker agrees with the model on --without" (
  seed: u64,
  has_swaps: Bool,
  count: TagCount,
) {
  _ = compare(seed, has_swaps, count)
}

test "it agrees on plenty of readings that are left out" {
  set_time_limit(120s)
  var left_out = 0, explained = 0
  for seed in 0..1_500 {
    output = compare(u64(seed), has_swaps: seed % 2 == 0, tag_count: 1 + seed % 3)
    left_out += output.readings.count("by --without")
    explained += output.check.count("by --without")
  }

  expect left_out > 3_000 and explained > 300
}
