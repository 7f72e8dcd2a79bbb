import random
import ./drawn
import ./drawn_grammar
import ./drawn_rules
import ./samples
import ./tokens { Token }

// The suggestion for the last word.
fn suggested(text: Str, rules_file: Str) -> Text? {
  sentence = samples.sentence(text)
  Context(samples.grammar_of(rules_file), sentence, sentence.size - 1, suggested: []).suggest()
}

const feminine = "a: expect soft on noun fem\nif -1 is article\n"

test "a missing, wrong or needless mutation is corrected" {
  expect suggested(each("y cath", "y chath", "y nghath"), feminine) == "gath"
  expect suggested("y gardd", feminine) == "ardd"
  expect suggested("y gi", "a: expect radical on masc") == "ci"
}

test "a word that's right is left alone" {
  expect suggested(each("y gath", "y Gath", "y chwaer", "y gêm"), feminine) is none
}

test "a word that no rule covers is left alone" {
  expect suggested(each("y gi", "ei cath", "y cathod", "xyz cath"), feminine) is none
}

test "every reading has to call for the correction" {
  expect suggested("y cân", feminine) is none
  expect suggested("y cân", feminine + "b: expect radical on verb") is none
  expect suggested("y cân", feminine + "b: expect soft on verb") == "gân"
}

test "every reading has to call for the same correction" {
  expect suggested("y cân", feminine + "b: expect nasal on verb") is none
  expect suggested("Fôn", "a: expect radical on noun|place") is none
  expect suggested("Fôn", "a: expect nasal on noun|place") == "môn"
}

test "rules that disagree suggest nothing" {
  expect suggested("y cath", feminine + "b: expect nasal on noun") is none
  expect suggested("y cath", feminine + "b: expect soft on noun") == "gath"
}

test "a neighbor that's still ambiguous causes no correction" {
  expect suggested("ei cath", "a: expect soft on noun\nif -1 is his") is none
}

const garden = "w: write \"gardd\" for noun\n"

test "a swapped word keeps the reading's mutation, unless a rule expects another" {
  expect suggested("cath", garden) == "gardd"
  expect suggested("nghath", garden) == "ngardd"
  expect suggested(each("y cath", "y gath", "y nghath", "y gardd"), garden + feminine) == "ardd"
  expect suggested(each("y ardd", "gardd", "ngardd"), garden + feminine) is none
}

test "a word is only swapped for one with the same tags, where the conditions hold" {
  expect suggested(each("ci", "gêm", "xyz"), garden) is none
  expect suggested("y cath", garden + "if -1 is my") is none
  expect suggested("fy cath", garden + "if -1 is my") == "gardd"
}

test "rules that name different words suggest nothing, not even a mutation" {
  expect suggested("y cath", garden + feminine + "b: write \"{each("llong", "cath")}\" for noun")
    is none
  expect suggested("y cath", garden + feminine + "b: write \"{each("gardd", "ci")}\" for noun")
    == "ardd"
}

test "a swap needs every reading, and one mutation" {
  expect suggested("cân", garden) is none
  expect suggested("y cath", garden + feminine + "b: expect nasal on noun") is none
}

test "an expect rule matches the word as it's written, and mutates its form" {
  expect suggested("cath", garden + "a: expect soft on c-") == "ardd"
  expect suggested("cath", garden + "a: expect soft on g-") == "gardd"
}

// The words, once all the suggestions are taken.
fn corrected(text: Str, rules_file: Str) -> Text {
  sentence = samples.sentence(text)
  found = suggest_all(samples.grammar_of(rules_file), sentence)
  List.filled_by(sentence.size, at => found[at] else sentence[at].token.text).join(" ")
}

// Writes "bach" for "du", where the next word begins with these letters.
fn small_before(letters: Str) -> Text { "w: write \"bach\" for \"du\"\nif +1 begins {letters}\n" }

test "'begins' sees the next word's suggestion, or else the word as it's written" {
  soften = "a: expect soft on noun"
  expect corrected("du Gath", small_before("g-")) == "bach Gath"
  expect corrected("du gath", small_before("c-")) == "du gath"
  expect corrected("du Cath", small_before("g-") + soften) == "bach Gath"
  expect corrected("du cath", small_before("c-") + soften) == "du gath"
}

test "other conditions still see the word as it's written" {
  expect corrected("du cath", small_before("g-") + "if +1 is soft\na: expect soft on noun")
    == "du gath"
}

test "'begins' never splits a letter" {
  expect corrected("du nghath du chwaer", small_before("n-|c-")) == "du nghath du chwaer"
  expect corrected("du nghath du chwaer", small_before("ng-|ch-")) == "bach nghath bach chwaer"
}

test "even with 'not', 'begins' needs a listed word that begins with a letter" {
  expect corrected("du xyz du , du'r du ci du", small_before("not m-"))
    == "du xyz du , du 'r bach ci du"
}

test "one swap can bring on the one before it, or prevent it" {
  expect corrected("du du du bôn", small_before("b-")) == "bach bach bach bôn"
  expect corrected("du du du du", small_before("d-")) == "bach du bach du"
}

test "each 'begins' still holds when the corrected words are looked up afresh" (seed: u64) {
  var rng = random.new(seed), language = drawn.language(edit rng)
  drawn.add_forms(edit rng, edit language)
  book = drawn_rules.rulebook(edit rng, language, has_swaps: true)
  grammar = drawn_grammar.parse(edit rng, language, book.file, "\n")
  article = List.filled_by(10, _ => drawn.article(edit rng, language).text).join("\n\n")
  tokens.each_sentence(article, written => {
    sentence = grammar.analyze(written)
    found = suggest_all(grammar, sentence)
    taken = words.look_up(
      List.filled_by(sentence.size, at => Token {
        ..sentence[at].token,
        text: found[at] else sentence[at].token.text,
      }),
      grammar.word_list,
    )
    for at, suggestion in found {
      if suggestion is none { continue }
      behind =
        Context(grammar, sentence, at, found).rules_behind().flat_map(rule => rule.conditions)
      for condition in behind.filter(condition => condition.verb == :begins) {
        expect condition.holds(taken, at, Context(grammar, taken, at, suggested: []).next_letter())
      }
    }
  })
}
