// What the commands print.
import printf
import ./characters
import ./corrections { Context }
import ./grammar { Grammar }
import ./rules { Rule }
import ./words { Removal, Word }

const excerpt_reach = 4  // how many words and marks are quoted on each side

pub data Totals { words: Int = 0, unknown: Int = 0, suggestions: Int = 0 }

pub fn Totals.summary(self) -> Text {
  "{@suggestions.with_noun("suggestion", "suggestions")} in {@words.with_noun("word", "words")} "
    + "({@unknown.with_commas()} unknown)"
}

// Lists a sentence's corrections, each with the rules behind it.
pub fn suggestions(file: Str, sentence: [Word], grammar: Grammar, edit totals: Totals) -> Text {
  // The exit code comes from this count.
  claim totals.suggestions
    == old totals.suggestions
      + range_list(0, sentence.size).count(at => is_corrected(grammar, sentence, at))
  claim result.is_empty() == (totals.suggestions == old totals.suggestions)

  suggested = corrections.suggest_all(grammar, sentence)
  var output = ""
  for at, word in sentence {
    invariant totals.suggestions
      == old totals.suggestions
        + range_list(0, at).count(done => is_corrected(grammar, sentence, done))

    if word.token.kind == :mark { continue }
    totals.words += 1
    if word.is_unknown() { totals.unknown += 1 }

    corrected = suggested[at] else continue
    totals.suggestions += 1
    add_line(edit output, "{place(file, word)}: {change(word, corrected)}")
    add_line(edit output, "  {excerpt(sentence, at)}")
    context = Context(grammar, sentence, at, suggested)
    for line in explain(context) { add_line(edit output, "  {line}") }
  }

  output
}

spec fn is_corrected(grammar: Grammar, sentence: [Word], at: Int) -> Bool {
  sentence.get(at) is some(word)
    and word.token.kind != :mark
    and corrections.suggest_all(grammar, sentence)[at] is not none
}

fn change(word: Word, corrected: Str) -> Text { quote("{word.token.text} -> {corrected}") }

fn excerpt(sentence: [Word], at: Size) -> Text {
  var text = ""
  for index in max(at - excerpt_reach, 0)..min(at + excerpt_reach + 1, sentence.size) {
    token = sentence[index].token
    if token.follows_space and not text.is_empty() { text += " " }
    text += if index == at { "[{token.text}]" } else { token.text }
  }

  quote(text)
}

// The rules that ask for a correction, and then whatever removed a reading of this word or of a
// neighbor that they looked at. If they rest on the next word's suggestion, that comes last.
fn explain(context: Context) -> Set<Text> {
  asking = context.rules_behind()
  conditions = asking.flat_map(rule => rule.conditions)
  neighbors =
    conditions.flat_map(condition => copy condition.words_seen(context.sentence, context.at))
  var reasons = Set.of(asking.map(cite))
  for word in [context.word()] + neighbors {
    name = characters.without_invisibles(word.token.text)  // so that no two lines look the same
    for removal in word.removed {
      reasons.add("{name} is {describe_removal(removal, context.grammar.rules)}")
    }
  }

  if context.next_suggestion is some(corrected)
      and conditions.any(condition => condition.verb == :begins) {
    reasons.add("with {change(context.sentence[context.at + 1], corrected)}")
  }

  reasons
}

// Lists each word of a sentence with the readings that it kept and the ones that it lost.
pub fn readings(file: Str, sentence: [Word], all_rules: [Rule]) -> Text {
  var output = ""
  for word in sentence {
    if word.token.kind == :mark { continue }
    add_line(edit output, "{place(file, word)}: {quote(word.token.text)}")
    if word.is_unknown() { add_line(edit output, "  unknown") }
    for reading in word.readings { add_line(edit output, "  {reading.describe()}") }
    for removal in word.removed {
      add_line(edit output, "  {describe_removal(removal, all_rules)}")
    }
  }

  output
}

fn describe_removal(removal: Removal, all_rules: [Rule]) -> Text {
  cause = match removal.cause {
    :rule(index) => cite(all_rules[index])
    :without(tag) => "--without {tag}"
  }

  "not {removal.reading.describe()}, by {cause}"
}

fn cite(rule: Rule) -> Text {
  source = "{rule.name} (rules.txt:{rule.line})"
  if rule.reason.is_empty() { source } else { "{source}: {rule.reason.join(" ")}" }
}

fn place(file: Str, word: Word) -> Text { "{file}:{word.token.line}:{word.token.column}" }

// An article's own text. A direction mark would be printed as U+FFFD, and spoil a copied word.
fn quote(written: Str) -> Text { characters.without_direction_marks(written) }

// Articles come from anyone, so they mustn't be able to send commands to the terminal.
fn add_line(edit output: Text, line: Str) { output.add(printf.replace_control_chars(line) + "\n") }
