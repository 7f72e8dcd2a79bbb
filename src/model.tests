// Compares all that the commands print with a slow model, on random grammars and articles. The
// model is written from the spec and README.md, and calls nothing of the real code's.
import random
import unicode
import ./drawn { Article, Entry, Item, Language, Reading }
import ./drawn_rules { Choice, Condition, Pattern, Rule }
import ./grammar { Grammar }
import ./report
import ./samples
import ./tokens

data Word { item: Item, readings: List<Reading>, losses: List<Text> = [], suggestion: Text? = none }

// A sentence, as the rules have left it so far.
data Model { language: Language, rules: List<Rule>, words: List<Word> }

type Outcome = matched | missed | edge | unknown

fn Model.has(self, reading: Reading, choice: Choice) -> Bool {
  match choice {
    :tag(tag) => reading.entry.tags.has(tag)
    :word(word) => reading.entry.word == word
    :letter(letter) => @language.first_letter(reading.entry.word) == letter
    :mutation(mutation) => reading.mutation == mutation
    :set(_, members) => members.any(member => @has(reading, member))
  }
}

fn Model.takes(self, pattern: Pattern, reading: Reading) -> Bool {
  for term in pattern.terms {
    count = term.choices.count(choice => @has(reading, choice))
    if (term.is_negated and count > 0) or (not term.is_negated and count == 0) { return false }
  }

  true
}

// What the search finds, and where, under each way of choosing the neighbors' readings.
fn Model.outcomes(self, condition: Condition, at: Int) -> List<(Outcome, Int)> {
  word = @words.get(at) else return [(:edge, at)]
  if word.readings.is_empty() { return [(:unknown, at)] }

  var found = List<(Outcome, Int)>(), is_skipped = false
  for reading in word.readings {
    if condition.skipping is some(skipped) and @takes(skipped, reading) {
      is_skipped = true
    } else {
      found.push((if @takes(condition.pattern, reading) { :matched } else { :missed }, at))
    }
  }

  if is_skipped {
    found.append(@outcomes(condition, at + condition.offset.sign()))
  }

  found
}

fn Model.applies(self, rule: Rule, at: Int) -> Bool {
  rule.conditions.all(condition => {
    outcomes = @outcomes(condition, at + condition.offset).map(found => found.0)
    match condition.verb {
      :may => outcomes.has(:matched)
      :must => outcomes.all(outcome => outcome == :matched)
      :cannot => outcomes.all(outcome => outcome is :missed | :edge)
      :begins => @begins(condition.pattern, at + 1)
    }
  })
}

fn Model.begins(self, letters: Pattern, at: Int) -> Bool {
  word = @words.get(at) else return false
  if word.item.is_mark or word.readings.is_empty() { return false }

  spelling = unicode.lower(word.suggestion else word.item.plain)
  as_if_listed = Reading { entry: Entry { word: spelling, tags: [] }, mutation: "radical" }
  @language.first_letter(spelling) is not none and @takes(letters, as_if_listed)
}

fn cited(rule: Rule) -> Text {
  "{rule.name} (rules.txt:{rule.line})" + (rule.reason.map(reason => ": {reason}") else "")
}

fn Model.leave_out(edit self, tag: Text) {
  for edit word in @words {
    tagged = word.readings.filter(reading => reading.entry.tags.has(tag))
    if tagged == word.readings { continue }
    for lost in tagged { word.losses.push("not {lost.shown()}, by --without {tag}") }
    word.readings.retain(reading => not tagged.has(reading))
  }
}

fn Model.try_each_rule(edit self) {
  for rule in @rules.filter(rule => rule.action is :keep | :discard) {
    for at in 0..@words.size {
      had = copy @words[at].readings
      left = had.filter(reading => @takes(rule.target, reading) == (rule.action == :keep))
      if left.is_empty() or not @applies(rule, at) { continue }
      for lost in had.filter(reading => not left.has(reading)) {
        @words[at].losses.push("not {lost.shown()}, by {cited(rule)}")
      }

      @words[at].readings = left
    }
  }
}

fn Model.new(language: Language, rules: [Rule], without_tags: [Text], sentence: [Item]) -> Model {
  words = sentence.map(item => Word { item, readings: language.readings(item) })
  var model = Model { language, rules, words }
  for tag in without_tags { model.leave_out(tag) }
  loop {
    before = copy model.words
    model.try_each_rule()
    if model.words == before { break }
  }

  // Each pass settles at least one more word, whichever way the suggestions depend on each other.
  for _ in 0..sentence.size {
    suggestions = List.filled_by(sentence.size, at => model.correction(at))
    if suggestions == model.words.map(word => word.suggestion) { break }
    for at, suggestion in suggestions { model.words[at].suggestion = suggestion }
  }

  model
}

// The `write` and `expect` rules that apply to a reading.
fn Model.rules_for(self, at: Int, reading: Reading) -> List<Rule> {
  @rules.filter(
    rule => @takes(rule.target, reading) and @applies(rule, at) and match rule.action {
      :keep | :discard => false
      :ask(_) => true
      :write(word) => not @listings(word, reading).is_empty()
    }
  )
}

fn Model.listings(self, word: Str, reading: Reading) -> List<Entry> {
  tags = reading.entry.tags.sorted()
  @language.entries.filter(entry => entry.word == word and entry.tags.sorted() == tags)
}

fn Model.correction(self, at: Int) -> Text? {
  var spellings = List<Text>(), swaps = List<Entry>()
  for reading in @words[at].readings {
    var forms = List<Text>(), mutations = List<Text>()
    for rule in @rules_for(at, reading) {
      if rule.action is :write(word) { forms.push_unique(word) }
      if rule.action is :ask(mutation) { mutations.push(mutation) }
    }

    if forms.size > 1 or (forms + mutations).is_empty() { return none }
    if mutations.is_empty() { mutations.push(reading.mutation) }
    form = Entry { ..reading.entry, word: forms.first() else reading.entry.word }
    if form != reading.entry { swaps.append(@listings(form.word, reading)) }
    for mutation in mutations { spellings.push_unique(@language.spelled(form, mutation)) }
  }

  item = @words[at].item
  [right] = spellings else return none
  if right == item.plain { return none }
  if swaps.is_empty() { item.style.write(right) } else { @with_capitals(at, right, swaps) }
}

fn Model.with_capitals(self, at: Int, swapped: Str, listed: [Entry]) -> Text {
  item = @words[at].item
  is_single_capital = item.style == :capital and item.plain.char_count() == 1
  deciding = @words.get(if is_single_capital { at + 1 } else { at })
  if deciding?.item.style == :headline { return unicode.upper(swapped) }
  if item.style == :lower and listed.any(entry => not entry.needs_capital) { return swapped }
  if swapped == "'r" { "'R" } else { drawn.Style.capital.write(swapped) }
}

fn Model.reasons(self, at: Int) -> List<Text> {
  var reasons = List<Text>(), involved: List<Int> = [at]
  applied = @words[at].readings.flat_map(reading => @rules_for(at, reading))
  for rule in @rules.filter(rule => applied.has(rule)) {
    reasons.push(cited(rule))
    for condition in rule.conditions {
      nearest = at + condition.offset
      farthest = (@outcomes(condition, nearest).last() else panic("a search ends somewhere")).1
      for seen in min(nearest, farthest)..=max(nearest, farthest) { involved.push(seen) }
    }
  }

  for position in involved {
    word = @words.get(position) else continue
    for loss in word.losses { reasons.push_unique("{word.item.typed()} is {loss}") }
  }

  has_begins = applied.any(rule => rule.conditions.any(condition => condition.verb == :begins))
  if has_begins and @words[at + 1].suggestion is some(right) {
    reasons.push("with {@words[at + 1].item.typed()} -> {right}")
  }

  reasons
}

fn Model.excerpt(self, at: Int) -> Text {
  var text = ""
  for position, word in @words {
    if (position - at).abs() > 4 { continue }
    if word.item.follows_space { text += " " }
    text += if position == at { "[{word.item.typed()}]" } else { word.item.typed() }
  }

  text.trim()
}

data Output { readings: Text = "", check: Text = "", totals: report.Totals = report.Totals {} }

fn Model.print(self, edit output: Output) {
  for at, word in @words {
    if word.item.is_mark { continue }
    heading = "in:{word.item.line}:{word.item.column}: {word.item.typed()}"
    output.totals.words += 1
    output.readings += "{heading}\n"
    for line in word.readings.map(reading => reading.shown()) + word.losses {
      output.readings += "  {line}\n"
    }

    if word.readings.is_empty() {
      output.totals.unknown += 1
      output.readings += "  unknown\n"
    }

    right = word.suggestion else continue
    output.totals.suggestions += 1
    output.check += "{heading} -> {right}\n  {@excerpt(at)}\n"
    for reason in @reasons(at) { output.check += "  {reason}\n" }
  }
}

fn real_output(grammar: Grammar, without_tags: [Text], article: Article) -> Output {
  var output = Output {}
  tokens.each_sentence(article.text, written => {
    sentence = grammar.analyze(written, without_tags)
    output.readings += drawn.visible(report.readings("in", sentence, grammar.rules))
    output.check += drawn.visible(report.suggestions("in", sentence, grammar, edit output.totals))
  })

  output
}

// Returns what both printed.
fn compare(seed: u64, has_swaps: Bool = false, tag_count: Size = 0) -> Output {
  var rng = random.new(seed), expected = Output {}
  var language = drawn.language(edit rng)
  if has_swaps { language.add_forms(edit rng) }
  book = drawn_rules.rulebook(edit rng, language, has_swaps)
  article = drawn.article(edit rng, language)
  tags = language.entries.flat_map(entry => entry.tags)
  without_tags = List.filled_by(tag_count, _ => drawn.pick(edit rng, tags))
  for sentence in article.sentences {
    Model(language, book.rules, without_tags, sentence).print(edit expected)
  }

  grammar = samples.grammar_in(edit rng, language, book.file, article.line_end)
  found = real_output(grammar, without_tags, article)
  if found != expected {
    files = [language.alphabet_file(), language.mutations_file(), language.words_file(), book.file]
    Console.print("{files.join("\n")}\nwithout {without_tags}\n{article.text}")
  }

  expect found == expected
  found
}

test "the checker agrees with the model" (seed: u64) { _ = compare(seed) }

// This fails if the drawing is changed so that the model has little left to check.
test "it agrees on plenty of removals, corrections and explanations" {
  set_time_limit(120s)
  var removals = 0, corrections = 0, explained = 0
  for seed in 0..2_000 {
    output = compare(u64(seed))
    removals += output.readings.count("  not ")
    corrections += output.totals.suggestions
    explained += output.check.count(" is not ")
  }

  expect removals > 2_000 and corrections > 500 and explained > 250
}

test "the checker agrees with the model on swaps" (seed: u64) { _ = compare(seed, has_swaps: true) }

test "it agrees on plenty of swaps" {
  set_time_limit(120s)
  var swaps = 0, linked = 0
  for seed in 0..2_500 {
    output = compare(u64(seed), has_swaps: true)
    swaps += output.check.count("\n  write-")
    linked += output.check.count("\n  with ")
  }

  expect swaps > 1_000 and linked > 100
}

type TagCount = Int where 1 <= it <= 5

test "the checker agrees with the model on --without" (
  seed: u64,
  has_swaps: Bool,
  count: TagCount,
) {
  _ = compare(seed, has_swaps, count)
}

test "it agrees on plenty of readings that are left out" {
  set_time_limit(120s)
  var left_out = 0, explained = 0
  for seed in 0..1_500 {
    output = compare(u64(seed), has_swaps: seed % 2 == 0, tag_count: 1 + seed % 3)
    left_out += output.readings.count("by --without")
    explained += output.check.count("by --without")
  }

  expect left_out > 3_000 and explained > 300
}
