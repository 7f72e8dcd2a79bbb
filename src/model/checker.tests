// A slow model of all that the commands print. It's written from the spec and README.md, and calls
// nothing of the real code's. comparison.tests compares the two.
import unicode
import ../drawn_rules { Choice, Condition, Pattern, Rule }
import ../report
import ./lookup { Entry, Item, Language, Reading, Style }

data Word { item: Item, readings: List<Reading>, losses: List<Text> = [], suggestion: Text? = none }

// A sentence, as the rules have left it so far.
pub type Model { language: Language, rules: List<Rule>, words: List<Word> }

type Outcome = matched | missed | edge | unknown

fn Model.has(self, reading: Reading, choice: Choice) -> Bool {
  match choice {
    :tag(tag) => reading.entry.tags.has(tag)
    :word(word) => reading.entry.word == word
    :letter(letter) => @language.first_letter(reading.entry.word) == letter
    :mutation(mutation) => reading.mutation == mutation
    :set(_, members) => members.any(member => @has(reading, member))
  }
}

fn Model.takes(self, pattern: Pattern, reading: Reading) -> Bool {
  for term in pattern.terms {
    count = term.choices.count(choice => @has(reading, choice))
    if (term.is_negated and count > 0) or (not term.is_negated and count == 0) { return false }
  }

  true
}

// What the search finds, and where, under each way of choosing the neighbors' readings.
fn Model.outcomes(self, condition: Condition, at: Int) -> List<(Outcome, Int)> {
  word = @words.get(at) else return [(:edge, at)]
  if word.readings.is_empty() { return [(:unknown, at)] }

  var found = List<(Outcome, Int)>(), is_skipped = false
  for reading in word.readings {
    if condition.skipping is some(skipped) and @takes(skipped, reading) {
      is_skipped = true
    } else {
      found.push((if @takes(condition.pattern, reading) { :matched } else { :missed }, at))
    }
  }

  if is_skipped {
    found.append(@outcomes(condition, at + condition.offset.sign()))
  }

  found
}

fn Model.applies(self, rule: Rule, at: Int) -> Bool {
  rule.conditions.all(condition => {
    outcomes = @outcomes(condition, at + condition.offset).map(found => found.0)
    match condition.verb {
      :may => outcomes.has(:matched)
      :must => outcomes.all(outcome => outcome == :matched)
      :cannot => outcomes.all(outcome => outcome is :missed | :edge)
      :begins => @begins(condition.pattern, at + 1)
    }
  })
}

fn Model.begins(self, letters: Pattern, at: Int) -> Bool {
  word = @words.get(at) else return false
  if word.item.is_mark or word.readings.is_empty() { return false }

  spelling = unicode.lower(word.suggestion else word.item.plain)
  as_if_listed = Reading { entry: Entry { word: spelling, tags: [] }, mutation: "radical" }
  @language.first_letter(spelling) is not none and @takes(letters, as_if_listed)
}

fn cited(rule: Rule) -> Text {
  "{rule.name} (rules.txt:{rule.line})" + (rule.reason.map(reason => ": {reason}") else "")
}

fn Model.leave_out(edit self, tag: Text) {
  for edit word in @words {
    tagged = word.readings.filter(reading => reading.entry.tags.has(tag))
    if tagged == word.readings { continue }
    for lost in tagged { word.losses.push("not {lost.shown()}, by --without {tag}") }
    word.readings.retain(reading => not tagged.has(reading))
  }
}

fn Model.try_each_rule(edit self) {
  for rule in @rules.filter(rule => rule.action is :keep | :discard) {
    for at in 0..@words.size {
      had = copy @words[at].readings
      left = had.filter(reading => @takes(rule.target, reading) == (rule.action == :keep))
      if left.is_empty() or not @applies(rule, at) { continue }
      for lost in had.filter(reading => not left.has(reading)) {
        @words[at].losses.push("not {lost.shown()}, by {cited(rule)}")
      }

      @words[at].readings = left
    }
  }
}

pub fn Model.new(
  language: Language,
  rules: [Rule],
  without_tags: [Text],
  sentence: [Item],
) -> Model {
  words = sentence.map(item => Word { item, readings: language.readings(item) })
  var model = Model { language, rules, words }
  for tag in without_tags { model.leave_out(tag) }
  loop {
    before = copy model.words
    model.try_each_rule()
    if model.words == before { break }
  }

  // Each pass settles at least one more word, whichever way the suggestions depend on each other.
  for _ in 0..sentence.size {
    suggestions = List.filled_by(sentence.size, at => model.correction(at))
    if suggestions == model.words.map(word => word.suggestion) { break }
    for at, suggestion in suggestions { model.words[at].suggestion = suggestion }
  }

  model
}

// The `write` and `expect` rules that apply to a reading.
fn Model.rules_for(self, at: Int, reading: Reading) -> List<Rule> {
  @rules.filter(
    rule => @takes(rule.target, reading) and @applies(rule, at) and match rule.action {
      :keep | :discard => false
      :ask(_) => true
      :write(word) => not @listings(word, reading).is_empty()
    }
  )
}

fn Model.listings(self, word: Str, reading: Reading) -> List<Entry> {
  tags = reading.entry.tags.sorted()
  @language.entries.filter(entry => entry.word == word and entry.tags.sorted() == tags)
}

fn Model.correction(self, at: Int) -> Text? {
  var spellings = List<Text>(), swaps = List<Entry>()
  for reading in @words[at].readings {
    var forms = List<Text>(), mutations = List<Text>()
    for rule in @rules_for(at, reading) {
      if rule.action is :write(word) { forms.push_unique(word) }
      if rule.action is :ask(mutation) { mutations.push(mutation) }
    }

    if forms.size > 1 or (forms + mutations).is_empty() { return none }
    if mutations.is_empty() { mutations.push(reading.mutation) }
    form = Entry { ..reading.entry, word: forms.first() else reading.entry.word }
    if form != reading.entry { swaps.append(@listings(form.word, reading)) }
    for mutation in mutations { spellings.push_unique(@language.spelled(form, mutation)) }
  }

  item = @words[at].item
  [right] = spellings else return none
  if right == item.plain { return none }
  if swaps.is_empty() { item.style.write(right) } else { @with_capitals(at, right, swaps) }
}

fn Model.with_capitals(self, at: Int, swapped: Str, listed: [Entry]) -> Text {
  item = @words[at].item
  is_single_capital = item.style == :capital and item.plain.char_count() == 1
  deciding = @words.get(if is_single_capital { at + 1 } else { at })
  if deciding?.item.style == :headline { return unicode.upper(swapped) }
  if item.style == :lower and listed.any(entry => not entry.needs_capital) { return swapped }
  if swapped == "'r" { "'R" } else { Style.capital.write(swapped) }
}

fn Model.reasons(self, at: Int) -> List<Text> {
  var reasons = List<Text>(), involved: List<Int> = [at]
  applied = @words[at].readings.flat_map(reading => @rules_for(at, reading))
  for rule in @rules.filter(rule => applied.has(rule)) {
    reasons.push(cited(rule))
    for condition in rule.conditions {
      nearest = at + condition.offset
      farthest = (@outcomes(condition, nearest).last() else panic("a search ends somewhere")).1
      for seen in min(nearest, farthest)..=max(nearest, farthest) { involved.push(seen) }
    }
  }

  for position in involved {
    word = @words.get(position) else continue
    for loss in word.losses { reasons.push_unique("{word.item.typed()} is {loss}") }
  }

  has_begins = applied.any(rule => rule.conditions.any(condition => condition.verb == :begins))
  if has_begins and @words[at + 1].suggestion is some(right) {
    reasons.push("with {@words[at + 1].item.typed()} -> {right}")
  }

  reasons
}

fn Model.excerpt(self, at: Int) -> Text {
  var text = ""
  for position, word in @words {
    if (position - at).abs() > 4 { continue }
    if word.item.follows_space { text += " " }
    text += if position == at { "[{word.item.typed()}]" } else { word.item.typed() }
  }

  text.trim()
}

pub data Output { readings: Text = "", check: Text = "", totals: report.Totals = report.Totals {} }

pub fn Model.print(self, edit output: Output) {
  for at, word in @words {
    if word.item.is_mark { continue }
    heading = "in:{word.item.line}:{word.item.column}: {word.item.typed()}"
    output.totals.words += 1
    output.readings += "{heading}\n"
    for line in word.readings.map(reading => reading.shown()) + word.losses {
      output.readings += "  {line}\n"
    }

    if word.readings.is_empty() {
      output.totals.unknown += 1
      output.readings += "  unknown\n"
    }

    right = word.suggestion else continue
    output.totals.suggestions += 1
    output.check += "{heading} -> {right}\n  {@excerpt(at)}\n"
    for reason in @reasons(at) { output.check += "  {reason}\n" }
  }
}
