// Compares the checker with a slow model, on generated rules and sentences. The model is written
// from the spec and README.md, and calls nothing of the real code's.
import ./report
import ./samples
import ./tokens

type Tag = noun | verb | adj | place | article
type Mutation = radical | soft | nasal

// Some lines of the sample word list, with their spellings worked out by hand.
table Entry | tag: Tag | radical: Str | soft: Str | nasal: Str {
  the       | :article | "y"          | "y"       | "y"
  song      | :noun    | "cân"        | "gân"     | "nghân"
  sings     | :verb    | "cân"        | "gân"     | "nghân"
  sister    | :noun    | "chwaer"     | "chwaer"  | "chwaer"
  trunk     | :noun    | "Bôn"        | "Fôn"     | "Môn"
  anglesey  | :place   | "Môn"        | "Fôn"     | "Môn"
  blue      | :adj     | "glas"       | "las"     | "nglas"
  blueness  | :noun    | "glas"       | "las"     | "nglas"
}

table Written   | text: Str {
  song          | "cân"
  soft_song     | "gân"
  blue          | "las"
  anglesey      | "Môn"
  soft_anglesey | "Fôn"
  sister        | "chwaer"
  the           | "y"
  unknown       | "xyz"
}

table Verb | text: Str {
  may      | "may be"
  must     | "is"
  cannot   | "cannot be"
}

type Offset = Int where -2 <= it <= 2
type Action = keep | discard | ask(Mutation)
data Pattern { tag: Tag, is_negated: Bool }

data Condition { offset: Offset, verb: Verb, pattern: Pattern, skipping: Pattern? }
  where offset != 0 or skipping is none

data Rule { action: Action, target: Pattern, condition: Condition? }
  where not (action is :ask(_) and condition is some(asked) and asked.verb == :may)

type Sentence = List<Written> where it.size <= 6

fn Entry.spelled(self, mutation: Mutation) -> Text {
  match mutation {
    :radical => @radical
    :soft => @soft
    :nasal => @nasal
  }
}

fn Pattern.takes(self, entry: Entry) -> Bool { (entry.tag == @tag) != @is_negated }

fn Pattern.source(self) -> Text {
  if @is_negated { "not {@tag.name}" } else { @tag.name }
}

fn Rule.source(self, number: Int) -> Text {
  action = match @action {
    :keep => "keep"
    :discard => "discard"
    :ask(mutation) => "expect {mutation.name} on"
  }

  heading = "r{number}: {action} {@target.source()}\n"
  condition = @condition else return heading
  skipping = condition.skipping.map(skipped => " skipping {skipped.source()}") else ""
  "{heading}if {condition.offset} {condition.verb.text} {condition.pattern.source()}{skipping}\n"
}

type Outcome = matched | missed | edge | unknown

// What the search finds under each way of choosing the neighbors' readings.
fn Condition.outcomes(self, readings: [List<Entry>], at: Int) -> List<Outcome> {
  entries = readings.get(at) else return [:edge]
  if entries.is_empty() { return [:unknown] }

  var found = List<Outcome>()
  for entry in entries {
    if @skipping is some(skipped) and skipped.takes(entry) {
      found.append(@outcomes(readings, at + @offset.sign()))
    } else {
      found.push(if @pattern.takes(entry) { :matched } else { :missed })
    }
  }

  found
}

fn Rule.applies(self, readings: [List<Entry>], at: Int) -> Bool {
  condition = @condition else return true
  outcomes = condition.outcomes(readings, at + condition.offset)
  match condition.verb {
    :may => outcomes.has(:matched)
    :must => outcomes.all(outcome => outcome == :matched)
    :cannot => outcomes.all(outcome => outcome is :missed | :edge)
  }
}

fn remaining(sentence: Sentence, rules: [Rule]) -> List<List<Entry>> {
  var readings = sentence.map(word => {
    Entry.all.filter(entry => Mutation.all.any(mutation => entry.spelled(mutation) == word.text))
  })

  // No word has more than two readings, so a round for each word is enough.
  for _ in sentence {
    for rule in rules.filter(rule => rule.action is :keep | :discard) {
      for at in 0..readings.size {
        left = readings[at].filter(entry => rule.target.takes(entry) == (rule.action == :keep))
        if rule.applies(readings, at) and not left.is_empty() { readings[at] = left }
      }
    }
  }

  readings
}

fn correction(rules: [Rule], readings: [List<Entry>], at: Int) -> Text? {
  var spellings = List<Text>()
  for entry in readings[at] {
    var is_covered = false
    for rule in rules {
      if rule.action is :ask(mutation) and rule.target.takes(entry) and rule.applies(readings, at) {
        spellings.push_unique(entry.spelled(mutation))
        is_covered = true
      }
    }

    if not is_covered { return none }
  }

  if spellings is [only] { only } else { none }
}

test "the checker agrees with the model" (sentence: Sentence, rules: List<Rule>) {
  readings = remaining(sentence, rules)
  var expected = List<Text>(), rules_file = ""
  for at, word in sentence {
    if correction(rules, readings, at) is some(right) and right != word.text {
      expected.push("in:{at + 1}:1: {word.text} -> {right}")
    }
  }

  for number, rule in rules { rules_file += rule.source(number) }
  grammar = samples.grammar_of(rules_file)
  var output = "", totals = report.Totals {}, tags = List<List<Text>>()
  tokens.each_sentence(sentence.map(word => word.text).join("\n"), written => {
    analyzed = grammar.analyze(written)
    tags += analyzed.map(word => word.readings.map(reading => copy reading.entry.tags[0]))
    output += report.suggestions("in", analyzed, grammar, edit totals)
  })

  expect tags == readings.map(entries => entries.map(entry => "{entry.tag.name}"))
  expect output.lines().filter(line => line.starts_with("in:")).join("\n") == expected.join("\n")
}
