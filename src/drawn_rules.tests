// Random rules for the model's tests, as plain data and as the text of their file.
import random { Rng }
import ./drawn { pick }
import ./model/lookup { Language }

pub type Choice =
  | tag(Text)
  | word(Text)
  | letter(Text)
  | mutation(Text)
  | set(name: Text, members: List<Choice>)

pub data Term { choices: List<Choice>, is_negated: Bool }
pub data Pattern { terms: List<Term> }

pub table Verb | text: Str {
  may          | "may be"
  must         | "is"
  cannot       | "cannot be"
  begins       | "begins"
}

pub data Condition { offset: Int, verb: Verb, pattern: Pattern, skipping: Pattern? }
pub type Action = keep | discard | ask(Text) | write(Text)

pub data Rule {
  name: Text,
  line: Int,
  action: Action,
  target: Pattern,
  conditions: List<Condition>,
  reason: Text?,
}

pub data Rulebook { file: Text, rules: List<Rule> }

pub fn rulebook(edit rng: Rng, language: Language, has_swaps: Bool) -> Rulebook {
  var file = "", sets = List<Choice>(), rules = List<Rule>()
  for number in 0..rng.below(3) {
    members = [choice(edit rng, language, sets), choice(edit rng, language, sets)]
    file += "set sậ{number} = {members.map(member => member.source()).join(" ")}\n"
    sets.push(:set("sậ{number}", copy members[..]))
  }

  fewest = if has_swaps { 4 } else { 0 }  // so that neighbors often both get a suggestion
  for number in 0..fewest + rng.below(9) {
    var drawn_rule = rule(edit rng, language, sets, "rê{number}", file.count("\n") + 1)
    if has_swaps and rng.chance(0.4) { drawn_rule.make_swap(edit rng, language) }
    file += drawn_rule.source()
    rules.push(drawn_rule)
  }

  Rulebook { file, rules }
}

fn rule(edit rng: Rng, language: Language, sets: [Choice], name: Str, line: Int) -> Rule {
  asked = Action.ask(mutation(edit rng, language))
  action = pick(edit rng, [Action.keep, :discard, asked, asked])
  target = pattern(edit rng, language, sets)
  var conditions = List<Condition>()
  for _ in 0..pick(edit rng, [0, 1, 1, 1, 2, 3]) {
    offset = pick(edit rng, [-3, -2, -1, -1, 0, 1, 1, 2])
    verb =
      pick(edit rng, [Verb.may, :must, :cannot].filter(verb => verb != :may or action != asked))
    has_skipping = offset != 0 and rng.chance(0.4)
    skipping = if has_skipping { some(pattern(edit rng, language, sets)) } else { none }
    conditions.push(Condition {
      offset,
      verb,
      pattern: pattern(edit rng, language, sets),
      skipping,
    })
  }

  // A reason isn't a name, so its accent is printed as it was typed.
  reason: Text? = if rng.chance(0.5) { "Yn o\u{302}l llinell {line}." } else { none }
  Rule { name, line, action, target, conditions, reason }
}

// Turns a rule into a `write` rule. Half of them are for any word, or few would ever apply.
fn Rule.make_swap(edit self, edit rng: Rng, language: Language) {
  @name = "write-{@name}"
  @action = :write(pick(edit rng, language.entries).word)
  @conditions.retain(condition => condition.verb != :may)
  @conditions.truncate(pick(edit rng, [0, 0, 1, 2]))
  for _ in 0..pick(edit rng, [0, 1, 1, 2]) {
    begins = Condition {
      offset: 1,
      verb: :begins,
      pattern: letters(edit rng, language),
      skipping: none,
    }

    @conditions.insert(rng.below(@conditions.size + 1), begins)
  }

  if rng.chance(0.5) {
    @target = Pattern { terms: [Term { choices: [:tag("punctuation")], is_negated: true }] }
  }
}

fn letters(edit rng: Rng, language: Language) -> Pattern {
  var terms = List<Term>()
  for _ in 0..pick(edit rng, [1, 1, 2]) {
    choices = rng.sample(language.letters, 1 + rng.below(6)).map(letter => Choice.letter(letter))
    terms.push(Term { choices, is_negated: rng.chance(0.6) })
  }

  Pattern { terms }
}

fn pattern(edit rng: Rng, language: Language, sets: [Choice]) -> Pattern {
  var terms = List<Term>()
  for _ in 0..pick(edit rng, [1, 1, 1, 2, 3]) {
    var choices = List<Choice>()
    for _ in 0..pick(edit rng, [1, 1, 2, 3]) { choices.push(choice(edit rng, language, sets)) }
    terms.push(Term { choices, is_negated: rng.chance(0.4) })
  }

  Pattern { terms }
}

fn choice(edit rng: Rng, language: Language, sets: [Choice]) -> Choice {
  entry = pick(edit rng, language.entries)
  match rng.below(12) {
    0 => :word(entry.word)
    1 => :letter(pick(edit rng, language.letters))
    2 => :letter(language.first_letter(entry.word) else "a")
    3 => :mutation(mutation(edit rng, language))
    4 => :tag(pick(edit rng, ["punctuation", "fixed"]))
    5 | 6 if not sets.is_empty() => pick(edit rng, sets)
    else => :tag(pick(edit rng, entry.tags))
  }
}

fn mutation(edit rng: Rng, language: Language) -> Text {
  if rng.chance(0.3) { "radical" } else { pick(edit rng, language.mutations) }
}

fn Choice.source(self) -> Text {
  match self {
    :tag(name) | :mutation(name) | :set(name, _) => name
    :word(word) => "\"{word}\""
    :letter(letter) => "{letter}-"
  }
}

fn Pattern.source(self) -> Text {
  parts = @terms.map(term => {
    choices = term.choices.map(each_choice => each_choice.source()).join("|")
    if term.is_negated { "not {choices}" } else { choices }
  })

  parts.join(" ")
}

fn Rule.source(self) -> Text {
  action = match @action {
    :keep => "keep"
    :discard => "discard"
    :ask(asked) => "expect {asked} on"
    :write(word) => "write \"{word}\" for"
  }

  var source = "{@name}: {action} {@target.source()}\n"
  for condition in @conditions {
    skipping = condition.skipping.map(skipped => " skipping {skipped.source()}") else ""
    source += "if {condition.offset} {condition.verb.text} {condition.pattern.source()}{skipping}\n"
  }

  if @reason is some(reason) { source += "because {reason}\n" }
  source
}
