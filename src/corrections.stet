// Decides whether a word is misspelled, given the readings that remain.
import ./alphabet { Letter }
import ./capitals
import ./grammar { Grammar, is_faithful }
import ./lexicon { Entry, Reading }
import ./normalize
import ./rules { Rule }
import ./words { Word }

// Each word's suggestion, as it's printed. One can depend on the next, so this works backward.
pub fn suggest_all(grammar: Grammar, sentence: [Word]) -> List<Text?> {
  claim result.size == sentence.size
  claim every at in 0..sentence.size {
    result[at] == Context(grammar, sentence, at, result).suggest_as_typed()
  }

  var suggested: List<Text?> = List.filled(sentence.size, none)
  for at in reverse 0..sentence.size {
    suggested[at] = Context(grammar, sentence, at, suggested).suggest_as_typed()
  }

  suggested
}

// One word of a sentence, with all that its suggestion depends on.
pub data Context { grammar: read Grammar, sentence: [Word], at: Size, next_suggestion: Text? }
  where at < sentence.size

// Of the sentence's suggestions, only the next word's has to be known yet.
pub fn Context.new(grammar: Grammar, sentence: [Word], at: Size, suggested: [Text?]) -> Context {
  from grammar, sentence

  Context { grammar, sentence, at, next_suggestion: suggested.get(at + 1) else none }
}

pub fn Context.word(self) -> read Word { @sentence[@at] }

// The normalized spelling to suggest for the word.
pub fn Context.suggest(self) -> Text? {
  spec word = @word()
  spec written = normalize.spelling(word.token.text)

  claim if word.is_unknown() { result is none }
  claim if result is some(spelling) {
    spelling != written and every reading in word.readings { @calls_for(reading, spelling) }
  }

  // Only the first letter of a reading's form ever changes.
  claim if result is some(spelling) {
    every reading in word.readings {
      @form_of(reading) is some(form) and spelling.ends_with(@grammar.changes.stem(form.entry.word))
    }
  }

  // No correction that they all call for is missed.
  claim every spelling: Text {
    if not word.is_unknown()
        and spelling != written
        and every reading in word.readings { @calls_for(reading, spelling) } {
      result == spelling
    }
  }

  // A writer who has followed any `expect` rule that applies, in the right form, is never
  // corrected.
  claim every reading in word.readings {
    every rule in @grammar.rules {
      if @mutation_asked(rule, reading) is some(mutation)
          and @form_of(reading) is some(form)
          and form.entry.spelling(@grammar.changes, mutation) == written {
        result is none
      }
    }
  }

  readings = @word().readings
  wanted = try @agreed_spelling(try readings.first())
  if wanted == normalize.spelling(@word().token.text) { return none }
  for reading in readings[1..] {
    if @agreed_spelling(reading) != wanted { return none }
  }

  wanted
}

// The suggestion as it's printed, in the writer's own capitals and accents.
pub fn Context.suggest_as_typed(self) -> Text? {
  claim if @suggest() is some(spelling) {
    result is some(typed) and (normalize.spelling(typed) == spelling or typed == spelling)
  } else {
    result is none
  }

  spelling = try @suggest()
  word = @word()
  swaps = word.readings.filter_map(reading => @swap_for(reading))
  if swaps.is_empty() {
    capitals.for_mutation(
      word.token.text,
      spelling,
      @grammar.changes.stem(word.readings[0].entry.word),
    )
  } else {
    following = @sentence.get(@at + 1)?.token.text else ""
    capitals.for_swap(word.token.text, spelling, following, swaps.all(swap => swap.needs_capital))
  }
}

// Only a listed word is corrected. However it's read, either only its start changes, or it becomes
// a listed word that has the same tags and that a rule names.
pub proof fn swaps_or_changes_only_the_start(context: Context, reading: Reading) {
  require is_faithful(context.word(), context.grammar)

  spec word = context.word()

  require word.token.kind == :word and word.readings.has(reading)

  spec stem = context.grammar.changes.stem(reading.entry.word)
  claim context.grammar.word_list.entries.has(reading.entry)
  claim if reading.entry.spelling(context.grammar.changes, reading.mutation) returns _ {
    normalize.spelling(word.token.text).ends_with(stem)
  }

  claim if context.suggest() is some(spelling) {
    if context.swap_for(reading) is some(swap) {
      spelling.ends_with(context.grammar.changes.stem(swap.word))
        and context.grammar.word_list.entries.has(swap)
        and (every tag: Text { swap.tags.has(tag) == reading.entry.tags.has(tag) })
        and any rule in context.grammar.rules {
          rule.action is :write(named) and named == swap.word and rule.target.matches(reading)
        }
    } else {
      spelling.ends_with(stem)
    }
  }

  prove context.grammar.word_list.allows(word.token.text, reading)
  prove reading.is_spelled(normalize.spelling(word.token.text), context.grammar.changes)
  prove reading.entry.word.ends_with(stem)
}

// Half a word is never corrected, even if it looks like a listed one.
pub proof fn leaves_halves_alone(grammar: Grammar, sentence: [Word], at: Size) {
  require at < sentence.size and is_faithful(sentence[at], grammar)
  claim if sentence[at].token.kind == :half {
    sentence[at].is_unknown() and suggest_all(grammar, sentence)[at] is none
  }
}

// Each `begins` behind a suggestion is true of the sentence once all the suggestions are taken.
pub proof fn begins_is_true_once_corrected(
  grammar: Grammar,
  sentence: [Word],
  at: Size,
  rule: Rule,
) {
  require at < sentence.size

  spec suggested = suggest_all(grammar, sentence)
  claim if suggested[at] is not none
      and Context(grammar, sentence, at, suggested).rules_behind().has(rule) {
    every condition in rule.conditions {
      if condition.verb == :begins {
        sentence.get(at + 1) is some(word)
          and word.token.kind == :word
          and not word.is_unknown()
          and grammar.changes.alphabet.first_letter(
            normalize.spelling(suggested[at + 1] else word.token.text)
          ) is some(letter)
          and condition.pattern.matches_letter(letter)
      }
    }
  }
}

// With no `write` rule, nothing is swapped, and the `expect` rules alone say how to spell a
// reading.
pub proof fn only_mutates_without_write_rules(context: Context, reading: Reading, spelling: Text) {
  require every rule in context.grammar.rules { rule.action is not :write(_) }
  claim context.swap_for(reading) is none
  claim (context.agreed_spelling(reading) == spelling)
    == ((any rule in context.grammar.rules { context.mutation_asked(rule, reading) is not none })
      and every rule in context.grammar.rules {
        if context.mutation_asked(rule, reading) is some(mutation) {
          spelling == reading.entry.spelling(context.grammar.changes, mutation)
        }
      })
}

// The `write` and `expect` rules that apply to any of the word's readings.
pub fn Context.rules_behind(self) -> List<Rule> {
  // A correction is shown with every rule that asks for it, and with no other. There's always one.
  claim if @suggest() is some(spelling) {
    not result.is_empty() and every rule: Rule {
      result.has(rule)
        == (@grammar.rules.has(rule)
          and any reading in @word().readings { @asks_for(rule, reading, spelling) })
    }
  }

  prove if @suggest() is some(spelling) {
    every rule in @grammar.rules {
      every reading in @word().readings {
        @applies(rule, reading) == @asks_for(rule, reading, spelling)
      }
    }
  }

  @grammar.rules.filter(rule => @word().readings.any(reading => { @applies(rule, reading) }))
}

fn Context.applies(self, rule: Rule, reading: Reading) -> Bool {
  @mutation_asked(rule, reading) is not none or @word_named(rule, reading) is not none
}

// The mutation that an `expect` rule wants for one reading, or none if it doesn't apply to it.
fn Context.mutation_asked(self, rule: Rule, reading: Reading) -> Text? {
  claim if rule.action is :expect_mutation(expected)
      and rule.target.matches(reading)
      and every condition in rule.conditions { condition.holds(@sentence, @at) } {
    result == expected
  } else {
    result is none
  }

  :expect_mutation(mutation) = rule.action else return none
  if not (rule.target.matches(reading) and rule.fits(@sentence, @at)) { return none }
  mutation
}

// The listed word that a `write` rule wants for one reading, or none if it doesn't apply to it.
fn Context.word_named(self, rule: Rule, reading: Reading) -> Frozen<Entry>? {
  claim if rule.action is :write(named)
      and rule.target.matches(reading)
      and every condition in rule.conditions { condition.holds(@sentence, @at, @next_letter()) } {
    result == @grammar.word_list.find(named, reading.entry.tags)
  } else {
    result is none
  }

  :write(word) = rule.action else return none
  if not rule.target.matches(reading) { return none }
  if not rule.fits(@sentence, @at, @next_letter()) { return none }
  @grammar.word_list.find(word, reading.entry.tags)
}

// The first letter of the next word's suggestion, or of that word as written if it has none.
fn Context.next_letter(self) -> Letter? {
  word = try @sentence.get(@at + 1)
  @grammar.changes.alphabet.first_letter(normalize.spelling(@next_suggestion else word.token.text))
}

// The listed word that a reading should be written as, and whether a rule named it.
data Form { entry: Frozen<Entry>, is_named: Bool }

// This is none if the rules name different words.
fn Context.form_of(self, reading: Reading) -> Form? {
  claim if result is some(form) { @is_form(reading, form) }
  claim every form: Form {
    if @is_form(reading, form) { result == form }
  }

  named = @grammar.rules.filter_map(rule => @word_named(rule, reading))
  first = named.first() else return Form { entry: reading.entry, is_named: false }
  if named.all(other => other == first) { Form { entry: first, is_named: true } } else { none }
}

// Every `write` rule that applies names this word. If none applies, it's the reading's own.
spec fn Context.is_form(self, reading: Reading, form: Form) -> Bool {
  form.is_named == (any rule in @grammar.rules { @word_named(rule, reading) is not none })
    and (form.is_named or form.entry == reading.entry)
    and every rule in @grammar.rules {
      if @word_named(rule, reading) is some(named) { named == form.entry }
    }
}

// A reading's form, if that's another word.
fn Context.swap_for(self, reading: Reading) -> Frozen<Entry>? {
  form = try @form_of(reading)
  if form.entry.word == reading.entry.word { none } else { form.entry }
}

// This is none if no rule applies, or if the rules disagree.
fn Context.agreed_spelling(self, reading: Reading) -> Text? {
  claim if result is some(spelling) { @calls_for(reading, spelling) }
  claim every spelling: Text {
    if @calls_for(reading, spelling) { result == spelling }
  }

  claim if result is some(spelling) {
    @form_of(reading) is some(chosen)
      and spelling.ends_with(@grammar.changes.stem(chosen.entry.word))
  }

  form = try @form_of(reading)
  asked = @grammar.rules.filter_map(rule => {
    form.entry.spelling(@grammar.changes, try @mutation_asked(rule, reading))
  })

  if asked.is_empty() and form.is_named {
    return form.entry.spelling(@grammar.changes, reading.mutation)
  }

  first = try asked.first()
  if asked.all(other => other == first) { first } else { none }
}

// Some rule applies to the reading, and all that do ask for this spelling of it.
spec fn Context.calls_for(self, reading: Reading, spelling: Str) -> Bool {
  (any rule in @grammar.rules { @applies(rule, reading) }) and every rule in @grammar.rules {
    if @applies(rule, reading) { @asks_for(rule, reading, spelling) }
  }
}

// An `expect` rule asks for its mutation of the reading's form. A `write` rule goes along with any
// of those, and if there are none, it asks for the reading's own mutation.
spec fn Context.asks_for(self, rule: Rule, reading: Reading, spelling: Str) -> Bool {
  form = @form_of(reading) else return false
  if @mutation_asked(rule, reading) is some(mutation) {
    return spelling == form.entry.spelling(@grammar.changes, mutation)
  }

  if @word_named(rule, reading) is none { return false }
  if every other in @grammar.rules { @mutation_asked(other, reading) is none } {
    return spelling == form.entry.spelling(@grammar.changes, reading.mutation)
  }

  any other in @grammar.rules {
    @mutation_asked(other, reading) is some(expected)
      and spelling == form.entry.spelling(@grammar.changes, expected)
  }
}
