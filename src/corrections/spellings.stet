// Finds the spelling that all of a word's readings, and all the rules that apply to them, agree on.
part of corrections

// The normalized spelling to suggest for the word.
pub fn Context.suggest(self) -> Text? {
  spec word = @word()
  spec written = normalize.spelling(word.token.text)

  claim if word.is_unknown() { result is none }
  claim if result is some(spelling) {
    spelling != written and every reading in word.readings { @calls_for(reading, spelling) }
  }

  // Only the first letter of a reading's form ever changes.
  claim if result is some(spelling) {
    every reading in word.readings {
      @form_of(reading) is some(form) and spelling.ends_with(@grammar.changes.stem(form.entry.word))
    }
  }

  // No correction that they all call for is missed.
  claim every spelling: Text {
    if not word.is_unknown()
        and spelling != written
        and every reading in word.readings { @calls_for(reading, spelling) } {
      result == spelling
    }
  }

  // A writer who has followed any `expect` rule that applies, in the right form, is never
  // corrected.
  claim every reading in word.readings {
    every rule in @grammar.rules {
      if @mutation_asked(rule, reading) is some(mutation)
          and @form_of(reading) is some(form)
          and form.entry.spelling(@grammar.changes, mutation) == written {
        result is none
      }
    }
  }

  readings = @word().readings
  wanted = try @agreed_spelling(try readings.first())
  if wanted == normalize.spelling(@word().token.text) { return none }
  for reading in readings[1..] {
    if @agreed_spelling(reading) != wanted { return none }
  }

  wanted
}

// This is none if no rule applies, or if the rules disagree.
fn Context.agreed_spelling(self, reading: Reading) -> Text? {
  claim if result is some(spelling) { @calls_for(reading, spelling) }
  claim every spelling: Text {
    if @calls_for(reading, spelling) { result == spelling }
  }

  claim if result is some(spelling) {
    @form_of(reading) is some(chosen)
      and spelling.ends_with(@grammar.changes.stem(chosen.entry.word))
  }

  form = try @form_of(reading)
  asked = @grammar.rules.filter_map(rule => {
    form.entry.spelling(@grammar.changes, try @mutation_asked(rule, reading))
  })

  if asked.is_empty() and form.is_named {
    return form.entry.spelling(@grammar.changes, reading.mutation)
  }

  first = try asked.first()
  if asked.all(other => other == first) { first } else { none }
}

// The mutation that an `expect` rule wants for one reading, or none if it doesn't apply to it.
fn Context.mutation_asked(self, rule: Rule, reading: Reading) -> Text? {
  claim if rule.action is :expect_mutation(expected)
      and rule.target.matches(reading)
      and every condition in rule.conditions { condition.holds(@sentence, @at) } {
    result == expected
  } else {
    result is none
  }

  :expect_mutation(mutation) = rule.action else return none
  if not (rule.target.matches(reading) and rule.fits(@sentence, @at)) { return none }
  mutation
}

// Some rule applies to the reading, and all that do ask for this spelling of it.
spec fn Context.calls_for(self, reading: Reading, spelling: Str) -> Bool {
  (any rule in @grammar.rules { @applies(rule, reading) }) and every rule in @grammar.rules {
    if @applies(rule, reading) { @asks_for(rule, reading, spelling) }
  }
}

// An `expect` rule asks for its mutation of the reading's form. A `write` rule goes along with any
// of those, and if there are none, it asks for the reading's own mutation.
spec fn Context.asks_for(self, rule: Rule, reading: Reading, spelling: Str) -> Bool {
  form = @form_of(reading) else return false
  if @mutation_asked(rule, reading) is some(mutation) {
    return spelling == form.entry.spelling(@grammar.changes, mutation)
  }

  if @word_named(rule, reading) is none { return false }
  if every other in @grammar.rules { @mutation_asked(other, reading) is none } {
    return spelling == form.entry.spelling(@grammar.changes, reading.mutation)
  }

  any other in @grammar.rules {
    @mutation_asked(other, reading) is some(expected)
      and spelling == form.entry.spelling(@grammar.changes, expected)
  }
}
