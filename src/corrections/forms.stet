// Chooses the form of a reading, as the `write` rules say.
part of corrections

// The listed word that a reading should be written as, and whether a rule named it.
data Form { entry: Frozen<Entry>, is_named: Bool }

// This is none if the rules name different words.
fn Context.form_of(self, reading: Reading) -> Form? {
  claim if result is some(form) { @is_form(reading, form) }
  claim every form: Form {
    if @is_form(reading, form) { result == form }
  }

  named = @grammar.rules.filter_map(rule => @word_named(rule, reading))
  first = named.first() else return Form { entry: reading.entry, is_named: false }
  if named.all(other => other == first) { Form { entry: first, is_named: true } } else { none }
}

// A reading's form, if that's another word.
fn Context.swap_for(self, reading: Reading) -> Frozen<Entry>? {
  form = try @form_of(reading)
  if form.entry.word == reading.entry.word { none } else { form.entry }
}

// The listed word that a `write` rule wants for one reading, or none if it doesn't apply to it.
fn Context.word_named(self, rule: Rule, reading: Reading) -> Frozen<Entry>? {
  claim if rule.action is :write(named)
      and rule.target.matches(reading)
      and every condition in rule.conditions { condition.holds(@sentence, @at, @next_letter()) } {
    result == @grammar.word_list.find(named, reading.entry.tags)
  } else {
    result is none
  }

  :write(word) = rule.action else return none
  if not rule.target.matches(reading) { return none }
  if not rule.fits(@sentence, @at, @next_letter()) { return none }
  @grammar.word_list.find(word, reading.entry.tags)
}

// The first letter of the next word's suggestion, or of that word as written if it has none.
fn Context.next_letter(self) -> Letter? {
  word = try @sentence.get(@at + 1)
  @grammar.changes.alphabet.first_letter(normalize.spelling(@next_suggestion else word.token.text))
}

// Every `write` rule that applies names this word. If none applies, it's the reading's own.
spec fn Context.is_form(self, reading: Reading, form: Form) -> Bool {
  form.is_named == (any rule in @grammar.rules { @word_named(rule, reading) is not none })
    and (form.is_named or form.entry == reading.entry)
    and every rule in @grammar.rules {
      if @word_named(rule, reading) is some(named) { named == form.entry }
    }
}
