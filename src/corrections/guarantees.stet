// What's proved of the suggestions, beyond the claims of each function.
part of corrections

// Only a listed word is corrected. However it's read, either only its start changes, or it becomes
// a listed word that has the same tags and that a rule names.
pub proof fn swaps_or_changes_only_the_start(context: Context, reading: Reading) {
  spec word = context.word()

  require is_faithful(word, context.grammar)
  require word.token.kind == :word and word.readings.has(reading)

  spec stem = context.grammar.changes.stem(reading.entry.word)
  claim context.grammar.word_list.entries.has(reading.entry)
  claim if reading.entry.spelling(context.grammar.changes, reading.mutation) returns _ {
    normalize.spelling(word.token.text).ends_with(stem)
  }

  claim if context.suggest() is some(spelling) {
    if context.swap_for(reading) is some(swap) {
      spelling.ends_with(context.grammar.changes.stem(swap.word))
        and context.grammar.word_list.entries.has(swap)
        and (every tag: Text { swap.tags.has(tag) == reading.entry.tags.has(tag) })
        and any rule in context.grammar.rules {
          rule.action is :write(named) and named == swap.word and rule.target.matches(reading)
        }
    } else {
      spelling.ends_with(stem)
    }
  }

  prove context.grammar.word_list.allows(word.token.text, reading)
  prove reading.is_spelled(normalize.spelling(word.token.text), context.grammar.changes)
  prove reading.entry.word.ends_with(stem)
}

// Half a word is never corrected, even if it looks like a listed one.
pub proof fn leaves_halves_alone(grammar: Grammar, sentence: [Word], at: Size) {
  require at < sentence.size and is_faithful(sentence[at], grammar)
  claim if sentence[at].token.kind == :half {
    sentence[at].is_unknown() and suggest_all(grammar, sentence)[at] is none
  }
}

// Each `begins` behind a suggestion is true of the sentence once all the suggestions are taken.
pub proof fn begins_is_true_once_corrected(
  grammar: Grammar,
  sentence: [Word],
  at: Size,
  rule: Rule,
) {
  require at < sentence.size

  spec suggested = suggest_all(grammar, sentence)
  claim if suggested[at] is not none
      and Context(grammar, sentence, at, suggested).rules_behind().has(rule) {
    every condition in rule.conditions {
      if condition.verb == :begins {
        sentence.get(at + 1) is some(word)
          and word.token.kind == :word
          and not word.is_unknown()
          and grammar.changes.alphabet.first_letter(
            normalize.spelling(suggested[at + 1] else word.token.text)
          ) is some(letter)
          and condition.pattern.matches_letter(letter)
      }
    }
  }
}

// With no `write` rule, nothing is swapped, and the `expect` rules alone say how to spell a
// reading.
pub proof fn only_mutates_without_write_rules(context: Context, reading: Reading, spelling: Text) {
  require every rule in context.grammar.rules { rule.action is not :write(_) }
  claim context.swap_for(reading) is none
  claim (context.agreed_spelling(reading) == spelling)
    == ((any rule in context.grammar.rules { context.mutation_asked(rule, reading) is not none })
      and every rule in context.grammar.rules {
        if context.mutation_asked(rule, reading) is some(mutation) {
          spelling == reading.entry.spelling(context.grammar.changes, mutation)
        }
      })
}
