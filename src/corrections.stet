// Decides whether a word is misspelled, given the readings that remain.
import ./grammar { Grammar, is_faithful }
import ./lexicon { Reading }
import ./mutations { Table }
import ./rules { Rule }
import ./words { Word }
import ./writing

// The normalized spelling to suggest for the word at a position.
pub fn suggest(grammar: Grammar, sentence: [Word], at: Size) -> Text? {
  require at < sentence.size
  spec word = sentence[at]
  spec written = writing.normalize(word.token.text)

  claim if word.is_unknown() { result is none }
  claim if result is some(spelling) {
    spelling != written
      and every reading in word.readings { calls_for(grammar, sentence, at, reading, spelling) }
  }

  // No correction that they all call for is missed.
  claim every spelling: Text {
    if not word.is_unknown()
        and spelling != written
        and every reading in word.readings { calls_for(grammar, sentence, at, reading, spelling) } {
      result == spelling
    }
  }

  // A writer who has followed any rule that applies is never corrected.
  claim every reading in word.readings {
    every rule in grammar.rules {
      if asked_by(rule, grammar.changes, sentence, at, reading) == written { result is none }
    }
  }

  readings = sentence[at].readings
  wanted = try agreed_spelling(grammar, sentence, at, try readings.first())
  if wanted == writing.normalize(sentence[at].token.text) { return none }
  for reading in readings[1..] {
    if agreed_spelling(grammar, sentence, at, reading) != wanted { return none }
  }

  wanted
}

// The suggestion as it's printed, in the writer's own capitals and accents.
pub fn suggest_as_typed(grammar: Grammar, sentence: [Word], at: Size) -> Text? {
  require at < sentence.size
  claim if suggest(grammar, sentence, at) is some(spelling) {
    result is some(typed) and (writing.normalize(typed) == spelling or typed == spelling)
  } else {
    result is none
  }

  spelling = try suggest(grammar, sentence, at)
  word = sentence[at]
  writing.respell(word.token.text, spelling, grammar.changes.stem(word.readings[0].entry.word))
}

// Only a listed word is corrected, and only its start changes, however it's read.
pub proof fn changes_only_the_start(
  grammar: Grammar,
  sentence: [Word],
  at: Size,
  reading: Reading,
) {
  require at < sentence.size and is_faithful(sentence[at], grammar)

  spec word = sentence[at]

  require word.token.kind == :word and word.readings.has(reading)

  spec stem = grammar.changes.stem(reading.entry.word)
  claim grammar.word_list.entries.has(reading.entry)
  claim if reading.entry.spelling(grammar.changes, reading.mutation) returns _ {
    writing.normalize(word.token.text).ends_with(stem)
  }

  claim if suggest(grammar, sentence, at) is some(spelling) { spelling.ends_with(stem) }

  prove grammar.word_list.allows(word.token.text, reading)
  prove reading.is_spelled(writing.normalize(word.token.text), grammar.changes)
  prove reading.entry.word.ends_with(stem)
}

// The rules that ask for a spelling of any of the word's readings.
pub fn rules_behind(grammar: Grammar, sentence: [Word], at: Size) -> List<Rule> {
  require at < sentence.size

  // A correction is shown with every rule that asks for it, and with no other. There's always one.
  claim if suggest(grammar, sentence, at) is some(spelling) {
    not result.is_empty() and every rule: Rule {
      result.has(rule)
        == (grammar.rules.has(rule) and any reading in sentence[at].readings {
          asked_by(rule, grammar.changes, sentence, at, reading) == spelling
        })
    }
  }

  grammar.rules.filter(rule => sentence[at].readings.any(reading => {
    asked_by(rule, grammar.changes, sentence, at, reading) is not none
  }))
}

// The spelling that a rule wants for one reading, or none if the rule doesn't apply to it.
fn asked_by(rule: Rule, changes: Table, sentence: [Word], at: Size, reading: Reading) -> Text? {
  claim if rule.action is :expect_mutation(expected)
      and rule.target.matches(reading)
      and every condition in rule.conditions { condition.holds(sentence, at) } {
    result == reading.entry.spelling(changes, expected)
  } else {
    result is none
  }

  :expect_mutation(mutation) = rule.action else return none
  if not (rule.target.matches(reading) and rule.fits(sentence, at)) { return none }
  reading.entry.spelling(changes, mutation)
}

// This is none if no rule applies, or if the rules disagree.
fn agreed_spelling(grammar: Grammar, sentence: [Word], at: Size, reading: Reading) -> Text? {
  claim if result is some(spelling) { calls_for(grammar, sentence, at, reading, spelling) }
  claim every spelling: Text {
    if calls_for(grammar, sentence, at, reading, spelling) { result == spelling }
  }

  asked = grammar.rules.filter_map(rule => asked_by(rule, grammar.changes, sentence, at, reading))
  first = try asked.first()
  if asked.all(other => other == first) { first } else { none }
}

// Some rule asks for this spelling of the reading, and none asks for another.
spec fn calls_for(
  grammar: Grammar,
  sentence: [Word],
  at: Size,
  reading: Reading,
  spelling: Str,
) -> Bool {
  (any rule in grammar.rules {
    asked_by(rule, grammar.changes, sentence, at, reading) is not none
  })
    and every rule in grammar.rules {
      if asked_by(rule, grammar.changes, sentence, at, reading) is some(asked) { asked == spelling }
    }
}
