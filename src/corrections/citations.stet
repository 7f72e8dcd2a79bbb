// Picks the rules that a report cites for a suggestion.
part of corrections

// The `write` and `expect` rules that apply to any of the word's readings.
pub fn Context.rules_behind(self) -> List<Rule> {
  // A correction is shown with every rule that asks for it, and with no other. There's always one.
  claim if @suggest() is some(spelling) {
    not result.is_empty() and every rule: Rule {
      result.has(rule)
        == (@grammar.rules.has(rule)
          and any reading in @word().readings { @asks_for(rule, reading, spelling) })
    }
  }

  prove if @suggest() is some(spelling) {
    every rule in @grammar.rules {
      every reading in @word().readings {
        @applies(rule, reading) == @asks_for(rule, reading, spelling)
      }
    }
  }

  @grammar.rules.filter(rule => @word().readings.any(reading => @applies(rule, reading)))
}

fn Context.applies(self, rule: Rule, reading: Reading) -> Bool {
  @mutation_asked(rule, reading) is not none or @word_named(rule, reading) is not none
}
