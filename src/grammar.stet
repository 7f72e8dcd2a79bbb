// All that the editors supply.
import ./elimination
import ./lexicon { Lexicon, Reading }
import ./mutations { Table }
import ./rules { Rule }
import ./tokens { Token }
import ./without
import ./words { Word }

pub type Grammar {
  pub readonly changes: Table,
  pub readonly word_list: Lexicon,
  pub readonly rules: List<Rule>,
}
  // Words are looked up and corrected by the same table.
  claim identical(@word_list.changes, @changes)
  claim every rule in @rules { rule.never_guesses() }

pub fn Grammar.new(
  take changes: Table,
  take word_list: Lexicon,
  take all_rules: List<Rule>,
) -> Grammar {
  proved require identical(word_list.changes, changes)
  proved require every rule in all_rules { rule.never_guesses() }

  Grammar { changes, word_list, rules: all_rules }
}

// The words of a sentence, with the readings that --without and then the rules leave them.
pub fn Grammar.analyze(self, written: [Token], without_tags: [Text] = []) -> List<Word> {
  claim elimination.is_after_run(
    @rules,
    without.apply(without_tags, words.look_up(written, @word_list)),
    result,
  )

  claim if without_tags.is_empty() {
    elimination.is_after_run(@rules, words.look_up(written, @word_list), result)
  }

  claim every rule in @rules { elimination.is_spent(rule, result) }
  claim every word in result { is_faithful(word, self) }
  claim every word in result { without.is_obeyed(without_tags, word) }

  var sentence = without.apply(without_tags, words.look_up(written, @word_list))
  elimination.run(@rules, edit sentence)
  sentence
}

// A listed word is never left without a reading, and no other word is given one. Each reading that
// a word could have is either kept, or put down to a rule that's against it or a tag that it has.
pub spec fn is_faithful(word: Word, grammar: Grammar) -> Bool {
  opaque

  (every reading: Reading {
    word.has_had(reading) == words.is_allowed(reading, word.token, grammar.word_list)
  })
    and (word.removed.is_empty() or not word.is_unknown())
    and every removal in word.removed {
      elimination.is_due_to_rule(word, removal, grammar.rules)
        or without.is_due_to_tag(word, removal)
    }
}
