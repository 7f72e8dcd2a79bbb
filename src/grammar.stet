// All that the editors supply.
import ./elimination
import ./lexicon { Lexicon }
import ./mutations { Table }
import ./rules { Rule }
import ./tokens { Token }
import ./words { Word }

pub data Grammar { changes: Table, word_list: Lexicon, rules: List<Rule> }

// The words of a sentence, with the readings that the rules leave them.
pub fn Grammar.analyze(self, written: [Token]) -> List<Word> {
  var sentence = words.look_up(written, @word_list)
  elimination.run(@rules, edit sentence)
  sentence
}
