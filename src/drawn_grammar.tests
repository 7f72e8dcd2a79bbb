// Has the real code read a random language and its rules, from files as an editor might type them.
import random { Rng }
import ./alphabet
import ./drawn
import ./grammar { Grammar }
import ./lexicon
import ./model/lookup { Language }
import ./mutations
import ./rules

pub fn parse(edit rng: Rng, language: Language, rules_file: Str, line_end: Str) -> Grammar {
  letters = alphabet.parse(drawn.as_edited(edit rng, drawn.alphabet_file(language), line_end))
  cells =
    mutations.parse(drawn.as_edited(edit rng, drawn.mutations_file(language), line_end), letters)
  listed = lexicon.parse(drawn.as_edited(edit rng, drawn.words_file(language), line_end), cells)
  all_rules = rules.parse(drawn.as_edited(edit rng, rules_file, line_end), cells, listed)
  Grammar(cells, listed, all_rules)
}
