// Decides whether a word is misspelled, given the readings that remain. Each reading gets a form,
// and then a spelling of that form. If the readings agree on a new spelling, it's suggested.
import ./alphabet { Letter }
import ./capitals
import ./grammar { Grammar, is_faithful }
import ./lexicon { Entry, Reading }
import ./normalize
import ./rules { Rule }
import ./words { Word }

part corrections/forms, corrections/spellings, corrections/citations, corrections/guarantees

// One word of a sentence, with all that its suggestion depends on.
pub data Context { grammar: read Grammar, sentence: [Word], at: Size, next_suggestion: Text? }
  where at < sentence.size

// Of the sentence's suggestions, only the next word's has to be known yet.
pub fn Context.new(grammar: Grammar, sentence: [Word], at: Size, suggested: [Text?]) -> Context {
  from grammar, sentence

  Context { grammar, sentence, at, next_suggestion: suggested.get(at + 1) else none }
}

pub fn Context.word(self) -> read Word { @sentence[@at] }

// Each word's suggestion, as it's printed. One can depend on the next, so this works backward.
pub fn suggest_all(grammar: Grammar, sentence: [Word]) -> List<Text?> {
  claim result.size == sentence.size
  claim every at in 0..sentence.size {
    result[at] == Context(grammar, sentence, at, result).suggest_as_typed()
  }

  var suggested: List<Text?> = List.filled(sentence.size, none)
  for at in reverse 0..sentence.size {
    suggested[at] = Context(grammar, sentence, at, suggested).suggest_as_typed()
  }

  suggested
}

// The suggestion as it's printed, in the writer's own capitals and accents.
pub fn Context.suggest_as_typed(self) -> Text? {
  claim if @suggest() is some(spelling) {
    result is some(typed) and (normalize.spelling(typed) == spelling or typed == spelling)
  } else {
    result is none
  }

  spelling = try @suggest()
  word = @word()
  swaps = word.readings.filter_map(reading => @swap_for(reading))
  if swaps.is_empty() {
    stem = @grammar.changes.stem(word.readings[0].entry.word)
    capitals.for_mutation(word.token.text, spelling, stem)
  } else {
    following = @sentence.get(@at + 1)?.token.text else ""
    capitals.for_swap(word.token.text, spelling, following, swaps.all(swap => swap.needs_capital))
  }
}
