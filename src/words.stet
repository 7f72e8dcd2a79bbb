// A word in a sentence, with the readings that it may still have.
import unicode
import ./characters
import ./lexicon { Lexicon, Reading }
import ./patterns { Pattern }
import ./tokens { Token }

pub type Word {
  pub readonly token: Token,
  pub readonly readings: List<Reading>,
  pub readonly removed: List<Removal> = [],
}
  // A word that has lost a reading still has one.
  claim if @removed.size > 0 { @readings.size > 0 }

pub data Removal { reading: Reading, cause: Cause }

// What removed a reading: one of the rules, or the option --without.
pub type Cause = rule(index: Size) | without(tag: Text)

pub fn Word.is_unknown(self) -> Bool { @readings.is_empty() }

pub spec fn Word.has_had(self, reading: Reading) -> Bool {
  @readings.has(reading) or any removal in @removed { removal.reading == reading }
}

// Removes the readings that match the pattern, or the ones that don't.
pub fn Word.remove(edit self, pattern: Pattern, matching: Bool, cause: Cause) {
  proved require any reading in @readings { pattern.matches(reading) != matching }
  claim @readings == (old @readings).filter(reading => pattern.matches(reading) != matching)
  claim @removed
    == old @removed
      + (old @readings)
        .filter(reading => pattern.matches(reading) == matching)
        .map(reading => Removal { reading, cause })

  for reading in @readings {
    if pattern.matches(reading) == matching { @removed.push(Removal { reading, cause }) }
  }

  @readings.retain(reading => pattern.matches(reading) != matching)
}

// The same words, with no new readings, and each that had a reading still has one.
pub spec fn is_narrowed(now: [Word], before: [Word]) -> Bool {
  now.size == before.size and every at in 0..now.size {
    now[at].token == before[at].token
      and (now[at].readings.size > 0) == (before[at].readings.size > 0)
      and every reading in now[at].readings { before[at].readings.has(reading) }
  }
}

// Gives each token all of its readings.
pub fn look_up(sentence: [Token], word_list: Lexicon) -> List<Word> {
  claim every word in result { word.is_as_listed(word_list) and word.removed.is_empty() }
  claim result.map(word => word.token) == sentence.flat_map(token => parts(token, word_list))

  var found = List<Word>()
  for token in sentence {
    whole = Word(token, word_list)
    if token.kind == :word
        and whole.is_unknown()
        and find_ending(token.text, word_list) is some(at) {
      (head, ending) = token.split_at(at)
      found.push(Word(head, word_list))
      found.push(Word(ending, word_list))
    } else {
      found.push(whole)
    }
  }

  found
}

// Whether a word has all the readings that the word list and the table allow, and no others.
pub spec fn Word.is_as_listed(self, word_list: Lexicon) -> Bool {
  every reading: Reading {
    @readings.has(reading) == is_allowed(reading, @token, word_list)
  }
}

pub spec fn is_allowed(reading: Reading, token: Token, word_list: Lexicon) -> Bool {
  opaque

  match token.kind {
    :word => word_list.allows(token.text, reading)
    :half => false
    :mark => reading == lexicon.punctuation(token.text)
  }
}

// A word is only split if it's unknown as a whole. Half of one never is.
pub spec fn parts(token: Token, word_list: Lexicon) -> [Token] {
  if token.kind == :word
      and word_list.readings(token.text).is_empty()
      and find_ending(token.text, word_list) is some(at) {
    (head, ending) = token.split_at(at)
    [head, ending]
  } else {
    [token]
  }
}

fn Word.new(take token: Token, word_list: Lexicon) -> Word {
  claim result.token == token and result.is_as_listed(word_list) and result.removed.is_empty()

  readings: List<Reading> = match token.kind {
    :word => word_list.readings(token.text)
    :half => []
    :mark => [lexicon.punctuation(token.text)]
  }

  Word { token, readings }
}

// Where a listed ending begins, such as the 'r of "mae'r". Only the last apostrophe can begin one.
fn find_ending(written: Str, word_list: Lexicon) -> Size? {
  (at, _) = try unicode.char_indices(written)
    .list()
    .last_where(((_, char)) => characters.is_apostrophe(char))
  if word_list.readings(written[at..]).is_empty() { none } else { at }
}
