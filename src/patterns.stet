// Patterns, with which a rule picks out readings, as in: noun fem not ll-|rh-
import ./lexicon { Lexicon, Reading }
import ./lines { Line }
import ./mutations { Table }
import ./normalize

pub type Feature = tag(Text) | word(Text) | first_letter(Text) | mutation(Text)

// Asks for any one of its choices, or if it's negated, for none of them.
pub data Term { choices: List<Feature>, is_negated: Bool }

pub data Pattern { terms: List<Term> }

pub fn Pattern.of_tag(tag: Str) -> Pattern {
  Pattern { terms: [Term { choices: [:tag(tag)], is_negated: false }] }
}

pub fn Pattern.matches(self, reading: Reading) -> Bool {
  claim result == every term in @terms {
    if term.is_negated {
      every feature in term.choices { not has_feature(reading, feature) }
    } else {
      any feature in term.choices { has_feature(reading, feature) }
    }
  }

  @terms.all(term => term.choices.any(feature => has_feature(reading, feature)) != term.is_negated)
}

fn has_feature(reading: Reading, feature: Feature) -> Bool {
  match feature {
    :tag(tag) => reading.entry.tags.has(tag)
    :word(word) => reading.entry.word == word
    :first_letter(letter) => reading.entry.first_letter is some(first) and first == letter
    :mutation(mutation) => reading.mutation == mutation
  }
}

// Tries a pattern of letters on one letter.
pub fn Pattern.matches_letter(self, letter: Str) -> Bool {
  claim result == every term in @terms {
    term.is_negated
      == every feature in term.choices { not (feature is :first_letter(named) and named == letter) }
  }

  @terms.all(term => term.choices.has(:first_letter(letter)) != term.is_negated)
}

pub fn Pattern.has_only_letters(self) -> Bool {
  @terms.all(term => term.choices.all(feature => feature is :first_letter(_)))
}

// All that a pattern may name. Anything else is refused, since a typo would quietly never match.
pub type Vocabulary { changes: read Table, word_list: read Lexicon, sets: Map<Text, List<Feature>> }

pub fn Vocabulary.new(changes: Table, word_list: Lexicon) -> Vocabulary {
  Vocabulary { changes, word_list, sets: Map() }
}

// Reads a line such as: set vowel = a- e- i-
pub fn Vocabulary.define_set(edit self, line: Line) {
  if line.fields is not [_, _, "=", _, ..] {
    fail line.mistake("expected a name and its members, as in: set nominal = noun place")
  }

  name = line.name(line.fields[1])
  if @sets.has(name) or @changes.has(name) or @word_list.rules_may_name_tag(name) {
    fail line.mistake("the name '{name}' is taken")
  }

  var members = List<Feature>()
  for field in line.fields[3..] { members.append(@choices(line, field)) }
  @sets[name] = members
}

// Reads some of a line's fields as a pattern.
pub fn Vocabulary.pattern(self, line: Line, fields: [Str]) -> Pattern {
  var terms = List<Term>(), is_negated = false
  for field in fields {
    if field == "not" and not is_negated {
      is_negated = true
    } else {
      terms.push(Term { choices: @choices(line, field), is_negated })
      is_negated = false
    }
  }

  if terms.is_empty() or is_negated {
    fail line.mistake("expected something to match, such as a tag")
  }

  Pattern { terms }
}

fn Vocabulary.choices(self, line: Line, field: Str) -> List<Feature> {
  var choices = List<Feature>()
  for text in field.split('|') {
    if @sets.get(normalize.name(text)) is some(members) {
      for member in members { choices.push_unique(member) }
    } else {
      choices.push_unique(@feature(line, text))
    }
  }

  choices
}

fn Vocabulary.feature(self, line: Line, text: Str) -> Feature {
  if text.is_empty() {
    fail line.mistake("| needs a choice on each side, with no spaces")
  }

  if @quoted_word(line, text) is some(word) { return :word(word) }
  if text.strip_suffix("-") is some(start) {
    letter = normalize.spelling(start)
    if not @changes.alphabet.has(letter) {
      fail line.mistake("'{start}' isn't a letter of the alphabet")
    }

    return :first_letter(letter)
  }

  name = normalize.name(text)
  if @changes.has(name) { return :mutation(name) }
  if @word_list.rules_may_name_tag(name) { return :tag(name) }
  fail line.mistake("'{text}' isn't a tag, a mutation or an earlier set")
}

// The listed word that's between quotes, or none if there are no quotes.
pub fn Vocabulary.quoted_word(self, line: Line, text: Str) -> Text? {
  word = normalize.spelling(try text.strip_prefix("\"")?.strip_suffix("\""))
  if not @word_list.has_word(word) { fail line.mistake("{text} isn't in the word list") }
  word
}
