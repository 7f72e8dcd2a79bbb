// The editors' word list, indexed by every spelling that the table gives each word.
import ./lines { Line }
import ./mutations { Table, radical }
import ./tokens
import ./writing

// The tag for a word that never mutates, such as a loanword or a person's name.
pub const fixed_tag = "fixed"

// The tag that every mark has, without being listed.
const punctuation_tag = "punctuation"

// A line of the word list.
pub data Entry { word: Text, first_letter: Text?, tags: List<Text>, needs_capital: Bool }

// One way to read a written word. A mutation that doesn't show in the spelling counts as radical.
pub data Reading { entry: Frozen<Entry>, mutation: Text }

pub type Lexicon { by_spelling: Map<Text, List<Reading>>, tags: Set<Text> }

pub fn Entry.spelling(self, changes: Table, mutation: Str) -> Text {
  claim result == @word or result == changes.apply(mutation, @word)
  claim if @tags.has(fixed_tag) or mutation == radical { result == @word }
  claim if not @tags.has(fixed_tag) and changes.apply(mutation, @word).size > 0 {
    result == changes.apply(mutation, @word)
  }

  // A word of one letter isn't dropped altogether.
  claim if @word.size > 0 { result.size > 0 }

  mutated = changes.apply(mutation, @word)
  if @tags.has(fixed_tag) or mutated.is_empty() { @word } else { mutated }
}

// Reads lines such as "cath noun fem". A word with several readings has a line for each.
pub fn parse(source: Str, changes: Table) -> Lexicon {
  var lexicon = Lexicon { by_spelling: Map(), tags: Set.of([fixed_tag, punctuation_tag]) }
  for line in lines.split(source) { lexicon.add(Frozen.of(parse_entry(line, changes)), changes) }
  lexicon
}

fn parse_entry(line: Line, changes: Table) -> Entry {
  written = line.fields[0]
  word = writing.normalize(written)
  if not tokens.is_one_word(word.trim_prefix("'")) {
    fail line.mistake("'{written}' isn't one word, or an ending such as 'r")
  }

  tags = line.fields[1..].map(field => line.name(field))
  if tags.is_empty() {
    fail line.mistake("'{written}' needs a tag, as in: cath noun")
  }

  if tags.first_where(tag => changes.has(tag)) is some(taken) {
    fail line.mistake("'{taken}' is a mutation, so it can't be a tag")
  }

  first_letter = changes.alphabet.first_letter(word)
  Entry { word, first_letter, tags, needs_capital: writing.has_capital(written) }
}

fn Lexicon.add(edit self, entry: Frozen<Entry>, changes: Table) {
  @tags.extend(entry.tags)
  @by_spelling.get_or_insert(entry.word, []).push_unique(Reading { entry, mutation: radical })
  for mutation in changes.names {
    spelling = entry.spelling(changes, mutation)
    if spelling != entry.word {
      @by_spelling.get_or_insert(spelling, []).push_unique(Reading { entry, mutation })
    }
  }
}

// Every way to read a word as it's written. An unknown word has none.
pub fn Lexicon.readings(self, written: Str) -> List<Reading> {
  listed = @by_spelling.get(writing.normalize(written)) else return []
  listed.filter(reading => not reading.entry.needs_capital or writing.has_capital(written))
}

pub fn Lexicon.has_tag(self, tag: Str) -> Bool { @tags.has(tag) }

// Whether a line of the list has this word, which is already normalized.
pub fn Lexicon.has_word(self, word: Str) -> Bool {
  @by_spelling.get(word) is some(listed) and listed.any(reading => reading.mutation == radical)
}

pub fn punctuation(mark: Str) -> Reading {
  word = writing.normalize(mark)
  entry = Entry { word, first_letter: none, tags: [punctuation_tag], needs_capital: false }
  Reading { entry: Frozen.of(entry), mutation: radical }
}

// As a rule would match it: "cath" noun fem soft
pub fn Reading.describe(self) -> Text {
  listed = "\"{@entry.word}\" {@entry.tags.join(" ")}"
  if @mutation == radical { listed } else { "{listed} {@mutation}" }
}
