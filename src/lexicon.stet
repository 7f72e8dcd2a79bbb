// The editors' word list, indexed by every spelling that the table gives each word.
import ./capitals
import ./lines { Line }
import ./mutations { Table, radical }
import ./normalize
import ./tokens

// The tag for a word that never mutates, such as a loanword or a person's name.
pub const fixed_tag = "fixed"

// The tag that every mark has, without being listed.
const punctuation_tag = "punctuation"

// A line of the word list. One that's listed with a capital, as a proper noun is, needs one.
pub data Entry { word: Text, first_letter: Text?, tags: List<Text>, needs_capital: Bool }

// One way to read a written word. A mutation that doesn't show in the spelling counts as radical.
pub data Reading { entry: Frozen<Entry>, mutation: Text }

type Index = Map<Text, List<Reading>>

pub type Lexicon {
  pub readonly entries: ProofOnly<List<Frozen<Entry>>> = proof_only([]),
  pub readonly changes: ProofOnly<Table>,
  by_spelling: Index = Map(),
  tags: Set<Text> = Set(),
}
  // The index has all that the entries and the table allow, and nothing else.
  claim every spelling: Text {
    every reading: Reading {
      is_indexed(@by_spelling, spelling, reading)
        == (@entries.has(reading.entry) and reading.is_spelled(spelling, @changes))
    }
  }
  claim every tag: Text {
    @tags.has(tag) == any entry in @entries { entry.tags.has(tag) }
  }

spec fn is_indexed(by_spelling: Index, spelling: Str, reading: Reading) -> Bool {
  by_spelling.get(spelling) is some(listed) and listed.has(reading)
}

pub spec fn Reading.is_spelled(self, spelling: Str, changes: Table) -> Bool {
  if @mutation == radical {
    spelling == @entry.word
  } else {
    changes.names.has(@mutation)
      and spelling != @entry.word
      and spelling == @entry.spelling(changes, @mutation)
  }
}

// Whether the word list and the table allow this reading of a word as it's written.
pub spec fn Lexicon.allows(self, written: Str, reading: Reading) -> Bool {
  @entries.has(reading.entry)
    and reading.is_spelled(normalize.spelling(written), @changes)
    and if reading.entry.needs_capital { capitals.has_capital(written) }
}

pub fn Entry.spelling(self, changes: Table, mutation: Str) -> Text {
  claim result == @word or result == changes.apply(mutation, @word)
  claim if @tags.has(fixed_tag) or mutation == radical { result == @word }
  claim if not @tags.has(fixed_tag) and changes.apply(mutation, @word).size > 0 {
    result == changes.apply(mutation, @word)
  }

  claim result.ends_with(changes.stem(@word))

  // A word of one letter isn't dropped altogether.
  claim if @word.size > 0 { result.size > 0 }

  mutated = changes.apply(mutation, @word)
  if @tags.has(fixed_tag) or mutated.is_empty() { @word } else { mutated }
}

// Reads lines such as "cath noun fem". A word with several readings has a line for each.
pub fn parse(source: Str, changes: Table) -> Lexicon {
  claim if succeeds { identical(result.changes, changes) }
  claim if succeeds {
    result.entries.size == lines.split(source).size
      and every at, line in lines.split(source) { describes(line, result.entries[at], changes) }
  }

  var lexicon = Lexicon { changes: proof_only(changes) }
  for line in lines.split(source) { lexicon.add(Frozen.of(parse_entry(line, changes)), changes) }
  lexicon
}

spec fn describes(line: Line, entry: Entry, changes: Table) -> Bool {
  entry.word == normalize.spelling(line.fields[0])
    and entry.tags == line.fields[1..].map(field => normalize.name(field))
    and entry.needs_capital == capitals.has_capital(line.fields[0])
    and entry.first_letter == changes.alphabet.first_letter(entry.word)
}

fn parse_entry(line: Line, changes: Table) -> Entry {
  claim if succeeds { describes(line, result, changes) }

  written = line.fields[0]
  word = normalize.spelling(written)
  if not tokens.is_one_word(word.trim_prefix("'")) {
    fail line.mistake("'{written}' isn't one word, or an ending such as 'r")
  }

  tags = line.fields[1..].map(field => line.name(field))
  if tags.is_empty() {
    fail line.mistake("'{written}' needs a tag, as in: cath noun")
  }

  if tags.first_where(tag => changes.has(tag)) is some(taken) {
    fail line.mistake("'{taken}' is a mutation, so it can't be a tag")
  }

  first_letter = changes.alphabet.first_letter(word)
  Entry { word, first_letter, tags, needs_capital: capitals.has_capital(written) }
}

fn Lexicon.add(edit self, entry: Frozen<Entry>, changes: Table) {
  proved require identical(@changes, changes)
  claim @entries == old @entries + [entry] and identical(@changes, changes)

  @entries = proof_only(@entries + [entry])
  @tags.extend(entry.tags)
  index_entry(edit @by_spelling, entry, changes)
}

fn index_entry(edit by_spelling: Index, entry: Frozen<Entry>, changes: Table) {
  claim every spelling: Text {
    every reading: Reading {
      is_indexed(by_spelling, spelling, reading)
        == (is_indexed(old by_spelling, spelling, reading)
          or (reading.entry == entry and reading.is_spelled(spelling, changes)))
    }
  }

  index_reading(edit by_spelling, entry.word, Reading { entry, mutation: radical })
  for at, mutation in changes.names {
    invariant every spelling: Text {
      every reading: Reading {
        is_indexed(by_spelling, spelling, reading)
          == (is_indexed(old by_spelling, spelling, reading)
            or (reading.entry == entry
              and reading.is_spelled(spelling, changes)
              and (reading.mutation == radical or changes.names[..at].has(reading.mutation))))
      }
    }

    mutated = entry.spelling(changes, mutation)
    if mutated != entry.word {
      index_reading(edit by_spelling, mutated, Reading { entry, mutation })
    }
  }
}

fn index_reading(edit by_spelling: Index, key: Text, take added: Reading) {
  claim every spelling: Text {
    every reading: Reading {
      is_indexed(by_spelling, spelling, reading)
        == (is_indexed(old by_spelling, spelling, reading)
          or (spelling == key and reading == added))
    }
  }

  by_spelling.get_or_insert(key, []).push_unique(added)
}

// Every way to read a word as it's written. An unknown word has none.
pub fn Lexicon.readings(self, written: Str) -> List<Reading> {
  claim every reading: Reading { result.has(reading) == @allows(written, reading) }

  listed = @by_spelling.get(normalize.spelling(written)) else return []
  listed.filter(reading => not reading.entry.needs_capital or capitals.has_capital(written))
}

// The two built-in tags count, even if no line of the list has them.
pub fn Lexicon.rules_may_name_tag(self, tag: Str) -> Bool {
  tag == fixed_tag or tag == punctuation_tag or @has_entry_tagged(tag)
}

pub fn Lexicon.has_entry_tagged(self, tag: Str) -> Bool {
  claim result == any entry in @entries { entry.tags.has(tag) }

  @tags.has(tag)
}

// Whether a line of the list has this word, which is already normalized.
pub fn Lexicon.has_word(self, word: Str) -> Bool {
  @by_spelling.get(word) is some(listed) and listed.any(reading => reading.mutation == radical)
}

// A line of the list that has this word, which is already normalized, and just these tags. It's
// only one that needs a capital if they all do.
pub fn Lexicon.find(self, word: Str, tags: [Text]) -> Frozen<Entry>? {
  claim (result is none) == every entry in @entries { not entry.lists(word, tags) }
  claim if result is some(found) { @entries.has(found) and found.lists(word, tags) }

  prove every entry in @entries {
    if entry.word == word {
      is_indexed(@by_spelling, word, Reading { entry, mutation: radical })
    }
  }

  listed = try @by_spelling.get(word)
  prove every reading in listed { is_indexed(@by_spelling, word, reading) }
  matching = listed.map(reading => reading.entry).filter(entry => entry.lists(word, tags))
  matching.first_where(entry => not entry.needs_capital) else matching.first()
}

pub fn Entry.lists(self, word: Str, tags: [Text]) -> Bool {
  @word == word and @tags.all(tag => tags.has(tag)) and tags.all(tag => @tags.has(tag))
}

pub fn punctuation(mark: Str) -> Reading {
  word = normalize.spelling(mark)
  entry = Entry { word, first_letter: none, tags: [punctuation_tag], needs_capital: false }
  Reading { entry: Frozen.of(entry), mutation: radical }
}

// As a rule would match it: "cath" noun fem soft
pub fn Reading.describe(self) -> Text {
  listed = "\"{@entry.word}\" {@entry.tags.join(" ")}"
  if @mutation == radical { listed } else { "{listed} {@mutation}" }
}
