// Leaves out the readings that have certain tags, as the option --without asks.
import ./patterns { Pattern }
import ./words { Word }

// The tags act in the order given.
pub fn apply(tags: [Text], take sentence: List<Word>) -> List<Word> {
  for edit word in sentence {
    for tag in tags { leave_out(tag, edit word) }
  }

  sentence
}

// Like a rule, this does nothing if it would leave the word with no reading.
fn leave_out(tag: Text, edit word: Word) {
  if word.readings.any(reading => reading.entry.tags.has(tag))
      and word.readings.any(reading => not reading.entry.tags.has(tag)) {
    word.remove(Pattern.of_tag(tag), matching: true, cause: :without(tag))
  }
}
