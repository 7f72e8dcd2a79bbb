// Leaves out the readings that have certain tags, as the option --without asks.
import ./lexicon { Reading }
import ./patterns { Pattern }
import ./words { Cause, Removal, Word }

// The tags act in the order given.
pub fn apply(tags: [Text], take sentence: List<Word>) -> List<Word> {
  claim if tags.is_empty() { result == old sentence }
  claim result.size == (old sentence).size
  claim every at, word in result { is_after_tags(tags, (old sentence)[at], word) }
  claim every at, word in result { is_accounted_for(tags, (old sentence)[at], word) }
  claim every word in result {
    every tag in tags { is_spent(tag, word) }
  }

  for edit word in sentence { leave_out_each(tags, edit word) }
  sentence
}

fn leave_out_each(tags: [Text], edit word: Word) {
  claim is_after_tags(tags, old word, word)
  claim is_accounted_for(tags, old word, word)
  claim every tag in tags { is_spent(tag, word) }

  for tag in tags { leave_out(tag, edit word) }
}

// Like a rule, this does nothing if it would leave the word with no reading.
fn leave_out(tag: Text, edit word: Word) {
  claim is_after_tag(tag, old word, word)

  if word.readings.any(reading => reading.entry.tags.has(tag))
      and word.readings.any(reading => not reading.entry.tags.has(tag)) {
    word.remove(Pattern.of_tag(tag), matching: true, cause: :without(tag))
  }
}

// What one tag does to one word.
spec fn is_after_tag(tag: Text, before: Word, now: Word) -> Bool {
  kept = before.readings.filter(reading => not reading.entry.tags.has(tag))
  lost = before.readings.filter(reading => reading.entry.tags.has(tag))
  if lost.is_empty() or kept.is_empty() { return now == before }

  cause = Cause.without(tag)
  now.readings == kept
    and now.removed == before.removed + lost.map(reading => Removal { reading, cause })
    and now.token == before.token
}

// Each tag has been tried on the word, in order.
spec fn is_after_tags(tags: [Text], before: Word, now: Word) -> Bool {
  last = tags.last() else return now == before
  any previous: Word {
    is_after_tags(tags[..tags.size - 1], before, previous) and is_after_tag(last, previous, now)
  }
}

// No reading vanishes without a record, and each new record is of a reading that has gone, and
// names a given tag that it has.
spec fn is_accounted_for(tags: [Text], before: Word, now: Word) -> Bool {
  (every reading: Reading { now.has_had(reading) == before.has_had(reading) })
    and every removal in now.removed {
      before.removed.has(removal)
        or (is_due_to_tag(now, removal) and removal.cause is :without(tag) and tags.has(tag))
    }
}

// The reading has gone, and it's put down to a tag that it has.
pub spec fn is_due_to_tag(word: Word, removal: Removal) -> Bool {
  not word.readings.has(removal.reading)
    and removal.cause is :without(tag)
    and removal.reading.entry.tags.has(tag)
}

// A reading with a given tag only stays if all the others have it too, and no other tag is cited.
pub spec fn is_obeyed(tags: [Text], word: Word) -> Bool {
  (every tag in tags { is_spent(tag, word) }) and every removal in word.removed {
    if removal.cause is :without(tag) { tags.has(tag) }
  }
}

spec fn is_spent(tag: Text, word: Word) -> Bool {
  if any reading in word.readings { reading.entry.tags.has(tag) } {
    every reading in word.readings { reading.entry.tags.has(tag) }
  }
}

// A tag that has had its turn never removes anything more, whichever tags came after it.
pub proof fn repeating_changes_nothing(tags: [Text], tag: Text, sentence: List<Word>, now: Word) {
  require tags.has(tag)
  claim every word in apply(tags, sentence) {
    if is_after_tag(tag, word, now) { now == word }
  }
}
