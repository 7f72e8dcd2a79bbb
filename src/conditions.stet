// What a rule asks of a word's neighbors, as in: if -1 is noun fem skipping adj
import ./lexicon { Reading }
import ./lines { Line }
import ./patterns { Pattern, Vocabulary }
import ./words { Word }

// How many of the neighbor's readings have to match: all, at least one, or none.
pub type Certainty = must_be | may_be | cannot_be

pub data Condition { offset: i32, certainty: Certainty, pattern: Pattern, skipping: Pattern? }

pub fn Condition.holds(self, sentence: [Word], at: Size) -> Bool {
  claim if @skipping is none {
    result
      == if sentence.get(at + @offset) is some(neighbor) {
        not neighbor.is_unknown() and match @certainty {
          :must_be => every reading in neighbor.readings { @pattern.matches(reading) }
          :may_be => any reading in neighbor.readings { @pattern.matches(reading) }
          :cannot_be => every reading in neighbor.readings { not @pattern.matches(reading) }
        }
      } else {
        @certainty == :cannot_be
      }
  }

  // Nothing is concluded from an unknown neighbor, and it's never skipped.
  claim if sentence.get(at + @offset) is some(neighbor) and neighbor.is_unknown() { not result }

  seen = @words_seen(sentence, at)
  match @certainty {
    :may_be => @finds(seen, matching: true)
    :cannot_be => are_known(seen) and not @finds(seen, matching: true)
    :must_be => are_known(seen)
      and seen.any(word => not @may_skip(word))
      and not @finds(seen, matching: false)
  }
}

// The words on which the answer depends. They run outward from the offset, as far as the first word
// that can't be skipped, or else to the edge of the sentence.
pub fn Condition.words_seen(self, sentence: [Word], at: Size) -> [Word] {
  from sentence

  nearest = at + @offset
  if not (0 <= nearest < sentence.size) { return sentence[..0] }
  if @offset < 0 {
    before = sentence[..nearest + 1]
    before[(before.find_last_where(word => not @may_skip(word)) else 0)..]
  } else {
    after = sentence[nearest..]
    if after.find_where(word => not @may_skip(word)) is some(stop) {
      after[..stop + 1]
    } else {
      after
    }
  }
}

// Whether the search could stop at a reading that matches, or at one that doesn't.
fn Condition.finds(self, seen: [Word], matching: Bool) -> Bool {
  seen.any(word => {
    word.readings.any(reading => not @skips(reading) and @pattern.matches(reading) == matching)
  })
}

fn Condition.may_skip(self, word: Word) -> Bool { word.readings.any(reading => @skips(reading)) }

fn Condition.skips(self, reading: Reading) -> Bool {
  @skipping is some(skipped) and skipped.matches(reading)
}

fn are_known(seen: [Word]) -> Bool { seen.all(word => not word.is_unknown()) }

// Reads a line that begins with "if".
pub fn parse(line: Line, vocabulary: Vocabulary) -> Condition {
  (certainty, rest) = match line.fields {
    [_, _, "is", ..] => (Certainty.must_be, line.fields[3..])
    [_, _, "may", "be", ..] => (Certainty.may_be, line.fields[4..])
    [_, _, "cannot", "be", ..] => (Certainty.cannot_be, line.fields[4..])
    else => fail line.mistake("expected a position, and then 'is', 'may be' or 'cannot be'")
  }

  offset = parse_offset(line.fields[1])
    else fail line.mistake("'{line.fields[1]}' isn't a position, such as -1 or +2")
  keyword_at = rest.find("skipping")
  if offset == 0 and keyword_at is not none {
    fail line.mistake("position 0 is the word itself, so there's nothing to skip")
  }

  pattern = vocabulary.pattern(line, rest[..(keyword_at else rest.size)])
  skipping = keyword_at.map(at => vocabulary.pattern(line, rest[at + 1..]))
  Condition { offset, certainty, pattern, skipping }
}

fn parse_offset(text: Str) -> i32? { i32.of(try text.to_int()) }
