// What a rule asks of a word's neighbors, as in: if -1 is noun fem skipping adj
import ./alphabet { Letter }
import ./lexicon { Reading }
import ./lines { Line }
import ./patterns { Pattern, Vocabulary }
import ./words { Word, is_narrowed }

// The first three say how many of the neighbor's readings have to match: all, at least one, or
// none. The last is about the next word's spelling.
pub type Verb = must_be | may_be | cannot_be | begins

pub data Condition { offset: i32, verb: Verb, pattern: Pattern, skipping: Pattern? }
  where verb != :begins or (offset == 1 and skipping is none)

// Only `begins` looks at the next letter, which is the next word's first once it's been corrected.
pub fn Condition.holds(self, sentence: [Word], at: Size, next_letter: Letter? = none) -> Bool {
  claim if @skipping is none and @verb != :begins {
    result
      == if sentence.get(at + @offset) is some(neighbor) {
        not neighbor.is_unknown() and match @verb {
          :must_be => every reading in neighbor.readings { @pattern.matches(reading) }
          :may_be => any reading in neighbor.readings { @pattern.matches(reading) }
          else => every reading in neighbor.readings { not @pattern.matches(reading) }
        }
      } else {
        @verb == :cannot_be
      }
  }

  // "May be" needs one way of reading the neighbors that matches. "Is" and "cannot be" need every
  // way to agree.
  spec nearest = at + @offset
  claim result == match @verb {
    :may_be => @can_end(:matched, sentence, nearest)
    :cannot_be =>
      not @can_end(:matched, sentence, nearest) and not @can_end(:unknown, sentence, nearest)
    :must_be => not @can_end(:missed, sentence, nearest)
      and not @can_end(:unknown, sentence, nearest)
      and not @can_end(:edge, sentence, nearest)
    :begins => sentence.get(at + 1) is some(next_word)
      and next_word.token.kind == :word
      and not next_word.is_unknown()
      and next_letter is some(letter)
      and @pattern.matches_letter(letter)
  }

  // Nothing is concluded from an unknown neighbor, and it's never skipped.
  claim if sentence.get(at + @offset) is some(neighbor) and neighbor.is_unknown() { not result }

  seen = @words_seen(sentence, at)
  spec farthest = if @offset < 0 { nearest - seen.size + 1 } else { nearest + seen.size - 1 }
  proof if not seen.is_empty() { outcomes_between(self, sentence, nearest, farthest) }
  match @verb {
    :may_be => @finds(seen, matching: true)
    :cannot_be => are_known(seen) and not @finds(seen, matching: true)
    :must_be => are_known(seen)
      and seen.any(word => not @may_skip(word))
      and not @finds(seen, matching: false)
    :begins => are_known(seen)
      and seen.any(word => word.token.kind == :word)
      and next_letter is some(letter)
      and @pattern.matches_letter(letter)
  }
}

// "Is" and "cannot be" are never guesses: they still hold whichever readings turn out to be right.
pub proof fn is_never_a_guess(condition: Condition, sentence: [Word], meant: [Word], at: Size) {
  require condition.verb != :may_be and is_narrowed(meant, sentence)
  claim if condition.holds(sentence, at) { condition.holds(meant, at) }

  prove every outcome: Outcome {
    if condition.can_end(outcome, meant, at + condition.offset) {
      condition.can_end(outcome, sentence, at + condition.offset)
    }
  } by {
    has_no_new_outcome(condition, outcome, sentence, meant, at + condition.offset)
  }
}

proof fn has_no_new_outcome(
  condition: Condition,
  outcome: Outcome,
  sentence: [Word],
  meant: [Word],
  position: Int,
) {
  require is_narrowed(meant, sentence)
  claim if condition.can_end(outcome, meant, position) {
    condition.can_end(outcome, sentence, position)
  }

  decreases if condition.offset < 0 { position + 1 } else { sentence.size - position }

  if 0 <= position < sentence.size {
    has_no_new_outcome(
      condition,
      outcome,
      sentence,
      meant,
      if condition.offset < 0 { position - 1 } else { position + 1 },
    )
  }
}

// How a search ends, once one reading has been chosen for each word.
type Outcome = matched | missed | unknown | edge

// Whether some choice of readings makes the search from a position end this way.
spec fn Condition.can_end(self, outcome: Outcome, sentence: [Word], position: Int) -> Bool {
  decreases if @offset < 0 { position + 1 } else { sentence.size - position }

  word = sentence.get(position) else return outcome == :edge
  if word.is_unknown() { return outcome == :unknown }
  any reading in word.readings {
    if @skipping is some(skipped) and skipped.matches(reading) {
      @can_end(outcome, sentence, if @offset < 0 { position - 1 } else { position + 1 })
    } else {
      outcome == if @pattern.matches(reading) { Outcome.matched } else { :missed }
    }
  }
}

// The words on which the answer depends. They run outward from the offset, as far as the first word
// that can't be skipped, or else to the edge of the sentence.
pub fn Condition.words_seen(self, sentence: [Word], at: Size) -> [Word] {
  from sentence

  nearest = at + @offset
  if not (0 <= nearest < sentence.size) { return sentence[..0] }
  if @offset < 0 {
    before = sentence[..nearest + 1]
    before[(before.find_last_where(word => not @may_skip(word)) else 0)..]
  } else {
    after = sentence[nearest..]
    if after.find_where(word => not @may_skip(word)) is some(stop) {
      after[..stop + 1]
    } else {
      after
    }
  }
}

// A search that may skip every word before the farthest can end at any of them, and only there or
// at the edge.
proof fn outcomes_between(condition: Condition, sentence: [Word], nearest: Int, farthest: Int) {
  spec step = if condition.offset < 0 { -1 } else { 1 }
  spec low = min(nearest, farthest)
  spec high = max(nearest, farthest)

  require sentence.size <= Size.max_items()
  require 0 <= low and high < sentence.size
  require if condition.offset < 0 { farthest <= nearest } else { nearest <= farthest }
  require every at in low..=high { at == farthest or condition.may_skip(sentence[at]) }
  require sentence.get(farthest + step) is none or not condition.may_skip(sentence[farthest])

  claim condition.can_end(:edge, sentence, nearest) == condition.may_skip(sentence[farthest])
  claim condition.can_end(:unknown, sentence, nearest) == sentence[farthest].is_unknown()
  claim condition.can_end(:matched, sentence, nearest)
    == any at in low..=high { condition.may_stop(sentence[at], true) }
  claim condition.can_end(:missed, sentence, nearest)
    == any at in low..=high { condition.may_stop(sentence[at], false) }

  decreases high - low

  if nearest != farthest {
    outcomes_between(condition, sentence, nearest + step, farthest)
  }
}

// Whether the search could stop at a reading that matches, or at one that doesn't.
fn Condition.finds(self, seen: [Word], matching: Bool) -> Bool {
  seen.any(word => @may_stop(word, matching))
}

fn Condition.may_stop(self, word: Word, matching: Bool) -> Bool {
  word.readings.any(reading => not @skips(reading) and @pattern.matches(reading) == matching)
}

fn Condition.may_skip(self, word: Word) -> Bool { word.readings.any(reading => @skips(reading)) }

fn Condition.skips(self, reading: Reading) -> Bool {
  @skipping is some(skipped) and skipped.matches(reading)
}

fn are_known(seen: [Word]) -> Bool { seen.all(word => not word.is_unknown()) }

// Reads a line that begins with "if".
pub fn parse(line: Line, vocabulary: Vocabulary) -> Condition {
  (verb, rest) = match line.fields {
    [_, _, "is", ..] => (Verb.must_be, line.fields[3..])
    [_, _, "may", "be", ..] => (Verb.may_be, line.fields[4..])
    [_, _, "cannot", "be", ..] => (Verb.cannot_be, line.fields[4..])
    [_, _, "begins", ..] => (Verb.begins, line.fields[3..])
    else => fail line.mistake(
      "expected a position, and then 'is', 'may be' or 'cannot be', or '+1 begins'"
    )
  }

  offset = parse_offset(line.fields[1])
    else fail line.mistake("'{line.fields[1]}' isn't a position, such as -1 or +2")
  keyword_at = rest.find("skipping")
  if offset == 0 and keyword_at is not none {
    fail line.mistake("position 0 is the word itself, so there's nothing to skip")
  }

  if verb == :begins and (offset != 1 or keyword_at is not none) {
    fail line.mistake("'begins' only looks at the next word; use +1, without 'skipping'")
  }

  pattern = vocabulary.pattern(line, rest[..(keyword_at else rest.size)])
  if verb == :begins and not pattern.has_only_letters() {
    fail line.mistake("'begins' takes only letters, such as ng-, and sets of letters")
  }

  skipping = keyword_at.map(at => vocabulary.pattern(line, rest[at + 1..]))
  Condition { offset, verb, pattern, skipping }
}

fn parse_offset(text: Str) -> i32? { i32.of(try text.to_int()) }
