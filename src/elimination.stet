// Runs the rules that keep or discard readings.
import ./lexicon { Reading }
import ./rules { Rule }
import ./words { Cause, Removal, Word, is_narrowed }

// Tries each rule in order on each word from left to right, and starts again until nothing changes.
pub fn run(all_rules: [Rule], edit sentence: List<Word>) {
  claim terminates
  claim is_narrowed(sentence, old sentence)
  claim every rule in all_rules { is_spent(rule, sentence) }
  claim is_after_run(all_rules, old sentence, sentence)
  claim is_accounted_for(all_rules, old sentence, sentence)

  spec var rounds = Rounds { count: 0 }
  loop {
    decreases reading_count(sentence)
    invariant rounds.count >= 0 and is_after_rounds(all_rules, rounds.count, old sentence, sentence)
    invariant is_accounted_for(all_rules, old sentence, sentence)

    if not run_each_once(all_rules, edit sentence) { return }
    spec rounds = Rounds { count: rounds.count + 1 }
  }
}

// Returns whether any reading was removed.
fn run_each_once(all_rules: [Rule], edit sentence: List<Word>) -> Bool {
  claim is_after_rules(all_rules, all_rules.size, old sentence, sentence)
  claim is_accounted_for(all_rules, old sentence, sentence)
  claim is_narrowed(sentence, old sentence)
  claim if result {
    reading_count(sentence) < reading_count(old sentence)
  } else {
    sentence == old sentence and every rule in all_rules { is_spent(rule, sentence) }
  }

  var has_changed = false
  for index in 0..all_rules.size {
    invariant is_accounted_for(all_rules, old sentence, sentence)

    if sweep(all_rules, index, edit sentence) { has_changed = true }
  }

  has_changed
}

// Returns whether any reading was removed.
fn sweep(all_rules: [Rule], rule_index: Size, edit sentence: List<Word>) -> Bool {
  require rule_index < all_rules.size
  spec rule = all_rules[rule_index]
  claim is_accounted_for(all_rules, old sentence, sentence)
  claim is_after_words(rule, rule_index, sentence.size, old sentence, sentence)
  claim is_narrowed(sentence, old sentence)
  claim if result {
    reading_count(sentence) < reading_count(old sentence)
  } else {
    sentence == old sentence and is_spent(rule, sentence)
  }

  var has_changed = false
  for at in 0..sentence.size {
    if try_rule(all_rules, rule_index, edit sentence, at) { has_changed = true }
  }

  has_changed
}

// Returns whether any reading was removed. It's inline since most tries end at once.
inline fn try_rule(
  all_rules: [Rule],
  rule_index: Size,
  edit sentence: List<Word>,
  at: Size,
) -> Bool {
  require rule_index < all_rules.size, at < sentence.size
  claim is_accounted_for(all_rules, old sentence, sentence)
  claim is_after_try(all_rules[rule_index], rule_index, at, old sentence, sentence)
  claim is_narrowed(sentence, old sentence)
  claim result == can_remove(all_rules[rule_index], old sentence, at)
  claim if result {
    reading_count(sentence) < reading_count(old sentence)
  } else {
    sentence == old sentence
  }

  rule = all_rules[rule_index]
  if not can_remove(rule, sentence, at) { return false }
  sentence[at].remove(rule.target, matching: rule.action == :discard, cause: :rule(rule_index))
  true
}

// A rule only acts if it divides a word's readings into some that go and some that stay.
fn can_remove(rule: Rule, sentence: [Word], at: Size) -> Bool {
  readings = sentence[at].readings
  rule.action is :keep | :discard
    and readings.any(reading => rule.target.matches(reading))
    and readings.any(reading => not rule.target.matches(reading))
    and rule.fits(sentence, at)
}

// What one rule does to one word. Nothing else in the sentence changes.
spec fn is_after_try(rule: Rule, rule_index: Size, at: Size, before: [Word], now: [Word]) -> Bool {
  if at >= before.size or now.size != before.size { return false }
  word = before[at]
  kept = word.readings.filter(reading => not rule.rejects(reading))
  lost = word.readings.filter(reading => rule.rejects(reading))
  if lost.is_empty() or kept.is_empty() or not rule.fits(before, at) { return now == before }

  cause = Cause.rule(rule_index)
  now[at].readings == kept
    and now[at].removed == word.removed + lost.map(reading => Removal { reading, cause })
    and now[at].token == word.token
    and every other in 0..now.size { other == at or now[other] == before[other] }
}

// One rule has been tried on the first few words, from left to right.
spec fn is_after_words(
  rule: Rule,
  rule_index: Size,
  count: Size,
  before: [Word],
  now: [Word],
) -> Bool {
  if count == 0 { return now == before }
  any previous: List<Word> {
    is_after_words(rule, rule_index, count - 1, before, previous)
      and is_after_try(rule, rule_index, count - 1, previous, now)
  }
}

// The first few rules have been tried on every word, in order.
spec fn is_after_rules(all_rules: [Rule], count: Size, before: [Word], now: [Word]) -> Bool {
  if count == 0 { return now == before }
  count <= all_rules.size and any previous: List<Word> {
    is_after_rules(all_rules, count - 1, before, previous)
      and is_after_words(all_rules[count - 1], count - 1, now.size, previous, now)
  }
}

// An `any` over Int only covers 64 bits, but a field of a `spec data` has no limit. So with this,
// `run` needn't prove that its number of rounds would fit in an Int.
spec data Rounds { count: Int }

spec fn is_after_rounds(all_rules: [Rule], count: Int, before: [Word], now: [Word]) -> Bool {
  if count <= 0 { return now == before }
  any previous: List<Word> {
    is_after_rounds(all_rules, count - 1, before, previous)
      and is_after_rules(all_rules, all_rules.size, previous, now)
  }
}

// The rules have been run in that way some number of times.
pub spec fn is_after_run(all_rules: [Rule], before: [Word], now: [Word]) -> Bool {
  any rounds: Rounds { is_after_rounds(all_rules, rounds.count, before, now) }
}

// No reading vanishes without a record, and each new record names a rule and is true.
spec fn is_accounted_for(all_rules: [Rule], before: [Word], now: [Word]) -> Bool {
  now.size == before.size and every at in 0..now.size {
    (every reading: Reading { now[at].has_had(reading) == before[at].has_had(reading) })
      and every removal in now[at].removed {
        before[at].removed.has(removal) or is_due_to_rule(now[at], removal, all_rules)
      }
  }
}

// The reading has gone, and it's put down to a rule that's against it.
pub spec fn is_due_to_rule(word: Word, removal: Removal, all_rules: [Rule]) -> Bool {
  not word.readings.has(removal.reading)
    and removal.cause is :rule(index)
    and all_rules.get(index) is some(rule)
    and rule.rejects(removal.reading)
}

// Wherever the rule's conditions hold, it matches either all of a word's readings or none of them.
pub spec fn is_spent(rule: Rule, sentence: [Word]) -> Bool {
  rule.action is :expect_mutation(_) | :write(_) or every at in 0..sentence.size {
    if rule.fits(sentence, at) { is_undivided(sentence[at], rule) }
  }
}

spec fn is_undivided(word: Word, rule: Rule) -> Bool {
  if any reading in word.readings { rule.target.matches(reading) } {
    every reading in word.readings { rule.target.matches(reading) }
  }
}

spec fn reading_count(sentence: [Word]) -> Int { sentence.sum(word => word.readings.size) }
