// Runs the rules that keep or discard readings.
import ./rules { Rule }
import ./words { Word, is_narrowed }

// Tries each rule in order on each word from left to right, and starts again until nothing changes.
pub fn run(all_rules: [Rule], edit sentence: List<Word>) {
  claim terminates
  claim is_narrowed(sentence, old sentence)
  claim every rule in all_rules { is_spent(rule, sentence) }

  loop {
    decreases reading_count(sentence)

    if not run_each_once(all_rules, edit sentence) { return }
  }
}

// Returns whether any reading was removed.
fn run_each_once(all_rules: [Rule], edit sentence: List<Word>) -> Bool {
  claim is_narrowed(sentence, old sentence)
  claim if result {
    reading_count(sentence) < reading_count(old sentence)
  } else {
    sentence == old sentence and every rule in all_rules { is_spent(rule, sentence) }
  }

  var has_changed = false
  for index, rule in all_rules {
    if sweep(rule, index, edit sentence) { has_changed = true }
  }

  has_changed
}

// Returns whether any reading was removed.
fn sweep(rule: Rule, rule_index: Size, edit sentence: List<Word>) -> Bool {
  claim is_narrowed(sentence, old sentence)
  claim if result {
    reading_count(sentence) < reading_count(old sentence)
  } else {
    sentence == old sentence and is_spent(rule, sentence)
  }

  var has_changed = false
  for at in 0..sentence.size {
    if can_remove(rule, sentence, at) {
      sentence[at].remove(rule.target, matching: rule.action == :discard, rule_index: rule_index)
      has_changed = true
    }
  }

  has_changed
}

// A rule only acts if it divides a word's readings into some that go and some that stay.
fn can_remove(rule: Rule, sentence: [Word], at: Size) -> Bool {
  readings = sentence[at].readings
  rule.action is :keep | :discard
    and readings.any(reading => rule.target.matches(reading))
    and readings.any(reading => not rule.target.matches(reading))
    and rule.fits(sentence, at)
}

// Wherever the rule's conditions hold, it matches either all of a word's readings or none of them.
spec fn is_spent(rule: Rule, sentence: [Word]) -> Bool {
  rule.action is :expect_mutation(_) or every at in 0..sentence.size {
    if rule.fits(sentence, at) { is_undivided(sentence[at], rule) }
  }
}

spec fn is_undivided(word: Word, rule: Rule) -> Bool {
  if any reading in word.readings { rule.target.matches(reading) } {
    every reading in word.readings { rule.target.matches(reading) }
  }
}

spec fn reading_count(sentence: [Word]) -> Int { sentence.sum(word => word.readings.size) }
