// What the client has asked for. Each choice on the form has a name and a count, which is 1 for a
// ticked feature, platform or language, and the number of screens for a kind of screen.

import json { Json }

pub const max_count = 9999

pub type Count = Int where 0 <= it <= max_count

// A count of 0 is left out, so that the same answers always compare equal.
type PositiveCount = Int where 1 <= it <= max_count

pub type Answers { counts: Map<Text, PositiveCount> }

pub Answers is Json

pub fn Answers.new() -> Answers { Answers { counts: Map() } }

pub fn Answers.count(self, choice: Str) -> Count { @counts.get(choice) else 0 }

pub fn Answers.has(self, choice: Str) -> Bool { @count(choice) > 0 }

pub fn Answers.choices(self) -> List<Text> { @counts.keys() }

// Returns these answers with one of them changed.
pub fn Answers.changed(self, choice: Str, count: Count) -> Answers {
  claim result.count(choice) == count
  claim every other: Text { other == choice or result.count(other) == @count(other) }

  var counts = copy @counts
  if count == 0 { _ = counts.swap_remove(choice) } else { counts[choice] = count }
  Answers { counts }
}

// Returns these answers with each choice in `among` ticked if it's wanted, and unticked if not.
pub fn Answers.with_only(self, wanted: [Text], among: [Text]) -> Answers {
  claim every choice in among {
    result.count(choice) == if wanted.has(choice) { 1 } else { 0 }
  }

  claim every other: Text { among.has(other) or result.count(other) == @count(other) }

  var answers = copy self
  for choice in among {
    answers = answers.changed(choice, if wanted.has(choice) { 1 } else { 0 })
  }

  answers
}

expect Answers.new().changed("Chat", 1).changed("Chat", 0) == Answers.new()
