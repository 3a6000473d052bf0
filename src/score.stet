// What a sentence earns, and what the player has earned in a round.
import ./grammar
import ./hound { Hound }
import ./parser
import ./rounds { Goal }
import ./vocabulary { Word }

pub fn missing_words(goal: Goal, words: [Word]) -> List<Word> {
  goal.required.filter(word => not words.has(word))
}

// The grammar reads the whole sentence, and the sentence has every required word.
pub spec fn qualifies(goal: Goal, reader: Hound) -> Bool {
  reading = reader.readings[0]
  hound.is_reading_of(reading, reader.words)
    and parser.matches(grammar.sentence, reading, 0, reader.words.size)
    and every word in goal.required { reader.words.has(word) }
}

// A tie doesn't beat the distance.
pub spec fn wins(goal: Goal, reader: Hound) -> Bool {
  qualifies(goal, reader) and reader.retraces.sum() > goal.to_beat
}

// One round's goal, and the longest distance of any sentence that has qualified for it.
pub type Card { pub readonly goal: Goal, pub readonly best: Int = 0 }
  // A best never comes from anywhere but a sentence that qualifies.
  claim @best == 0
    or any reader: Hound { qualifies(@goal, reader) and reader.retraces.sum() == @best }

pub fn Card.new(goal: Goal) -> Card {
  claim result.goal == goal and result.best == 0 and not result.is_won()

  Card { goal }
}

// The card goes from `before` to `after` when this hound's sentence is ended.
pub spec fn is_scored(before: Card, after: Card, reader: Hound) -> Bool {
  earned = if qualifies(before.goal, reader) { reader.retraces.sum() } else { before.best }
  after.best == max(before.best, earned)
    and after.is_won() == (before.is_won() or wins(before.goal, reader))
}

pub fn Card.record(edit self, reader: Hound) {
  claim @goal == old @goal
  claim is_scored(old self, self, reader)

  // No try costs points, and none earns any unless he really doubled back.
  claim @best >= old @best
  claim if old @best >= 0 and reader.retraces.all(words => words == 0) { @best == old @best }

  if reader.has_read_sentence() and missing_words(@goal, reader.words).is_empty() {
    @best = max(@best, reader.distance())
  }
}

pub fn Card.is_won(self) -> Bool {
  claim if result {
    any reader: Hound { wins(@goal, reader) }
  }

  @best > @goal.to_beat
}
