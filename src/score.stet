// What a sentence earns, and what the player has earned in a round.
import ./grammar
import ./hound { Hound }
import ./parser
import ./rounds { Goal }
import ./vocabulary { Word }

pub fn missing_words(goal: Goal, words: [Word]) -> List<Word> {
  goal.required.filter(word => not words.has(word))
}

// The grammar reads the whole sentence, and the sentence has every required word.
pub spec fn qualifies(goal: Goal, reader: Hound) -> Bool {
  reading = reader.readings[0]
  hound.is_reading_of(reading, reader.words)
    and parser.matches(grammar.sentence, reading, 0, reader.words.size)
    and every word in goal.required { reader.words.has(word) }
}

// One round's goal, and the longest distance of any sentence that has qualified for it.
pub type Card { pub readonly goal: Goal, pub readonly best: Int = 0 }

pub fn Card.new(goal: Goal) -> Card { Card { goal } }

pub fn Card.record(edit self, reader: Hound) {
  claim @goal == old @goal
  claim @best
    == if qualifies(@goal, reader) { max(old @best, reader.retraces.sum()) } else { old @best }

  // No try costs points, and none earns any unless he really doubled back.
  claim @best >= old @best
  claim if old @best >= 0 and reader.retraces.all(words => words == 0) { @best == old @best }

  if reader.has_read_sentence() and missing_words(@goal, reader.words).is_empty() {
    @best = max(@best, reader.distance())
  }
}

pub fn Card.is_won(self) -> Bool { @best > @goal.to_beat }
