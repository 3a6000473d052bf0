// What a sentence earns, and what the player has earned in a round.
import ./grammar
import ./hound { Hound }
import ./parser
import ./rounds { Goal }
import ./vocabulary { Word }

pub fn missing_words(goal: Goal, words: [Word]) -> List<Word> {
  goal.required.filter(word => not words.has(word))
}

// The grammar reads the whole sentence, and the sentence has every required word.
pub spec fn qualifies(goal: Goal, reader: Hound) -> Bool {
  reading = reader.readings[0]
  hound.is_reading_of(reading, reader.words)
    and parser.matches(grammar.sentence, reading, 0, reader.words.size)
    and every word in goal.required { reader.words.has(word) }
}

// A tie doesn't beat the distance.
pub spec fn wins(goal: Goal, reader: Hound) -> Bool {
  qualifies(goal, reader) and reader.retraces.sum() > goal.to_beat
}

// Of two sentences, the better has the longer distance, and then the fewer words.
pub spec fn is_better(one: Hound, other: Hound) -> Bool {
  one.retraces.sum() > other.retraces.sum()
    or (one.retraces.sum() == other.retraces.sum() and one.words.size < other.words.size)
}

// One round's goal, and the best sentence that has qualified for it, with its distance.
pub type Card {
  pub readonly goal: Goal,
  pub readonly best: Int = 0,
  // The hound as he was at its full stop. He's frozen because each key copies the whole game.
  pub readonly sentence: Frozen<Hound>? = none,
}
  // A best never comes from anywhere but the card's own sentence, which qualifies.
  claim if @sentence is some(reader) {
    qualifies(@goal, reader) and reader.retraces.sum() == @best
  } else {
    @best == 0
  }

pub fn Card.new(goal: Goal) -> Card {
  claim result.goal == goal and result.best == 0 and not result.is_won()
  claim result.sentence is none

  Card { goal }
}

// The same card, with a distance to beat of at least `beat`.
pub fn Card.raised_to(self, beat: Size) -> Card {
  claim result.best == @best and result.sentence == @sentence

  // Aiming higher never hands the player a win.
  claim if result.is_won() { @is_won() }

  Card { ..self, goal: Goal { ..@goal, to_beat: max(@goal.to_beat, beat) } }
}

// This hound's sentence belongs on the card, in place of any that's there.
pub spec fn improves(card: Card, reader: Hound) -> Bool {
  qualifies(card.goal, reader) and if card.sentence is some(kept) { is_better(reader, kept) }
}

pub spec fn is_kept_or_bettered(before: Card, after: Card) -> Bool {
  if before.sentence is some(kept) {
    after == before or (after.sentence is some(now) and is_better(now, kept))
  }
}

// The card goes from `before` to `after` when this hound's sentence is ended.
pub spec fn is_scored(before: Card, after: Card, reader: Hound) -> Bool {
  earned = if qualifies(before.goal, reader) { reader.retraces.sum() } else { before.best }
  after.best == max(before.best, earned)
    and after.is_won() == (before.is_won() or wins(before.goal, reader))
    and if improves(before, reader) {
      after.sentence is some(kept) and kept == reader
    } else {
      after == before
    }
}

// Keeps this hound's sentence if it's the best so far. Returns true if the card accepts it, kept or
// not.
pub fn Card.record(edit self, reader: Hound) -> Bool {
  claim result == qualifies(@goal, reader)
  claim @goal == old @goal
  claim is_scored(old self, self, reader)

  if not @accepts(reader) { return false }
  if @is_beaten_by(reader) { (@best, @sentence) = (reader.distance(), Frozen.of(reader)) }
  true
}

// A claim can't make a call that edits, so it calls this.
fn after_recording(card: Card, reader: Hound) -> Card {
  var after = card
  _ = after.record(reader)
  after
}

pub proof fn raising_changes_no_score(card: Card, beat: Size, reader: Hound) {
  // The distance to beat has no say in whether a sentence is accepted, which brings on its save.
  claim card.raised_to(beat).accepts(reader) == card.accepts(reader)

  // Nor has it any in what the sentence scores, or in whether it's kept.
  claim if after_recording(card, reader) returns ordinary {
    if after_recording(card.raised_to(beat), reader) returns raised {
      raised == ordinary.raised_to(beat)
    }
  }
}

fn Card.accepts(self, reader: Hound) -> Bool {
  claim result == qualifies(@goal, reader)

  reader.has_read_sentence() and missing_words(@goal, reader.words).is_empty()
}

fn Card.is_beaten_by(self, reader: Hound) -> Bool {
  kept = @sentence else return true
  reader.distance() > @best or (reader.distance() == @best and reader.words.size < kept.words.size)
}

// The sentence as it's written, with its full stop.
pub fn Card.sentence_text(self) -> Text? {
  reader = try @sentence
  vocabulary.written(reader.words)
}

pub fn Card.is_won(self) -> Bool {
  claim result == (@sentence is some(kept) and wins(@goal, kept))

  @best > @goal.to_beat
}
