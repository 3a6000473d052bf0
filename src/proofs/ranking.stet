// Lemmas for the proof that the hound's readings stay in order.
part of hound

// Whatever roles the next word takes, two readings keep their order.
proof fn keeps_order(
  reading: [Role],
  other: [Role],
  words: [Word],
  role: Role,
  other_role: Role,
  word: Word,
) {
  require is_likelier(reading, other, words)
  claim is_likelier(reading + [role], other + [other_role], words + [word])
}

// The roles that `readings` give their last word are in the order that the word lists them.
spec fn ends_in_order(readings: [Reading], start: [Role], word: Word) -> Bool {
  every later in 0..readings.size {
    every earlier in 0..later {
      readings[earlier].size > start.size
        and readings[later].size > start.size
        and is_listed_before(word, readings[earlier][start.size], readings[later][start.size])
    }
  }
}
