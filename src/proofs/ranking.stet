// Lemmas for the proof that the hound's readings stay in order.
part of hound

// Whatever roles the next word takes, two readings keep their order.
proof fn keeps_order(
  reading: [Role],
  other: [Role],
  words: [Word],
  role: Role,
  other_role: Role,
  word: Word,
) {
  require is_likelier(reading, other, words)
  claim is_likelier(reading + [role], other + [other_role], words + [word])

  prove every at in 0..words.size {
    if reading[..at] == other[..at] and is_listed_before(words[at], reading[at], other[at]) {
      is_likelier(reading + [role], other + [other_role], words + [word])
    }
  } by {
    prove (reading + [role])[..at] == (other + [other_role])[..at]
    prove is_listed_before((words + [word])[at], (reading + [role])[at], (other + [other_role])[at])
  }
}

proof fn last_role_decides(
  reading: [Role],
  words: [Word],
  role: Role,
  other_role: Role,
  word: Word,
) {
  require reading.size == words.size and is_listed_before(word, role, other_role)
  claim is_likelier(reading + [role], reading + [other_role], words + [word])

  spec at = words.size
  prove (reading + [role])[..at] == (reading + [other_role])[..at]
  prove is_listed_before((words + [word])[at], (reading + [role])[at], (reading + [other_role])[at])
}

// The roles that `readings` give their last word are in the order that the word lists them.
spec fn ends_in_order(readings: [Reading], start: [Role], word: Word) -> Bool {
  every later in 0..readings.size {
    every earlier in 0..later {
      readings[earlier].size > start.size
        and readings[later].size > start.size
        and is_listed_before(word, readings[earlier][start.size], readings[later][start.size])
    }
  }
}
