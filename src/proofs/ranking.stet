// Lemmas for the proof that the hound's readings stay in order, and that his words decide them.
part of hound

// Whatever roles the next word takes, two readings keep their order.
proof fn keeps_order(
  reading: [Role],
  other: [Role],
  words: [Word],
  role: Role,
  other_role: Role,
  word: Word,
) {
  require is_likelier(reading, other, words)
  claim is_likelier(reading + [role], other + [other_role], words + [word])
}

// The roles that `readings` give their last word are in the order that the word lists them.
spec fn ends_in_order(readings: [Reading], start: [Role], word: Word) -> Bool {
  every later in 0..readings.size {
    every earlier in 0..later {
      readings[earlier].size > start.size
        and readings[later].size > start.size
        and is_listed_before(word, readings[earlier][start.size], readings[later][start.size])
    }
  }
}

// No word lists a role twice, so two readings can't each be likelier than the other.
proof fn likelier_one_way(reading: [Role], other: [Role], words: [Word]) {
  claim not (is_likelier(reading, other, words) and is_likelier(other, reading, words))
}

proof fn one_likeliest(reading: Reading, other: Reading, words: [Word]) {
  claim if is_likeliest(reading, words) and is_likeliest(other, words) { reading == other }

  likelier_one_way(reading, other, words)
}

proof fn one_retrace(count: Int, other: Int, words: [Word], word: Word) {
  require is_retrace(count, words, word) and is_retrace(other, words, word)
  claim count == other

  prove every reading: Reading {
    every rival: Reading {
      if is_likeliest(reading, words) and is_likeliest(rival, words) { reading == rival }
    }
  } by {
    one_likeliest(reading, rival, words)
  }

  prove every reading: Reading {
    every rival: Reading {
      if is_likeliest(reading, words + [word]) and is_likeliest(rival, words + [word]) {
        reading == rival
      }
    }
  } by {
    one_likeliest(reading, rival, words + [word])
  }
}

proof fn same_start_same_retraces(short: Hound, long: Hound) {
  require short.words.is_prefix_of(long.words)
  claim short.retraces == long.retraces[..short.words.size]

  prove every at in 0..short.words.size { short.retraces[at] == long.retraces[at] } by {
    one_retrace(short.retraces[at], long.retraces[at], long.words[..at], long.words[at])
  }
}

// The same readings can be ranked in only one way.
proof fn one_ranking(some_readings: [Reading], others: [Reading], words: [Word]) {
  require is_ranked(some_readings, words) and is_ranked(others, words)
  require every reading in some_readings { others.has(reading) }
  require every reading in others { some_readings.has(reading) }
  claim some_readings == others
  decreases some_readings.size

  if some_readings.size > 0 and others.size > 0 {
    likelier_one_way(some_readings[0], others[0], words)
    one_ranking(some_readings[1..], others[1..], words)
  }
}

// The start of a whole sentence's reading is one of his, and can take the next word.
proof fn can_follow(reader: Hound, word: Word, sentence: List<Word>) {
  require is_allowed(sentence) and (reader.words + [word]).is_prefix_of(sentence)
  claim any reading in reader.readings { can_take(reading, word) }

  size = reader.words.size
  prove every whole: Reading {
    if is_reading_of(whole, sentence)
        and parser.matches(grammar.sentence, whole, 0, sentence.size) {
      reader.readings.has(whole[..size]) and can_take(whole[..size], word)
    }
  } by {
    parser.begins_with_any_less(whole, size)
    parser.begins_with_any_less(whole, size + 1)
    prove whole[..size + 1] == whole[..size] + [whole[size]]
    prove sentence[size] == word
    prove is_reading_of(whole[..size], reader.words)
  }
}
