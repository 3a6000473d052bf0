// The hound, who reads a sentence one word at a time and always follows the likeliest reading.
part proofs/ranking

import ./grammar { Role }
import ./parser
import ./vocabulary { Word }

// A role for each word so far.
pub type Reading = List<Role>

// A reading that couldn't take the word after it.
pub data DeadEnd { reading: Reading, was_followed: Bool }

pub type Hound {
  pub readonly words: List<Word> = [],
  // Every reading that the grammar allows, likeliest first.
  pub readonly readings: List<Reading> = [[]],
  pub readonly dead_ends: List<DeadEnd> = [],
  // For each word, how many of the words before it he had to retrace.
  pub readonly retraces: List<Size> = [],
}
  claim @readings.size > 0 and @retraces.size == @words.size
  claim every reading in @readings { is_reading_of(reading, @words) }
  claim every reading in @readings { @words.is_empty() or parser.begins_sentence(reading) }
  claim is_ranked(@readings, @words)

  // He overlooks no reading, so he can't refuse a sentence that the grammar allows.
  claim every reading: Reading {
    if is_reading_of(reading, @words) and parser.begins_sentence(reading) { @readings.has(reading) }
  }

  // His distance comes from his words alone, and not from how he came by them.
  claim every at in 0..@words.size { is_retrace(@retraces[at], @words[..at], @words[at]) }

// The reading gives each word one of the roles that the vocabulary lists for it.
pub spec fn is_reading_of(reading: [Role], words: [Word]) -> Bool {
  reading.size == words.size and every at in 0..words.size { words[at].roles.has(reading[at]) }
}

// The grammar reads all of these words, in one reading or another.
pub spec fn is_allowed(sentence: [Word]) -> Bool {
  opaque

  any reading: Reading {
    is_reading_of(reading, sentence) and parser.matches(grammar.sentence, reading, 0, sentence.size)
  }
}

spec fn is_listed_before(word: Word, role: Role, other: Role) -> Bool {
  any later in 0..word.roles.size { word.roles[later] == other and word.roles[..later].has(role) }
}

// Of two readings, the likelier has the likelier role at the first word where they differ.
pub spec fn is_likelier(reading: [Role], other: [Role], words: [Word]) -> Bool {
  opaque

  reading.size == words.size and other.size == words.size and any at in 0..words.size {
    reading[..at] == other[..at] and is_listed_before(words[at], reading[at], other[at])
  }
}

pub spec fn is_ranked(readings: [Reading], words: [Word]) -> Bool {
  every later in 0..readings.size {
    every earlier in 0..later { is_likelier(readings[earlier], readings[later], words) }
  }
}

// The grammar allows this reading of the words, and allows none that's likelier.
pub spec fn is_likeliest(reading: [Role], words: [Word]) -> Bool {
  opaque

  is_reading_of(reading, words)
    and (words.is_empty() or parser.begins_sentence(reading))
    and every other: Reading {
      if is_reading_of(other, words) and parser.begins_sentence(other) {
        other == reading or is_likelier(reading, other, words)
      }
    }
}

// When `word` follows `words`, the likeliest reading changes from `count` words back.
pub spec fn is_retrace(count: Int, words: [Word], word: Word) -> Bool {
  opaque

  any before: Reading {
    any after: Reading {
      is_likeliest(before, words)
        and is_likeliest(after, words + [word])
        and count == words_after_fork(before, after)
    }
  }
}

pub spec fn can_take(reading: [Role], word: Word) -> Bool {
  any role in word.roles { parser.begins_sentence(reading + [role]) }
}

pub spec fn Hound.would_read(self, word: Word) -> Bool {
  any reading in @readings { can_take(reading, word) }
}

pub fn Hound.new() -> Hound { Hound {} }

// The reading that he's following.
pub fn Hound.current(self) -> [Role] {
  claim is_likeliest(result, @words)

  @readings[0]
}

// The number of words that he has retraced in all.
pub fn Hound.distance(self) -> Int {
  claim result == @retraces.sum()

  @retraces.sum()
}

pub fn Hound.has_read_sentence(self) -> Bool { parser.is_sentence(@current()) }

// Returns false, and stays as he was, if no reading can take the word.
pub fn Hound.read(edit self, word: Word) -> Bool {
  spec before = (old @readings)[0]
  claim result == (old self).would_read(word)
  claim if result { @words == old @words + [word] } else { identical(self, old self) }

  // He refuses no word of a sentence that the grammar allows, however it goes on.
  claim every sentence: List<Word> {
    if is_allowed(sentence) and (old @words + [word]).is_prefix_of(sentence) { result }
  }

  // He keeps his reading whenever it can take the word, and only then.
  claim if result { before.is_prefix_of(@readings[0]) == can_take(before, word) }

  // He retraces the words from the first one whose role has changed.
  claim if result {
    @retraces == old @retraces + [words_after_fork(before, @readings[0])]
  }

  claim if result and can_take(before, word) { @retraces == old @retraces + [0] }

  prove every sentence: List<Word> {
    if is_allowed(sentence) and (@words + [word]).is_prefix_of(sentence) {
      any reading in @readings { can_take(reading, word) }
    }
  } by {
    can_follow(self, word, sentence)
  }

  readings = all_extensions(@readings, proof_only(@words), word)
  if readings.is_empty() { return false }

  // Any reading of the longer sentence extends one that he already had.
  prove every reading: Reading {
    if is_reading_of(reading, @words + [word]) and parser.begins_sentence(reading) {
      readings.has(reading)
    }
  } by {
    spec start = reading[..@words.size]
    spec last = reading[@words.size]
    prove reading == start + [last]
    parser.begins_with_less(start, last)
    prove is_reading_of(start, @words)
  }

  for rank, reading in @readings {
    if readings.any(longer => longer[..reading.size] == reading) { continue }
    @dead_ends.push(DeadEnd { reading, was_followed: rank == 0 })
  }

  prove is_likeliest(@readings[0], @words)
  prove is_likeliest(readings[0], @words + [word])
  prove is_retrace(words_after_fork(@readings[0], readings[0]), @words, word)
  @retraces.push(words_after_fork(@readings[0], readings[0]))
  @words.push(word)
  @readings = readings
  true
}

// Returns each way that one of the readings can take a word, in the readings' order and then the
// roles'.
fn all_extensions(readings: [Reading], words: ProofOnly<List<Word>>, word: Word) -> List<Reading> {
  proved require is_ranked(readings, words)
    and every reading in readings { reading.size == words.size }
  claim is_ranked(result, words + [word])
  claim every found in result { parser.begins_sentence(found) }
  claim every found in result {
    any reading in readings {
      can_take(reading, word) and any role in word.roles { found == reading + [role] }
    }
  }

  claim every reading in readings {
    every role in word.roles {
      if parser.begins_sentence(reading + [role]) { result.has(reading + [role]) }
    }
  }

  claim if readings.size > 0 and can_take(readings[0], word) {
    result.size > 0 and readings[0].is_prefix_of(result[0])
  }

  var longer = List<Reading>()
  for rank, reading in readings {
    // The list stays in order, since all that's in it so far extends a likelier reading.
    invariant is_ranked(longer, words + [word])
    invariant every found in longer {
      any earlier in 0..rank {
        any role in word.roles { found == readings[earlier] + [role] }
      }
    }

    more = extensions(reading, word)

    prove every found in longer {
      every next in more { is_likelier(found, next, words + [word]) }
    } by {
      spec start = found[..words.size]
      keeps_order(start, reading, words, found[words.size], next[words.size], word)
    }

    longer.append(more)
  }

  longer
}

fn extensions(reading: Reading, word: Word) -> List<Reading> {
  claim result.is_empty() == not can_take(reading, word)
  claim ends_in_order(result, reading, word)
  claim every found in result { parser.begins_sentence(found) }
  claim every found in result {
    any role in word.roles { found == reading + [role] }
  }

  claim every role in word.roles {
    if parser.begins_sentence(reading + [role]) { result.has(reading + [role]) }
  }

  var longer = List<Reading>()
  for at, role in word.roles {
    invariant every found in longer {
      found.size > reading.size and word.roles[..at].has(found[reading.size])
    }

    candidate = reading + [role]
    if parser.can_begin(candidate) { longer.push(candidate) }
  }

  longer
}

// Counts the words of `left` from the place where `joined` branches off it.
pub fn words_after_fork(left: [Role], joined: [Role]) -> Size {
  claim result <= left.size and left[..left.size - result].is_prefix_of(joined)
  claim result == 0 or not left[..left.size - result + 1].is_prefix_of(joined)

  for at, role in left {
    if joined.get(at) != role { return left.size - at }
  }

  0
}

// Forgets the last word. He reads the rest afresh, so an erased word can leave no trace.
pub fn Hound.forget_word(edit self) {
  spec kept = max((old @words).size - 1, 0)
  claim @words == (old @words)[..kept]

  // It takes back the distance that the word earned, and no more.
  claim @retraces == (old @retraces)[..kept]

  if @words.is_empty() { return }
  var fresh = Hound.new()
  for word in @words[..@words.size - 1] {
    if not fresh.read(word) { panic("he has read these words before") }
  }

  proof same_start_same_retraces(fresh, self)
  self = fresh
}

// Two hounds who have read the same words have the same readings, in the same order, and have
// retraced the same distance at each word.
pub proof fn same_words_same_trail(one: Hound, other: Hound) {
  require one.words == other.words
  claim one.readings == other.readings
  claim one.retraces == other.retraces

  same_start_same_retraces(one, other)
  one_ranking(one.readings, other.readings, one.words)
}

pub spec fn Hound.can_go_on(self, role: Role) -> Bool {
  any reading in @readings { parser.begins_sentence(reading + [role]) }
}

// Returns the roles that some reading can take next.
pub fn Hound.next_roles(self) -> List<Role> {
  claim every role: Role { result.has(role) == @can_go_on(role) }

  Role.all.filter(role => @readings.any(reading => parser.can_begin(reading + [role])))
}
