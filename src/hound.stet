// The hound, who reads a sentence one word at a time and always follows the likeliest reading.
import ./grammar { Role }
import ./parser
import ./vocabulary { Word }

// A role for each word so far.
pub type Reading = List<Role>

// A reading that couldn't take the word after it.
pub data DeadEnd { reading: Reading, was_followed: Bool }

pub type Hound {
  pub readonly words: List<Word> = [],
  // Every reading that the grammar allows, likeliest first. Of two readings, the likelier is the
  // one with the likelier role at the first word where they differ.
  pub readonly readings: List<Reading> = [[]],
  pub readonly dead_ends: List<DeadEnd> = [],
  // For each word, how many of the words before it he had to retrace.
  pub readonly retraces: List<Size> = [],
}
  claim @readings.size > 0 and @retraces.size == @words.size
  claim every reading in @readings { is_reading_of(reading, @words) }

  // He overlooks no reading, so he can't refuse a sentence that the grammar allows.
  claim every reading: Reading {
    if is_reading_of(reading, @words) and parser.begins_sentence(reading) { @readings.has(reading) }
  }

// The reading gives each word one of the roles that the vocabulary lists for it.
pub spec fn is_reading_of(reading: [Role], words: [Word]) -> Bool {
  reading.size == words.size and every at in 0..words.size { words[at].roles.has(reading[at]) }
}

pub spec fn can_take(reading: [Role], word: Word) -> Bool {
  any role in word.roles { parser.begins_sentence(reading + [role]) }
}

pub fn Hound.new() -> Hound { Hound {} }

// The reading that he's following.
pub fn Hound.current(self) -> [Role] { @readings[0] }

// The number of words that he has retraced in all.
pub fn Hound.distance(self) -> Int { @retraces.sum() }

pub fn Hound.has_read_sentence(self) -> Bool { parser.is_sentence(@current()) }

// Returns false, and stays as he was, if no reading can take the word.
pub fn Hound.read(edit self, word: Word) -> Bool {
  spec before = (old @readings)[0]
  claim result == any reading in old @readings { can_take(reading, word) }
  claim if result { @words == old @words + [word] } else { identical(self, old self) }

  // He keeps his reading whenever it can take the word, and only then.
  claim if result { before.is_prefix_of(@readings[0]) == can_take(before, word) }

  // The distance grows by the words from the first one whose role has changed.
  claim if result {
    @distance() == (old self).distance() + words_after_fork(before, @readings[0])
  }

  readings = all_extensions(@readings, word)
  if readings.is_empty() { return false }

  // Any reading of the longer sentence extends one that he already had.
  prove every reading: Reading {
    if is_reading_of(reading, @words + [word]) and parser.begins_sentence(reading) {
      readings.has(reading)
    }
  } by {
    spec start = reading[..@words.size]
    spec last = reading[@words.size]
    prove reading == start + [last]
    parser.begins_with_less(start, last)
    prove is_reading_of(start, @words)
    prove @readings.has(start) and word.roles.has(last)
  }

  for rank, reading in @readings {
    if readings.any(longer => longer[..reading.size] == reading) { continue }
    @dead_ends.push(DeadEnd { reading, was_followed: rank == 0 })
  }

  @retraces.push(words_after_fork(@readings[0], readings[0]))
  @words.push(word)
  @readings = readings
  true
}

// Returns each way that one of the readings can take a word, in the readings' order and then the
// roles'.
fn all_extensions(readings: [Reading], word: Word) -> List<Reading> {
  claim every found in result {
    any reading in readings {
      can_take(reading, word) and any role in word.roles { found == reading + [role] }
    }
  }

  claim every reading in readings {
    every role in word.roles {
      if parser.begins_sentence(reading + [role]) { result.has(reading + [role]) }
    }
  }

  claim if readings.size > 0 and can_take(readings[0], word) {
    result.size > 0 and readings[0].is_prefix_of(result[0])
  }

  var longer = List<Reading>()
  for reading in readings { longer.append(extensions(reading, word)) }
  longer
}

fn extensions(reading: Reading, word: Word) -> List<Reading> {
  claim result.is_empty() == not can_take(reading, word)
  claim every found in result {
    any role in word.roles { found == reading + [role] }
  }

  claim every role in word.roles {
    if parser.begins_sentence(reading + [role]) { result.has(reading + [role]) }
  }

  var longer = List<Reading>()
  for role in word.roles {
    candidate = reading + [role]
    if parser.can_begin(candidate) { longer.push(candidate) }
  }

  longer
}

// Counts the words of `left` from the place where `joined` branches off it.
pub fn words_after_fork(left: [Role], joined: [Role]) -> Size {
  claim result <= left.size and left[..left.size - result].is_prefix_of(joined)
  claim result == 0 or not left[..left.size - result + 1].is_prefix_of(joined)

  for at, role in left {
    if joined.get(at) != role { return left.size - at }
  }

  0
}

// Forgets the last word. He reads the rest afresh, so an erased word can leave no trace.
pub fn Hound.forget_word(edit self) {
  if @words.is_empty() { return }
  var fresh = Hound.new()
  for word in @words[..@words.size - 1] {
    if not fresh.read(word) { panic("he has read these words before") }
  }

  self = fresh
}

// Returns the roles that some reading can take next.
pub fn Hound.next_roles(self) -> List<Role> {
  Role.all.filter(role => @readings.any(reading => parser.can_begin(reading + [role])))
}
