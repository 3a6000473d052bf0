// A slow, plain version of the game for the tests to compare with. It works from the text that the
// player sees, and calls none of the game's code.

// The grammar as it's displayed. view.tests checks that the screen shows just these lines.
pub const grammar_lines: List<Text> = [
  "Sentence = One [Tag|(that Does)] Does .",
  "        or Many [Tag|(that Do)] Do .",
  "One      = the [adj] [noun] noun",
  "Tag      = done [Place]",
  "Place    = prep Thing",
  "Thing    = One|Many",
  "Many     = [the] [adj] [noun] nouns",
  "        or the folk",
  "Does     = (verbs|did) [Thing] [Place]",
  "Do       = (verb|did) [Thing] [Place]",
]

// The word list as it's displayed. view.tests checks these lines too.
pub const word_lines: List<Text> = [
  "the  that  noun: horse barn  did: fell",
  "adj›folk:    old young poor brave",
  "adj›noun:    complex light giant",
  "noun›verb:   man dog ship train",
  "nouns›verbs: boats houses ducks hounds",
  "verbs›nouns: hunts flies races",
  "nouns›verb:  police people",
  "noun›nouns›verb: fish  verb›prep: like",
  "did›done›adj: raced sailed painted",
  "prep›adj:    past near",
]

// Each listed word with the labels of its roles, likeliest first.
pub const listed_words: Map<Text, List<Text>> = read_word_list()

// A word has the roles in the label before it. One that comes before any label is its own role.
fn read_word_list() -> Map<Text, List<Text>> {
  var words = Map<Text, List<Text>>(), labels = List<Text>()
  for piece in word_lines.join(" ").words() {
    if piece.strip_suffix(":") is some(ranking) {
      labels = ranking.replace("›", " ").words().map(label => copy label)
    } else {
      words[piece] = if labels.is_empty() { [copy piece] } else { labels }
    }
  }

  words
}

pub fn roles_of(word: Str) -> List<Text> {
  if word == "." { ["."] } else { listed_words.get(word) else panic("{word} isn't listed") }
}

// Returns what a name or a bracket can be replaced with, or nothing if `part` is a role.
fn replacements(part: Str) -> List<Text> {
  if part.starts_with("[") { return [Text()] + alternatives(part[1..part.size - 1]) }
  if part.starts_with("(") { return alternatives(part[1..part.size - 1]) }

  var forms = List<Text>(), name = ""
  for line in grammar_lines {
    if not line.starts_with(" ") { name = line[..8].trim() }
    if name != part { continue }
    forms.append(if line.has('[') { [copy line[11..]] } else { alternatives(line[11..]) })
  }

  forms
}

fn alternatives(text: Str) -> List<Text> { text.split('|').map(form => copy form) }

// Rewrites the start of `goal` until it's a role. Returns each role that can come first, with the
// text that has to follow it.
pub fn openings(goal: Str) -> List<(Text, Text)> {
  text = goal.trim()
  if text.is_empty() { return [] }
  size = match text[0] {
    '[' => text.find_or_end(']') + 1
    '(' => text.find_or_end(')') + 1
    else => text.find_or_end(' ')
  }

  forms = replacements(text[..size])
  if forms.is_empty() { return [(copy text[..size], copy text[size..].trim())] }
  forms.flat_map(form => openings(form + text[size..]))
}

// Returns each text that could be left to read after roles with these labels.
pub fn remainders(labels: [Text]) -> List<Text> {
  var goals: List<Text> = ["Sentence"]
  for label in labels { goals = goals_after(goals, label) }
  goals
}

pub fn goals_after(goals: [Text], label: Str) -> List<Text> {
  var rests = List<Text>()
  for (first, rest) in goals.flat_map(goal => openings(goal)) {
    if first == label { rests.push_unique(rest) }
  }

  rests
}

// Returns the first reading of all the words that a depth-first search finds. Each word is given as
// the labels of its roles, likeliest first.
pub fn first_reading(words: [List<Text>], goals: [Text]) -> List<Text>? {
  if goals.is_empty() { return none }
  labels = words.first() else return List<Text>()
  for label in labels {
    if first_reading(words[1..], goals_after(goals, label)) is some(rest) { return [label] + rest }
  }

  none
}

// Returns the likeliest reading of these words, or none if no sentence starts with them.
pub fn reading(words: [Text]) -> List<Text>? {
  first_reading(words.map(word => roles_of(word)), ["Sentence"])
}

// Returns every reading of these words, likeliest first.
pub fn all_readings(words: [Text], goals: [Text]) -> List<List<Text>> {
  if goals.is_empty() { return [] }
  word = words.first() else return [List<Text>()]
  roles_of(word).flat_map(label => {
    all_readings(words[1..], goals_after(goals, label)).map(rest => [label] + rest)
  })
}

// Counts the steps back from the end of one trail until it's on the way to another.
pub fn steps_back(from: [Text], to: [Text]) -> Int {
  var size = from.size
  while from[..size] != to[..size] { size -= 1 }
  from.size - size
}
