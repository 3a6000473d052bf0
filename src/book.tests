import ./game { Game }
import ./model
import ./player { solution_text }

fn rewritten(text: Str) -> Text { Book.from_text(text).to_text() }

test "an empty file stays empty, and one of blank lines keeps them" {
  text = each("", "\n", " \t\r\n\u{a0}\n")
  expect rewritten(text) == text
}

test "the best line of each round comes first, in round order, and then those that don't count" {
  book = Book.from_text("""
    3: the horse fell.
    2: the old man the boats.
    1:  The Old man the boats.
    11: the old man the boats.
    1: the old like boats.
    1: the old man the boats fell.
    """)
  expect book.cards.map(card => card.best) == [2, 0, 0, 0, 0, 0, 0, 0, 0, 0]
  expect book.to_text().lines() == [
    "1: the old man the boats.",
    "3: the horse fell.",
    "2: the old man the boats.",
    "11: the old man the boats.",
    "1: the old man the boats fell.",
  ]
}

test "capitals and white space don't matter" {
  line = each(
    "1:the old man the boats.",
    " 1 :\tTHE  old\tman\u{a0}the boats . \r\n",
    "\u{feff}1: the old man the boats.\n",
    "01: the old man the boats.",
  )
  expect rewritten(line) == "1: the old man the boats.\n"
}

test "a line that wouldn't score stays as it is, each time that it's there" {
  line = each(
    "the old man the boats.",
    "0: the old man the boats.",
    "-1: the old man the boats.",
    "99999999999999999999999: the old man the boats.",
    ": the old man the boats.",
    "1:",
    "1: the old man the boats",
    "1: the old man the ducks.",
    "1: the old cat the boats.",
    "1: the old man the boats. the horse fell.",
    "1: the horse fell. the old man the boats.",
    "01: “the old, man the boats.”",
    "1: the old man the boats...",
    "1: .the old man the boats.",
    "1: the. old man the boats.",
    "1: the old man the boats: .",
    "1: the old man the boats.\u{200b}",
    "  My Book \r",
  )
  expect rewritten("{line}\n3: the horse fell.\n{line}") == "3: the horse fell.\n{line}\n{line}\n"
}

test "every round's solution is read back, and wins" {
  text =
    List.filled_by(rounds.all.size, at => "{at + 1}: {solution_text(rounds.all[at])}\n").join("")
  expect rewritten(text) == text and Book.from_text(text).cards.all(card => card.is_won())
}

test "any text that's written back reads as the same book" (text: Text) {
  book = Book.from_text("1: the old man the boats.\n{text}")
  expect Book.from_text(book.to_text()) == book
}

test "a line earns what typing it does, unless a mark has slipped into it" (at: u8, slip: u8) {
  solution = solution_text(rounds.all[0])
  cut = at % solution.size
  slips = [" ", ".", ",", "7", "é", "X", ":", " the ", " giant ", "\u{2003}"]
  slipped = slips[slip % slips.size]
  sentence = "{solution[..cut]}{slipped}{solution[cut..]}"
  var state = Game.new()
  for char in sentence.chars { expect state.handle(:key(:char(char), :plain)) }

  is_mark = slipped is "." | "," | "7" | "é" | ":"
  cards = Book.from_text("1: {sentence}").cards
  expect cards == if is_mark { Book.new().cards } else { state.cards }
}

// Returns all that's written in the text, without its spacing and its capitals.
fn ink(text: Str) -> Text { unicode.words(text).join("").lower_ascii() }

type Slip = char(Char) | full_stop | space | note(Text)
type Slips = List<(u8, Slip)> where it.size <= 3

test "whatever is written into a line, no word, digit or mark of it is erased" (slips: Slips) {
  var sentence = copy solution_text(rounds.all[0])
  for (at, slip) in slips {
    sentence.insert(sentence.first_bytes(at % (sentence.size + 1)).size, match slip {
      :char(char) => "{char}"
      :full_stop => "."
      :space => " "
      :note(text) => text
    })
  }

  line = "1: {sentence}"
  expect ink(rewritten(line)) == ink(line)
}

const blanks: List<Text> = ["", "  ", "\t", "\r", "\u{a0}\u{2003}"]

type Line = scoring | blank(u8) | note(Text)
type File = List<Line> where it.size <= 8

test "taking the game's line out of a saved file leaves every other line as it was" (
  lines: File,
  is_last_line_ended: Bool,
) {
  won = "1: the old man the boats.\n"
  var text = "", others = "", notes = 0
  for line in lines {
    written = match line {
      :scoring => copy won
      :blank(choice) => "{blanks[choice % blanks.size]}\n"
      :note(note) => "- {note.replace("\n", "")}\n"
    }

    text.add(written)
    if line is not :scoring { others.add(written) }
    if line is :note(_) { notes += 1 }
  }

  // An empty line is nothing without its line break.
  if not (is_last_line_ended or "\n{text}".ends_with("\n\n")) { _ = text.pop() }

  var book = Book.from_text(text)
  opened = Game.new(book)
  expect opened.mode is :playing
  expect opened.notice == if notes > 0 { :stray_lines(notes) } else { none }
  _ = book.merge(Book.from_text(won).cards)
  expect book.to_text() == won + others
  expect rewritten(book.to_text()) == won + others
}

const sentences: List<Text> = [
  "the old man the boats",
  "the old ship the boats",
  "the old man the giant boats",
  "the old like boats",
  "the old boats fell",
  "the old man the boats fell",
  "the complex houses the old boats",
  "the complex houses the young",
  "the horse fell",
  "the horse raced past the old boats fell",
]

// Returns what the model scores for a sentence in a round, or none if it doesn't score.
fn model_distance(number: Int, sentence: Str) -> Int? {
  round = try rounds.all.get(number - 1)
  words = sentence.words().map(word => copy word) + ["."]
  if not round.goal.required.all(word => words.has(word.name)) { return none }
  var distance = 0
  for size in 0..words.size {
    distance += model.steps_back(
      try model.reading(words[..size]),
      try model.reading(words[..size + 1]),
    )
  }

  distance
}

type Lines = List<(u8, u8)> where it.size <= 8

test "any lines give the book that the model does" (choices: Lines) {
  var text = "", strays = "", scoring = List<(Int, Int, Int, Text)>()
  for (round, choice) in choices {
    number = [1, 1, 1, 2, 3, 11][round % 6]
    sentence = sentences[choice % sentences.size]
    line = "{number}: {sentence}.\n"
    text.add(line)
    if model_distance(number, sentence) is some(distance) {
      scoring.push((number, -distance, sentence.words().count(), line))
    } else {
      strays.add(line)
    }
  }

  // The sort is stable, so the first of a full tie stays in front.
  scoring.sort_by(entry => (entry.0, entry.1, entry.2))
  scoring.dedup_by(entry => entry.0)
  book = Book.from_text(text)
  expect book.to_text() == scoring.map(entry => entry.3).join("") + strays
  for entry in scoring { expect book.cards[entry.0 - 1].best == -entry.1 }
}
