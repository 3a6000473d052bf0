import extra/tui { Key }
import ./helpers { run_dog_to_rest }
import ./player { solution_text }

fn Game.press(edit self, key: Key) { expect @handle(:key(key, :plain)) }

fn Game.type_text(edit self, text: Str) {
  for char in text.chars { @press(:char(char)) }
}

fn game_after(text: Str) -> Game {
  var state = Game.new()
  state.type_text(text)
  state
}

test "every round can be won, and Enter leads through them in order" {
  var state = Game.new()
  for index, round in rounds.all {
    expect state.round_index == index and not state.card().is_won()
    state.type_text(solution_text(round))
    expect state.card().is_won()
    state.press(:enter)
  }

  expect state.rounds_won() == rounds.all.size and state.next_unwon_round() is none
}

expect game_after("the old man the boats.").total_score() == 2

test "a sentence that's unfinished, unreadable or short of a word scores nothing" {
  text = each(
    "the old man the boats ",
    "the old man the boats near.",
    "the old man the boats x.",
    "the old man the ducks.",
  )
  expect game_after(text).typed().hound.distance() == 2 and game_after(text).total_score() == 0
}

test "a tie scores, but doesn't win, and Enter clears it for another try" {
  var state = game_after("the old like boats.")
  expect state.total_score() == 1 and state.rounds_won() == 0
  state.press(:enter)
  expect state.round_index == 0 and state.typed().hound.words.is_empty()
}

test "only a round's best sentence counts" {
  expect game_after("the old man the boats.".repeat(3)).total_score() == 2
  expect game_after("the old man the boats.the old boats fell.").total_score() == 2
  expect game_after("the old man the boats.the old boats sailed past the barn fell.").total_score()
    == 4
}

fn kept(text: Str) -> Text? { game_after(text).card().sentence_text() }

test "a round keeps the sentence with the longest distance, then the fewest words, then the first" {
  longer = "the old man the giant boats."
  expect kept(longer) == longer
  expect kept("{longer}the old man the boats.") == "the old man the boats."
  expect kept("the old man the boats.{longer}") == "the old man the boats."
  expect kept("the old man the boats.the old ship the boats.") == "the old man the boats."
  expect kept("the old like boats.{longer}") == longer
  expect kept("{longer}the old like boats.") == longer
}

test "a round keeps a sentence that scores 0, but none that doesn't score" {
  expect kept("the old boats fell.") == "the old boats fell."
  expect kept(each("", "the old man the ducks.", "the old man the boats ")) is none
}

test "a sentence stays with its round, and doesn't score in another" {
  var state = game_after("the old man the boats ")
  state.press(:left)
  state.type_text(".")
  expect state.round_index == rounds.all.size - 1 and state.total_score() == 0
  state.press(:right)
  state.press(:enter)
  expect state.cards[0].best == 2 and state.total_score() == 2
}

test "a paste scores as typing would" {
  text = each(
    "the old man the boats.the old boats fell.",
    "the old man the ducks.",
    "the old like boats.",
  )
  var pasted = Game.new()
  expect pasted.handle(:paste(text))
  expect pasted.cards == game_after(text).cards and pasted.typed() == game_after(text).typed()
}

const pieces: List<Text> = [
  "the horse fell.",
  "the old man the boats.",
  "The Old ",
  "man",
  " ",
  ".",
  "x,",
]

type Pieces = List<u8> where it.size <= 4

fn text_of(choices: Pieces) -> Text { choices.map(choice => pieces[choice % pieces.size]).join("") }

test "a paste of words leaves the whole game as typing them would, whatever came before" (
  earlier: Pieces,
  ticks: u8,
  later: Pieces,
) {
  var typed = game_after(text_of(earlier))
  for _ in 0..ticks { typed.move_dog() }
  var pasted = copy typed
  typed.type_text(text_of(later))
  expect pasted.handle(:paste(text_of(later)))
  expect pasted == typed
}

test "raising the distance changes no distance, score, kept sentence or save" (
  beat: Beat,
  texts: [Pieces; 3],
) {
  saved = Book.from_text("1: the old like boats.\n3: the horse raced past the barn fell.")
  var ordinary = Game.new(saved), raised = Game.new(saved, beat)
  for choices in texts {
    ordinary.type_text(text_of(choices))
    raised.type_text(text_of(choices))
    expect raised.typed() == ordinary.typed() and raised.saving == ordinary.saving
    expect raised.total_score() == ordinary.total_score()
    expect raised.cards.map(card => card.sentence) == ordinary.cards.map(card => card.sentence)
    ordinary.press(:right)
    raised.press(:right)
  }
}

test "Enter skips the rounds that are won" {
  var state = Game.new()
  state.press(:right)
  state.type_text(solution_text(rounds.all[1]))
  state.press(:left)
  state.type_text(solution_text(rounds.all[0]))
  state.press(:enter)
  expect state.round_index == 2
}

test "a tie with a raised distance scores but doesn't win, and one more does" {
  var state = Game.new(beat: 4)
  state.press(:right)
  state.press(:right)
  state.type_text("the horse raced past the barn fell.")
  expect state.total_score() == 4 and not state.card().is_won()
  state.type_text("the horse raced past the old barn fell.")
  expect state.total_score() == 5 and state.card().is_won()
  state.press(:enter)
  expect state.round_index == 3
}

test "Enter goes on to a round that the book wins only in an ordinary game" {
  var state = Game.new(Book.from_text("2: the complex houses the young."), beat: 3)
  state.type_text("the boats sailed past the old barn fell.")
  state.press(:enter)
  expect state.round_index == 1 and state.card().best == 3
}

test "Esc asks again for an unsaved sentence in any round, and no key undoes quitting" {
  var state = game_after("the old man the boats.")
  state.press(:right)
  state.press(:escape)
  expect state.notice == :unsaved_score
  state.press(:escape)
  state.type_text(solution_text(rounds.all[1]))
  expect state.mode is :over and state.total_score() == 2
}

test "a warning or a failed save closes the help or the book, so that the narrator is seen" {
  var on_page = game_after("the old man the boats." + each("?", "#"))
  var in_round = game_after("the old man the boats.")
  if each(true, false) {
    expect on_page.handle_while_hidden(:key(:escape, :plain))
    in_round.press(:escape)
  } else {
    on_page.note_failed_save("no room")
    in_round.note_failed_save("no room")
  }

  expect on_page == in_round
}

test "while the game is hidden, another key takes back the warning, and none undoes quitting" {
  var state = game_after("the old man the boats.")
  for key in [Key.escape, :tab] { _ = state.handle_while_hidden(:key(key, :plain)) }
  expect state == game_after("the old man the boats.")
  for key in [Key.escape, :escape, :tab, :escape] {
    _ = state.handle_while_hidden(:key(key, :plain))
  }

  expect state.mode is :over
}

test "Ctrl-C and Ctrl-Z close the help, and are left for the terminal" {
  var state = game_after("?")
  expect not state.handle(:key(:char(each('c', 'z')), :ctrl)) and state == Game.new()
}

test "a save is due just when a sentence scores, even 0, a repeat or less than the best" {
  var state = game_after("the old boats fell.")
  expect state.saving is :due
  state.note_failed_save("no room")
  state.type_text("the horse fell.")
  expect state.saving is :failed
  for text in ["the old boats fell.", ".", "the old man the boats.", "the old like boats."] {
    state.type_text(text)
    expect state.saving is :due
    state.note_save()
  }

  state.type_text("the horse fell.")
  state.press(:escape)
  expect state.saving is :done and state.mode is :over
}

test "the dog is at the end of the sentence after an erasure or a change of round" {
  var state = game_after("the old man the ")
  run_dog_to_rest(edit state)
  expect state.handle(:key(:char('h'), :ctrl))  // Some terminals send Ctrl-H for Backspace.
  expect state.typed().draft == "the" and state.dog.position == 17
  state.press(:right)
  expect state.dog.position == 0
  state.press(:left)
  expect state.dog.position == 17
}

test "a replay starts the dog again, and doesn't retry a save that failed" {
  var state = game_after("the old man the boats.")
  run_dog_to_rest(edit state)
  state.note_failed_save("no room")
  state.press(:char('#'))
  state.press(:enter)
  expect state.dog == game_after("the old man the boats.").dog and state.dog.position == 0
  expect state.saving is :failed
}

test "the dog runs a pasted sentence from its start, when it replaces a finished one" {
  var state = game_after("the horse fell.")
  run_dog_to_rest(edit state)
  expect state.handle(:paste("the old man the boats."))
  expect state.dog.position == 0
}
