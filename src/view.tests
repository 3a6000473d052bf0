import ./helpers { squeezed }
import ./model
import ./player {
  Player, backspace, ctrl_u, ctrl_w, escape, pasted, right, screen_after, solution_text, spellings,
}
import ./rounds
import ./vocabulary

// Returns the words that the hound has read, and then the draft.
fn sentence(typing: Str) -> Text {
  var tester = Player.new()
  _ = tester.press(typing)
  typed = tester.state.typed()
  "{spellings(typed.hound.words).join(" ")}|{typed.draft}"
}

// Returns the rows between the guide's heading and the line of keys.
fn guide_rows(shown: Str) -> List<Text> {
  rows = shown.lines()
  heading = rows.find_where(row => row.contains("Grammar")) else return []
  rows[heading + 1..rows.size - 1].map(row => copy row)
}

const model_guide_rows = List.filled_by(model.grammar_lines.size, row => {
  " {model.grammar_lines[row].pad_end(41)}{model.word_lines[row]}"
})

test "the screen shows just the grammar and the word list that the model works from" {
  expect model.word_lines.size == model.grammar_lines.size
  expect guide_rows(screen_after("")) == model_guide_rows
}

test "the hound knows just the listed words, and ranks their roles as they're listed" {
  known = Map.of(vocabulary.spelled, word => {
    (copy word.name, word.roles.map(role => copy role.label))
  })

  expect known == model.listed_words and known.size == 32
}

test "a space ends a word, and a full stop or Enter ends the sentence" {
  expect sentence("The  old, ma") == "the old|ma"
  expect sentence("the old man" + each(".", "\r", " .", ".. ")) == "the old man .|"
}

expect sentence(pasted("the old\nman.")) == "the old man .|"
expect sentence("the old man.du") == "|du"

test "Tab completes a word, and prefers one that can come next" {
  expect sentence("t\tco\thou\t") == "the complex houses|"
  expect sentence("ducks t\t") == "ducks that|"
  expect sentence("\tz\t") == "|z"
}

test "erasing works by the letter, the word and the sentence" {
  expect sentence("the old {backspace}") == "the|old"
  expect sentence("the old {backspace.repeat(3)}") == "the|o"
  expect sentence("the old man.{backspace}") == "the old man|"
  expect sentence("the old ma{ctrl_w}{ctrl_w}") == "the|"
  expect sentence("the old ma{ctrl_u}{backspace}{ctrl_w}") == "|"
}

test "a word that's refused stays to be corrected, and the screen says why" {
  expect sentence("the old man cat.") == "the old man|cat"
  expect screen_after("the cat ").contains("He doesn't know that word.")
  expect screen_after("the the ").contains("No trail takes “the”. Next: adj, noun, nouns, folk")
  expect screen_after("the horse.").contains("It can't end there.")
  expect not screen_after("the cat {backspace}").contains("doesn't know")
}

test "the screen says why he doubled back" {
  expect screen_after("the old man the ")
    .contains("“the” sends him back 2 words: “old” is now a noun for people.")
}

test "the screen shows the round's goal, and how near the sentence is" {
  expect screen_after("").contains("Use  ·old ·boats")
    and screen_after("").contains("and surprise him.")
  shown = screen_after("the old man the ")
  expect shown.contains("Use  ✓old ·boats") and shown.contains("Distance 2   To beat 1   Best 0")
}

test "a finished sentence gets a verdict" {
  expect screen_after("the old man the boats.").contains("He retraced 2 words. Round won!")
  expect screen_after("the old like boats.").contains("He retraced 1 word, and you need 2.")
  expect screen_after("the horse fell.").contains("No score: it needs “old” and “boats”.")
}

test "the dog acts out a turn, and then the screen rests" {
  var tester = Player.new(), has_faced_back = false
  tester.session.send_keys("the old man the ")
  for _ in 0..60 {
    if tester.look().text().contains("o_ ° U)") { has_faced_back = true }
    tester.session.advance(dog.tick)
  }

  expect has_faced_back and tester.look().text().contains("(U ° _o")
  expect tester.session.next_timeout() is none
}

test "the help explains the roles, and the key that closes it does nothing else" {
  expect screen_after("the ?").contains("done   a passive participle")
  expect sentence("the ?xo") == "the|o" and screen_after("the ?x").contains("Grammar")
  expect sentence("the ?" + each(ctrl_u, ctrl_w, backspace)) == "the|"
}

test "a hint gives one more word than the player has found" {
  expect screen_after("!").contains("Hint: the …")
  expect screen_after("the old dog !").contains("Hint: the old man …")
  expect screen_after("the old man the boats" + each(" !", ".!"))
    .contains("Hint: the old man the boats.")
  expect not screen_after("!t").contains("Hint")
}

// Only main saves, so a sentence that scores in these tests stays unsaved.
test "Esc asks again while a sentence is unsaved" {
  var tester = Player.new()
  _ = tester.press(escape)
  expect tester.state.mode is :over

  tester = Player.new()
  for keys in ["the old man the boats.", "t"] {
    expect tester.press(keys + escape).text().contains("Press Esc again") and not tester.has_quit()
  }

  _ = tester.press(escape)
  expect tester.state.mode is :over
}

test "a screen of any size shows all of the grammar and the words, or asks for room" (
  columns: u8,
  rows: u8,
) {
  var tester = Player.new()
  tester.session.resize((Int(columns), Int(rows)))
  shown = tester.press("the fish raced like the old dog train like ").text()
  expect shown.contains("Grammar") == (columns >= 80 and rows >= 23)
  if shown.contains("Grammar") { expect guide_rows(shown) == model_guide_rows }
}

test "the smallest screen still has the whole guide, each tip and the whole help" {
  var tester = Player.new()
  tester.session.resize((min_columns, min_rows))
  expect guide_rows(tester.look().text()) == model_guide_rows
  for round in rounds.all {
    shown = squeezed(tester.look().text())
    expect shown.contains(round.tip)
    tester.session.send_event(:key(:right, :plain))
  }

  expect tester.press("?").text().contains("Press any key")
}

test "the smallest screen has the whole key line, and each key in the help" {
  var tester = Player.new(rows: min_rows)
  expect tester.press("").text().contains("←→ round  # book  ! hint  ? help  Esc quit")
  shown = squeezed(tester.press("?").text())
  for key in [
    "Backspace erase a letter",
    "Ctrl-U erase the sentence",
    "# open the book",
    "Esc quit",
  ] {
    expect shown.contains(key)
  }
}

test "a window that's too small keeps the sentence from stray keys" {
  var tester = Player.new()
  _ = tester.press("the old man the boats ")
  tester.session.resize((70, 20))
  expect tester.press(each(ctrl_u, ".")).text().contains("needs more room")
  expect tester.state.typed().hound.words.size == 5 and tester.state.total_score() == 0
}

test "a key that comes straight after a resize goes by the new size" {
  var tester = Player.new()
  for (size, typing) in [((80, 24), "a"), ((70, 20), "b"), ((80, 24), "c")] {
    tester.session.resize(size)
    _ = tester.press(typing)
  }

  expect tester.state.typed().draft == "ac"
}

test "Esc asks before it throws a score away in a window that's too small" {
  var tester = Player.new()
  _ = tester.press("the old man the boats.")
  tester.session.resize((70, 20))
  expect tester.press(escape).text().contains("Press Esc again") and not tester.has_quit()
  _ = tester.press(escape)
  expect tester.has_quit()
}

const any_keys: List<Text> = [
  "t",
  " ",
  ".",
  "\r",
  "\t",
  "?",
  "!",
  pasted("fell."),
  backspace,
  ctrl_u,
  ctrl_w,
  right,
]

const any_sizes = [(80, 23), (79, 23), (80, 22), (30, 5), (120, 40)]

type Step = key(u8) | esc | resize(u8)
type Steps = List<Step> where it.size <= 20

test "at any size, a key changes only a round that's shown, and quits only after a warning" (
  steps: Steps,
) {
  var tester = Player.new()
  var shown = tester.press("the old man the boats.the old boats ").text()
  for step in steps {
    before = tester.state
    match step {
      :key(choice) => tester.session.send_keys(any_keys[choice % any_keys.size])
      :esc => tester.session.send_keys(escape)
      :resize(choice) => tester.session.resize(any_sizes[choice % any_sizes.size])
    }

    seen = replace(edit shown, tester.look().text())
    if not seen.contains("Grammar") {
      expect tester.state.round_index == before.round_index
      expect tester.state.typed() == before.typed() and tester.state.cards == before.cards
    }

    if tester.has_quit() {
      expect step is :esc and seen.contains("Your score isn't saved.")
      return
    }
  }
}

type Move = word(vocabulary.Word) | solve | typing(Text) | press(tui.Key) | clear | wait

test "whatever is typed, points come only from a finished sentence in its own round" (
  moves: List<Move>,
) {
  set_time_limit(120s)
  var tester = Player.new()
  for move in moves.first_items(40) {
    before = tester.state
    match move {
      :word(word) => tester.session.send_keys("{word.spelling()} ")
      :solve => tester.session.send_keys(solution_text(tester.state.round()))
      :typing(text) => tester.session.send_event(:paste(text.replace(".", "")))
      :press(key) => tester.session.send_event(:key(key, :plain))
      :clear => tester.session.send_keys(ctrl_u)
      :wait => tester.session.advance(dog.tick)
    }

    _ = tester.look()
    for index, card in tester.state.cards {
      if card.best == before.cards[index].best { continue }
      reader = tester.state.typed().hound
      expect index == before.round_index and card.best > before.cards[index].best
      expect card.best == reader.distance() and reader.words.last() == :stop
      expect card.goal.required.all(word => reader.words.has(word))
    }
  }
}
