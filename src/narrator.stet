// The line under the trails, which says what has just happened.
import extra/tui { Run }
import ./attempt { Attempt, Refusal }
import ./game { Game, Notice }
import ./palette
import ./score
import ./vocabulary

pub const unsaved_warning = "Your score isn't saved. Press Esc again to quit."

pub fn remark(state: Game) -> Run {
  if state.notice is some(notice) { return announcement(state, notice) }

  typed = state.typed()
  if typed.refusal is some(refusal) {
    return Run { text: refusal_text(typed, refusal), style: palette.wrong }
  }

  if typed.is_finished() { return verdict(state) }
  if turn_text(typed) is some(text) { return Run { text, style: palette.retraced } }
  Run { text: "Next: {choices(typed)}", style: palette.faint }
}

fn announcement(state: Game, notice: Notice) -> Run {
  match notice {
    :hint => Run { text: hint(state), style: palette.trail }
    :unsaved_score => Run { text: unsaved_warning, style: palette.trail }
    :long_paste => Run { text: "That paste is too long.", style: palette.wrong }
    :stray_lines(count) => Run { text: stray_lines_text(count), style: palette.trail }
    :failed_save(why) => Run { text: "Couldn't save the book: {why}.", style: palette.wrong }
  }
}

fn stray_lines_text(count: Size) -> Text {
  if count == 1 {
    "1 line of the book doesn't count."
  } else {
    "{count} lines of the book don't count."
  }
}

// Gives away one more word of the round's solution than the player has already typed.
fn hint(state: Game) -> Text {
  if state.is_round_raised() { return "No hints in a raised round." }

  solution = state.round().solution
  typed = state.typed().hound.words
  var known = 0
  while known < solution.size and typed.get(known) == solution[known] { known += 1 }
  shown = vocabulary.written(solution.first_items(known + 1))
  if known + 1 < solution.size { "Hint: {shown} …" } else { "Hint: {shown}" }
}

fn verdict(state: Game) -> Run {
  card = state.card()
  reader = state.typed().hound
  missing = score.missing_words(card.goal, reader.words).map(word => "“{word.name}”")
  if not missing.is_empty() {
    return Run { text: "No score: it needs {missing.join(" and ")}.", style: palette.wrong }
  }

  retraced = "He retraced {reader.distance().with_noun("word", "words")}"
  if card.is_won() and reader.distance() < card.best {
    return Run { text: "{retraced}, and your best is {card.best}." }
  }

  if reader.distance() <= card.goal.to_beat {
    return Run {
      text: "{retraced}, and you need {card.goal.to_beat + 1}. Erase a little, or type another.",
    }
  }

  text = if state.next_unwon_round() is none {
    "{retraced}. Every round is won, and the hound is fast asleep!"
  } else {
    "{retraced}. Round won! Press Enter to go on, or try for more."
  }

  Run { text, style: palette.won }
}

fn refusal_text(typed: Attempt, refusal: Refusal) -> Text {
  match refusal {
    :unknown_word => "He doesn't know that word. Erase it, and pick one from the list."
    :no_trail(:stop) => "It can't end there. Next: {choices(typed)}"
    :no_trail(word) => "No trail takes “{word.name}”. Next: {choices(typed)}"
  }
}

fn choices(typed: Attempt) -> Text {
  typed.next_roles.map(role => if role is :stop { "full stop" } else { role.label }).join(", ")
}

// Says why he doubled back, if the last word made him.
fn turn_text(typed: Attempt) -> Text? {
  words = typed.hound.words
  retraced = try typed.hound.retraces.last()
  if retraced == 0 { return none }
  last = words.size - 1
  fork = last - retraced
  role = typed.hound.current()[fork]
  "“{words[last].name}” sends him back {retraced.with_noun("word", "words")}: “{words[fork].name}” is now {role.meaning}."
}
