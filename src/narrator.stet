// The line under the trails, which says what has just happened.
import extra/tui { Run }
import ./attempt { Attempt, Refusal }
import ./palette

pub fn remark(typed: Attempt) -> Run {
  if typed.refusal is some(refusal) {
    return Run { text: refusal_text(typed, refusal), style: palette.wrong }
  }

  if turn_text(typed) is some(text) { return Run { text, style: palette.retraced } }
  if typed.is_finished() { return Run { text: "He has read it all." } }
  Run { text: "Next: {choices(typed)}", style: palette.faint }
}

fn refusal_text(typed: Attempt, refusal: Refusal) -> Text {
  match refusal {
    :unknown_word => "He doesn't know that word. Erase it, and pick one from the list."
    :no_trail(:stop) => "It can't end there. Next: {choices(typed)}"
    :no_trail(word) => "No trail takes “{word.name}”. Next: {choices(typed)}"
  }
}

fn choices(typed: Attempt) -> Text {
  typed.next_roles.map(role => if role is :stop { "full stop" } else { role.label }).join(", ")
}

// Says why he doubled back, if the last word made him.
fn turn_text(typed: Attempt) -> Text? {
  words = typed.hound.words
  retraced = try typed.hound.retraces.last()
  if retraced == 0 { return none }
  last = words.size - 1
  fork = last - retraced
  cause = if words[last] is :stop { "The full stop" } else { "“{words[last].name}”" }
  role = typed.hound.current()[fork]
  "{cause} sends him back {retraced.with_noun("word", "words")}: “{words[fork].name}” is {role.meaning}."
}
