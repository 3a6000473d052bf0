// The field where the dog runs along the sentence, above its trails.
import extra/tui { Frame, Run }
import ./attempt { Attempt }
import ./columns
import ./dog
import ./game { Game }
import ./hound { Hound }
import ./palette
import ./trails
import ./vocabulary { Word }

const margin = 2

// The room that's kept to the right of the last word, when a long sentence scrolls.
const room_ahead = 16

// Returns the screen column where each word starts, and then where the draft does.
fn column_starts(words: [Word], screen_width: Int) -> List<Int> {
  left = min(margin, screen_width - room_ahead - columns.total_width(words))
  List.filled_by(words.size + 1, at => left + columns.total_width(words[..at]))
}

// From the top, the field has the dog, the sentence, and the trails or the round's tip.
pub fn draw(edit frame: Frame, state: Game) {
  typed = state.typed()
  reader = typed.hound
  starts = column_starts(reader.words, frame.columns)
  points = word_points(reader)
  first_in_view = starts.count(start => start + 1 < 0)
  scrolled = scrolled_rows(reader.words[..first_in_view], points, frame.columns)
  for row, runs in scrolled { frame.put_row(1, row, runs) }

  // Two rows of those words fit beside the dog, above the points. Any more push the rest down.
  top = max(scrolled.size - (dog.height - 1), 0)
  ground = top + dog.height
  for at in first_in_view..points.size {
    frame.put_row(starts[at] + 1, ground - 1, [mark(points[at])])
  }

  is_tired = typed.is_finished() and state.next_unwon_round() is none
  state.dog.draw(edit frame, starts[0], top, reader, is_tired)
  draw_sentence(edit frame, ground, starts, typed)
  if reader.words.is_empty() { return draw_tip(edit frame, ground + 2, state.round().tip) }
  trails.draw(edit frame, ground + 1, starts, reader)
}

// Returns the number of times that he has retraced each word.
fn word_points(reader: Hound) -> List<Int> {
  var points = List.filled(reader.words.size, 0)
  for cause, retraced in reader.retraces {
    for at in cause - retraced..cause { points[at] += 1 }
  }

  points
}

fn mark(points: Int) -> Run {
  Run { text: if points > 0 { "+{points}" } else { "" }, style: palette.retraced }
}

// The words that have scrolled off the left edge are repeated at the top with their points, clear
// of where the dog comes to rest.
fn scrolled_rows(words: [Word], points: [Int], screen_width: Int) -> List<List<Run>> {
  if words.is_empty() { return [] }
  var runs = List<Run>()
  for at, word in words {
    runs.append([Run { text: word.spelling() }, mark(points[at]), Run { text: " " }])
  }

  tui.wrap(runs + [Run { text: "…" }], screen_width - room_ahead - margin)
}

fn draw_tip(edit frame: Frame, top: Int, tip: Str) {
  width = max(frame.columns - 2 * (margin + 1), 1)
  for index, row in tui.wrap([Run { text: tip, style: palette.tip }], width) {
    frame.put_row(margin + 1, top + index, row)
  }
}

fn draw_sentence(edit frame: Frame, row: Int, starts: [Int], typed: Attempt) {
  for at, word in typed.hound.words {
    frame.put(starts[at] + 1, row, word.spelling(), palette.strong)
  }

  if typed.is_finished() { return }
  suggestion = typed.suggestion()
  is_wrong = typed.refusal is not none or (suggestion is none and not typed.draft.is_empty())
  left = starts[starts.size - 1] + 1
  shown = typed.draft.last_bytes(max(frame.columns - left - 1, 0))
  if suggestion is some(word) { frame.put(left, row, word.name, palette.faint) }
  frame.put(left, row, shown, if is_wrong { palette.wrong } else { palette.plain })
  frame.cursor = (left + shown.size, row)
}
