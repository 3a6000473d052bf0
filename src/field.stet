// The field where the sentence is laid out, with a column for each word.
import extra/tui { Frame, Run }
import ./attempt { Attempt }
import ./palette
import ./trails
import ./vocabulary { Word }

const margin = 2

// The room that's kept to the right of the last word, when a long sentence scrolls.
const room_ahead = 16

// A column has room for any of the word's roles, so that nothing moves when the reading changes.
fn column_width(word: Word) -> Size {
  var width = word.spelling().size
  for role in word.roles { width = max(width, role.label.size) }
  width + 2
}

// Returns where each word's column starts, and then where the draft does.
fn column_starts(words: [Word], screen_width: Int) -> List<Int> {
  total = words.sum(word => column_width(word))
  var starts: List<Int> = [min(margin, screen_width - room_ahead - total)]
  for at, word in words { starts.push(starts[at] + column_width(word)) }
  starts
}

pub fn draw(edit frame: Frame, typed: Attempt, tip: Str) {
  starts = column_starts(typed.hound.words, frame.columns)
  draw_sentence(edit frame, 0, starts, typed)
  if typed.hound.words.is_empty() { return draw_tip(edit frame, 2, tip) }
  trails.draw(edit frame, 1, starts, typed.hound)
}

fn draw_tip(edit frame: Frame, top: Int, tip: Str) {
  width = max(frame.columns - 2 * (margin + 1), 1)
  for index, row in tui.wrap([Run { text: tip, style: palette.tip }], width) {
    frame.put_row(margin + 1, top + index, row)
  }
}

fn draw_sentence(edit frame: Frame, row: Int, starts: [Int], typed: Attempt) {
  for at, word in typed.hound.words {
    frame.put(starts[at] + 1, row, word.spelling(), palette.strong)
  }

  if typed.is_finished() { return }
  suggestion = typed.suggestion()
  is_wrong = typed.refusal is not none or (suggestion is none and not typed.draft.is_empty())
  left = starts[starts.size - 1] + 1
  shown = typed.draft.last_bytes(max(frame.columns - left - 1, 0))
  if suggestion is some(word) { frame.put(left, row, word.name, palette.faint) }
  frame.put(left, row, shown, if is_wrong { palette.wrong } else { palette.plain })
  frame.cursor = (left + shown.size, row)
}
