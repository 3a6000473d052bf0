// How the screen is divided, and where its keys go.
import extra/term_ui as ui
import extra/tui { Frame, Run }
import ./book_page
import ./dog
import ./field
import ./game { Game }
import ./guide
import ./help
import ./narrator
import ./palette
import ./scoreboard

// The grammar and the words have to be shown whole, and so does a round's tip.
const min_columns = 80
const min_rows = 23

const round_keys = [
  ("Space", "word"),
  ("Tab", "complete"),
  ("Enter", "end"),
  ("←→", "round"),
  ("#", "book"),
  ("!", "hint"),
  ("?", "help"),
  ("Esc", "quit"),
]

const book_keys = [("↑↓", "choose"), ("Enter", "replay"), ("Esc", "back")]

pub fn show(edit state: Game) {
  if state.dog.is_running(state.typed().hound) and ui.every("run", dog.tick) { state.move_dog() }

  ui.with_size((columns, rows) => {
    has_room = columns >= min_columns and rows >= min_rows
    ui.intercept_keys(event => {
      if has_room { state.handle(event) } else { state.handle_while_hidden(event) }
    })

    if state.mode is :over { ui.quit() }

    if not has_room {
      if state.notice == :unsaved_score { ui.text(narrator.unsaved_warning, style: palette.trail) }
      ui.text("The hound needs more room. Make the window at least {min_columns} by {min_rows}.")
    } else if state.mode is :reading_help {
      ui.canvas((edit frame) => help.draw(edit frame))
    } else if state.mode is :reading_book(chosen) {
      ui.canvas((edit frame) => book_page.draw(edit frame, state, chosen))
      line(key_runs(book_keys))
    } else {
      show_round(state, columns)
    }
  })
}

fn show_round(state: Game, columns: Int) {
  ui.canvas(height: :fixed(scoreboard.height), (edit frame) => scoreboard.draw(edit frame, state))
  ui.canvas((edit frame) => field.draw(edit frame, state))
  for row in tui.wrap([narrator.remark(state)], columns - 1) { line(row) }
  ui.canvas(height: :fixed(guide.height), (edit frame) => guide.draw(edit frame, state.typed()))
  line(key_runs(round_keys))
}

fn line(runs: [Run]) {
  ui.canvas(height: :fixed(1), (edit frame) => frame.put_row(1, 0, runs))
}

fn key_runs(keys: [(Str, Str)]) -> List<Run> {
  var runs = List<Run>()
  for (key, action) in keys {
    runs.push(Run { text: key, style: palette.key })
    runs.push(Run { text: " {action}  ", style: palette.faint })
  }

  runs
}
