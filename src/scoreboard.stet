// The two lines at the top of the screen: how the game stands, and what this round asks for.
import extra/tui { Frame, Run }
import ./game { Game }
import ./palette

pub const height = 2

pub fn draw(edit frame: Frame, state: Game) {
  frame.put(1, 0, "LEAD THE HOUND ASTRAY", palette.trail)
  frame.append("  Round {state.round_index + 1}: {state.round().title}", palette.strong)
  put_right(edit frame, 0, progress(state))
  frame.put_row(1, 1, required_words(state))
  put_right(edit frame, 1, distances(state))
}

fn put_right(edit frame: Frame, row: Int, runs: [Run]) {
  frame.put_row(frame.columns - 1 - tui.row_width(runs), row, runs)
}

fn progress(state: Game) -> List<Run> {
  var runs = List<Run>()
  for index, card in state.cards {
    style = if card.is_won() { palette.won } else { palette.faint }
    mark = if card.is_won() { "●" } else { "○" }
    runs.push(Run {
      text: mark,
      style: if index == state.round_index { palette.trail } else { style },
    })
  }

  runs + [Run { text: "  Score {state.total_score()}", style: palette.strong }]
}

fn required_words(state: Game) -> List<Run> {
  var runs: List<Run> = [Run { text: "Use " }]
  for word in state.card().goal.required {
    runs.push(
      if state.typed().hound.words.has(word) {
        Run { text: " ✓{word.name}", style: palette.won }
      } else {
        Run { text: " ·{word.name}", style: palette.trail }
      }
    )
  }

  runs
}

fn distances(state: Game) -> List<Run> {
  card = state.card()
  distance = state.typed().hound.distance()
  [
    Run {
      text: "Distance {distance}",
      style: if distance > card.goal.to_beat { palette.won } else { palette.strong },
    },
    Run { text: "   To beat {card.goal.to_beat}   Best {card.best}" },
  ]
}
