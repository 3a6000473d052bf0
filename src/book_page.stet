// The page that lists each round's best sentence.
import extra/tui { Frame, Run }
import ./game { Game }
import ./palette
import ./rounds
import ./score { Card }

const won_column = 22
const best_column = 27
const to_beat_column = 33
const sentence_column = 42

pub fn draw(edit frame: Frame, state: Game, chosen: Size) {
  frame.put(1, 0, "THE BOOK OF BEST SENTENCES", palette.trail)
  frame.append("  {state.summary()}", palette.strong)
  draw_headings(edit frame, 2)

  var row = 3
  for index, card in state.cards {
    style = if index == chosen { palette.trail } else { palette.plain }
    if index == chosen { frame.put(1, row, "›", style) }
    frame.put(3, row, "{"{index + 1}".pad_start(2)} {rounds.all[index].title}", style)
    frame.put(won_column, row, if card.is_won() { "yes" } else { "no" }, style)
    frame.put(best_column, row, "{card.best}", style)
    frame.put(to_beat_column, row, "{card.goal.to_beat}", style)
    for runs in sentence_rows(card, index == chosen, frame.columns - sentence_column - 1) {
      frame.put_row(sentence_column, row, runs)
      row += 1
    }
  }
}

fn draw_headings(edit frame: Frame, row: Int) {
  frame.put(3, row, "Round", palette.faint)
  frame.put(won_column, row, "Won", palette.faint)
  frame.put(best_column, row, "Best", palette.faint)
  frame.put(to_beat_column, row, "To beat", palette.faint)
  frame.put(sentence_column, row, "Sentence", palette.faint)
}

// The chosen sentence takes as many rows as it needs, and any other is cut to one.
fn sentence_rows(card: Card, is_chosen: Bool, width: Size) -> List<List<Run>> {
  text = card.sentence_text() else return [[Run { text: "none yet", style: palette.faint }]]
  if is_chosen { return tui.wrap([Run { text, style: palette.trail }], width) }
  [[Run { text: tui.truncate(text, width) }]]
}
