// The field guide at the foot of the screen, which shows the grammar.
import extra/tui { Frame, Run }
import ./grammar { Role }
import ./palette

// Returns one row for each form of each rule.
pub fn grammar_rows() -> List<List<Run>> {
  var rows = List<List<Run>>()
  for rule in grammar.printed_rules(grammar.sentence) {
    for index, form in rule.forms {
      head = if index == 0 { "{rule.name.pad_end(8)} = " } else { "or ".pad_start(11) }
      rows.push([Run { text: head, style: palette.strong }] + colored(form))
    }
  }

  rows
}

// Gives each role that `form` names its color.
fn colored(form: Str) -> List<Run> {
  var runs = List<Run>()
  for piece in form.bytes.chunks_by(byte => byte.is_letter()) {
    text = piece.utf8_lossy()
    style = if Role.from_name(text) is some(role) { palette.of_role(role) } else { palette.plain }
    runs.push(Run { text, style })
  }

  runs
}

pub fn draw(edit frame: Frame) {
  frame.put(0, 0, "─".repeat(frame.columns), palette.faint)
  frame.put(1, 0, " Grammar ", palette.strong)
  frame.append("[optional] this|that ", palette.faint)
  for index, row in grammar_rows() { frame.put_row(1, index + 1, row) }
}
