// The field guide at the foot of the screen, which shows the grammar and the vocabulary.
import extra/tui { Frame, Run }
import ./attempt { Attempt }
import ./grammar { Role }
import ./palette
import ./vocabulary { Word }

pub const height = grammar_rows().size + 1

const grammar_width = 41
const vocabulary_width = 38
const label_width = 12
const kind_gap = 2

// Returns one row for each form of each rule.
fn grammar_rows() -> List<List<Run>> {
  var rows = List<List<Run>>()
  for rule in grammar.printed_rules(grammar.sentence) {
    for index, form in rule.forms {
      head = if index == 0 { "{rule.name.pad_end(8)} = " } else { "or ".pad_start(11) }
      rows.push([Run { text: head, style: palette.strong }] + colored(form))
    }
  }

  rows
}

// Gives each role that `form` names its color.
fn colored(form: Str) -> List<Run> {
  var runs = List<Run>()
  for piece in form.bytes.chunks_by(byte => byte.is_letter()) {
    text = piece.utf8_lossy()
    style = if Role.from_name(text) is some(role) { palette.of_role(role) } else { palette.plain }
    runs.push(Run { text, style })
  }

  runs
}

// Shows some words that have the same roles, after those roles. The words that can come next
// are bright.
fn kind_runs(words: [Word], padding: Size, typed: Attempt) -> List<Run> {
  label = words[0].roles.map(role => role.label).join("›")
  var runs = colored("{label}:".pad_end(padding))
  if words.size == 1 and label == words[0].name { runs.clear() }
  for word in words {
    if not runs.is_empty() { runs.push(Run { text: " " }) }
    is_open = typed.can_come_next(word)
    runs.push(Run { text: word.name, style: if is_open { palette.strong } else { palette.faint } })
  }

  runs
}

// Kinds share a row where they fit.
fn vocabulary_rows(typed: Attempt) -> List<List<Run>> {
  var rows = List<List<Run>>()
  for words in vocabulary.spelled.chunks_by(word => copy word.roles) {
    runs = [Run { text: " ".repeat(kind_gap) }] + kind_runs(words, 0, typed)
    if edit rows.last() is some(row)
        and tui.row_width(row) + tui.row_width(runs) <= vocabulary_width {
      row.append(runs)
    } else {
      rows.push(kind_runs(words, label_width, typed))
    }
  }

  rows
}

pub fn draw(edit frame: Frame, typed: Attempt) {
  frame.put(0, 0, "─".repeat(frame.columns), palette.faint)
  frame.put(1, 0, " Grammar ", palette.strong)
  frame.append("[optional] this|that ", palette.faint)
  for index, row in grammar_rows() { frame.put_row(1, index + 1, row) }

  left = grammar_width + 1
  frame.put(left - 1, 0, " Words ", palette.strong)
  frame.append("likeliest role›next ", palette.faint)
  for index, row in vocabulary_rows(typed) { frame.put_row(left, index + 1, row) }
}
