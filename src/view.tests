// A Session runs the view with no terminal.
import ./model
import ./vocabulary

fn screen() -> Text {
  var session = ui.Session.new((80, 24))
  session.render((edit provider) => with ui.View = edit provider { show() }).text()
}

test "the screen shows the whole grammar" {
  for line in model.grammar_lines { expect screen().contains(line) }
}

test "the screen shows every word, after its roles in order" {
  shown = screen()
  for word in vocabulary.spelled { expect shown.contains(" {word.name}") }
  expect shown.contains("noun›verb:   man dog ship train")
}
