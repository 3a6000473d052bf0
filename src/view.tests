// A Session runs the view with no terminal.

fn screen() -> Text {
  var session = ui.Session.new((80, 24))
  session.render((edit provider) => with ui.View = edit provider { show() }).text()
}

test "the screen shows the whole grammar" {
  rules = [
    "Sentence = One [Aside|that Does] Does .",
    "        or Many [Aside|that Do] Do .",
    "One      = the [adj] [noun] noun",
    "Aside    = done [Place]",
    "Place    = prep Thing",
    "Thing    = One|Many",
    "Many     = [the] [adj] [noun] nouns",
    "        or the folk",
    "Does     = (verbs|did) [Thing] [Place]",
    "Do       = (verb|did) [Thing] [Place]",
  ]
  for rule in rules { expect screen().contains(rule) }
}
