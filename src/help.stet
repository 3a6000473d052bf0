// The page that explains the game, its roles and its keys.
import extra/tui { Frame }
import ./grammar { Role }
import ./palette

const rules = [
  "Type a sentence from the word list. The hound gives each word the first role",
  "in its list that the grammar allows. When a word won't fit, he goes back to",
  "the nearest fork that leads on, and you get a point for each word he retraces.",
  "To score, finish the sentence and use the round's words. Your best try counts.",
]

const marks = [
  ("━━●", palette.trail, "the trail that he's on"),
  ("──○", palette.plain, "a trail that's still open"),
  ("┄┄×", palette.retraced, "a trail that he gave up"),
  ("──×", palette.faint, "a dead end he never took"),
]

const keys = [
  ("Space", "end a word"),
  ("Tab", "complete a word"),
  ("Enter .", "end the sentence"),
  ("Backspace", "erase a letter"),
  ("Ctrl-W", "erase a word"),
  ("Ctrl-U", "erase the sentence"),
  ("← →", "change round"),
  ("#", "open the book"),
  ("!", "get a hint"),
  ("Esc", "quit"),
]

const right_column = 49

pub fn draw(edit frame: Frame) {
  frame.put(1, 0, "HOW TO LEAD A HOUND ASTRAY", palette.trail)
  for index, line in rules { frame.put(1, 2 + index, line, palette.plain) }

  top = rules.size + 3
  for index, role in Role.all {
    frame.put(1, top + index, role.label.pad_end(7), palette.of_role(role))
    frame.append(role.meaning.pad_end(22), palette.plain)
    frame.append(role.example, palette.faint)
  }

  for index, (mark, style, meaning) in marks {
    frame.put(right_column, top + index, mark, style)
    frame.append("  {meaning}", palette.plain)
  }

  for index, (key, action) in keys {
    frame.put(right_column, top + marks.size + 1 + index, key.pad_end(11), palette.key)
    frame.append(action, palette.plain)
  }

  frame.put(1, top + marks.size + 1 + keys.size, "Press any key to go back.", palette.faint)
}
