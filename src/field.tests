// Draws the field with `rows` rows for the trails.
fn drawn(text: Str, rows: Int) -> Text {
  var state = Game.new(), frame = Frame.new((80, dog.height + 1 + rows))
  expect state.handle(:paste("{text} "))
  while state.dog.is_running(state.typed().hound) { state.move_dog() }
  draw(edit frame, state)
  frame.text()
}

test "the trails branch where a word has two roles" {
  shown = drawn("the old man", 8)
  expect shown.contains("   the  old   man\n  ━the━┬adj━━━noun━●\n       └folk──verb─○\n")
}

test "the trail that he gave up stays on the screen" {
  shown = drawn("the old man the boats", 8)
  expect shown.contains("  ━the━┬adj┄┄┄noun┄×\n       └folk━━verb━━the━━nouns━●\n")
}

test "a branch passes the rows between it and its fork" {
  shown = drawn("the fish raced", 8)
  expect shown.contains("  ━the━┬noun━━┬did━━━●\n       │      └done──○\n       └nouns─┬did───○\n")
}

test "with too few rows, his own trail is kept and the rest are counted" {
  shown = drawn("the fish raced like the old dog train like", 1)
  expect shown.contains("prep━●") and shown.contains("+10 more")
}

test "a long sentence scrolls, and its start moves to the top row" {
  long = "the fish that fell past horse fish like the old horse horse like the old horse horse past"
  shown = drawn(long, 8)
  expect shown.contains("horse  past\n") and shown.contains("●")
  expect shown.starts_with(" the fish that fell past horse fish like …")
}

test "each word shows the points that it has earned" {
  shown = drawn("the fish raced past the old ducks man the", 8)
  expect shown.contains("+1     +2     +2    +2   +2    +2     +1 ")
}
