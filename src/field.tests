fn drawn(text: Str, size: (Int, Int)) -> Text {
  var typed = Attempt.new(), frame = Frame.new(size)
  for word in text.words() {
    for letter in word.chars { typed.type_letter(letter) }
    typed.end_word()
  }

  draw(edit frame, typed, "")
  frame.text()
}

test "the trails branch where a word has two roles" {
  shown = drawn("the old man", (80, 9))
  expect shown.contains("   the  old   man\n  ━the━┬adj━━━noun━●\n       └folk──verb─○\n")
}

test "the trail that he gave up stays on the screen" {
  shown = drawn("the old man the boats", (80, 9))
  expect shown.contains("  ━the━┬adj┄┄┄noun┄×\n       └folk━━verb━━the━━nouns━●\n")
}

test "a branch passes the rows between it and its fork" {
  shown = drawn("the fish raced", (80, 9))
  expect shown.contains("  ━the━┬noun━━┬did━━━●\n       │      └done──○\n       └nouns─┬did───○\n")
}

test "with too few rows, his own trail is kept and the rest are counted" {
  shown = drawn("the fish raced like the old dog train like", (80, 2))
  expect shown.contains("prep━●") and shown.contains("+10 more")
}

test "a long sentence scrolls, and its end stays in view" {
  long = "the fish that fell past horse fish like the old horse horse like the old horse horse past"
  shown = drawn(long, (80, 9))
  expect shown.contains("horse  past\n") and shown.contains("●") and not shown.contains("that")
}
