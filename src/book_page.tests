import ./helpers { squeezed }
import ./player {
  Player, backspace, ctrl_u, ctrl_w, down, escape, left, pasted, right, screen_after, up,
}

// Returns the number of the round that's chosen after these keys.
fn chosen_after(keys: Str) -> Int? {
  (_, some(rest)) = squeezed(screen_after(keys)).cut_text("› ") else return none
  (try rest.words().first()).to_int()
}

test "the page lists every round, and gives the total" {
  var tester = Player.new("1: the old like boats.\n3: the horse raced past the barn fell.")
  expect tester.press("#").text().lines().map(row => squeezed(row)).filter(row => row != "") == [
    "THE BOOK OF BEST SENTENCES Score 5, with 1 of 10 rounds won.",
    "Round Won Best To beat Sentence",
    "› 1 The harbor no 1 1 the old like boats.",
    "2 The estate no 0 2 none yet",
    "3 The farm yes 4 3 the horse raced past the barn fell.",
    "4 The school no 0 3 none yet",
    "5 The pond no 0 4 none yet",
    "6 The coast no 0 5 none yet",
    "7 The lighthouse no 0 6 none yet",
    "8 The river no 0 7 none yet",
    "9 The manhunt no 0 10 none yet",
    "10 Open country no 0 14 none yet",
    "↑↓ choose Enter replay Esc back",
  ]
}

test "the current round is chosen at first, and the arrows wrap round" {
  expect chosen_after("#") == 1 and chosen_after("{right}{right}#") == 3
  expect chosen_after("#{down}{down}{up}") == 2
  expect chosen_after("#{up}") == 10 and chosen_after("#{up}{down}") == 1
  expect chosen_after("#{down}##") == 1
}

test "the smallest screen shows the longest sentence whole when it's chosen, with every round" {
  thing = "the complex fish houses"
  longest = "{thing} that painted {thing} near {thing} painted {thing} near {thing}."
  var tester = Player.new("2: {longest}", rows: 23)
  expect tester.press("#").text().contains("…")
  shown = squeezed(tester.press(down).text())
  expect shown.contains("› 2 The estate no 0 2 {longest} 3 The farm") and not shown.contains("…")
  for round in rounds.all { expect shown.contains(round.title) }

  expect tester.press(escape).text().contains("Round 1:") and not tester.has_quit()
}

test "Esc and # go back with nothing changed, whatever was typed or pasted on the page" {
  var tester = Player.new()
  before = tester.press("the old man the boats ca ").text()
  keys = ["x", ".", " ", "\t", "?", "!", backspace, ctrl_u, ctrl_w, left, pasted(".\r#")]
  page = tester.press("#{down}").text()
  for key in keys { expect tester.press(key).text() == page }
  expect tester.press(each(escape, "#")).text() == before and not tester.has_quit()
}

test "# is ignored in a paste, and only closes the help" {
  expect screen_after(pasted("the old# man the boats.#")).contains("Round won!")
  expect screen_after("?#").contains("Grammar")
}

test "Enter puts the book's sentence in place of what was typed, to be changed as if typed" {
  var replayer = Player.new("1: the old man the boats.")
  var typist = Player.new("1: the old man the boats.")
  _ = replayer.press("{left}the horse ca {right}#{up}\r")
  _ = typist.press("{left}the old man the boats.")
  for keys in ["", backspace, "near the barn.", "{ctrl_w}{ctrl_w}", ctrl_u] {
    expect replayer.press(keys).text() == typist.press(keys).text()
  }
}

test "for a round with no sentence, Enter just goes there" {
  expect screen_after("{right}the complex hou{left}#{down}\r")
    == screen_after("{right}the complex hou{left}{right}")
}

test "the page gives the raised distances to beat, and counts the wins by them" {
  var tester = Player.new(
    "1: the boats sailed past the old barn fell.\n3: the horse raced past the old barn hounds fell.",
    beat: 5,
  )
  expect tester.press("#").text().lines().map(row => squeezed(row)).filter(row => row != "") == [
    "THE BOOK OF BEST SENTENCES Score 11, with 1 of 10 rounds won.",
    "Round Won Best To beat Sentence",
    "› 1 The harbor no 5 5 the boats sailed past the old barn",
    "fell.",
    "2 The estate no 0 5 none yet",
    "3 The farm yes 6 5 the horse raced past the old barn ho…",
    "4 The school no 0 5 none yet",
    "5 The pond no 0 5 none yet",
    "6 The coast no 0 5 none yet",
    "7 The lighthouse no 0 6 none yet",
    "8 The river no 0 7 none yet",
    "9 The manhunt no 0 10 none yet",
    "10 Open country no 0 14 none yet",
    "↑↓ choose Enter replay Esc back",
  ]
}
