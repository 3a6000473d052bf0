// The limit on a paste's length. game.tests compares a short paste with typing.
import server/scenarios { read_file }
import ./player { Player, pasted, screen_after }
import ./running { at_home, harbor, home_book, start_game }

const too_long = "That paste is too long."

test "a paste that's too long is refused until the next key" {
  var tester = Player.new()
  before = tester.press(each("the old ", "the old man the boats.")).text()
  expect tester.press(pasted("man the boats.".repeat(72))).text().contains(too_long)
  expect tester.press(" ").text() == before
}

test "a paste's length is counted in characters, and not in bytes" {
  sentence = "the old man the boats."
  expect screen_after(pasted(sentence + "é".repeat(978))).contains("Round won!")
  expect screen_after(pasted(sentence + "é".repeat(979))).contains(too_long)
}

test "on the book's page and in the help, a long paste does just what a short one does" {
  page = each("#", "?")
  expect screen_after(page + pasted("x".repeat(1001))) == screen_after(page + pasted("x"))
}

test "a paste of 1,001 characters is ignored, and one of 1,000 is typed" with scenarios {
  at_home(() => {
    game = start_game()
    game.press(pasted("the old man the boats.".pad_end(1001)), too_long)
    expect game.shows(["·old ·boats", "Score 0"]) and read_file(home_book) is none
    game.press(pasted("the old man the boats.".pad_end(1000)), "Round won!")
    expect read_file(home_book) == harbor
  })
}
