// Whole games that go between the pages, the narrator's notices and a window that's too small.
import server/scenarios { read_file, wait, write_file }
import ./player { down, escape, pasted, up }
import ./running { at_home, farm, home_book, start_game }

test "each notice gives way to the next key, and what it hid comes back" with scenarios {
  at_home(() => {
    game = start_game()
    game.press("the cat ", "He doesn't know that word.")
    game.press("!", "Hint: the old …")
    game.press(up, "He doesn't know that word.")
    game.press(pasted("x".repeat(1001)), "That paste is too long.")
    game.press("!", "Hint: the old …")
  })
}

test "a hint outlasts the keys and pastes in a window that's too small" with scenarios {
  at_home(() => {
    game = start_game()
    game.press("the old !", "Hint: the old man …")
    wait(5s)  // The dog comes to rest.
    before = game.screen()
    game.press_while_shrunk("x" + pasted("man the boats.") + pasted("x".repeat(1001)), "Grammar")
    expect game.screen() == before and read_file(home_book) is none
  })
}

test "the book's page outlasts the keys in a window that's too small, where Esc quits"
    with scenarios {
  at_home(() => {
    write_file(home_book, farm)
    game = start_game()
    game.press("#{down}{down}", "›  3 The farm")
    game.press_while_shrunk("\r{down}", "›  3 The farm")
    game.shrink()
    expect game.quit() == "Score 4, with 1 of 10 rounds won."
  })
}

test "Esc warns afresh after it has closed the book or the help" with scenarios {
  at_home(() => {
    warning = "Your score isn't saved. Press Esc again to quit."
    game = start_game("--book new/book")
    game.press("the old man the boats.", "Couldn't save the book")
    game.press(escape, warning)
    for (key, heading) in [("#", "THE BOOK"), ("?", "HOW TO LEAD")] {
      game.press(key, heading)
      game.press(escape, "Round won!")
      game.press(escape, warning)
    }

    expect game.quit() == "Score 2, with 1 of 10 rounds won."
  })
}
