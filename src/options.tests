// Whole games with --beat and --help. book_file.tests has those with --book.
import server/scenarios { read_file, run_command, write_file }
import ./helpers { squeezed }
import ./player { left, right }
import ./rounds
import ./running { at_home, estate, farm, harbor, home_book, start_game }

test "--beat raises the distance to beat, and a sentence that falls short is still saved"
    with scenarios {
  at_home(() => {
    game = start_game("--beat 3")
    expect game.shows(["Round 1:", "To beat 3"])
    game.press(
      "the old man the boats.",
      "He retraced 2 words, and you need 4. Erase a little, or type another.",
    )
    game.press("\r", "Distance 0")
    expect game.shows(["Round 1:", "Score 2", "·old ·boats"])
    expect game.quit() == "Score 2, with 0 of 10 rounds won." and read_file(home_book) == harbor

    next = start_game(each("", "--beat 0", "--beat 1"))
    expect next.shows(["Round 2:", "●○○○○○○○○○  Score 2"])
    next.press(left, "To beat 1   Best 2")
  })
}

test "--beat leaves the higher rounds their own distances and their hints" with scenarios {
  at_home(() => {
    game = start_game("--beat 5")
    expect game.book_column("To beat") == "5 5 5 5 5 5 6 7 10 14"
    game.press("{right.repeat(4)}!", "No hints in a raised round.")
    expect game.shows(["Round 5:"])
    for number in [6, 7] {
      game.press(right, "Round {number}:")
      game.press("!", "Hint: the …")
    }
  })
}

test "a tie with --beat doesn't win, in the book that --book names" with scenarios {
  at_home(() => {
    game = start_game(each("--beat 4 --book other", "--book other --beat=4"))
    game.press("{right}{right}the horse raced past the barn fell.", "4 words, and you need 5.")
    expect game.shows(["○○○○○○○○○○  Score 4", "Distance 4   To beat 4"])
    game.press("the horse raced past the old barn fell.", "5 words. Round won!")
    game.press("\r", "Round 4:")
    expect read_file("other") == "3: the horse raced past the old barn fell.\n"
    expect read_file(home_book) is none
  })
}

test "--beat opens a round again that the book had won, and leaves the file alone" with scenarios {
  at_home(() => {
    before = "1: the boats sailed past the old barn fell.\n{estate}{farm}"
    write_file(home_book, before)
    expect start_game().shows(["Round 4:"])

    game = start_game("--beat 3")
    expect game.shows(["Round 2:"]) and game.book_column("Won") == "yes no yes no no no no no no no"
    expect game.quit() == "Score 12, with 2 of 10 rounds won." and read_file(home_book) == before
  })
}

test "a raised game and an ordinary one share a book" with scenarios {
  at_home(() => {
    (first, second) = (start_game("--beat 4"), start_game())
    second.press("the old man the boats.", "Round won!")
    first.press("{right}the complex houses the young.", "He retraced 3 words, and you need 5.")
    expect read_file(home_book) == harbor + estate
    expect start_game().shows(["Round 3:", "Score 5"])
  })
}

test "a --beat that can't be used stops the game before it touches the book" with scenarios {
  at_home(() => {
    (value, why) = each(
      ("ten", "has to be an integer"),
      ("2.5", "has to be an integer"),
      ("", "needs a value"),
      ("-1", "has to be from 0 to {rounds.max_beat}"),
      ("28", "has to be from 0 to 27, since no sentence can beat more"),
      ("9223372036854775807", "has to be from 0 to 27"),
    )
    result = run_command("--beat {value}")
    expect result.exit_code == 2 and result.stdout == ""
    expect result.stderr.contains("--beat") and result.stderr.contains(why)

    // Reading a folder as the book would end it with 1.
    expect run_command("--book /home/ann --beat {value}").exit_code == 2
    on_terminal = run_command("--beat {value}", has_terminal: true)
    expect on_terminal.exit_code == 2 and not on_terminal.stdout.contains("Grammar")
    expect read_file(home_book) is none
  })
}

test "--help describes --beat, and the highest N that it gives can be used" with scenarios {
  at_home(() => {
    help = squeezed(run_command("--help").stdout)
    expect help.contains(
      "--beat N raise any lower distance to beat to N, at most {rounds.max_beat}"
    )
    expect start_game("--beat 27").shows(["To beat 27"])
  })
}
