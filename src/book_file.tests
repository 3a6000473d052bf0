// What whole games read from the book's file, and what they leave in it.
import file_details
import server/scenarios {
  becomes_true, read_file, read_file_bytes, remove_file, run_command, set_disk_fault, wait,
  write_file,
}
import ./main as program
import ./player { ctrl_w, down, escape, left, pasted, right, solution_text, up }
import ./rounds
import ./running { at_home, estate, farm, harbor, home_book, start_game }

const untidy_book = """
  3: the horse fell.
  2: the old man the boats.
  1:  The Old man the boats.
  11: the old man the boats.
  1: the old like boats.
  1: the old man the boats fell.
  """

test "with no book, the game starts from nothing, and makes no file" with scenarios {
  at_home(() => {
    game = start_game()
    expect game.shows(["Round 1:"]) and not game.shows(["count"])
    expect game.quit() == "Score 0, with 0 of 10 rounds won." and read_file(home_book) is none
  })
}

test "the game starts from the book, and counts its stray lines until the first key"
    with scenarios {
  at_home(() => {
    write_file(home_book, untidy_book)
    game = start_game()
    expect game.shows(["Round 2:", "Score 2", "Distance 0", "3 lines of the book don't count."])
    game.press("t", "Next:")
    expect game.quit() == "Score 2, with 1 of 10 rounds won."
      and read_file(home_book) == untidy_book
  })
}

test "--book names another file, and a book that wins every round starts in round 1"
    with scenarios {
  at_home(() => {
    write_file(home_book, untidy_book)
    lines = List.filled_by(rounds.all.size, at => "{at + 1}: {solution_text(rounds.all[at])}\n")
    write_file("other", lines.join("") + "the end")
    game = start_game("--book other")
    expect game.shows(["Round 1:", "●".repeat(10), "1 line of the book doesn't count."])
  })
}

test "a folder, or a file that isn't UTF-8, stops the game before it starts" with scenarios {
  at_home(() => {
    write_file("latin", [0xe9, '\n'])
    (name, why) = each(("latin", "UTF-8"), ("/home/ann", "folder"))
    result = run_command("--book {name}", has_terminal: true)
    expect result.exit_code == 1 and not result.stdout.contains("Grammar")
    expect run_command("--book {name}").stderr.contains(why)
    expect read_file_bytes("latin") == [0xe9, '\n'] and read_file(home_book) is none
  })
}

test "with no home folder, it plays only if --book names a file" with scenarios {
  scenarios.run(program.main, autostart: false, settings: [each("OTHER=1", "HOME=")], () => {
    result = run_command("")
    expect result.exit_code == 1 and result.stderr.contains("there's no home folder")
    expect start_game("--book mine").shows(["Round 1:"])
  })
}

test "a win that has been shown outlives a kill" with scenarios {
  at_home(() => {
    first = start_game()
    first.press("the old man the boats.", "Round won!")
    first.process.signal(:kill)
    expect read_file(home_book) == harbor

    second = start_game()
    expect second.shows(["Round 2:", "Score 2", "Distance 0"])
    expect second.quit() == "Score 2, with 1 of 10 rounds won."
  })
}

test "only a better sentence replaces the one in the file" with scenarios {
  at_home(() => {
    game = start_game()
    game.press("the old man the giant boats.", "Round won!")
    expect read_file(home_book) == "1: the old man the giant boats.\n"
    for noun in ["man", "ship"] {
      game.press("the old {noun} ", "Next:")
      game.press("the boats.", "Round won!")
      expect read_file(home_book) == harbor
    }

    game.press("the old like boats.", "He retraced 1 word, and your best is 2.")
    expect read_file(home_book) == harbor
  })
}

test "a save tidies the file, and keeps the lines that don't count" with scenarios {
  at_home(() => {
    write_file(home_book, untidy_book)
    start_game().press("the complex houses the young.", "Score 5")
    expect read_file(home_book) == harbor + estate + """
      3: the horse fell.
      2: the old man the boats.
      11: the old man the boats.
      1: the old man the boats fell.

      """
  })
}

test "a line with a note or a second full stop doesn't count, and outlives a save" with scenarios {
  at_home(() => {
    noted = """
      3: the horse raced past the barn fell. (2027-01-05, 4!)
      2: the complex houses the young. — отлично
      3: (2027) the horse raced past the barn fell.
      1: the old man the boats..

      """
    write_file(home_book, "{noted}3:  The horse fell .\n")
    game = start_game()
    expect game.shows(["Round 1:", "Score 0", "4 lines of the book don't count."])
    game.press("the old man the boats.", "Round won!")
    expect read_file(home_book) == "{harbor}3: the horse fell.\n{noted}"
  })
}

test "blank lines aren't counted, and outlive each save" with scenarios {
  at_home(() => {
    list = "Shopping\n\nmilk\n  \neggs\n\n"
    write_file("list", list)
    game = start_game("--book list")
    expect game.shows(["3 lines of the book don't count."])
    game.press("the old man the boats.", "Round won!")
    game.press("\rthe complex houses the young.", "3 words. Round won!")
    expect read_file("list") == harbor + estate + list
  })
}

test "a save drops a byte-order mark and a space inside a word, and ends the last line"
    with scenarios {
  at_home(() => {
    write_file(home_book, "\u{feff}1: the old man the bo ats.\nmy note")
    game = start_game()
    expect game.shows(["Round 2:", "Score 2", "1 line of the book doesn't count."])
    game.press("the complex houses the young.", "Round won!")
    expect read_file(home_book) == "{harbor}{estate}my note\n"
  })
}

test "a save follows a symbolic link, and leaves a hard link with the old book" with scenarios {
  at_home(() => {
    write_file("book", farm)
    file_details.make_symlink("book", "soft")
    file_details.make_hard_link("book", "hard")
    start_game("--book soft").press("the old man the boats.", "Round won!")
    expect read_file("book") == harbor + farm and read_file("hard") == farm
    expect file_details.link_target("soft").utf8() == "book"
  })
}

test "a replay runs the dog through its turn, and leaves the score and the file alone"
    with scenarios {
  at_home(() => {
    // A save would put these lines in order.
    write_file(home_book, farm + harbor)
    game = start_game()
    game.press("the complex #{down}\r", "Round 3:")
    expect game.shows(["Distance 4", "Best 4", "Score 6", "Round won!"])
    game.press("", "o_ ° U)")  // This is the dog, facing back.
    game.press(ctrl_w, "“fell” sends him back 4 words")
    game.press(".", "Round won!")
    game.press(left, "Round 2:")
    expect game.shows(["the  complex", "✓complex"])
    expect game.quit() == "Score 6, with 2 of 10 rounds won."
      and read_file(home_book) == farm + harbor
  })
}

const no_folder = "Couldn't save the book: no such file or folder."

test "a save that fails is tried again, however the game is quit" with scenarios {
  at_home(() => {
    game = start_game("--book new/book")
    game.press("the old man the boats.", no_folder)
    expect game.shows(["Score 2"])
    game.press(escape, "Press Esc again")
    write_file("new/notes", "")
    match each("Esc", "Ctrl-C", "SIGTERM", "SIGHUP") {
      "Esc" => expect game.quit() == "Score 2, with 1 of 10 rounds won."
      "Ctrl-C" => game.process.type_text("\x03")
      "SIGTERM" => game.process.signal(:term)
      else => game.process.signal(:hup)
    }

    expect game.process.wait_for_exit(5s) is not none and read_file("new/book") == harbor
  })
}

test "a home folder that doesn't exist fails each save, but doesn't stop the game" with scenarios {
  scenarios.run(program.main, autostart: false, settings: ["HOME=/home/nobody"], () => {
    game = start_game()
    game.press("the old man the boats.", no_folder)
    game.process.type_text("\x03")
    expect game.process.wait_for_exit(5s) == 130
    complaint = game.process.stderr()
    expect complaint.contains("hound: couldn't save the book: ")
      and complaint.contains("no such file or folder")
    expect game.process.stdout().contains("Score 2, with 1 of 10 rounds won.")
  })
}

test "quitting doesn't save unless a save has failed" with scenarios {
  at_home(() => {
    game = start_game()
    game.press("the old man the boats.", "Round won!")
    remove_file(home_book)
    expect game.quit() == "Score 2, with 1 of 10 rounds won." and read_file(home_book) is none
  })
}

test "a save that fails is reported until the next key, and made up by the next save"
    with scenarios {
  at_home(() => {
    game = start_game("--book new/book")
    game.press("the old man the boats.", no_folder)
    write_file("new/notes", "")
    game.press(" ", "Round won!")
    expect read_file("new/book") is none
    game.press("{right}{right}the horse raced past the barn fell.", "4 words. Round won!")
    expect read_file("new/book") == harbor + farm
    expect game.quit() == "Score 6, with 2 of 10 rounds won."
  })
}

test "typing a win again puts it back in a file that has lost it" with scenarios {
  at_home(() => {
    game = start_game()
    game.press("the old man the boats.", "Round won!")
    write_file(home_book, farm)
    game.retype("the old man the boats.", "Round won!")
    expect read_file(home_book) == harbor + farm
    expect game.quit() == "Score 2, with 1 of 10 rounds won."
    expect start_game().shows(["Round 2:", "Score 6"])
  })
}

test "a worse sentence saves all of the game's, but a replay saves nothing" with scenarios {
  at_home(() => {
    game = start_game()
    game.press("the old man the boats.\rthe complex houses the young.", "3 words. Round won!")
    remove_file(home_book)
    game.press("{left}#", "THE BOOK")
    game.press("\r", "2 words. Round won!")
    expect read_file(home_book) is none
    game.press("the old like boats.", "He retraced 1 word, and your best is 2.")
    expect read_file(home_book) == harbor + estate
  })
}

test "a full stop after a replay saves" with scenarios {
  at_home(() => {
    write_file(home_book, harbor)
    game = start_game()
    remove_file(home_book)
    game.press("#{up}\r", "Round won!")
    expect game.shows(["Round 1:"]) and read_file(home_book) is none
    game.process.type_text(".")
    expect becomes_true(5s, () => read_file(home_book) == harbor)
  })
}

test "a repeat that can't be saved is reported, and made up by the next" with scenarios {
  at_home(() => {
    io.make_folders("own")
    game = start_game("--book own/book")
    game.press("the old man the boats.", "Round won!")
    io.remove_tree("own")
    game.retype("the old man the boats.", no_folder)
    io.make_folders("own")
    game.retype("the old man the boats.", "Round won!")
    expect read_file("own/book") == harbor
    expect game.quit() == "Score 2, with 1 of 10 rounds won."
  })
}

test "a save with nothing to add leaves the file untouched, even if it's read-only" with scenarios {
  at_home(() => {
    before = "1:  The Old man the boats.\n"
    write_file(home_book, before)
    (file_mode, folder_mode) = (each(0o644, 0o444), each(0o755, 0o555))
    file_details.chmod(home_book, file_mode)
    file_details.chmod("/home/ann", folder_mode)
    game = start_game()
    game.press("{left}the old man the boats.", "Round won!")
    game.press("the old like boats.", "He retraced 1 word, and your best is 2.")
    expect game.quit() == "Score 2, with 1 of 10 rounds won." and read_file(home_book) == before
  })
}

// These all score in round 1, and each is better than the next.
const ranked: List<Text> = [
  "the old boats sailed past the barn fell",
  "the old man the boats",
  "the old man the giant boats",
  "the old like boats",
  "the old boats fell",
]

type Rank = Int where 0 <= it < 5
type Meddling = leave | delete | overwrite(Rank) | protect(Rank)
type Ending = full_stop | enter | paste
type Turns = List<(Meddling, Rank, Ending)> where it.size <= 4

test "whatever befalls the file, it has a sentence as good as the one just ended, or the game says so" (
  turns: Turns,
) with scenarios {
  set_time_limit(120s)
  at_home(() => {
    game = start_game()
    var in_file: Rank? = none, in_game: Rank? = none, is_read_only = false
    for (meddling, rank, ending) in turns {
      if meddling is not :leave {
        io.remove(home_book)
        (in_file, is_read_only) = (none, meddling is :protect(_))
      }

      if meddling is :overwrite(other) | :protect(other) {
        write_file(home_book, "1: {ranked[other]}.\n")
        if is_read_only { file_details.chmod(home_book, 0o444) }
        in_file = other
      }

      best = min(rank, in_game else rank)
      in_game = best
      has_news = in_file is none or (in_file is some(kept) and best < kept)
      keys = match ending {
        :full_stop => "{ranked[rank]}."
        :enter => "{ranked[rank]}\r"
        :paste => pasted("{ranked[rank]}.")
      }

      game.retype(
        keys,
        if has_news and is_read_only { "Couldn't save the book" } else { "He retraced" },
      )
      if has_news and not is_read_only { in_file = best }
      expect read_file(home_book) == in_file.map(kept => "1: {ranked[kept]}.\n")
    }
  })
}

test "a file that has stopped being text isn't overwritten, and quitting says so" with scenarios {
  at_home(() => {
    game = start_game()
    write_file(home_book, [0xe9])
    game.press("the old man the boats.", "Couldn't save the book: ")
    game.press(escape, "Press Esc again")
    expect game.quit() == "Score 2, with 1 of 10 rounds won."
      and read_file_bytes(home_book) == [0xe9]
    expect game.process.terminal_output().contains("hound: couldn't save the book: ")
  })
}

test "two games share a book" with scenarios {
  at_home(() => {
    (first, second) = (start_game(), start_game())
    first.press("the old man the boats.", "Round won!")
    second.press("the old like boats.", "you need 2")
    second.press("{right}{right}the horse raced past the barn fell.", "Round won!")
    expect read_file(home_book) == harbor + farm
    expect start_game().shows(["Round 2:", "Score 6"])
  })
}

test "a save keeps the file's sentence on a tie, and a line that was added meanwhile"
    with scenarios {
  at_home(() => {
    game = start_game()
    write_file(home_book, "to try: ducks\n{harbor}")
    game.press("the old ship the boats.", "Round won!")
    expect read_file(home_book) == "to try: ducks\n{harbor}"
    game.press("\rthe complex houses the young.", "3 words. Round won!")
    expect read_file(home_book) == "{harbor}{estate}to try: ducks\n"
  })
}

test "games that save at the same moment lose nothing, in any order" with scenarios {
  at_home(() => {
    (first, second, third) = (start_game(), start_game(), start_game())
    first.press("the old man the boats ", "Next:")
    second.press("the old like boats ", "✓boats")
    third.press("{right}{right}the horse raced past the barn fell ", "✓fell")
    simulate(only: [], () => {
      for game in [first, second, third] { game.process.type_text(".") }
      wait(10s)
    })

    expect read_file(home_book) == harbor + farm
  })
}

test "a save that starts at any point in another's waits for it" with scenarios {
  at_home(() => {
    (first, second) = (start_game(), start_game())
    set_disk_fault(:slow(200ms))
    first.process.type_text("the old man the boats.")
    wait(100ms * each(0..5))
    second.press("{right}{right}the horse raced past the barn fell.", "Round won!")
    first.press("", "Round won!")
    expect read_file(home_book) == harbor + farm
  })
}

test "whatever fails in a save, the file is the old book or the new" with scenarios {
  set_time_limit(120s)
  at_home(() => {
    before = "1: the old like boats.\n{farm}a note\n"
    write_file(home_book, before)
    game = start_game()
    game.press("the old man the boats ", "Next:")
    simulate(() => {
      game.process.type_text(".")
      wait(1s)
    })

    after = "{harbor}{farm}a note\n"
    if game.shows(["Round won!"]) {
      expect read_file(home_book) == after
    } else {
      expect [before, after].any(text => read_file(home_book) == text)
    }
  })
}

test "a signal in the middle of a save doesn't lose the sentence" with scenarios {
  at_home(() => {
    game = start_game()
    set_disk_fault(:slow(500ms))
    game.process.type_text("the old man the boats.")
    wait(200ms)
    game.process.signal(:term)
    expect game.process.wait_for_exit(10s) is not none and read_file(home_book) == harbor
  })
}

test "a game whose save is stuck doesn't stop another from playing" with scenarios {
  at_home(() => {
    (first, second) = (start_game(), start_game())
    set_disk_fault(:slow(10s))
    first.process.type_text("the old man the boats.")
    wait(1s)
    second.press("{right}{right}the horse raced past the barn fell.", "Couldn't save the book")
    set_disk_fault(:ok)
    wait(30s)
    second.press(escape, "Press Esc again")
    expect second.quit() == "Score 4, with 1 of 10 rounds won."
    expect read_file(home_book) == harbor + farm
  })
}
