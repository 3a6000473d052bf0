// Types into the built program, PROGRAM, on a terminal of its own, and checks what it draws.
import exec
import net
import tasks
import extra/tui

// Plays the program's output on `screen`, which is a terminal emulator, until that shows `text`.
fn wait_for(terminal: net.Conn, edit screen: tui.Pane, text: Str) {
  while not screen.frame(0).text().contains(text) {
    output = tasks.limit_waits(10s, () => terminal.next()) catch _ { none }
    _ = screen.push(output else panic("it didn't show {text}, but {screen.frame(0).text()}"))
  }
}

// Runs one game to its end. Its home is the folder that this script runs in, which starts empty.
fn run_game<E>(command: exec.Command, play: fn(net.Conn, edit tui.Pane) fails E) {
  options = exec.Start {
    input: :terminal,
    output: :terminal,
    rows: 24,
    columns: 80,
    settings: [exec.EnvVar { name: "HOME", value: "." }],
    input_permit: exec.any_input(),
  }

  :started(child) = exec.start(command, options) else panic("it didn't start")
  terminal = Exec.stream(child, :input) else panic("it has no terminal")
  var screen = tui.Pane.new(80, 24, 0)
  play(terminal, edit screen)
  terminal.add("\x1b".bytes)

  // Read to the end, since it can't end while the terminal's buffer is full.
  while tasks.limit_waits(10s, () => terminal.next()) is not none {}
  if not exec.wait_for_end(child) is :exited(0) { panic("it didn't end cleanly") }
}

fn first_game(terminal: net.Conn, edit screen: tui.Pane) {
  wait_for(terminal, edit screen, "Grammar")
  terminal.add("the old man the boats.".bytes)
  wait_for(terminal, edit screen, "He retraced 2 words. Round won!")
  terminal.add("\r".bytes)
  wait_for(terminal, edit screen, "Round 2")

  // No sentence has more readings at once than these words, which have 1,024.
  half = "raced the complex fish like the complex fish"
  terminal.add("the complex fish that {half} {half}.".bytes)
  wait_for(terminal, edit screen, "No score: it needs “houses”.")

  // None is longer than this one, which has 25 words.
  thing = "the complex fish fish"
  terminal.add("{thing} that raced {thing} like {thing} raced {thing} like {thing} ".bytes)
  wait_for(terminal, edit screen, "Next: full stop")

  // With "houses" in it, the longest sentence scores, and goes into the book.
  terminal.add("\x17houses.".bytes)
  wait_for(terminal, edit screen, "you need 3")
}

fn second_game(terminal: net.Conn, edit screen: tui.Pane) {
  wait_for(terminal, edit screen, "Round 2")
  terminal.add("#".bytes)
  wait_for(terminal, edit screen, "the old man the boats.")
  wait_for(terminal, edit screen, "houses.")
  terminal.add("\r".bytes)
  wait_for(terminal, edit screen, "you need 3")
}

// No game can have more to beat than this one, and no sentence goes further.
fn raised_game(terminal: net.Conn, edit screen: tui.Pane) {
  wait_for(terminal, edit screen, "To beat 27   Best 2")
  terminal.add("!".bytes)
  wait_for(terminal, edit screen, "No hints in a raised round.")
  place = "like the old barn dog"
  terminal.add("the fish that fell past horse boats {place} {place} like fish.".bytes)
  wait_for(terminal, edit screen, "He retraced 28 words. Round won!")
}

fn pasting_game(terminal: net.Conn, edit screen: tui.Pane) {
  wait_for(terminal, edit screen, "Round 1")
  terminal.add("the old ".bytes)
  wait_for(terminal, edit screen, "✓old")

  prose = "It was a dark and stormy night, and the rain fell.".repeat(100_000)  // This is 5 MB.
  started = Clock.monotonic()
  terminal.add("\x1b[200~{prose}\x1b[201~".bytes)
  wait_for(terminal, edit screen, "That paste is too long.")
  if Clock.monotonic() - started > 2s { panic("the paste froze the game") }

  // By default, term_ui cuts a paste at 16 MiB, and this one's end would pass for a short paste.
  terminal.add(" ".bytes)
  wait_for(terminal, edit screen, "Next:")
  terminal.add("\x1b[200~{" ".repeat((16 << 20) + 100)}".bytes)
  _ = tasks.sleep(1s)
  terminal.add("ship\x1b[201~".bytes)
  wait_for(terminal, edit screen, "That paste is too long.")

  terminal.add("man the boats.".bytes)
  wait_for(terminal, edit screen, "He retraced 2 words. Round won!")
  wait_for(terminal, edit screen, "Score 2")
}

fn main() {
  program = Env.get("PROGRAM") else panic("PROGRAM isn't set")
  run_game("{program}", first_game)
  run_game("{program}", second_game)
  run_game("{program} --beat 27", raised_game)
  run_game("{program} --book other", pasting_game)
}
