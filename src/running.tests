// The harness for tests that run whole games, as processes on one simulated machine.
import extra/tui
import server/scenarios { HostProcess, becomes_true, start_command, wait }
import ./main as program
import ./player { ctrl_u, escape }
import ./rounds

pub const home_book = "/home/ann/.hound-book"

// Lines of the book that win the first three rounds.
pub const harbor = "1: the old man the boats.\n"
pub const estate = "2: the complex houses the young.\n"
pub const farm = "3: the horse raced past the barn fell.\n"

pub fn at_home(scene: fn()) {
  files: List<(Str, [u8])> = [("/home/ann/notes", "")]
  scenarios.run(program.main, autostart: false, settings: ["HOME=/home/ann"], files: files, scene)
}

pub data Running { process: HostProcess }

// Starts a game in the smallest window that can show it.
pub fn start_game(arguments: Str = "") -> Running {
  game = Running { process: start_command(arguments, has_terminal: true) }
  game.process.resize(80, 23)
  game.press("", "Grammar")
  game
}

pub fn Running.screen(self) -> Text {
  var pane = tui.Pane.new(80, 23, 0)
  _ = pane.push(@process.terminal_output().bytes)
  pane.frame(0).text()
}

pub fn Running.shows(self, texts: [Str]) -> Bool { texts.all(text => @screen().contains(text)) }

// Types the keys, and waits for the screen to show the text.
pub fn Running.press(self, keys: Str, expected: Str) {
  @process.type_text(keys)
  expect becomes_true(5s, () => @screen().contains(expected))
}

// Types a sentence afresh, so that the verdict that's waited for can't be an earlier one's.
pub fn Running.retype(self, sentence: Str, expected: Str) {
  @press(ctrl_u, "Next:")
  @press(sentence, expected)
}

pub fn Running.shrink(self) {
  @process.resize(70, 20)
  @press("", "needs more room")
}

// Presses the keys while the window is too small to show the game, and then enlarges it again.
pub fn Running.press_while_shrunk(self, keys: Str, expected: Str) {
  @shrink()
  @process.type_text(keys)
  wait(1s)
  @process.resize(80, 23)
  @press("", expected)
}

// Returns one column of the book's page, which has a word or a number for each round.
pub fn Running.book_column(self, heading: Str) -> Text {
  @press("#", "THE BOOK")
  rows = @screen().replace("›", " ").lines().map(row => copy row)
  at = rows[2].bytes.find_bytes(heading) else panic("there's no such column")
  cells = rows[3..].filter(row => not row.first_bytes(6).is_blank()).first_items(rounds.all.size)
  @press("#", "Grammar")
  cells.filter_map(row => row[at..].words().first().map(cell => copy cell)).join(" ")
}

// Presses Esc once, and returns the line that's printed on the way out.
pub fn Running.quit(self) -> Text {
  @process.type_text(escape)
  expect @process.wait_for_exit(5s) == 0
  "Score{@process.stdout().split_text("Score").last() else ""}".trim()
}
