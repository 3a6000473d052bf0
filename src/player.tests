// A player for the tests, who presses keys and looks at the screen.
import extra/term_ui as ui
import extra/tui { Frame }
import ./book { Book }
import ./game { Game }
import ./rounds { Beat, Round }
import ./view
import ./vocabulary { Word }

pub const backspace = "\x7f"
pub const escape = "\x1b"
pub const ctrl_u = "\x15"
pub const ctrl_w = "\x17"
pub const up = "\x1b[A"
pub const down = "\x1b[B"
pub const left = "\x1b[D"
pub const right = "\x1b[C"

// Returns what a terminal sends when the text is pasted.
pub fn pasted(text: Str) -> Text { "\x1b[200~{text}\x1b[201~" }

// Returns the keys that type a round's solution.
pub fn solution_text(round: Round) -> Text { vocabulary.written(round.solution) }

// A player, like the model, knows words only by how they're spelled.
pub fn spellings(words: [Word]) -> List<Text> { words.map(word => copy word.spelling()) }

// A Session runs the view with no terminal.
pub type Player { pub readonly state: Game, pub session: ui.Session }

// `saved` is the text of the book that the game starts from.
pub fn Player.new(saved: Str = "", rows: Int = 24, beat: Beat = 0) -> Player {
  Player { state: Game.new(Book.from_text(saved), beat), session: ui.Session.new((80, rows)) }
}

pub fn Player.has_quit(self) -> Bool { @session.has_quit() }

// Has the game take whatever its session has been sent, and returns what the screen then shows.
pub fn Player.look(edit self) -> Frame {
  edit state = @state
  @session.render((edit provider) => with ui.View = edit provider { view.show(edit state) })
}

// Returns what the screen shows after these keys.
pub fn Player.press(edit self, keys: Str) -> Frame {
  @session.send_keys(keys)
  @look()
}

// Returns what the screen shows after these keys, in a new game.
pub fn frame_after(keys: Str, beat: Beat = 0) -> Frame {
  var tester = Player.new(beat: beat)
  tester.press(keys)
}

pub fn screen_after(keys: Str, beat: Beat = 0) -> Text { frame_after(keys, beat).text() }
