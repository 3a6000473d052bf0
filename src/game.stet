// The state of a game, and what each key does to it.
import extra/tui { Event }
import ./attempt { Attempt }

pub type Game { pub readonly typed: Attempt }

pub fn Game.new() -> Game { Game { typed: Attempt.new() } }

// Returns false for an event that the game has no use for.
pub fn Game.handle(edit self, event: Event) -> Bool {
  match event {
    :key(:char(char), :plain | :shift) => @type_char(char)
    :paste(text) => for char in text.chars { @type_char(char) }
    :key(:enter, :plain) => @typed.end_sentence()
    :key(:tab, :plain) => @typed.accept_suggestion()
    :key(:backspace, :plain) | :key(:char('h'), :ctrl) => @typed.erase_letter()
    :key(:char('w'), :ctrl) => @typed.erase_word()
    :key(:char('u'), :ctrl) => @typed = Attempt.new()
    else => return false
  }

  true
}

fn Game.type_char(edit self, char: Char) {
  match char {
    'a'..='z' | 'A'..='Z' => @typed.type_letter(char)
    '.' => @typed.end_sentence()
    _ if char.is_space() => @typed.end_word()
    else => {}
  }
}
