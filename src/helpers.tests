// Small helpers that the tests of several modules share.
import ./game { Game }
import ./hound { Hound }
import ./vocabulary

// Returns a hound who has read these words. A full stop needs a space before it.
pub fn hound_after(text: Str) -> Hound {
  var reader = Hound.new()
  for spelling in text.words() {
    expect reader.read(vocabulary.find(spelling) else panic("no such word"))
  }

  reader
}

pub fn run_dog_to_rest(edit state: Game) {
  while state.dog.is_running(state.typed().hound) { state.move_dog() }
}

// Returns the text on one line, with one space between its words.
pub fn squeezed(text: Str) -> Text { text.words().list().join(" ") }
