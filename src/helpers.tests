// Small helpers that the tests of several modules share.
import ./hound { Hound }
import ./vocabulary

// Returns a hound who has read these words. A full stop needs a space before it.
pub fn hound_after(text: Str) -> Hound {
  var reader = Hound.new()
  for spelling in text.words() {
    expect reader.read(vocabulary.find(spelling) else panic("no such word"))
  }

  reader
}
