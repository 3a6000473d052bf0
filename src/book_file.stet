// The file that keeps the book from one game to the next.
import io
import ./book { Book }
import ./score { Card }

// The screen stands still during a save, so it can't wait forever for a game that has been stopped
// in the middle of its own.
const time_to_wait = 3s

// A missing file is an empty book.
pub fn load(path: Path) -> Book {
  claim never uses files except [files.read]

  Book.from_text(io.read_text(path) catch io.Error { reason: :missing, .. } { "" })
}

// Another game may have saved since this one started, so the file is read again, and no other save
// can come between the reading and the writing. With nothing to add, the file is left untouched.
pub fn save(path: Path, cards: [Card]) {
  claim never uses files except [io.update, load]

  io.update(path, wait: time_to_wait, contents => {
    text = (contents else []).utf8() else fail io.error(path, :not_utf8)

    // An update doesn't replace the file if it gets back the bytes that it read.
    (merged_text(Book.from_text(text), cards) else text).into_bytes()
  }) catch e {
    // An update needs permission to write, even if it would change nothing.
    is_harmless = e.reason is :denied | :read_only and merged_text(load(path), cards) is none
    if not is_harmless { fail e }
  }
}

// Returns the book's text with the game's sentences merged in, or none if they add nothing.
fn merged_text(take saved: Book, cards: [Card]) -> Text? {
  if saved.merge(cards) { saved.to_text() } else { none }
}
