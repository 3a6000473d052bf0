// The file that keeps the book from one game to the next.
import io
import ./book { Book }
import ./score { Card }

// The screen stands still during a save, so it can't wait forever for a game that has been stopped
// in the middle of its own.
const time_to_wait = 3s

// A missing file is an empty book.
pub fn load(path: Path) -> Book {
  claim never uses files except [files.read]

  Book.from_text(io.read_text(path) catch io.Error { reason: :missing, .. } { "" })
}

// Another game may have saved since this one started, so the file is read again, and no other save
// can come between the reading and the writing. With nothing to add, the file is left untouched.
pub fn save(path: Path, cards: [Card]) {
  claim never uses files except [io.update, load]

  io.update(path, wait: time_to_wait, contents => {
    text = (contents else []).utf8() else fail io.error(path, :not_utf8)
    var merged = Book.from_text(text)
    if merged.merge(cards) { merged.to_text().into_bytes() } else { copy text.bytes }
  }) catch e {
    // An update needs permission to write, even if it would change nothing.
    if e.reason is not :denied | :read_only { fail e }
    var merged = load(path)
    if merged.merge(cards) { fail e }
  }
}
