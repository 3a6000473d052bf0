// The file that keeps the book from one game to the next.
import io
import ./book { Book }

// A missing file is an empty book.
pub fn load(path: Path) -> Book {
  claim never uses files except [files.read]

  Book.from_text(io.read_text(path) catch io.Error { reason: :missing, .. } { "" })
}
