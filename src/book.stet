// The book of best sentences, and the text that it's kept as.
import unicode
import ./attempt { Attempt }
import ./hound { Hound }
import ./rounds
import ./score { Card }

pub type Book {
  pub readonly cards: List<Card>,
  // The lines that wouldn't score, blank ones too, just as they were written.
  pub readonly stray_lines: List<Text> = [],
}
  claim @cards.size == rounds.all.size
  claim every index, card in @cards { card.goal == rounds.all[index].goal }

pub fn Book.new() -> Book {
  claim every card in result.cards { card.best == 0 and card.sentence is none }

  Book { cards: rounds.all.map(round => Card.new(round.goal)) }
}

// The text holds no scores, so the hound reads each line again.
pub fn Book.from_text(text: Str) -> Book {
  var book = Book.new()
  body = text.trim_prefix("\u{feff}")
  if body.is_empty() { return book }

  // `lines` would drop the CR from the end of a stray line.
  for line in body.trim_suffix("\n").split('\n') { book.add_line(line) }
  book
}

// Blank lines are kept, but the player isn't told about them.
pub fn Book.strays_to_report(self) -> Size {
  @stray_lines.count(line => not unicode.trim(line).is_empty())
}

fn Book.add_line(edit self, line: Str) {
  has_scored = read_line(line) is some((index, reader)) and @cards[index].record(reader)
  if not has_scored { @stray_lines.push(line) }
}

// Returns the index of a line's round, and the hound once the rest of the line has been typed.
// Returns none if it names no round, or the rest isn't a bare sentence.
fn read_line(line: Str) -> (Size, Hound)? {
  (label, some(sentence)) = line.cut(':') else return none
  number = try unicode.trim(label).parse_digits(10)
  if not 1 <= number <= rounds.all.size or not is_bare_sentence(sentence) { return none }

  var typed = Attempt.new()
  for char in sentence.chars { typed.type_char(char) }
  (number - 1, typed.hound)
}

// A line that counts is written back from its words, so it mustn't hold anything that typing skips.
fn is_bare_sentence(text: Str) -> Bool {
  words = unicode.trim(text).strip_suffix(".") else return false
  words.chars.all(char => char is 'a'..='z' | 'A'..='Z' or char.is_space())
}

// Takes each of a game's sentences that's better than the book's, and returns true if there was
// one.
pub fn Book.merge(edit self, cards: [Card]) -> Bool {
  require cards.size == @cards.size

  claim result == (@cards != old @cards)

  // A round takes the game's sentence just when that's better, so a tie leaves the book's.
  claim every index, card in cards {
    if card.sentence is some(reader) and score.improves((old @cards)[index], reader) {
      @cards[index].sentence == card.sentence
    } else {
      @cards[index] == (old @cards)[index]
    }
  }

  // Whatever the game brings, nothing that was in the book is lost but to a better sentence.
  claim every index, card in old @cards { score.is_kept_or_bettered(card, @cards[index]) }
  claim @stray_lines == old @stray_lines

  before = @cards
  for index, card in cards {
    if card.sentence is some(reader) { _ = @cards[index].record(reader) }
  }

  @cards != before
}

pub fn Book.to_text(self) -> Text {
  var text = ""
  for index, card in @cards {
    if card.sentence_text() is some(sentence) { text.add("{index + 1}: {sentence}\n") }
  }

  for line in @stray_lines { text.add("{line}\n") }
  text
}
