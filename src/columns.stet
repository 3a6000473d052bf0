// Each word has a column, which the sentence, the trails and the running dog all line up with.
import ./vocabulary { Word }

// A column has room for any of the word's roles, so that nothing moves when the reading changes.
fn width(word: Word) -> Size {
  var widest = word.spelling().size
  for role in word.roles { widest = max(widest, role.label.size) }
  widest + 2
}

pub fn total_width(words: [Word]) -> Int { words.sum(word => width(word)) }
