# Notes

## Open questions about the spec
None.

## Rules that must always hold
1. A sentence scores only if the grammar on the screen reads all of it, and it has the round's
   required words.
2. The hound never refuses a sentence that the grammar on the screen allows.
3. The hound ranks readings the same way every time: the same words get the same trail and the same
   distance, whatever was typed or erased before.
4. The hound backtracks only when his current reading can't take the next word.
5. I get one point for each word that he retraces, and no others. Repeating a sentence earns nothing
   more, and a worse try never costs me points.
6. Every round can be won.
7. Once a sentence is saved, only a better one ever replaces it, however the game ends, and even
   with two games open.
8. Whatever the file holds, each round's best is just what typing its sentence there would score.
9. Looking at the book or replaying from it never changes a score or the file.
10. A round counts as won just when its best is more than the distance to beat that the screen shows
    for it.
11. `--beat` never changes a sentence's distance, the score, or which sentences the book keeps.
12. After I end a sentence that scores, the file has that sentence or one as good for its round, or
    the game tells me that it couldn't save.
13. A save keeps every line that doesn't score, blank or not, unchanged and in order. From a line
    whose sentence it keeps, it erases no word, digit or mark after the colon.
14. A paste that's too long changes no sentence, score or file.

## Other rules that a player would notice

### Reading and scoring
- A sentence needn't make sense: "the old ship the barn boats." wins like anything else. Words may be
  repeated, but no rule of the grammar uses itself, so the longest has 25 words and its full stop.
- A reading is a role (noun, verb and so on) for each word so far, so two parses that give every word
  the same role are one reading, and "the horse boats fell." scores 0. Of two readings, the likelier
  has the likelier role at the first word where they differ.
- A turn counts the words from the fork up to the word that caused it, but not that word. Trails that
  he could have tried on the way, and that also fail, add nothing.
- A word scores again each time that he retraces it. The full stop is a word, and can turn him.
- The score is the sum of each round's best distance. A sentence scores, and can enter the book, even
  if it doesn't win, and even at distance 0. On a full tie, the one that was there first stays.

### Typing and the screen
- Every round is open from the start, and keeps its own sentence. Play starts in the first that isn't
  won, or round 1 if all are, with nothing typed. Once all are won, Enter clears a finished sentence
  and stays in its round.
- A word that no reading can take is refused at no cost, and stays to be corrected.
- A letter after the full stop starts a new sentence, so the bright words are then those that can
  start one. Another full stop ends the same sentence again, and so saves, even after a replay.
- Capitals count as small letters. Digits, accented letters and marks that aren't keys are ignored.
- In a paste, a tab or a line break only ends a word, so a pasted sentence needs its full stop. !, ?
  and # are ignored there.
- A paste's length is counted in Unicode code points, ignored ones too. On the book's page, in the
  help and in a window that's too small, a long paste does just what a short one does.
- The narrator's notices last until the next key. They are a hint, "That paste is too long.", Esc's
  warning, why a save failed, and at the start how many of the book's lines don't count, leaving out
  those that are empty or only white space.
- Hints are free, and stay the same until their last word has been typed. In a raised round, won or
  not, ! says "No hints in a raised round.", but the round keeps its tip.
- In a won round, the verdict on a sentence that scores less than the best gives that best.
- A sentence that's too wide scrolls left. The words that scroll away are repeated at the top with
  their points. Trails that have scrolled away, or have no row, are counted in "+N more".
- While the window is too small to show the game, keys can't change it, and dismiss no notice but
  Esc's warning. Esc still quits, even from the book's page.
- Esc asks twice only while something is unsaved. Ctrl-C never asks. Both print the score, which
  includes the book's.

### The book
- A missing file is an empty book. Capitals and extra white space in a line don't matter, and a space
  inside a word is skipped just when it would be in typing.
- A save keeps the better of the file's sentence and this game's in every round, and the file's on a
  tie. With nothing to add, it leaves the file untouched. Otherwise it writes the file whole or not
  at all, with its last line ended, no byte-order mark and no blank line added. A game doesn't show
  another's sentences until it next starts.
- A save fails if the file is no longer text, its folder is missing (even the one that HOME names),
  or another game's save holds it for 3 seconds. A read-only file or folder fails it only if there's
  something to add. Play goes on, and it's tried again with the next save, and on quitting, by a key
  or a signal. If that fails too, standard error says why. Quitting doesn't save otherwise.
- The book's page lists every round with its title, whether it's won, its best, its distance to beat
  and its sentence, and gives the total. The current round is chosen at first, and ↑ and ↓ wrap
  round. The chosen sentence is always shown whole, and the others may be cut with "…".
- Enter there goes to the chosen round, and puts its sentence, if it has one, in place of what was
  typed. The dog runs it from the first word. Typing and pasting there do nothing.

### When the game can't start
It says why on standard error, and exits without playing.
- It exits with 1 if the book can't be read as text, or if HOME is unset or empty and there's no
  `--book`.
- It exits with 2, before it touches the book, if the N of `--beat` is missing or can't be used.
