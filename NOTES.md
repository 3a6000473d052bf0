# Notes

## Open questions about the spec
None.

## Rules that must always hold
1. A sentence scores only if the grammar on the screen reads all of it, and it has the round's
   required words.
2. The hound never refuses a sentence that the grammar on the screen allows.
3. The hound ranks readings the same way every time: the same words get the same trail and the same
   distance, whatever was typed or erased before.
4. The hound backtracks only when his current reading can't take the next word.
5. I get one point for each word that he retraces, and no others. Repeating a sentence earns nothing
   more, and a worse try never costs me points.
6. Every round can be won.
7. Once a sentence is saved, only a better one ever replaces it, however the game ends, and even
   with two games open.
8. Whatever the file holds, each round's best is just what typing its sentence there would score.
9. Looking at the book or replaying from it never changes a score or the file.
10. A round counts as won just when its best is more than the distance to beat that the screen shows
    for it.
11. `--beat` never changes a sentence's distance, the score, or which sentences the book keeps.
12. After I end a sentence that scores, the file has that sentence or one as good for its round, or
    the game tells me that it couldn't save.
13. A save keeps every line that doesn't score, blank or not, unchanged and in order. From a line
    whose sentence it keeps, it erases no word, digit or mark after the colon.
14. A paste that's too long changes no sentence, score or file.

## Other rules that a player would notice
- A sentence needn't make sense: "the old ship the barn boats." wins like anything else.
- A sentence that ties with the distance to beat scores, but doesn't win the round.
- A reading is a role (noun, verb and so on) for each word so far, so two parses that give every word
  the same role are one reading, and "the horse boats fell." scores 0.
- Of two readings, the likelier is the one with the likelier role at the first word where they
  differ.
- A turn counts the words from the fork up to the word that caused it, but not that word. Trails that
  he could have tried on the way, and that also fail, add nothing.
- A word scores again each time that he retraces it. The full stop is a word, and can turn him.
- The score is the sum of each round's best distance, whether or not that round is won.
- No rule of the grammar uses itself, so padding can't go on forever: the longest sentence has 25
  words and its full stop. Words may be repeated.
- A word that no reading can take is refused at no cost, and stays to be corrected.
- A letter after the full stop starts a new sentence, so the bright words are then those that can
  start one.
- Capitals count as small letters. Digits, accented letters and marks that aren't keys are ignored.
- In a paste, a tab or a line break only ends a word, so a pasted sentence needs its full stop. !, ?
  and # are ignored there.
- A paste's length is counted in Unicode code points, ignored ones too. If it's too long, the
  narrator says "That paste is too long." until the next key. On the book's page, in the help and in
  a window that's too small, it does just what a short one does.
- Every round is open from the start, and keeps its own sentence. Once all are won, Enter clears a
  finished sentence and stays in its round.
- In a won round, the verdict on a sentence that scores less than the best gives that best.
- Hints are free. Asking again gives the same hint until its last word has been typed.
- A sentence that's too wide scrolls left. The words that scroll away are repeated at the top with
  their points. Trails that have scrolled away, or have no row, are counted in "+N more".
- While the window is too small to show the game, keys can't change it, but Esc still quits.
- Esc asks twice only while something is unsaved. Ctrl-C never asks. Both print the score, which
  includes the book's.

### The book
- It holds the best sentence that has scored in each round, won or not, even at distance 0. Better
  means a longer distance, and then fewer words. On a full tie, the one that was there first stays.
- Its file has a line for each round that has a sentence, in round order, and no scores.
- A missing file is an empty book. If the file can't be read as text, or there's no home folder and
  no `--book`, the game says why on standard error, and exits with 1 without playing.
- There's no home folder only if HOME is unset or empty. If it names a folder that doesn't exist, the
  game plays, and its saves fail.
- A line that can count earns what its sentence would if typed in that round, so capitals and extra
  white space don't matter. A space inside a word is skipped just when it would be in typing.
- The lines that don't count go after the sentences. The narrator counts them until the first key,
  leaving out those that are empty or only white space.
- A save never adds a blank line. It ends the last line with a line break if that had none, and drops
  a byte-order mark from the start of the file.
- Play starts in the first round that isn't won, or round 1 if all are, with nothing typed.
- Ending a sentence that scores, even a repeat or a worse one, saves all of the game's sentences. So
  does another full stop after it. The file is never left half written.
- A save with nothing to add leaves the file untouched, and doesn't fail because the file or its
  folder is read-only.
- Each save keeps the better of the file's sentence and this game's, in every round, and the file's
  on a tie. A game doesn't show another's sentences until it next starts.
- If a save fails, play goes on, and the narrator says why until the next key. It's tried again with
  the next save, and on quitting, by a key or a signal. If that fails too, standard error says why.
  Quitting doesn't save otherwise.
- A save fails if the file is no longer text, or if another game's save holds it for 3 seconds.
- The book's page lists every round with its title, whether it's won, its best, its distance to beat
  and its sentence, and gives the total. The current round is chosen at first, and ↑ and ↓ wrap
  round. The chosen sentence is always shown whole, and the others may be cut with "…".
- Enter there goes to the chosen round, and puts its sentence, if it has one, in place of what was
  typed. The dog runs it from the first word. Esc or # goes back, and typing and pasting do nothing.

### Raising the distance to beat
- `--beat N` raises the distance to beat to N in each round whose own is lower, for that game only.
  The file doesn't record it.
- All that shows or depends on the distance to beat follows it, so a round that the book wins in an
  ordinary game may be open again.
- In a round that was raised, won or not, ! says "No hints in a raised round." until the next key. A
  round whose own distance is N or more wasn't raised, and keeps its hints. Every round keeps its tip.
- If N is missing, or isn't a whole number from 0 to 27, the game says why on standard error, and
  exits with 2 without playing or touching the book.
