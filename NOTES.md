# Notes

## Open questions about the spec
- **Does a sentence have to make sense?** The spec asks only that the displayed grammar can read it,
  so nonsense such as "the old ship the barn boats." wins like anything else.
- **Does a tie beat the distance?** We say no. The sentence scores, but the round isn't won.
- **What is a reading?** We take it to be a role (noun, verb and so on) for each word so far. Two
  parses that give every word the same role are one reading. So "the horse boats fell." scores 0,
  though "horse" turns out not to be the subject: it's a noun either way.
- **Should a line break in a paste end the sentence?** We say no, so that wrapped text can be
  pasted. A pasted sentence needs its full stop to score, where a typed one can end with Enter.
- **Should Ctrl-C ask before it throws a score away?** We say no. It quits at once, and prints the
  score.

## Rules that must always hold
1. A sentence scores only if the grammar on the screen reads all of it, and it has the round's
   required words.
2. The hound never refuses a sentence that the grammar on the screen allows.
3. The hound ranks readings the same way every time: the same words get the same trail and the same
   distance, whatever was typed or erased before.
4. The hound backtracks only when his current reading can't take the next word.
5. I get one point for each word that he retraces, and no others. Repeating a sentence earns nothing
   more, and a worse try never costs me points.
6. Every round can be won.

## Other rules that a player would notice
- Of two readings, the likelier is the one with the likelier role at the first word where they
  differ.
- A turn counts the words from the fork up to the word that caused it, but not that word. Trails that
  he could have tried on the way, and that also fail, add nothing.
- A word scores again each time that he retraces it. The full stop is a word, and can turn him.
- The score is the sum of each round's best distance, whether or not that round is won.
- No rule of the grammar uses itself, so padding can't go on forever: the longest sentence has 25
  words and its full stop. Words may be repeated.
- A word that no reading can take is refused at no cost, and stays to be corrected.
- A letter after the full stop starts a new sentence, so the bright words are then those that can
  start one.
- Capitals count as small letters. Digits, accented letters and marks that aren't keys are ignored.
- In a paste, a tab or a line break only ends a word, and ! and ? are ignored.
- Every round is open from the start, and keeps its own sentence. Once all are won, Enter clears a
  finished sentence and stays in its round.
- Hints are free. Asking again gives the same hint until its last word has been typed.
- A sentence that's too wide scrolls left. The words that scroll away are repeated at the top with
  their points. Trails that have scrolled away, or have no row, are counted in "+N more".
- While the window is too small to show the game, keys can't change it, but Esc still quits.
- Nothing is saved. Esc asks twice if there's a score, which is printed on the way out.
