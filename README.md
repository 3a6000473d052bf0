# Lead the Hound Astray

A sentence-building game for the terminal. A bloodhound reads your sentence as you type it, and
gives each word its likeliest role. When a later word won't fit, he has to double back, and you get
a point for each word that he retraces. Each of the ten rounds gives you words to use and a distance
to beat.

                                      \       ,-.__
                                       \_____(U ° _o
            +1    +1                    ||  || '-'
       the  old   man   the  boats  .
      ━the━┬adj┄┄┄noun┄×
           └folk━━verb━━the━━nouns━━.━●

## Playing
Build it, and run it in a UTF-8 terminal of at least 80 by 23. A larger one shows more trails.

    stet build
    tmp/main

Type `the old man the boats.` to win the first round, and press Enter for the next. The whole
grammar and all 32 words are always at the foot of the screen, and the words that can come next are
bright.

| Key | What it does |
|-|-|
| Space, Tab | Ends a word, or completes it |
| Full stop, Enter | Ends the sentence. Enter again moves on if the round is won, and otherwise clears it |
| Backspace, Ctrl-W, Ctrl-U | Erases a letter, a word or the sentence |
| ← → | Changes round |
| # | Opens the book. There, ↑ and ↓ choose a round, Enter replays its sentence, and Esc goes back |
| ! | Gives away a winning sentence, up to one word more than you've typed of it, unless the round was raised |
| ? | Explains the rules, the roles and the trails |
| Esc | Quits |

You can paste up to 1,000 characters at a time. A longer paste is ignored whole, so long as your
terminal marks it as a paste, which most do.

Whenever you end a sentence that scores, your best in each round is saved in the book, and the next
game starts from it. The book is `.hound-book` in your home folder, or the file that `--book FILE`
names. It's plain text, which you may edit, and two games can share it.

    1: the old man the boats.
    3: the horse raced past the barn fell.

A line counts only if all that follows its colon is the letters a to z, in either case, white space,
and the one full stop that ends its sentence. So a line with a note on it scores nothing. Lines that
don't count, blank ones too, stay as you wrote them, in their order, after the sentences.
- A save keeps only the best of the lines that score in a round.
- A save replaces the file, so a hard link keeps the old book.
- A sentence that you delete from the file comes back at the next save of a game that has it. To
  start a round afresh, quit every game first.
- A book with hundreds of sentences is slow to open and to save.

For a harder game, `--beat N` raises the distance to beat to N in each round whose own is lower.
Those rounds give no hints, and may be open again though your book had won them. It lasts for that
game only, and your sentences score and are saved as usual. N is a whole number from 0 to 27, since
no sentence makes the hound retrace more than 28 words.

    tmp/main --beat 5

## What's proved
The hound, for whom a *reading* is a role (noun, verb and so on) for each word so far:
- He holds just the readings that the grammar allows, ranked by the order of each word's roles, and
  follows the first.
- He refuses a word only if none of those readings can take it. So he refuses no word of a sentence
  that the grammar allows.
- He keeps his reading, and retraces nothing, whenever it can take the next word. Otherwise he
  retraces exactly the words from the first one whose role changes.
- The same words always get the same readings, in the same order, and the same distance at each
  word, whatever was typed or erased before. Erasing a word takes back just the distance that it
  added.
- Until the full stop, the words that the game offers next are just those that he would read.

The score:
- Whatever the file holds, a round's best is the distance of the sentence that it keeps, or 0 if it
  has none. The grammar reads that sentence completely, and it has the round's required words.
- When you end such a sentence by pressing the full stop or Enter, the round keeps the larger of its
  old best and the number of words retraced. It's won if that number is more than the distance to
  beat, and a tie isn't enough. No other key scores or wins anything.
- No key or paste changes the score of any round but the one being played, lowers a best, or takes a
  win away. Only a replay changes what's typed in another round.
- A paste of more than 1,000 characters changes no sentence or score, and brings on no save. That
  a paste reaches the game in one piece is only tested.
- Once the game finds that its window is too small, no key or paste changes any score or sentence.
  Measuring the window is only tested.
- The round that's picked to play next is one that isn't won, unless they all are. That Enter goes
  there is only tested.

The book:
- A sentence that scores enters the book if its round has none, or if it's better: a longer
  distance, and then fewer words. No key or paste replaces a sentence except with a better one.
- The game marks the book as needing a save whenever a sentence enters it, and whenever the full
  stop or Enter ends one that scores, even a repeat or a worse one. No other key does.
- When the game acts on that mark, either the save succeeds or the narrator is given its failure to
  report. That it acts after every key, and what the file then holds, are only tested.
- A game starts with its book's sentences, in the first round that isn't won, or round 1 if all are.
- When a save combines the game's sentences with the file's, it takes the game's only where the file
  has none or a worse one, and always does there. It keeps the lines that don't count, and is
  right about whether it had anything to add.
- Opening the book's page, and any key or paste on it, changes no score and leaves nothing new to
  save. Only Enter there changes what's typed, by putting the chosen round's sentence in that round.

With `--beat N`:
- Throughout the game, each round's distance to beat is the larger of its own and N, and its
  required words are its own. It counts as raised just if its own is lower than N.
- A round is won just when the distance of the sentence that it keeps is more than that. Raising
  the distance never wins a round.
- The game starts with the same sentences and bests, whatever N is. A sentence that's ended in a
  raised round leaves the same best and the same kept sentence as it would in an ordinary one.

Where the proofs stop:
- They're about the game's state and its own tables of grammar and words. The screen, reading and
  writing the file, the command line and turning letters into words are only tested.
- They don't say that a pasted sentence scores, enters the book or brings on a save, in any round.
  That's only tested.
- They don't rule out a crash. Indexes and sums are checked as the game runs, and so is that the
  hound can reread the words that are left after an erasure.

## What's only tested
Most of these are compared with a plain model, which works from the displayed grammar and word list.
- That the screen shows the grammar and each word's ranked roles just as the hound uses them.
- That the offered words are drawn bright and the rest dim, and which are offered after a full stop.
- That the scoreboard, the verdict and the line printed on the way out give the right distance,
  best, total and wins, and follow a raised distance to beat.
- That the tree shows his readings, the dead ends and each word's points, and that an erased word
  leaves no dead end behind.
- That a long sentence keeps all of its words and points on the screen, and that each trail is shown
  or counted.
- That every round can be won, and that a full stop or Enter ends any sentence that can end there,
  in every reading.
- That every round can still be won with `--beat 27`, and that no sentence could beat 28.
- That `--beat` is read from the command line, that an N that can't be used stops the game, and that
  just the raised rounds have no hints.
- That letters become the right words, and that a short paste of words and full stops does just what
  typing them would.
- That a paste of 1,000 characters is typed, and that the narrator refuses a longer one, within two
  seconds for 5 MB.
- Which lines of the file count, that each of those earns what typing it would, and that the best of
  a round is the one kept, with none of its words or marks erased.
- That every line that doesn't count is written back unchanged and in order, blank or not, and that
  no blank line is added.
- That a save happens before its win is shown, and that the file is whole and loses nothing through
  a kill, a power cut, a failing disk, a signal or several games saving at once.
- That a sentence that scores restores a file that was deleted or overwritten, and that a save with
  nothing to add leaves the file untouched, even a read-only one.
- That a failed save is reported and tried again, and that a book that can't be read stops the game.
- What the book's page shows, and that the dog runs a replay from its first word.
- That Esc warns while a sentence is unsaved, and the other keys, the hints and the dog.

## The code
| In src/ | What it has |
|-|-|
| grammar, vocabulary, rounds | The game's content |
| parser, hound, score | The rules, and their claims. The hound's lemmas are in proofs/ |
| attempt, game | The sentence that's being typed, and what each key does, with their claims |
| book, book_file | The book's text and the merging of two books, and its file |
| view, scoreboard, field, trails, dog, narrator, guide, help, book_page, columns, palette | The screen |
| model.tests, player.tests | The plain model, and a player who sees only the screen, for the tests |
