# Lead the Hound Astray

This is a terminal game about garden-path sentences, which seem to mean one thing until a late word
forces a new reading. A bloodhound reads your sentence as you type it, and gives each word its
likeliest role, such as noun or verb. When a later word won't fit, he has to double back, and you
get a point for each word that he retraces.

## Playing
Build the game with Stet, and run it in a UTF-8 terminal of at least 80 by 23. A larger one shows
more trails.

    stet build
    tmp/main

Type `the old man the boats.` to win the first round, and then press Enter for the next. The hound
takes "old" for an adjective until the second "the" sends him back two words.

                                      \       ,-.__
                                       \_____(U ° _o
            +1    +1                    ||  || '-'
       the  old   man   the  boats  .
      ━the━┬adj┄┄┄noun┄×
           └folk━━verb━━the━━nouns━━.━●

The number of words that he retraces is the sentence's *distance*. Each of the ten rounds gives you
words to use and a distance to beat. The whole grammar and all 32 words are always at the foot of
the screen, and the words that can come next are bright.

| Key | What it does |
|-|-|
| Space, Tab | Ends a word, or completes it |
| Full stop, Enter | Ends the sentence. Enter again goes to the next round that isn't won, if this one is, and otherwise clears the sentence |
| Backspace, Ctrl-W, Ctrl-U | Erases a letter, a word or the sentence |
| ← → | Changes round |
| # | Opens the book. There, ↑ and ↓ choose a round, Enter replays its sentence, and Esc or # goes back |
| ! | Gives away a winning sentence, up to one word more than you've typed of it, unless the round was raised |
| ? | Explains the rules, the roles and the trails |
| Esc | Quits |

You can paste up to 1,000 characters at a time. A longer paste is ignored whole, so long as your
terminal marks it as a paste, which most do.

### The book
Whenever you end a sentence that scores, even a repeat or a worse one, your best in each round is
saved in the book, and the next game starts from it. The better of two sentences has the longer
distance, and then the fewer words. The book is `.hound-book` in your home folder, or the file that
`--book FILE` names. It's plain text, which you may edit, and two games can share it. It has a line
for each round that has a sentence, in round order.

    1: the old man the boats.
    3: the horse raced past the barn fell.

A line counts only if all that follows its colon is the letters a to z, in either case, white space,
and the one full stop that ends its sentence. So a line with a note on it scores nothing. Lines that
don't count, blank ones too, stay as you wrote them, in their order, after the sentences.
- A save keeps only the best of the lines that score in a round.
- A save replaces the file. It follows a symbolic link, but a hard link keeps the old book.
- A sentence that you delete from the file comes back at the next save of a game that has it. To
  start a round afresh, quit every game first.
- A book with hundreds of sentences is slow to open and to save.

### A harder game
`--beat N` raises the distance to beat to N in each round whose own is lower. Those rounds give no
hints, and may be open again though your book had won them. It lasts for that game only, and your
sentences score and are saved as usual. N is a whole number from 0 to 27, since no sentence makes
the hound retrace more than 28 words.

    tmp/main --beat 5

## What's proved
`stet prove` proves these rules of the game's state, for its own tables of grammar and words.

- **The hound reads fairly.** He holds just the readings that the grammar allows, follows the
  likeliest, and refuses a word only if none can take it. He turns only when his own can't, and then
  retraces exactly the words from the first whose role changes. The same words always get the same
  readings and distance, whatever was erased. Until the full stop, the game offers just the words
  that he would read.
- **Points are earned, and never lost.** A round's best is the distance of the sentence that it
  keeps, which the grammar reads completely and which has the round's words. Ending such a sentence
  with the full stop or Enter raises the best to its distance, if that's more. No other key scores,
  and no key or paste lowers a best or changes another round's. A round is won just when its best is
  more than its distance to beat.
- **The best sentence is kept.** When a key ends a sentence that scores, and when a save merges the
  game's sentences with the file's, a round takes the new one just if it has none or a worse one.
  That key makes a save due, and a save that's then tried either succeeds or gives the narrator its
  failure to report.
- **Stray keys do no harm.** Nothing on the book's page changes a score or makes a save due. No
  sentence or score is changed by a paste that's too long, or by any key once the game has found its
  window too small.
- **`--beat` only raises the goal.** Each round's distance to beat is the larger of its own and N.
  That has no say in what a sentence scores, or in whether it's kept or makes a save due.

The proofs don't rule out a crash. Indexes and sums are checked as the game runs, and so is the
hound's rereading of the words that an erasure leaves.

## What's only tested
`stet test --scripts` tests the rest, much of it against a plain model that works from the displayed
grammar and word list.

- **The screen** shows the grammar and words that the hound uses, and the right trails, points,
  verdicts, hints and pages. It asks for room if the window is too small.
- **Typing** turns letters into the right words, and the keys do as the table says. A short paste
  scores and saves as typing would, and a long one reaches the game whole and is refused at once.
- **The file's** lines earn what typing them would, and those that don't count are written back
  unchanged. A save is made before its win is shown, and tried again if it fails. The file loses
  nothing through a kill, a power cut, a failing disk or several games saving at once.
- **The command line** is read correctly, and a book or an N that can't be used stops the game.
- **Every round** can be won, even with `--beat 27`, and no sentence could beat 28.

## The code
| Files | What they hold |
|-|-|
| src/main.stet | The command line, the terminal, and making the saves that are due |
| src/grammar.stet, vocabulary.stet, rounds.stet | The game's content |
| src/parser.stet, hound.stet, score.stet | The rules of reading and scoring, with their claims |
| src/proofs/ranking.stet | The hound's lemmas |
| src/attempt.stet, game.stet | The sentence that's being typed, and what each key does, with their claims |
| src/book.stet, book_file.stet | The book's text and the merging of two books, and its file |
| src/view.stet, scoreboard.stet, field.stet, trails.stet, dog.stet, narrator.stet, guide.stet, help.stet, book_page.stet, columns.stet, palette.stet | The screen |
| src/model.tests | The plain model |
| src/player.tests, running.tests, helpers.tests | A player who needs no terminal, the harness for whole games on a simulated machine, and the tests' other helpers |
| src/modes.tests, options.tests, paste.tests | Tests of the pages and notices, of `--beat` and `--help`, and of the paste's limit |
| The other .tests files in src/ | Tests of the module that has the same name |
| test/run.stet | A script that plays the built program on a real terminal, with the longest sentences and huge pastes |
| proofs/found/ | The long proofs that Stet has saved, to check them sooner |

NOTES.md has the rules that must always hold, and the finer points of play.
