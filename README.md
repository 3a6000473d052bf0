# Lead the Hound Astray

A sentence-building game for the terminal. A bloodhound reads your sentence as you type it, and
gives each word its likeliest role. When a later word won't fit, he has to double back, and you get
a point for each word that he retraces. Each of the ten rounds gives you words to use and a distance
to beat.

                                      \       ,-.__
                                       \_____(U ° _o
            +1    +1                    ||  || '-'
       the  old   man   the  boats  .
      ━the━┬adj┄┄┄noun┄×
           └folk━━verb━━the━━nouns━━.━●

## Playing
Build it, and run it in a UTF-8 terminal of at least 80 by 23. A larger one shows more trails.

    stet build
    tmp/main

Type `the old man the boats.` to win the first round, and press Enter for the next. The whole
grammar and all 32 words are always at the foot of the screen, and the words that can come next are
bright.

| Key | What it does |
|-|-|
| Space, Tab | Ends a word, or completes it |
| Full stop, Enter | Ends the sentence. Enter again moves on if the round is won, and otherwise clears it |
| Backspace, Ctrl-W, Ctrl-U | Erases a letter, a word or the sentence |
| ← → | Changes round |
| ! | Gives away one more word of a winning sentence |
| ? | Explains the rules, the roles and the trails |
| Esc | Quits |

## What's proved
- A sentence raises a round's score only if the grammar reads all of it and it has the required
  words. The round then keeps the larger of its old score and the number of words retraced.
- The hound holds just the readings that the grammar allows, ranked by the order of each word's
  roles, whatever was typed or erased before. He follows the first.
- He refuses a word only if none of those readings can take it.
- He keeps his reading, and retraces nothing, whenever it can take the next word. Otherwise he
  retraces exactly the words from the first one whose role changes.

## What's only tested
- That the grammar is printed as the hound reads it. The parser and the hound are compared with a
  plain model that works from the displayed text.
- That erasing a word takes back just the points that it earned.
- That every round can be won.
- The keys, the drawing, the total score, and that a sentence is scored in its own round.

## The code
| In src/ | What it has |
|-|-|
| grammar, vocabulary, rounds | The game's content |
| parser, hound, score | The rules, and their claims |
| attempt, game | The sentence that's being typed, and what each key does |
| view, scoreboard, field, trails, dog, narrator, guide, help, columns, palette | The screen |
