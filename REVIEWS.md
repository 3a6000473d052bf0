# Reviews

## 2027-01-07, at c87314c
**No bug found.**

### What I tried
All of it was with the built program, and all the play was on a terminal.
- **Scoring.** 56 games, two at each `--beat` from 0 to 27, against a model written afresh from the
  grammar on the screen. Each started from a book of 40 random sentences, and typed or pasted four
  more. The first round, the hint or its refusal, the scoreboard, the book's page, the last line and
  the file all agreed with it.
- **The limit of 27.** A search of that model confirms that the longest distance is 28, and the
  longest sentence 25 words. I won all ten rounds at `--beat 27`, for 280. An N that's missing,
  negative, fractional, huge or 28 says why, and exits with 2.
- **The file.** Cut short, with CR LF or a byte-order mark, behind a link or a dangling one, in a
  missing folder, and deleted or replaced during play. Ten games with different `--beat` saved to one
  book at once, three times over, and lost nothing. A failed save was made up on SIGTERM, SIGHUP,
  SIGINT and SIGQUIT, and on closing the terminal.
- **Keys.** Ending a sentence twice, changing a finished one, replaying from the book, and typing in
  a window that's too small. The sentence with 1,024 readings takes 0.3 s to type, and 0.5 s to erase.

### For the owner to decide
These follow from rules in NOTES.md or from how a save works, but could catch a player out.
1. **A note on a line that scores is erased without warning, unless it has a letter from a to z.**
   `3: the horse raced past the barn fell. (2027-01-05, 4!)` loses its date at the next save, and
   `2: the complex houses the young. — отлично, 很好` loses its remark. With a remark in English, the
   line is kept but doesn't score. NOTES.md supports either for the Russian: the line earns what
   typing it would, but "doesn't count … if more words follow its sentence".
2. **A save drops blank lines, and all but the best sentence of each round, without warning.** So
   runners-up that a player lists by hand are lost. And if `--book` names some other text file by
   mistake, the first sentence that scores is put at its top, and its paragraphs are run together.
   The only sign is "3 lines of the book don't count.", until the first key.
3. **A save replaces the file.** A second name for it by a hard link keeps the old sentences.
   Symbolic links are followed, and stay links.
4. **Each save rereads every line, and the screen stands still meanwhile.** With 1,000 lines of random
   sentences, starting and saving each took over 3 s. With ten lines of the sentence that has 1,024
   readings, each took about 3 s, which is as long as another game waits for its turn to save.

## 2027-01-07, at bdb928a
**No bug found.**

### What I tried
I looked where the review above didn't, with the built program on a terminal.
- **Editing, and the field.** 60 games of random typing, Tab, erasing, refused words, pastes, changes
  of round, replays and resizes, against a model written afresh. At 4,200 points, the scoreboard, the
  file, each word's points, the scrolled words, the trails and "+N more" agreed with it. So they did
  after each word of 40 sentences of the greatest length, in the smallest window.
- **Permissions,** as root without its privileges. A private book stays private. A read-only book or
  folder, or a limit on a file's size, fails the save, says why, and leaves the book whole. A book
  that may not be read stops the game.
- **Saving.** Ten games saved at once to one book by five different paths and links, six times over,
  and lost nothing. 120 kills just after the full stop each left the old book or the new, and the
  next save cleared away their hidden files. Esc or Ctrl-C typed straight after a win loses nothing.
- **Odd books.** Two joined by `cat`, a merge conflict, lines that resemble a round's, CR alone,
  UTF-16, a pipe, /dev/null, a loop of links, and names that are very long or aren't UTF-8.
- **The terminal.** Ctrl-Z, then a resize and an edit of the book, then `fg`. A kill while suspended.
  Windows from 0 by 0 to 1,000 by 500, bytes that aren't UTF-8, and the game piped into itself.
- **Options.** Other spellings of N, options given twice, and an empty or missing FILE.

### For the owner to decide
These go on from the four above.

5. **If the file loses a sentence during play, typing it again doesn't put it back, and nothing
   warns.** Win round 1 with `the old man the boats.`, and then delete the book, or overwrite it, as
   an editor with an older copy would. Type the sentence again. The narrator says "Round won!", and
   Esc quits at once with "Score 2, with 1 of 10 rounds won.", but the file stays as it was, and the
   next game starts from 0. Only a new or better sentence brings on a save, which restores them all.
6. **A line that's deleted while a game is open comes back** at that game's next save. To start a
   round afresh, a player has to quit every game first.
7. **A huge paste freezes the game, and Ctrl-C waits behind it.** 10 KB of prose takes 0.1 s, 1 MB
   about 14 s, and 5 MB about 80 s. Nothing is lost, and only a slip would paste so much.
