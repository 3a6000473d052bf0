// The state of a game, and what each key does to it.
import extra/tui { Event }
import ./attempt { Attempt }
import ./book { Book }
import ./dog { Dog }
import ./hound { Hound }
import ./rounds { Beat, Round }
import ./score { Card }

const max_paste_chars = 1000

pub type Mode = playing | reading_help | reading_book(chosen: Size) | over

// What the narrator says in place of his usual line, until the next key.
pub type Notice = hint | unsaved_score | long_paste | stray_lines(Size) | failed_save(why: Text)

// A save that has failed isn't due again until another sentence scores.
pub type Saving = done | due | failed

// Each round keeps its own sentence, so the player can leave it and come back.
pub type Game {
  pub readonly mode: Mode = :playing,
  pub readonly notice: Notice? = none,
  pub readonly round_index: Size = 0,
  pub readonly cards: List<Card>,
  pub readonly saving: Saving = :done,
  pub readonly dog: Dog,
  // The least distance to beat, which the player chose for this game.
  beat: Beat,
  attempts: List<Attempt>,
}
  claim @cards.size == rounds.all.size and @attempts.size == @cards.size
  claim @round_index < @cards.size
  claim if @mode is :reading_book(chosen) { chosen < @cards.size }

  // No notice is hidden behind a page that doesn't show the narrator.
  claim if @notice is not none { @mode is :playing }

  // Each round is scored by its own goal, but for a distance to beat that was lower than the
  // player's.
  claim every index, card in @cards {
    own = rounds.all[index].goal
    card.goal.required == own.required
      and card.goal.to_beat == if own.to_beat < @beat { @beat } else { own.to_beat }
  }

  claim every method { @beat == old @beat }

  // Nothing changes the score of a round that wasn't on the screen. Nor does anything change what's
  // typed there, but a replay from the book.
  claim every method {
    every index in 0..@cards.size {
      if index != old @round_index {
        @cards[index] == (old @cards)[index]
          and (@attempts[index] == (old @attempts)[index]
            or (index == @round_index and @is_replaying()))
      }
    }
  }

  // Only a better sentence ever replaces one in the book.
  claim every method {
    every index in 0..@cards.size {
      score.is_kept_or_bettered((old @cards)[index], @cards[index])
    }
  }

  // No sentence enters the book without a save falling due.
  claim every method { @cards == old @cards or @saving is :due }

  // Nothing takes points away, or a win.
  claim every method {
    every index in 0..@cards.size {
      @cards[index].best >= (old @cards)[index].best
        and if (old @cards)[index].is_won() { @cards[index].is_won() }
    }
  }

pub fn Game.new(saved: Book = Book.new(), beat: Beat = 0) -> Game {
  claim result.beat == beat
  claim if beat == 0 { result.cards == saved.cards }

  // However high the player aims, the game starts with the book's sentences and its score.
  claim every index, card in saved.cards {
    result.cards[index].sentence == card.sentence and result.cards[index].best == card.best
  }

  // Play starts in the first round that isn't won, or in the first of all if they all are.
  claim if every card in result.cards { card.is_won() } {
    result.round_index == 0
  } else {
    not result.card().is_won() and every at in 0..result.round_index { result.cards[at].is_won() }
  }

  cards = saved.cards.map(card => card.raised_to(beat))
  strays = saved.strays_to_report()
  Game {
    notice: if strays > 0 { :stray_lines(strays) } else { none },
    round_index: cards.find_where(card => not card.is_won()) else 0,
    cards,
    dog: Dog.at_end(Hound.new()),
    beat,
    attempts: List.filled(rounds.all.size, Attempt.new()),
  }
}

pub fn Game.round(self) -> read Round { rounds.all[@round_index] }
pub fn Game.card(self) -> read Card { @cards[@round_index] }
pub fn Game.typed(self) -> read Attempt { @attempts[@round_index] }

pub fn Game.is_round_raised(self) -> Bool {
  claim result == (@round().goal.to_beat < @beat)

  @card().goal.to_beat > @round().goal.to_beat
}

pub fn Game.total_score(self) -> Int { @cards.sum(card => card.best) }
pub fn Game.rounds_won(self) -> Size { @cards.count(card => card.is_won()) }

pub fn Game.summary(self) -> Text {
  "Score {@total_score()}, with {@rounds_won()} of {@cards.size} rounds won."
}

// Returns the first round that isn't won yet, going on from this one and wrapping around.
pub fn Game.next_unwon_round(self) -> Size? {
  claim (result is none) == every card in @cards { card.is_won() }
  claim if result is some(index) { index < @cards.size and not @cards[index].is_won() }

  for step in 1..@cards.size + 1 {
    invariant every at, card in @cards {
      if @round_index < at < @round_index + step or at + @cards.size < @round_index + step {
        card.is_won()
      }
    }

    index = (@round_index + step) % @cards.size
    if not @cards[index].is_won() { return index }
  }

  none
}

// What's typed in this round is just its sentence from the book.
pub spec fn Game.is_replaying(self) -> Bool {
  @card().sentence is some(reader) and @typed().hound == reader and @typed().draft.is_empty()
}

// This key ends the sentence on the screen, if the hound can take a full stop there.
pub spec fn Game.is_full_stop(self, event: Event) -> Bool {
  @mode is :playing and match event {
    :key(:char('.'), :plain | :shift) => true
    :key(:enter, :plain) => not @typed().is_finished()
    else => false
  }
}

// Returns false for an event that the game has no use for.
pub fn Game.handle(edit self, event: Event) -> Bool {
  // A full stop scores the sentence that's then on the screen, if it qualifies. No other key
  // scores.
  claim if (old self).is_full_stop(event) {
    @round_index == old @round_index and score.is_scored((old self).card(), @card(), @typed().hound)
  } else {
    event is :paste(_) or @cards == old @cards
  }

  // Every sentence that scores brings on a save, whatever the round already has. No other key does.
  claim if (old self).is_full_stop(event) and score.qualifies(@card().goal, @typed().hound) {
    @saving is :due
  } else {
    event is :paste(_) or @saving == old @saving
  }

  // A paste that's too long changes no sentence or score, and brings on no save.
  claim if event is :paste(text) and text.char_count() > 1000 {
    @attempts == old @attempts and @cards == old @cards and @saving == old @saving
  }

  // Looking at the book or replaying from it changes no score, and brings on no save.
  claim if old @mode is :reading_book(_) or event is :key(:char('#'), _) {
    @cards == old @cards and @saving == old @saving
  }

  // On its page, only Enter changes the round or what's typed, and only in the round that's chosen.
  claim if old @mode is :reading_book(chosen) {
    if event is :key(:enter, :plain) {
      @round_index == chosen
        and (if @card().sentence is none { @attempts == old @attempts } else { @is_replaying() })
        and every index in 0..@cards.size {
          index == chosen or @attempts[index] == (old @attempts)[index]
        }
    } else {
      @round_index == old @round_index and @attempts == old @attempts
    }
  }

  // No other key changes what's typed in another round.
  claim if old @mode is not :reading_book(_) {
    every index in 0..@cards.size {
      index == old @round_index or @attempts[index] == (old @attempts)[index]
    }
  }

  match @mode {
    :playing => @handle_in_round(event)
    :reading_help => @handle_in_help(event)
    :reading_book(chosen) => @handle_in_book(event, chosen)
    :over => true
  }
}

fn Game.handle_in_round(edit self, event: Event) -> Bool {
  // Esc goes by whether its warning is showing, so it comes before the notice is dismissed.
  if event is :key(:escape, _) {
    @quit_or_warn()
    return true
  }

  // Any key dismisses a notice, even one that does nothing else.
  @notice = none
  match event {
    :key(:char('?'), :plain | :shift) => @mode = :reading_help
    :key(:char('#'), :plain | :shift) => @mode = :reading_book(@round_index)
    :key(:char('!'), :plain | :shift) => @announce(:hint)
    :key(:right, :plain) => @visit((@round_index + 1) % @cards.size)
    :key(:left, :plain) => @visit((@round_index - 1).floor_mod(@cards.size))
    :key(:enter, :plain) if @typed().is_finished() => @go_on()
    else => return @edit_sentence(event)
  }

  true
}

fn Game.edit_sentence(edit self, event: Event) -> Bool {
  claim @round_index == old @round_index
  claim if event is :key(:char('.'), :plain | :shift) | :key(:enter, :plain) {
    score.is_scored((old self).card(), @card(), @typed().hound)
  } else {
    event is :paste(_) or @cards == old @cards
  }

  edit typed = @attempts[@round_index]
  match event {
    :key(:char(char), :plain | :shift) => @type_char(char)
    :paste(text) if text.char_count() > max_paste_chars => @announce(:long_paste)
    :paste(text) => for char in text.chars { @type_char(char) }
    :key(:enter, :plain) => @type_char('.')
    :key(:tab, :plain) => typed.accept_suggestion()
    :key(:backspace, :plain) | :key(:char('h'), :ctrl) => typed.erase_letter()
    :key(:char('w'), :ctrl) => typed.erase_word()
    :key(:char('u'), :ctrl) => typed = Attempt.new()
    else => return false
  }

  @dog.notice_erasing(@attempts[@round_index].hound)
  true
}

fn Game.handle_in_help(edit self, event: Event) -> Bool {
  @mode = :playing

  // Ctrl-C and Ctrl-Z have to reach the terminal's own handling, even from the help.
  event is not :key(:char('c' | 'z'), :ctrl)
}

fn Game.handle_in_book(edit self, event: Event, chosen: Size) -> Bool {
  proved require @mode == :reading_book(chosen)

  match event {
    :key(:down, :plain) => @mode = :reading_book((chosen + 1) % @cards.size)
    :key(:up, :plain) => @mode = :reading_book((chosen - 1).floor_mod(@cards.size))
    :key(:enter, :plain) => @replay(chosen)
    :key(:escape, _) | :key(:char('#'), :plain | :shift) => @mode = :playing
    else => return false
  }

  true
}

// Takes the place of `handle` while the window is too small to show the game.
pub fn Game.handle_while_hidden(edit self, event: Event) -> Bool {
  // No key can spoil a sentence that the player can't see, or score it.
  claim @cards == old @cards and @attempts == old @attempts and @round_index == old @round_index

  if event is :key(:escape, _) {
    @quit_or_warn()
    return true
  }

  // Only Esc's warning is shown in such a window, so the other notices wait to be seen.
  if @notice == :unsaved_score { @notice = none }
  false
}

// Esc asks again while a sentence is unsaved.
fn Game.quit_or_warn(edit self) {
  if @mode is :over or @saving is :done or @notice == :unsaved_score {
    @mode = :over
    @notice = none
  } else {
    @announce(:unsaved_score)
  }
}

// This closes the help or the book, since neither shows the narrator.
fn Game.announce(edit self, take notice: Notice) {
  @mode = :playing
  @notice = notice
}

pub fn Game.move_dog(edit self) { @dog.step(@attempts[@round_index].hound) }

pub fn Game.note_save(edit self) { @saving = :done }

pub fn Game.note_failed_save(edit self, why: Str) {
  @saving = :failed
  @announce(:failed_save(why))
}

fn Game.visit(edit self, index: Size) {
  @round_index = index
  @dog = Dog.at_end(@attempts[index].hound)
}

// The sentence isn't scored again, since its card already has it.
fn Game.replay(edit self, index: Size) {
  @mode = :playing
  @visit(index)
  if @cards[index].sentence is some(reader) {
    @attempts[index] = Attempt.after(reader, "")
    @dog = Dog.at_end(Hound.new())
  }
}

fn Game.type_char(edit self, char: Char) {
  edit typed = @attempts[@round_index]
  typed.type_char(char)

  // A letter can erase a finished sentence, which the rest of a paste then replaces.
  @dog.notice_erasing(typed.hound)

  // Even a repeat is saved, since the file may have lost what the card still has.
  if char == '.' and @cards[@round_index].record(typed.hound) { @saving = :due }
}

// After a finished sentence, the player moves on if the round is won, and otherwise tries again.
fn Game.go_on(edit self) {
  if @card().is_won() and @next_unwon_round() is some(index) {
    @visit(index)
  } else {
    @attempts[@round_index] = Attempt.new()
    @dog = Dog.at_end(Hound.new())
  }
}
