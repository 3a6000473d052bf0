// A sentence that's being typed. The hound reads each word as soon as it's ended.
import ./grammar { Role }
import ./hound { Hound }
import ./vocabulary { Word }

pub type Refusal = unknown_word | no_trail(Word)

pub type Attempt {
  pub readonly hound: Hound,
  // The letters of the word that he hasn't read yet.
  pub readonly draft: Text = "",
  pub readonly refusal: Refusal? = none,
  // These are kept because the screen asks for them many times for each key.
  pub readonly next_roles: List<Role>,
}
  claim every role: Role { @next_roles.has(role) == @hound.can_go_on(role) }

pub fn Attempt.new() -> Attempt { Attempt.after(Hound.new(), "") }

pub fn Attempt.after(take reader: Hound, draft: Str) -> Attempt {
  Attempt { next_roles: reader.next_roles(), hound: reader, draft }
}

pub fn Attempt.is_finished(self) -> Bool { @hound.words.last() == :stop }

const opening_roles = Hound.new().next_roles()

// After the full stop, the next word is the first of a new sentence.
pub fn Attempt.can_come_next(self, word: Word) -> Bool {
  // A word is offered just when the hound would read it.
  claim if not @is_finished() { result == @hound.would_read(word) }

  roles = if @is_finished() { opening_roles[..] } else { @next_roles[..] }
  word.roles.any(role => roles.has(role))
}

// Anything but a letter, a full stop or white space is ignored.
pub fn Attempt.type_char(edit self, char: Char) {
  match char {
    'a'..='z' | 'A'..='Z' => @type_letter(char)
    '.' => @end_sentence()
    _ if char.is_space() => @end_word()
    else => {}
  }
}

// A letter after the full stop starts a new sentence.
fn Attempt.type_letter(edit self, letter: Char) {
  if @is_finished() { self = Attempt.new() }
  @refusal = none
  @draft.push_char(letter.lower_ascii())
}

// A word that's refused stays in the draft, to be corrected.
fn Attempt.end_word(edit self) {
  if @draft.is_empty() { return }
  if vocabulary.find(@draft) is some(word) { @offer(word) } else { @refusal = :unknown_word }
}

fn Attempt.end_sentence(edit self) {
  @end_word()
  if @draft.is_empty() and not @is_finished() { @offer(:stop) }
}

fn Attempt.offer(edit self, word: Word) {
  if @hound.read(word) { self = Attempt.after(@hound, "") } else { @refusal = :no_trail(word) }
}

// Returns the word that the draft is the start of, and prefers one that can come next.
pub fn Attempt.suggestion(self) -> Word? {
  if @draft.is_empty() { return none }
  words = vocabulary.spelled.filter(word => word.name.starts_with(@draft))
  words.first_where(word => @can_come_next(word)) else words.first()
}

pub fn Attempt.accept_suggestion(edit self) {
  if @suggestion() is some(word) { @draft = word.name }
  @end_word()
}

// As in any line of text, erasing the space after a word opens that word again.
pub fn Attempt.erase_letter(edit self) {
  @refusal = none
  if @draft.pop() is not none { return }
  last = @hound.words.last() else return
  draft = if last is :stop { "" } else { last.name }
  @hound.forget_word()
  self = Attempt.after(@hound, draft)
}

pub fn Attempt.erase_word(edit self) {
  if @draft.is_empty() { @hound.forget_word() }
  self = Attempt.after(@hound, "")
}
