// The words that the hound knows.
import ./grammar { Role }

// A word's roles are listed likeliest first. That order is all that the hound ranks readings by.
pub table Word | roles: [Role] {
  the          | [:the]
  that         | [:that]
  horse        | [:noun]
  barn         | [:noun]
  fell         | [:did]
  old          | [:adj, :folk]
  young        | [:adj, :folk]
  poor         | [:adj, :folk]
  brave        | [:adj, :folk]
  complex      | [:adj, :noun]
  light        | [:adj, :noun]
  giant        | [:adj, :noun]
  man          | [:noun, :verb]
  dog          | [:noun, :verb]
  ship         | [:noun, :verb]
  train        | [:noun, :verb]
  boats        | [:nouns, :verbs]
  houses       | [:nouns, :verbs]
  ducks        | [:nouns, :verbs]
  hounds       | [:nouns, :verbs]
  hunts        | [:verbs, :nouns]
  flies        | [:verbs, :nouns]
  races        | [:verbs, :nouns]
  police       | [:nouns, :verb]
  people       | [:nouns, :verb]
  fish         | [:noun, :nouns, :verb]
  like         | [:verb, :prep]
  raced        | [:did, :done, :adj]
  sailed       | [:did, :done, :adj]
  painted      | [:did, :done, :adj]
  past         | [:prep, :adj]
  near         | [:prep, :adj]
  stop         | [:stop]
}

pub fn Word.spelling(self) -> Str {
  if self is :stop { "." } else { @name }
}

// A space goes between words, but not before the full stop.
pub fn written(words: [Word]) -> Text {
  var text = ""
  for at, word in words {
    if at > 0 and word is not :stop { text.add(" ") }
    text.add(word.spelling())
  }

  text
}

pub fn find(spelling: Str) -> Word? { Word.all.first_where(word => word.spelling() == spelling) }

// The words that are typed with letters, which is all but the full stop.
pub const spelled: List<Word> = Word.all.filter(word => word is not :stop)

expect find("man") == :man and find(".") == :stop
expect find(each("", "stop", "ma", "cat")) is none

test written {
  []                           => ""
  [:the, :horse]               => "the horse"
  [:the, :horse, :fell, :stop] => "the horse fell."
}

test "no word lists a role twice, and most words have several" {
  for word in Word.all { expect Set.of(word.roles).size == word.roles.size }
  expect spelled.count(word => word.roles.size > 1) > spelled.size * 3 / 4
}
