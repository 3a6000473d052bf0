import ./grammar { Role }
import ./helpers { squeezed }
import ./model
import ./player { Player, right, screen_after }
import ./rounds { Beat }

// The screen is squeezed, since a remark can be wrapped over two rows.
fn said(keys: Str, beat: Beat = 0) -> Text { squeezed(screen_after(keys, beat)) }

// The roles that the model can read after these words.
fn model_choices(text: Str) -> Text {
  words = text.words().map(word => model.roles_of(word))
  labels = Role.all.map(role => copy role.label)
  fitting = labels.filter(label => model.first_reading(words + [[label]], ["Sentence"]) is not none)
  fitting.join(", ").replace(".", "full stop")
}

test "after each word of each solution, he lists just the roles that the model can read next" {
  var text = ""
  for word in each(rounds.all).solution {
    if word is :stop { break }
    text.add("{word.name} ")
    shown = said(text)
    expect shown.contains("sends him back") or shown.contains("Next: {model_choices(text)} ─")
  }
}

test "a refusal that's too long for one row still lists every role" {
  expect said("the fish raced that ").contains(
    "No trail takes “that”. Next: the, adj, noun, nouns, verb, verbs, did, prep, full stop ─ Grammar"
  )
}

test "in a won round, a sentence that scores less than the best is told the best" {
  won = "the old boats sailed past the barn fell."
  expect said("{won}the old like boats.").contains("He retraced 1 word, and your best is 4. ─")
  expect said("{won}the old man the boats.").contains("He retraced 2 words, and your best is 4. ─")
  expect said("{won}{won}").contains("He retraced 4 words. Round won!")
  expect said("{won}the horse fell.").contains("No score: it needs")
}

test "in a round that isn't won, a weaker sentence is still told what it needs" {
  expect said("the old like boats.the old boats fell.").contains("0 words, and you need 2.")
}

const no_hints = "No hints in a raised round."

test "just the rounds that were raised have no hints, and every round keeps its tip" {
  (beat, rounds_raised) = each((1, 0), (2, 1), (5, 5), (14, 9), (15, 10))
  for index, round in rounds.all {
    shown = said("{right.repeat(index)}!", beat)
    expect shown.contains(no_hints) == (index < rounds_raised)
    expect shown.contains("Hint: the …") == (index >= rounds_raised)
    expect shown.contains(round.tip)
  }
}

test "a hint is refused until the next key, even once the raised round is won" {
  var tester = Player.new(beat: 2)
  before = tester.press(each("the old man ", "the old boats sailed past the barn fell.")).text()
  expect tester.press("!").text().contains(no_hints)
  expect tester.press(" ").text() == before
}
