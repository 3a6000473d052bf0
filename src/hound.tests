import random
import ./helpers { hound_after }
import ./model

fn labels(roles: [Role]) -> List<Text> { roles.map(role => copy role.label) }

test "the old man the boats" {
  expect hound_after("the old man").readings == [[:the, :adj, :noun], [:the, :folk, :verb]]
  hound = hound_after("the old man the boats .")
  expect labels(hound.current()).join(" ") == "the folk verb the nouns ."
  expect hound.retraces == [0, 0, 0, 2, 0, 0] and hound.has_read_sentence()
  expect hound.dead_ends == [DeadEnd { reading: [:the, :adj, :noun], was_followed: true }]
}

expect hound_after("the horse raced past the barn fell .").retraces == [0, 0, 0, 0, 0, 0, 4, 0]
expect hound_after("the horse raced past the barn .").distance() == 0
expect hound_after("the dog that hunts ducks the police .").distance() == 1

test "a full stop can turn him, and each turn adds to the distance" {
  expect hound_after("the complex houses the young .").retraces == [0, 0, 0, 2, 0, 1]
}

test "a word that no reading can take leaves him as he was" {
  var hound = hound_after("the horse")
  expect not hound.read(each(Word.the, Word.stop)) and hound == hound_after("the horse")
}

test "erasing a word takes back the distance that it earned" {
  var hound = hound_after("the old man the")
  hound.forget_word()
  expect hound == hound_after("the old man") and hound.distance() == 0
}

type Step = erase | any_word(Word) | fitting_word(u8)

// Takes the steps with a hound and with the model, and returns the distance that they agree on.
fn compare_with_model(steps: [Step]) -> Int {
  var hound = Hound.new(), typed = List<List<Text>>(), distances: List<Int> = [0]
  for step in steps {
    roles = hound.next_roles()
    fitting = Word.all.filter(word => word.roles.any(role => roles.has(role)))
    word = match step {
      :any_word(any_word) => any_word
      :fitting_word(choice) if not fitting.is_empty() => fitting[choice % fitting.size]
      :fitting_word(_) | :erase => {
        hound.forget_word()
        if typed.pop() is not none { _ = distances.pop() }
        continue
      }
    }

    before = model.first_reading(typed, ["Sentence"]) else panic("it was readable")
    expect labels(hound.current()) == before
    listed_roles = model.roles_of(word.spelling())
    expected = model.first_reading(typed + [listed_roles], ["Sentence"])
    expect fitting.has(word) == (expected is not none)
    expect hound.read(word) == (expected is not none)
    if expected is some(reading) {
      typed.push(listed_roles)
      distances.push(distances[distances.size - 1] + model.steps_back(before, reading))
      expect labels(hound.current()) == reading
      expect hound.has_read_sentence() == (word is :stop)
    }

    expect hound.distance() == distances.last()
  }

  // No claim covers his dead ends, which mustn't keep a trace of an erased or refused word either.
  expect hound == hound_after(hound.words.map(word => word.spelling()).join(" "))
  hound.distance()
}

test "he agrees with a search of the displayed grammar, whatever was erased" (steps: List<Step>) {
  _ = compare_with_model(steps.first_items(30))
}

// Generated steps seldom get far into a sentence, where the long turns are.
test "he agrees with that search on long sentences" {
  tricky: List<Word> = [:the, :that, :old, :barn, :man, :ducks, :fish, :raced, :past, :like]
  var rng = random.new(1), longest = 0
  for _ in 0..300 {
    var steps = List<Step>()
    for _ in 0..25 { steps.push(:any_word(tricky[rng.below(tricky.size)])) }
    steps.push(:any_word(:stop))
    longest = max(longest, compare_with_model(steps))
  }

  expect longest >= 8
}
