import ./hound
import ./model
import ./player { Player }

// For each round, a sentence that goes as far as any can.
const farthest: List<Text> = [
  "the fish that fell past horse boats like the old barn dog like the old barn dog like fish.",
  "the fish that fell past horse houses like the complex barn dog like the old barn dog like fish.",
  "the fish that fell past horse boats like the old barn dog like the old barn dog like fish.",
  "the fish that fell past horse boats like the old barn dog like the old barn train like fish.",
  "the fish that fell past horse ducks like the painted barn man like the old barn dog like fish.",
  "the fish that fell past horse boats like the sailed barn giant like the poor barn dog like fish.",
  "the fish that fell near horse boats like the complex barn light like the old barn dog like fish.",
  "the fish that fell past horse boats like the young barn dog like the old barn dog like fish.",
  "the fish that fell past horse ducks like the old barn dog like the old barn police like fish.",
  "the fish that fell past horse hounds like the old barn dog like the old barn dog like fish.",
]

test "every round can be won, however far it's raised" {
  var tester = Player.new(beat: max_beat)
  for index in 0..all.size {
    shown = tester.press(farthest[index]).text()
    expect shown.contains("Round {index + 1}:") and shown.contains("To beat 27   Best 28")
    _ = tester.press("\r")
  }

  expect tester.state.rounds_won() == all.size
}

// A reading, reduced to all that can affect a later turn: what the model could still read after it,
// and how many words back it forks from the trail that's ranked before it.
data Trail { goals: List<Text>, fork: Int }

const start: List<Trail> = [Trail { goals: ["Sentence"], fork: 0 }]

// There are far too many sentences to try, but they lead to only a few thousand lists of trails.
data Search {
  rests: Map<(List<Text>, Text), List<Text>> = Map(),
  distances: Map<List<Trail>, Int> = Map(),
}

fn Search.goals_after(edit self, goals: List<Text>, label: Text) -> List<Text> {
  @rests.get_or_insert_by((goals, label), () => model.goals_after(goals, label).sorted())
}

// Returns the trails after a word with these roles, and the words that it makes him retrace.
fn Search.read(edit self, trails: [Trail], labels: [Text]) -> (List<Trail>, Int)? {
  var next = List<Trail>(), taken = Set<Text>(), fork = 0, retraced = 0
  for trail in trails {
    fork = max(fork, trail.fork)
    for label in labels {
      // He never turns to a trail for something that a likelier one can read too.
      goals = @goals_after(trail.goals, label).filter(goal => not taken.has(goal))
      if goals.is_empty() { continue }
      taken.extend(goals)
      if next.is_empty() { retraced = fork }
      next.push(Trail { goals, fork: if next.is_empty() { 0 } else { fork + 1 } })
      fork = 0
    }
  }

  if next.is_empty() { none } else { (next, retraced) }
}

// Words with the same roles have the same effect.
const kinds_of_word: List<List<Text>> = Set.of(model.listed_words.values() + [["."]]).keys()

// Returns the most that any words can add to the distance, going on from these trails.
fn Search.longest_distance(edit self, trails: List<Trail>) -> Int {
  if @distances.get(trails) is some(known) { return known }
  var longest = 0
  for labels in kinds_of_word {
    (next, retraced) = @read(trails, labels) else continue
    longest = max(longest, retraced + @longest_distance(next))
  }

  @distances[trails] = longest
  longest
}

test "no sentence could beat one more than the highest distance that's allowed" {
  var search = Search {}
  expect search.longest_distance(start) == max_beat + 1
}

test "that search turns just as the hound does, whatever he reads" (choices: [u8; 26]) {
  var search = Search {}, trails = start, reader = hound.Hound.new()
  for choice in choices {
    fitting = Word.all.filter(word => search.read(trails, model.roles_of(word.spelling())) != none)
    roles = reader.next_roles()
    expect fitting == Word.all.filter(word => word.roles.any(role => roles.has(role)))
    if fitting.is_empty() { return }

    word = fitting[choice % fitting.size]
    (next, retraced) = search.read(trails, model.roles_of(word.spelling())) else panic("it fitted")
    expect reader.read(word) and reader.retraces.last() == retraced
    trails = next
  }
}
