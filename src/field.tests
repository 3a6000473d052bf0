import random { Rng }
import extra/tui { Style }
import ./helpers { run_dog_to_rest }
import ./model
import ./player { solution_text, spellings }
import ./rounds

// Draws the field with `rows` rows for the trails.
fn drawn(text: Str, rows: Int, width: Int = 80) -> Text {
  var state = Game.new(), frame = Frame.new((width, dog.height + 1 + rows))
  expect state.handle(:paste("{text} "))
  run_dog_to_rest(edit state)
  draw(edit frame, state)
  frame.text()
}

test "the trails branch where a word has two roles" {
  shown = drawn("the old man", 8)
  expect shown.contains("   the  old   man\n  ━the━┬adj━━━noun━●\n       └folk──verb─○\n")
}

test "the trail that he gave up stays on the screen" {
  shown = drawn("the old man the boats", 8)
  expect shown.contains("  ━the━┬adj┄┄┄noun┄×\n       └folk━━verb━━the━━nouns━●\n")
}

test "a branch passes the rows between it and its fork" {
  shown = drawn("the fish raced", 8)
  expect shown.contains("  ━the━┬noun━━┬did━━━●\n       │      └done──○\n       └nouns─┬did───○\n")
}

test "with too few rows, his own trail is kept and the rest are counted" {
  shown = drawn("the fish raced like the old dog train like", 1)
  expect shown.contains("prep━●") and shown.contains("+10 more")
}

test "a dead end that has scrolled away gives its row to another trail" {
  shown = drawn("the complex painted near the light houses the poor people near the old train", 4)
  expect shown.count("●") + shown.count("○") + shown.count("×") == 4
}

test "a long sentence scrolls, and its start moves to the top row" {
  long = "the fish that fell past horse fish like the old horse horse like the old horse horse past"
  shown = drawn(long, 8)
  expect shown.contains("horse  past\n") and shown.contains("●")
  expect shown.starts_with(" the fish+1 that+1 fell+1 past+3 horse+3 fish+3 like+2 …")
}

test "the words that have scrolled away go on in a second row, clear of the dog" {
  thing = "the complex fish fish"
  rows = drawn("{thing} that raced {thing} like {thing} raced {thing} like {thing}", 1).lines()
  expect rows[0].starts_with(" {thing} that raced {thing} like  ")
  expect rows[1].starts_with(" {thing} raced …  ")
}

test "each word shows the points that it has earned" {
  shown = drawn("the fish raced past the old ducks man the", 8)
  expect shown.contains("+1     +2     +2    +2   +2    +2     +1 ")
}

test "a word that has scrolled away keeps its points" {
  rows = drawn("the fish raced past the old barn hounds dog the young .", 1).lines()
  expect rows[0].starts_with(" the fish+1 …  ")
  expect rows[2].starts_with("      +2     +2    +2   +2    +2    +2      +1         +1  ")
}

test "a third row of scrolled words pushes the dog and the sentence down" {
  subject = "the young train flies that painted the complex complex complex"
  place = "like the painted complex houses"
  deed = "painted the complex complex police like the painted complex people"
  rows = drawn("{subject} {place} {deed} .", 2).lines()
  expect rows[1].starts_with(" complex like+1 the+1 painted+1 complex+1 houses+1 painted the  ")
  expect rows[2].starts_with(" complex …  ") and rows[2].ends_with("(U ° _o")
  expect rows[4].ends_with("complex  people  .") and rows[5].contains("━●")
}

test "a fork with three branches joins them all" {
  expect drawn("ducks that fell fish", 3).lines().last_items(3) == [
    "  ━nouns━━that━━did━━┬noun━━●",
    "                     ├nouns─○",
    "                     └verb──○",
  ]
}

// Returns each run of letters, digits and full stops in a row, after the column where it starts.
fn labels_in(row: Str) -> List<(Int, Text)> {
  var labels = List<(Int, Text)>(), column = 0
  for run in row.char_list().chunks_by(char => is_in_label(char)) {
    if is_in_label(run[0]) { labels.push((column, run.map(char => "{char}").join(""))) }
    column += run.size
  }

  labels
}

fn is_in_label(char: Char) -> Bool { char is 'a'..='z' | '0'..='9' | '.' }

// Reads the tree back as one line for each trail, such as "the adj noun ┄×". A trail has the labels
// of the row above it, up to the column where its own begin.
fn trails_in(shown: Str) -> List<Text> {
  var found = List<Text>(), path = List<(Int, Text)>()
  for row in shown.lines()[dog.height + 1..] {
    own = labels_in(row)
    (start, _) = own.first() else continue
    path = path.filter(label => label.0 < start) + own
    mark = ["━●", "─○", "┄×", "─×"].first_where(end => row.ends_with(end)) else "none"
    found.push("{path.map(label => label.1).join(" ")} {mark}")
  }

  found
}

// The same lines from the model, with the marks that the help explains.
fn model_trails(words: [Text]) -> List<Text> {
  var found = List<Text>()
  for size in 1..=words.size {
    is_open = size == words.size
    longer = model.all_readings(words.first_items(size + 1), ["Sentence"])
    for rank, reading in model.all_readings(words[..size], ["Sentence"]) {
      if not is_open and longer.any(other => other.starts_with(reading)) { continue }
      marks = if is_open { ["━●", "─○"] } else { ["┄×", "─×"] }
      found.push("{reading.join(" ")} {marks[min(rank, 1)]}")
    }
  }

  found
}

test "after each word of each solution, the tree has just the model's trails" {
  solution = spellings(each(rounds.all).solution)
  for size in 1..=solution.size {
    words = solution[..size]
    expected = model_trails(words)
    expect trails_in(drawn(words.join(" "), expected.size, width: 120)).sorted()
      == expected.sorted()

    // With one row short, a trail that he's on or has been on is never the one to go.
    if expected.size == 1 { continue }
    shown = drawn(words.join(" "), expected.size - 1, width: 120)
    expect shown.contains("+1 more") and shown.count("●") == 1
    if expected.any(trail => trail.ends_with("○") or trail.ends_with("─×")) {
      expect shown.count("┄×") == expected.count(trail => trail.ends_with("┄×"))
    }
  }
}

test "in each solution, a word is marked with the times that the model retraces it" {
  words = spellings(each(rounds.all).solution)
  var times = List.filled(words.size, 0)
  for size in 1..words.size {
    before = model.reading(words[..size]) else panic("a solution is readable")
    after = model.reading(words[..size + 1]) else panic("a solution is readable")
    for at in size - model.steps_back(before, after)..size { times[at] += 1 }
  }

  rows = drawn(words.join(" "), 1, width: 120).lines()
  points = labels_in(rows[dog.height - 1].replace("+", " "))
  marked = labels_in(rows[dog.height]).map(((column, _)) => {
    points.first_where(label => label.0 == column + 1)?.1.to_int() else 0
  })

  expect marked == times
}

test "the dog sleeps only once every round is won" {
  var state = Game.new()
  for index, round in rounds.all {
    var frame = Frame.new((80, 8))
    expect state.handle(:paste(solution_text(round)))
    run_dog_to_rest(edit state)
    draw(edit frame, state)
    expect frame.text().contains("z Z") == (index == rounds.all.size - 1)
    expect state.handle(:key(:right, :plain))
  }
}

// Returns the words of a sentence that leans to the longest that the grammar allows.
fn long_sentence(seed: u64) -> List<Text> {
  var rng = random.new(seed)
  subject = thing(edit rng)
  remark = if rng.chance(0.5) { "that {deed(edit rng)}" } else { "done prep {thing(edit rng)}" }
  roles = "{subject} {remark} {deed(edit rng)}"
  var words = List<Text>()
  for role in roles.words() {
    fitting = model.listed_words.keys().filter(word => model.roles_of(word).has(role))
    words.push(rng.choice(fitting) else panic("some word has each role"))
  }

  words + ["."]
}

fn mostly(edit rng: Rng, roles: Str) -> Text {
  if rng.chance(0.9) { roles } else { "" }
}

fn thing(edit rng: Rng) -> Text {
  adjective = mostly(edit rng, "adj")
  "the {adjective} {mostly(edit rng, "noun")} nouns"
}

fn deed(edit rng: Rng) -> Text {
  object = thing(edit rng)
  place = "prep {thing(edit rng)}"
  verb = if rng.chance(0.5) { "verb" } else { "did" }
  "{verb} {mostly(edit rng, object)} {mostly(edit rng, place)}"
}

// Calls `inspect` after each word, with a field that's as low as the smallest screen's.
fn after_each_word(words: [Text], width: Int, inspect: fn(Frame, Hound)) {
  var state = Game.new()
  for word in words {
    var frame = Frame.new((width, 8))
    expect state.handle(:paste("{word} ")) and state.typed().refusal is none
    run_dog_to_rest(edit state)
    draw(edit frame, state)
    inspect(frame, state.typed().hound)
  }
}

// Returns the row of the sentence, which is the first to have a bold word.
fn sentence_row(frame: Frame) -> Size {
  frame.runs().find_where(row => row.any(run => run.style == Style { bold: true }))
    else panic("no sentence is shown")
}

fn words_in(rows: [List<Run>], style: Style) -> List<Text> {
  runs = rows.flat_map(row => row).filter(run => run.style == style)
  runs.flat_map(run => run.text.words().map(word => copy word)).filter(word => word != "…")
}

type Width = Int where 80 <= it <= 100

test "every word of a sentence can be read from the screen, in order" (seed: u64, width: Width) {
  set_time_limit(120s)
  sentence = long_sentence(seed)
  after_each_word(sentence, width, (frame, reader) => {
    words = sentence[..reader.words.size]
    row = sentence_row(frame)
    scrolled = words_in(frame.runs()[..row], Style {})
    in_line = words_in(frame.runs()[row..row + 1], Style { bold: true })
    expect words == scrolled + in_line.last_items(max(words.size - scrolled.size, 0))
  })
}

test "the points that are marked on a sentence add up to its distance" (seed: u64, width: Width) {
  set_time_limit(120s)
  after_each_word(long_sentence(seed), width, (frame, reader) => {
    marks = words_in(frame.runs()[..sentence_row(frame)], Style { color: :red, bold: true })
    expect marks.all(mark => mark.starts_with("+"))
    expect marks.sum(mark => mark.to_int() else panic("{mark} isn't a number")) == reader.distance()
  })
}

test "each trail is seen or counted, and no row is spare while an open one isn't seen" (
  seed: u64,
  width: Width,
) {
  set_time_limit(120s)
  after_each_word(long_sentence(seed), width, (frame, reader) => {
    shown = frame.text()
    ends = shown.count("●") + shown.count("○") + shown.count("×")
    (before_note, after_note) = shown.cut_text(" more")
    counted = if after_note is none { 0 } else { before_note.cut_last('+').1?.to_int() else 0 }
    expect shown.count("●") == 1 and ends + counted == reader.readings.size + reader.dead_ends.size
    if ends < frame.rows - sentence_row(frame) - 1 {
      expect shown.count("○") == reader.readings.size - 1
    }
  })
}
