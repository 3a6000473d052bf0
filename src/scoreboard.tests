import random
import extra/tui { Style }
import ./helpers { squeezed }
import ./model
import ./player { Player, backspace, ctrl_u, ctrl_w, frame_after, left, right, spellings }
import ./rounds { Beat }

fn rows(frame: Frame) -> List<Text> {
  frame.text().lines().first_items(height).map(row => squeezed(row))
}

test "the score adds up every round's best, and a round that has only scored isn't marked as won" {
  expect rows(frame_after("the old like boats.{right}the complex houses the young.{right}")) == [
    "LEAD THE HOUND ASTRAY Round 3: The farm ○●○○○○○○○○ Score 4",
    "Use ·horse ·fell Distance 0 To beat 3 Best 0",
  ]
}

test "erasing lowers the distance, but not the best or the score" {
  erasing = each(ctrl_w.repeat(3), backspace.repeat(11), "{ctrl_u}the old man ")
  expect rows(frame_after("the old man the boats.{erasing}")) == [
    "LEAD THE HOUND ASTRAY Round 1: The harbor ●○○○○○○○○○ Score 2",
    "Use ✓old ·boats Distance 0 To beat 1 Best 2",
  ]
}

fn text_in(frame: Frame, row: Size, style: Style) -> Text {
  frame.runs()[row].filter(run => run.style == style).map(run => run.text).join("")
}

test "green is kept for a round that's won, a word that's used and a distance that would win" {
  green = Style { color: :green, bold: true }
  expect text_in(frame_after("the old like boats.{right}"), 0, green) == ""
  expect text_in(frame_after("the old man the boats.{right}"), 0, green) == "●"
  expect text_in(frame_after("the old like boats "), 1, green) == " ✓old ✓boats"
  expect text_in(frame_after("the old man the "), 1, green) == " ✓oldDistance 2"
  expect text_in(frame_after("the old man the boats.{right}", beat: 2), 0, green) == ""
  expect text_in(frame_after("the old man the ", beat: 2), 1, green) == " ✓old"
}

// A round as a player could keep it on paper. `distances` has the total after each of the words.
data Sheet { words: List<Text> = [], distances: List<Int> = [], best: Int = 0 }

fn Sheet.distance(self) -> Int { @distances.last() else 0 }
fn Sheet.is_finished(self) -> Bool { @words.last() == "." }

// The rules of README.md and NOTES.md. Only the rounds' titles and goals come from the program.
data Paper {
  sheets: List<Sheet> = List.filled(rounds.all.size, Sheet {}),
  at: Size = 0,
  beat: Beat,
}

fn Paper.required(self) -> List<Text> { rounds.all[@at].goal.required.map(word => copy word.name) }
fn Paper.is_won(self, at: Size) -> Bool { @sheets[at].best > @to_beat(at) }

fn Paper.to_beat(self, at: Size) -> Size {
  own = rounds.all[at].goal.to_beat
  if own < @beat { @beat } else { own }
}

fn Paper.rounds_won(self) -> Size {
  List.filled_by(@sheets.size, at => @is_won(at)).count(it => it)
}

fn Paper.keep_words(edit self, count: Int) {
  @sheets[@at].words.truncate(max(count, 0))
  @sheets[@at].distances.truncate(max(count, 0))
}

// Returns false if the word is refused.
fn Paper.add(edit self, word: Text) -> Bool {
  required = @required()
  edit sheet = @sheets[@at]
  before = model.reading(sheet.words) else panic("it was readable")
  reading = model.reading(sheet.words + [word]) else return false
  sheet.distances.push(sheet.distance() + model.steps_back(before, reading))
  sheet.words.push(word)
  if word == "." and required.all(needed => sheet.words.has(needed)) {
    sheet.best = max(sheet.best, sheet.distance())
  }

  true
}

fn Paper.go_on(edit self) {
  if not @is_won(@at) or @rounds_won() == @sheets.size { return @keep_words(0) }
  while @is_won(@at) { @at = (@at + 1) % @sheets.size }
}

fn Paper.scoreboard(self) -> List<Text> {
  sheet = @sheets[@at]
  round = rounds.all[@at]
  marks = List.filled_by(@sheets.size, at => if @is_won(at) { "●" } else { "○" }).join("")
  total = @sheets.sum(each_sheet => each_sheet.best)
  ticks = @required().map(word => if sheet.words.has(word) { "✓{word}" } else { "·{word}" })
  [
    "LEAD THE HOUND ASTRAY Round {@at + 1}: {round.title} {marks} Score {total}",
    "Use {ticks.join(" ")} Distance {sheet.distance()} To beat {@to_beat(@at)} Best {sheet.best}",
  ]
}

// Returns the start of what the narrator says about a finished sentence.
fn Paper.verdict(self) -> Text {
  sheet = @sheets[@at]
  missing = @required().filter(word => not sheet.words.has(word)).map(word => "“{word}”")
  if not missing.is_empty() { return "No score: it needs {missing.join(" and ")}." }
  retraced = "He retraced {sheet.distance().with_noun("word", "words")}"
  to_beat = @to_beat(@at)
  if @is_won(@at) and sheet.distance() < sheet.best {
    return "{retraced}, and your best is {sheet.best}."
  }

  if sheet.distance() <= to_beat { return "{retraced}, and you need {to_beat + 1}." }
  if @rounds_won() == @sheets.size {
    "{retraced}. Every round is won"
  } else {
    "{retraced}. Round won!"
  }
}

// `solution` types the solution of this round or of the next.
type Move = word(u8) | solution(Bool) | tie | stop | enter | erase_word | clear | back | forward

// Returns the keys for these words. A word that's refused is erased again.
fn Paper.type_words(edit self, words: [Text]) -> Text {
  var keys = ""
  for word in words {
    if word != "." and @sheets[@at].is_finished() { @keep_words(0) }
    is_read = @add(word)
    keys.add(if word == "." { "." } else if is_read { "{word} " } else { "{word} {ctrl_w}" })
  }

  keys
}

// Makes a move on paper, and returns the keys that make it in the game.
fn Paper.play(edit self, move: Move) -> Text {
  match move {
    :word(choice) => @type_words([model.listed_words.keys()[choice % model.listed_words.size]])
    :solution(is_own) => {
      round = rounds.all[if is_own { @at } else { (@at + 1) % @sheets.size }]
      @play(:clear) + @type_words(spellings(round.solution))
    }
    :tie => @play(:clear) + @type_words(["the", "old", "like", "boats", "."])
    :stop => @type_words(["."])
    :enter => {
      if @sheets[@at].is_finished() { @go_on() } else { _ = @add(".") }
      "\r"
    }
    :erase_word => {
      @keep_words(@sheets[@at].words.size - 1)
      ctrl_w
    }
    :clear => {
      @keep_words(0)
      ctrl_u
    }
    :back => {
      @at = (@at + @sheets.size - 1) % @sheets.size
      left
    }
    :forward => {
      @at = (@at + 1) % @sheets.size
      right
    }
  }
}

fn compare_with_paper(moves: [Move], beat: Beat = 0) -> Paper {
  var tester = Player.new(beat: beat), paper = Paper { beat }
  for move in moves {
    frame = tester.press(paper.play(move))
    expect rows(frame) == paper.scoreboard()
    if paper.sheets[paper.at].is_finished() { expect frame.text().contains(paper.verdict()) }
  }

  paper
}

type Moves = List<Move> where it.size <= 16

test "the scoreboard and the verdict agree with a game on paper" (moves: Moves) {
  set_time_limit(120s)
  _ = compare_with_paper(moves)
}

// The solutions' distances go up to 15, so each round is won with some of these and not with
// others.
type Raise = Int where 1 <= it <= 15

test "they agree when the distance to beat is raised" (moves: Moves, beat: Raise) {
  set_time_limit(120s)
  _ = compare_with_paper(moves, beat)
}

// Generated games are too short to win every round, or to come back to many.
test "they agree through a long game, and after every round is won" {
  set_time_limit(120s)
  others: List<Move> = [:solution(false), :tie, :stop, :enter, :erase_word, :back, :forward]
  var rng = random.new(1), moves = List<Move>()
  for _ in 0..30 {
    for _ in 0..3 { moves.push(others[rng.below(others.size)]) }
    moves.append([:erase_word, :word(u8(rng.below(256))), :enter, :solution(true), :enter])
  }

  expect compare_with_paper(moves).rounds_won() == rounds.all.size
}
