import extra/tui { Style }
import ./model
import ./player { Player, backspace, ctrl_u, ctrl_w, frame_after }
import ./rounds

// Returns the listed words that the guide shows in a style, from left to right and top to bottom.
fn words_in(frame: Frame, style: Style) -> List<Text> {
  runs = frame.runs()[frame.rows - height..frame.rows - 1].flat_map(row => row)
  text = runs.filter(run => run.style == style).map(run => run.text).join(" ")
  text.words().map(word => copy word).filter(word => model.listed_words.has(word))
}

// The styles are written out, so that a slip in the palette shows too.
fn bright(frame: Frame) -> List<Text> { words_in(frame, Style { bold: true }) }
fn dim(frame: Frame) -> List<Text> { words_in(frame, Style { dim: true }) }

test "the words that can come next are bright, and the rest are dim" {
  expect dim(frame_after("")) == ["that", "fell", "like"]
  expect bright(frame_after("the horse fell the barn ")).join(" ")
    == "horse barn complex light giant man dog ship train boats houses ducks hounds hunts flies races police people fish like past near"
  expect bright(frame_after("ducks fell past the old barn ducks ")).is_empty()
}

test "after each word of each solution, the bright words are those that the model can read" {
  var tester = Player.new(), words = List<Text>()
  for word in each(rounds.all).solution {
    if word is :stop { break }
    frame = tester.press("{word.name} ")
    words.push(word.name)
    listed = model.listed_words.keys()
    expect bright(frame) == listed.filter(next => model.reading(words + [next]) is not none)
    expect dim(frame) == listed.filter(next => model.reading(words + [next]) is none)
  }
}

test "a draft, a refusal or an erased word doesn't change which words are bright" {
  keys =
    each("ma", "the ", "cat ", ".", "boats {ctrl_w}", "boats {backspace}", "{ctrl_u}the horse ")
  expect bright(frame_after("the horse {keys}")) == bright(frame_after("the horse "))
}

test "after the full stop, the bright words are those that can start the next sentence" {
  expect dim(frame_after("the horse fell.")) == ["that", "fell", "like"]
  expect bright(frame_after("the horse fell.")) == bright(frame_after(""))
}
