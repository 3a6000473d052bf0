// The picture of the hound, which acts out each word that he reads. It never affects the score.
import extra/tui { Frame }
import ./columns
import ./hound { Hound }
import ./palette

pub const height = 3
pub const tick = 30ms

// He trudges back more slowly than he runs ahead. These are in cells for each tick.
const speed_ahead = 2
const speed_back = 1

const head = [`\       ,-.__ `, ` \_____(U ° _o`]
const legs = [`  /\  /\ '-'  `, `  ||  || '-'  `]
const asleep = [`           z Z`, `  _____ ,-.__ `, `~(__)__(U - _o`]

pub type Dog {
  // How many cells he is from the start of the sentence.
  pub readonly position: Int,
  // He trails behind a fast typist, so that no turn is skipped.
  words_done: Size,
  has_reached_fork: Bool = false,
}

pub fn Dog.at_end(reader: Hound) -> Dog {
  Dog { position: columns.total_width(reader.words), words_done: reader.words.size }
}

pub fn Dog.is_running(self, reader: Hound) -> Bool { @words_done < reader.words.size }

// He jumps back over erased words, since running back would look like a turn that scores.
pub fn Dog.notice_erasing(edit self, reader: Hound) {
  if not @is_running(reader) { self = Dog.at_end(reader) }
}

fn Dog.is_retracing(self, reader: Hound) -> Bool {
  @is_running(reader) and reader.retraces[@words_done] > 0 and not @has_reached_fork
}

pub fn Dog.step(edit self, reader: Hound) {
  if @is_retracing(reader) {
    fork = columns.total_width(reader.words[..@words_done - reader.retraces[@words_done]])
    @position = max(@position - speed_back, fork)
    @has_reached_fork = @position == fork
  } else if @is_running(reader) {
    goal = columns.total_width(reader.words[..@words_done + 1])
    @position = min(@position + speed_ahead, goal)
    if @position == goal { self = Dog { position: goal, words_done: @words_done + 1 } }
  }
}

// `left` is the screen column where the sentence starts, and `top` is the dog's first row.
pub fn Dog.draw(self, edit frame: Frame, left: Int, top: Int, reader: Hound, is_tired: Bool) {
  is_running = @is_running(reader)
  stride = if is_running { legs[(@position / 3).floor_mod(2)] } else { legs[1] }
  picture = if is_tired and not is_running { asleep } else { [head[0], head[1], stride] }
  for row, line in picture {
    if @is_retracing(reader) {
      frame.put(left + @position, top + row, mirrored(line), palette.retraced)
    } else {
      frame.put(left + @position, top + row, line, palette.trail)
    }
  }
}

table mirror_image(char: Char) -> Char {
  '/'  => '\\'
  '\\' => '/'
  '('  => ')'
  else => char
}

fn mirrored(line: Str) -> Text {
  var text = ""
  for char in reverse line.char_list() { text.push_char(mirror_image(char)) }
  text
}
