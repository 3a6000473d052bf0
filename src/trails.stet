// Draws the hound's readings as a tree that branches from left to right, likeliest at the top.
import extra/tui { Frame, Style }
import ./grammar { Role }
import ./hound { Hound, Reading }
import ./palette
import ./vocabulary { Word }

// Trails are listed in the order that they deserve the screen's rows.
table Kind   | line: Str | end: Str | style: Style {
  current    | "━"       | "●"      | palette.trail
  abandoned  | "┄"       | "×"      | palette.retraced
  open       | "─"       | "○"      | palette.plain
  never_used | "─"       | "×"      | palette.faint
}

data Trail { reading: Reading, kind: Kind }

// Returns every trail, in the order of their kinds. The latest dead ends come before the others.
fn all_trails(reader: Hound) -> List<Trail> {
  var trails = List<Trail>()
  for rank, reading in reader.readings {
    trails.push(Trail { reading, kind: if rank == 0 { :current } else { :open } })
  }

  for dead_end in reverse reader.dead_ends {
    kind: Kind = if dead_end.was_followed { :abandoned } else { :never_used }
    trails.push(Trail { reading: dead_end.reading, kind })
  }

  trails.sorted_by(trail => Int(trail.kind))
}

fn ranks(reading: [Role], words: [Word]) -> List<Int> {
  List.filled_by(reading.size, at => {
    words[at].roles.find(reading[at]) else panic("a reading gives a word one of its roles")
  })
}

// Returns the first word that two trails read differently.
fn fork(trail: Trail, other: Trail) -> Size {
  trail.reading.size - hound.words_after_fork(trail.reading, other.reading)
}

// A stretch that several trails share looks like the most important of them.
fn kind_at(trail: Trail, at: Size, shown: [Trail]) -> Kind {
  sharing = shown.filter(other => fork(trail, other) > at)
  sharing.min_by(other => Int(other.kind))?.kind else panic("a trail shares its own stretches")
}

// `starts` has the screen column of each word, and then of the word to come.
pub fn draw(edit frame: Frame, top: Int, starts: [Int], reader: Hound) {
  trails = all_trails(reader)
  room = max(frame.rows - top, 0)
  in_view = trails.filter(trail => starts[trail.reading.size] >= 0)
  shown = in_view.first_items(room).sorted_by(trail => ranks(trail.reading, reader.words))
  forks =
    List.filled_by(shown.size, row => if row == 0 { 0 } else { fork(shown[row], shown[row - 1]) })

  for row, trail in shown {
    for at in forks[row]..trail.reading.size {
      kind = kind_at(trail, at, shown)
      frame.put(starts[at], top + row, kind.line.repeat(starts[at + 1] - starts[at]), kind.style)
      frame.put(
        starts[at] + 1,
        top + row,
        trail.reading[at].label,
        label_style(trail.reading[at], kind),
      )
    }

    frame.put(starts[trail.reading.size], top + row, trail.kind.end, trail.kind.style)
    if row > 0 {
      style = kind_at(trail, forks[row], shown).style
      draw_branch(edit frame, starts[forks[row]], top, forks[..row + 1], style)
    }
  }

  if trails.size > shown.size and room > 0 {
    note = " +{trails.size - shown.size} more "
    frame.put(frame.columns - note.size, frame.rows - 1, note, palette.faint)
  }
}

fn label_style(role: Role, kind: Kind) -> Style {
  match kind {
    :current => Style { ..palette.of_role(role), bold: true }
    :open => palette.of_role(role)
    :abandoned => Style { ..palette.wrong, strike: true }
    :never_used => palette.faint
  }
}

// Joins the last row of `forks` to the row above that it branches from.
fn draw_branch(edit frame: Frame, column: Int, top: Int, forks: [Int], style: Style) {
  last = forks.size - 1
  frame.put(column, top + last, "└", style)
  for row in reverse 0..last {
    if forks[row] > forks[last] {
      frame.put(column, top + row, "│", style)
    } else {
      is_branch = row > 0 and forks[row] == forks[last]
      return frame.put(column, top + row, if is_branch { "├" } else { "┬" }, style)
    }
  }
}
