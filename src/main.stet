// hound
//
// Runs the game on the terminal until the player quits.
import cli
import io
import screen_io { ScreenIo }
import settings
import system
import terminal
import extra/term_ui as ui
import ./book_file
import ./game { Game }
import ./rounds { Beat }
import ./view

// Lead the Hound Astray: build sentences that make a bloodhound double back.
data Options {
  book: cli.File?,  // keep the best sentences in FILE, and not in ~/.hound-book
  beat: Beat = 0,   // raise any lower distance to beat to N, at most 27
}

Options is cli.Cli { book as "--book FILE", beat as "--beat N" }

// How long the program has to finish after a signal such as SIGTERM.
const time_to_stop = 5s

// The game has no use for the mouse, so the terminal keeps it for selecting text. A paste has
// to arrive whole, or the end of one that's too long could pass for a short one.
const options = ui.Options { uses_mouse: false, max_paste_bytes: system.no_limit }

fn book_path(named: cli.File?) -> Path {
  if named is some(file) { return file.path() }
  settings.path("HOME/.hound-book")
    else fail settings.invalid("HOME", "there's no home folder, so name a file with --book")
}

fn save_if_due(edit state: Game, path: Path) {
  claim if old state.saving is not :due { book_file.save never called }

  // A save that's due is made, or else the player is told.
  claim if old state.saving is :due {
    book_file.save returned _ or (state.saving is :failed and state.notice is some(:failed_save(_)))
  }

  if state.saving is not :due { return }
  book_file.save(path, state.cards) catch e { return state.note_failed_save("{e.reason}") }
  state.note_save()
}

fn save_on_the_way_out(state: Game, path: Path) {
  if state.saving is :done { return }
  book_file.save(path, state.cards) catch e { Log.line("hound: couldn't save the book: {e}") }
}

// Takes over the terminal, runs the view until it ends, and then puts the terminal back.
fn run_on_screen(edit state: Game, path: Path) -> ui.Ending {
  (ending, received) = terminal.full_screen(time_to_stop, screen => with ScreenIo = screen.io() {
    ui.run(edit state, options, (edit draft, edit provider) => with ui.View = edit provider {
      view.show(edit draft)

      // This comes before the frame is painted, so a win that's on the screen is also on the disk.
      save_if_due(edit draft, path)
    })
  })

  // If a signal stopped the program, it exits by that signal once main has returned.
  if received is some(signal) { Signals.exit_with_signal(signal) }
  ending
}

fn main() -> u8 {
  given = cli.read<Options>("hound") catch e { return cli.report(e) }
  path = book_path(given.book) catch e { return io.report(1, "hound: can't find the book: {e}") }
  saved = book_file.load(path) catch e { return io.report(1, "hound: can't read the book: {e}") }
  var state = Game.new(saved, given.beat)
  ending = run_on_screen(edit state, path) catch e {
    save_on_the_way_out(state, path)
    return io.report(1, "hound: can't use the terminal: {e}")
  }

  save_on_the_way_out(state, path)
  Console.print(state.summary())
  match ending {
    :quit => 0
    :interrupted => 130  // as a shell reports Ctrl-C
  }
}
