// What the screen shows, and what each key does.
import extra/term_ui as ui
import ./guide

pub fn show() {
  ui.canvas((edit frame) => guide.draw(edit frame))
  if ui.is_pressed(:escape) { ui.quit() }
}
