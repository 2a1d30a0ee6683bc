// What the screen shows, and what each key does.
import extra/term_ui as ui
import ./bread
import ./greedy

pub fn show() {
  ui.label("Share 9 loaves among 20 workers.")
  ui.label("Greedy method: {bread.sum_text(greedy.split(9, 20))}")
  if ui.is_pressed(:char('q')) { ui.quit() }
}
