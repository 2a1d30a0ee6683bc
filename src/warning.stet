// The row that says "Not saved". It takes no room while all is well.
import extra/term_ui as ui
import extra/tui { Style }
import ./colors
import ./saving { Sitting }
import ./words

pub fn show(sitting: Sitting) {
  if sitting.is_saved { return }
  ui.label("{words.not_saved} ", style: Style { color: colors.warning, bold: true }, align: :right)
}
