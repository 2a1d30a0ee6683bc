// What the screen shows.
import extra/term_ui as ui
import ./bread
import ./game { Game }
import ./keys
import ./loaves
import ./words

pub fn show(edit game: Game) {
  if ui.is_pressed(:char('q')) or ui.is_pressed(:char('Q')) { ui.quit() }
  ui.intercept_keys(event => {
    :key(key, :plain) = event else return false
    game.act(keys.action_for(key) else return false)
    true
  })

  puzzle = game.share.puzzle
  ui.label("Share {puzzle.loaves} loaves among {puzzle.workers} workers.")
  ui.canvas((edit frame) => loaves.draw(edit frame, game.share))
  ui.label("Your share: {bread.sum_text(game.share.pieces)}")
  ui.label("Greedy method: {bread.sum_text(puzzle.greedy)}")
  ui.label(words.standing(game.share))
  if game.notice is some(notice) { ui.label(words.notice(notice)) }
  ui.label("Next piece: 1/{game.selected}")
}
