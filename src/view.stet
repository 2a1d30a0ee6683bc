// What the screen shows.
import extra/term_ui as ui
import extra/tui { Key, Mods, Run, Style }
import ./bars
import ./bread
import ./colors
import ./crowd
import ./game { Game }
import ./keys
import ./levels
import ./loaves
import ./map
import ./pages
import ./picker
import ./saving
import ./share { Share }
import ./words

const least_columns = 76
const least_rows = 20
const cheering_beat = 120ms

pub fn show(edit game: Game) {
  // In a window of any size, it quits only with the game's say, or at a Y while the question shows.
  claim before ui.quit() {
    last Game.ask_to_quit returned true
      or (old game).is_leaving and last is_yes_pressed returned true
  }

  // The game is asked once for each Q, and for no other key.
  claim Game.ask_to_quit.calls.size <= 1
  claim before Game.ask_to_quit(_) { last is_quit_pressed returned true }

  // No change to the game, and no answer to Q, gets round the saving.
  claim never uses Game.act except [saving.act]
  claim never uses Game.act_on_map except [saving.act_on_map]
  claim never uses Game.ask_to_quit except [saving.ask_to_quit]
  claim never uses Game.note_save except [saving.act, saving.act_on_map, saving.ask_to_quit]
  claim never uses Game.note_record except [saving.ask_to_quit]

  if game.is_leaving and is_yes_pressed() { ui.quit() }
  if is_quit_pressed() and saving.ask_to_quit(edit game) { ui.quit() }
  ui.with_size((columns, rows) => {
    has_room = columns >= least_columns and rows >= least_rows

    // The question can be withdrawn in any window, since a key that does so does nothing else.
    if has_room or game.is_leaving { read_keys(edit game) }
    if not has_room { return small_window(game) }
    if game.is_leaving { return pages.leaving(game) }
    match game.page {
      :welcome => pages.welcome(game)
      :puzzle => board(game, rows)
      :map(cursor) => map_page(game, cursor)
      :finale => pages.finale(game)
    }
  })
}

fn small_window(game: Game) {
  if game.is_leaving {
    stars = game.unsaved_stars().with_noun("star", "stars")
    ui.text("Press Y to quit and lose your {stars}, or Enter to keep playing.")
  } else {
    ui.text("Please make the window at least {least_columns} by {least_rows}, or press Q to quit.")
  }
}

fn is_quit_pressed() -> Bool { ui.is_pressed(:char('q')) or ui.is_pressed(:char('Q')) }

fn is_yes_pressed() -> Bool { ui.is_pressed(:char('y')) or ui.is_pressed(:char('Y')) }

fn read_keys(edit game: Game) {
  ui.intercept_keys(event => {
    if event is :key(key, mods) and press(edit game, key, mods) { return true }
    game.end_number()
    false
  })
}

// Returns whether the key has an action.
fn press(edit game: Game, key: Key, mods: Mods) -> Bool {
  if game.is_on_map() {
    action = keys.map_action_for(key, mods) else return false
    saving.act_on_map(edit game, action)
  } else {
    action = keys.action_for(key, mods) else return false
    saving.act(edit game, action, ui.elapsed())
  }

  true
}

// The loaves take all the rows that the rest leaves.
fn board(game: Game, rows: Int) {
  share = game.share()
  ui.column(gap: if rows >= 24 { 1 } else { 0 }, padding: (2, 0), () => {
    ui.column(() => {
      header(game, puzzle_title(game))
      ui.label(words.task(levels.all[game.level]), style: Style { bold: true })
      ui.canvas((edit frame) => loaves.draw(edit frame, share))
      workers(share)
    })

    ui.column(() => comparison(game, bar_height: if rows >= 36 { 3 } else { 1 }))
    ui.column(() => {
      standing_lines(game)
      notice_lines(game)
      ui.canvas(
        height: :fixed(picker.height),
        (edit frame) => picker.draw(edit frame, share, game.selected, game.row_end),
      )
    })
  })

  // This needs the whole width of the smallest window.
  key_line([
    ("←→", "size"),
    ("Enter", "hand out"),
    ("Backspace", "take back"),
    ("H", "hint"),
    ("N", "next"),
    ("M", "map"),
    ("?", "help"),
  ])
}

fn map_page(game: Game, cursor: Int) {
  ui.column(padding: (2, 0), () => {
    header(game, "{game.name}'s map · {game.solved_count()} of {game.rounds.size} solved")
    ui.canvas((edit frame) => map.draw(edit frame, game, cursor))
  })

  why_closed = "needs a piece smaller than 1/{game.row_end}"
  key_line([
    ("←↑↓→", "move"),
    if game.is_open(cursor) { ("Enter or Space", "go there") } else { ("×", why_closed) },
    ("M or Esc", "go back"),
    ("Q", "quit"),
  ])
}

fn puzzle_title(game: Game) -> Text {
  place = levels.all[game.level].place
  "{place} · Puzzle {game.level + 1} of {game.rounds.size} · {words.score(game.round())}"
}

fn header(game: Game, title: Str) {
  right = "{words.rank(game.solved_count())} · ★ {game.stars()} "
  ui.canvas(height: :fixed(1), (edit frame) => {
    style = Style { color: colors.crust, reverse: true }
    frame.put(0, 0, " {title}".pad_end(frame.columns), style)
    frame.put(frame.columns - right.char_count(), 0, right, style)
  })

  if not game.is_saved { pages.not_saved() }
}

fn workers(share: Share) {
  var beat: Int? = none
  if share.standing() is :won {
    _ = ui.every("cheer", cheering_beat)  // This only makes the view run again.
    beat = ui.elapsed().ms() / cheering_beat.ms()
  }

  ui.canvas(
    height: :fixed(crowd.height),
    (edit frame) => crowd.draw(edit frame, share.puzzle.workers, beat),
  )
}

fn comparison(game: Game, bar_height: Size) {
  share = game.share()
  sum_line("Your share:", share.pieces)
  ui.canvas(
    height: :fixed(bar_height),
    (edit frame) => bars.draw_share(edit frame, share, game.selected),
  )
  sum_line("Greedy method:", share.puzzle.greedy)
  ui.canvas(
    height: :fixed(bar_height),
    (edit frame) => bars.draw_greedy(edit frame, share.puzzle.greedy),
  )
}

fn sum_line(title: Str, denominators: [Int]) {
  ui.row(gap: 1, () => {
    ui.label(title, width: :fixed(14))
    ui.label(bread.sum_text(denominators), style: Style { bold: true }, width: :fill)
    ui.label(words.piece_count(denominators.size))
  })
}

fn standing_lines(game: Game) {
  is_won = game.share().standing() is :won
  can_go_on = not game.needs_smaller_pieces()
  style = Style { color: if is_won { colors.good } else { :usual }, bold: true }
  ui.label(words.standing(game.share(), can_go_on), style: style)
  if is_won and not can_go_on { ui.label(words.all_open_solved, style: style) }
}

fn notice_lines(game: Game) {
  notice = game.notice else return ui.label("")
  color = match notice {
    :refused(_, _) | :nothing_to_take_back => colors.warning
    :hinted(_) | :took_back(_) => colors.advice
  }

  ui.label(words.notice(notice), style: Style { color })

  // A long fraction would leave no room for this in the same row.
  if notice is :refused(_, :too_big(_)) and game.share().is_short_by_less_than(game.row_end) {
    ui.label(words.sizes_stop(game.row_end), style: Style { color })
  }
}

fn key_line(uses_of_keys: [(Str, Str)]) {
  var runs = List<Run>()
  for (key, purpose) in uses_of_keys {
    if not runs.is_empty() { runs.push(Run { text: "  " }) }
    runs.push(Run { text: key, style: Style { color: colors.crust, bold: true } })
    runs.push(Run { text: " {purpose}" })
  }

  ui.styled_text(runs, wraps: false, align: :center)
}
