// What the screen shows.
import extra/term_ui as ui
import extra/tui { Run, Style }
import ./bars
import ./bread
import ./colors
import ./crowd
import ./game { Game }
import ./keys
import ./levels
import ./loaves
import ./map
import ./pages
import ./picker
import ./saving { Sitting }
import ./share { Share }
import ./warning
import ./words

const least_columns = 76
const least_rows = 20
const cheering_beat = 120ms

pub fn show(edit sitting: Sitting) {
  // In a window of any size, it quits only if Q is allowed, or at a Y while the question shows.
  claim before ui.quit() {
    last Sitting.ask_to_quit returned true
      or (old sitting).is_leaving and last is_yes_pressed returned true
  }

  // The sitting is asked once for each Q, and for no other key.
  claim Sitting.ask_to_quit.calls.size <= 1
  claim before Sitting.ask_to_quit(_) { last is_quit_pressed returned true }

  // No change to the game gets round the saving, and nothing else makes a star count as saved.
  claim never uses Game.act except [Sitting.act]
  claim never uses Game.act_on_map except [Sitting.act]
  claim never uses Sitting.save except [Sitting.act, Sitting.ask_to_quit]
  claim never uses Sitting.stars_still_in except [Sitting.ask_to_quit]

  if sitting.is_leaving and is_yes_pressed() { ui.quit() }
  if is_quit_pressed() and sitting.ask_to_quit() { ui.quit() }
  ui.with_size((columns, rows) => {
    has_room = columns >= least_columns and rows >= least_rows

    // The question can be withdrawn in any window, since a key that does so does nothing else.
    if has_room or sitting.is_leaving { read_keys(edit sitting) }
    if not has_room { return small_window(sitting) }
    if sitting.is_leaving { return pages.leaving(sitting) }
    match sitting.game.page {
      :welcome => pages.welcome(sitting)
      :puzzle => board(sitting, rows)
      :map(cursor) => map_page(sitting, cursor)
      :finale => pages.finale(sitting.game)
    }
  })
}

fn small_window(sitting: Sitting) {
  if sitting.is_leaving {
    ui.text(words.leaving_in_brief(sitting))
  } else {
    ui.text(words.request_for_room(least_columns, least_rows))
  }
}

fn is_quit_pressed() -> Bool { ui.is_pressed(:char('q')) or ui.is_pressed(:char('Q')) }

fn is_yes_pressed() -> Bool { ui.is_pressed(:char('y')) or ui.is_pressed(:char('Y')) }

fn read_keys(edit sitting: Sitting) {
  ui.intercept_keys(event => {
    if event is :key(key, mods)
        and keys.command_for(key, mods, sitting.is_on_map()) is some(command) {
      sitting.act(command, ui.elapsed())
      return true
    }

    sitting.end_number()
    false
  })
}

// The loaves take all the rows that the rest leaves.
fn board(sitting: Sitting, rows: Int) {
  game = sitting.game
  share = game.share()
  ui.column(gap: if rows >= 24 { 1 } else { 0 }, padding: (2, 0), () => {
    ui.column(() => {
      header(sitting, puzzle_title(game))
      ui.label(words.task(levels.all[game.level]), style: Style { bold: true })
      ui.canvas((edit frame) => loaves.draw(edit frame, share))
      workers(share)
    })

    ui.column(() => comparison(game, bar_height: if rows >= 36 { 3 } else { 1 }))
    ui.column(() => {
      standing_lines(game)
      notice_lines(game)
      ui.canvas(
        height: :fixed(picker.height),
        (edit frame) => picker.draw(edit frame, share, game.selected, game.row_end),
      )
    })
  })

  // This needs the whole width of the smallest window.
  key_line([
    ("←→", "size"),
    ("Enter", "hand out"),
    ("Backspace", "take back"),
    ("H", "hint"),
    ("N", "next"),
    ("M", "map"),
    ("?", "help"),
  ])
}

fn map_page(sitting: Sitting, cursor: Int) {
  game = sitting.game
  ui.column(padding: (2, 0), () => {
    header(sitting, "{game.name}'s map · {game.solved_count()} of {game.rounds.size} solved")
    ui.canvas((edit frame) => map.draw(edit frame, game, cursor))
  })

  why_closed = "needs a piece smaller than 1/{game.row_end}"
  key_line([
    ("←↑↓→", "move"),
    if game.is_open(cursor) { ("Enter or Space", "go there") } else { ("×", why_closed) },
    ("M or Esc", "go back"),
    ("Q", "quit"),
  ])
}

fn puzzle_title(game: Game) -> Text {
  place = levels.all[game.level].place
  "{place} · Puzzle {game.level + 1} of {game.rounds.size} · {words.score(game.round())}"
}

fn header(sitting: Sitting, title: Str) {
  right = "{words.rank(sitting.game.solved_count())} · ★ {sitting.game.stars()} "
  ui.canvas(height: :fixed(1), (edit frame) => {
    style = Style { color: colors.crust, reverse: true }
    frame.put(0, 0, " {title}".pad_end(frame.columns), style)
    frame.put(frame.columns - right.char_count(), 0, right, style)
  })

  warning.show(sitting)
}

fn workers(share: Share) {
  var beat: Int? = none
  if share.standing() is :won {
    _ = ui.every("cheer", cheering_beat)  // This only makes the view run again.
    beat = ui.elapsed().ms() / cheering_beat.ms()
  }

  ui.canvas(
    height: :fixed(crowd.height),
    (edit frame) => crowd.draw(edit frame, share.puzzle.workers, beat),
  )
}

fn comparison(game: Game, bar_height: Size) {
  share = game.share()
  sum_line("Your share:", share.pieces)
  ui.canvas(
    height: :fixed(bar_height),
    (edit frame) => bars.draw_share(edit frame, share, game.selected),
  )
  sum_line("Greedy method:", share.puzzle.greedy)
  ui.canvas(
    height: :fixed(bar_height),
    (edit frame) => bars.draw_greedy(edit frame, share.puzzle.greedy),
  )
}

fn sum_line(title: Str, denominators: [Int]) {
  ui.row(gap: 1, () => {
    ui.label(title, width: :fixed(14))
    ui.label(bread.sum_text(denominators), style: Style { bold: true }, width: :fill)
    ui.label(words.piece_count(denominators.size))
  })
}

fn standing_lines(game: Game) {
  is_won = game.share().standing() is :won
  style = Style { color: if is_won { colors.good } else { :usual }, bold: true }
  for line in words.standing(game.share(), game.needs_smaller_pieces()) {
    ui.label(line, style: style)
  }
}

fn notice_lines(game: Game) {
  notice = game.notice else return ui.label("")
  color = match notice {
    :refused(_, _) | :nothing_to_take_back => colors.warning
    :hinted(_) | :took_back(_) => colors.advice
  }

  for line in words.answer(notice, game) { ui.label(line, style: Style { color }) }
}

fn key_line(uses_of_keys: [(Str, Str)]) {
  var runs = List<Run>()
  for (key, purpose) in uses_of_keys {
    if not runs.is_empty() { runs.push(Run { text: "  " }) }
    runs.push(Run { text: key, style: Style { color: colors.crust, bold: true } })
    runs.push(Run { text: " {purpose}" })
  }

  ui.styled_text(runs, wraps: false, align: :center)
}
