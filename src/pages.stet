// The screens before and after the puzzles.
import extra/term_ui as ui
import extra/tui { Style }
import ./colors
import ./game { Game }
import ./saving { Sitting }
import ./warning
import ./words

pub fn welcome(sitting: Sitting) {
  page(() => {
    ui.column(height: :fill, () => {
      warning.show(sitting)
      pyramid()
    })

    title(words.game_title)
    ui.column(() => for line in words.story { ui.label(line) })
    ui.column(() => for (keys, purpose) in words.key_guide { key_row(keys, purpose) })
    prompt(words.greeting(sitting.game))
  })
}

pub fn finale(game: Game) {
  page(() => {
    pyramid()
    title(words.finale_title)
    for line in words.finale(game) { ui.label(line, align: :center) }
    prompt(words.finale_prompt)
  })
}

pub fn leaving(sitting: Sitting) {
  page(() => {
    pyramid()
    title(words.leaving_title)
    for line in words.leaving(sitting) { ui.label(line, align: :center) }
    prompt(words.leaving_prompt)
  })
}

fn page(body: fn()) {
  ui.row(height: :fill, () => {
    ui.spacer()
    ui.column(width: :fixed(70), gap: 1, () => body())
    ui.spacer()
  })
}

fn title(text: Str) {
  ui.label(text, style: Style { color: colors.crust, bold: true }, align: :center)
}

fn prompt(text: Str) {
  ui.label(text, style: Style { color: colors.good, bold: true }, align: :center)
}

fn key_row(keys: Str, purpose: Str) {
  ui.row(gap: 2, () => {
    style = Style { color: colors.crust, bold: true }
    ui.label(keys, style: style, align: :right, width: :fixed(22))
    ui.label(purpose)
  })
}

fn pyramid() { ui.canvas((edit frame) => draw_pyramid(edit frame)) }

// It's as tall as there's room for, and stands on the bottom of the frame.
fn draw_pyramid(edit frame: tui.Frame) {
  courses = min(frame.rows, frame.columns / 6)
  for course in 0..courses {
    half = course * 3 + 1
    row = frame.rows - courses + course
    frame.put(frame.columns / 2 - half, row, "▇".repeat(half), Style { color: colors.crust })
    frame.put(frame.columns / 2, row, "▇".repeat(half), Style { color: colors.skin })
  }
}
