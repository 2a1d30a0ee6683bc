// The screens before and after the puzzles.
import extra/term_ui as ui
import extra/tui { Style }
import ./colors
import ./game { Game }
import ./round { most_stars }
import ./saving { Sitting }
import ./words

const story = [
  "You are a scribe in ancient Egypt, and the workers are hungry. Cut",
  "the bread into halves, thirds, quarters and so on, until everyone has",
  "exactly the same and none is left. No size may be used twice.",
  "",
  "The greedy method always takes the biggest piece that fits, and ends",
  "up serving crumbs. Can you do it in fewer pieces?",
]

const key_guide = [
  ("← → or a number", "choose a size"),
  ("Enter or Space", "hand one to every worker"),
  ("Backspace or U", "take a piece back, or R for all of them"),
  ("H", "ask for a hint, which costs a star"),
  ("N and P", "go to the next or the previous puzzle"),
  ("M", "see all the puzzles on a map"),
  ("? and Q", "see this page again, or quit"),
]

pub fn welcome(sitting: Sitting) {
  game = sitting.game
  greeting = "Welcome, {game.name}! You have {game.stars().with_noun("star", "stars")}."
  page(
    "LOAVES FOR THE WORKERS",
    "{greeting} Press Enter to play.",
    says_not_saved: not sitting.is_saved,
    () => {
      ui.column(() => for line in story { ui.label(line) })
      ui.column(
        () => for (keys, purpose) in key_guide {
          ui.row(gap: 2, () => {
            ui.label(
              keys,
              style: Style { color: colors.crust, bold: true },
              align: :right,
              width: :fixed(22),
            )
            ui.label(purpose)
          })
        }
      )
    },
  )
}

pub fn finale(game: Game) {
  page("THE PYRAMID IS FINISHED", "Press Enter to look back at the puzzles, or Q to quit.", () => {
    ui.label("Every worker was fed, and not a crumb was wasted.", align: :center)
    ui.label("Pharaoh names you {words.rank(game.solved_count())}!", align: :center)
    ui.label("You earned {game.stars()} of {game.rounds.size * most_stars} stars.", align: :center)
  })
}

pub fn leaving(sitting: Sitting) {
  page("LEAVING ALREADY?", "Press Y to quit, or Enter to keep playing.", () => {
    stars = sitting.unsaved_stars().with_noun("star", "stars")
    ui.label("Your {stars} won't be kept for next time.", align: :center)
    why = if sitting.has_lost_stars() {
      "Your record is gone, damaged or changed, and the game couldn't save."
    } else {
      "That's what you've won since the game was last able to save."
    }

    ui.label(why, align: :center)
  })
}

pub fn not_saved() {
  ui.label("Not saved ", style: Style { color: colors.warning, bold: true }, align: :right)
}

fn page(title: Str, prompt: Str, says_not_saved: Bool = false, body: fn()) {
  ui.row(height: :fill, () => {
    ui.spacer()
    ui.column(width: :fixed(70), gap: 1, () => {
      ui.column(height: :fill, () => {
        if says_not_saved { not_saved() }
        ui.canvas((edit frame) => draw_pyramid(edit frame))
      })

      ui.label(title, style: Style { color: colors.crust, bold: true }, align: :center)
      body()
      ui.label(prompt, style: Style { color: colors.good, bold: true }, align: :center)
    })

    ui.spacer()
  })
}

// It's as tall as there's room for, and stands on the bottom of the frame.
fn draw_pyramid(edit frame: tui.Frame) {
  courses = min(frame.rows, frame.columns / 6)
  for course in 0..courses {
    half = course * 3 + 1
    row = frame.rows - courses + course
    frame.put(frame.columns / 2 - half, row, "▇".repeat(half), Style { color: colors.crust })
    frame.put(frame.columns / 2, row, "▇".repeat(half), Style { color: colors.skin })
  }
}
