// The map, which has a row of tablets for each place, and a tablet for each puzzle.
import extra/tui { Color, Frame, Style }
import ./colors
import ./game { Game }
import ./levels { per_place }
import ./words

const landmark_width = 12
const tablet_width = 10  // This includes a column on the left for the cursor's arrow.
const tablet_height = 4

// There's one for each place, and it stands above the place's name.
const landmarks = [
  (colors.skin, [" ▄█▄       ", "▀███▀ ▄█▄  ", " █ █  █ █  "]),
  (colors.advice, ["    ▐█▄    ", " ▀▄▄▟▄▄▄▀  ", "≈≈≈≈≈≈≈≈≈≈≈"]),
  (colors.skin, ["▄▄▄▄▄▄▄▄▄▄▄", " █ █   █ █ ", "▄█▄█▄▄▄█▄█▄"]),
  (colors.crust, ["    ▄█▄    ", "  ▄█████▄  ", "▄█████████▄"]),
]

// Draws it in the middle of the frame, with a blank row between places if there's room.
pub fn draw(edit frame: Frame, game: Game, cursor: Int) {
  step = min(frame.rows / landmarks.size, tablet_height + 1)
  left = (frame.columns - landmark_width - per_place * tablet_width) / 2
  top = (frame.rows - step * (landmarks.size - 1) - tablet_height) / 2
  for place, (color, picture) in landmarks {
    (first, row) = (place * per_place, top + place * step)
    for down, line in picture { frame.put(left, row + down, line, Style { color }) }
    frame.put(left, row + picture.size, levels.all[first].place, Style { bold: true })
    for level in first..first + per_place {
      corner = (left + landmark_width + (level - first) * tablet_width, row)
      draw_tablet(edit frame, corner, game, level, has_cursor: level == cursor)
    }
  }
}

// The cursor's tablet has an arrow and a double edge, so that it shows without color.
fn draw_tablet(edit frame: Frame, corner: (Int, Int), game: Game, level: Int, has_cursor: Bool) {
  (left, top) = corner
  played = game.rounds[level]
  is_open = game.is_open(level)
  color: Color = if not is_open {
    :usual
  } else if played.is_solved() {
    colors.good
  } else if played.is_begun() {
    colors.advice
  } else {
    colors.crust
  }

  outline = if has_cursor {
    [" ╔═══════╗", "►║       ║", " ║       ║", " ╚═══════╝"]
  } else {
    [" ╭───────╮", " │       │", " │       │", " ╰───────╯"]
  }

  puzzle = played.share.puzzle
  writing: [(Text, Style); 4] = [
    (" {level + 1} {if is_open { "" } else { "× " }}", Style { bold: true, reverse: has_cursor }),
    ("{puzzle.loaves}/{puzzle.workers}", Style { bold: has_cursor }),
    (words.stars(played.stars), Style { color: colors.crust, dim: not played.is_solved() }),
    (if played.is_begun() { " begun " } else { "" }, Style { color, bold: true }),
  ]

  for down, (text, style) in writing {
    frame.put(left, top + down, outline[down], Style { color, bold: has_cursor, dim: not is_open })
    frame.put(left + (tablet_width + 1 - text.char_count()) / 2, top + down, text, style)
  }
}
