// The row of sizes to choose from, each written as a 1 over its denominator.
import extra/tui { Frame, Style }
import ./bread { Piece, RowEnd, fewest_parts }
import ./colors
import ./share { Share }

pub const height = 2

pub fn draw(edit frame: Frame, share: Share, selected: Piece, row_end: RowEnd) {
  count = row_end - fewest_parts + 1
  step = frame.columns / count
  left = (frame.columns - step * count) / 2
  for piece in fewest_parts..=row_end {
    refusal = share.refusal(piece)
    is_used = refusal is some(:already_used)
    style = Style {
      color: if refusal is some(:too_big(_)) { :usual } else { colors.of_piece(piece) },
      dim: refusal is some(:too_big(_)),
      bold: piece == selected,
      reverse: piece == selected,
    }

    column = left + (piece - fewest_parts) * step + 1
    if piece == selected {
      for row in 0..height { frame.put(column - 1, row, "    ", style) }
    }

    frame.put(column, 0, if is_used { " ✓" } else { " 1" }, Style { ..style, underline: true })
    frame.put(column, 1, "{piece}".pad_start(2), style)
  }
}
