// The picture of all the loaves, with the cuts that have been made in them.
import extra/tui { Frame, Style }
import ./bread { Piece, loaf, specks }
import ./colors
import ./share { Share }

const space_between = 2

// One worker's piece. They're numbered so that neighbors can be told apart.
data Cut { piece: Piece, worker: Int }

// The loaves are cut in order, as if they lay end to end. Returns none for bread that's uncut.
fn cut_at(share: Share, speck: Int) -> Cut? {
  var offset = speck
  for piece in share.pieces {
    worker = offset / specks(piece)
    if worker < share.puzzle.workers { return Cut { piece, worker } }
    offset -= specks(piece) * share.puzzle.workers
  }

  none
}

// A cell shows what's at its middle, except that the very last shows the last speck. So bread
// that's left over can always be seen, however little there is.
fn speck_shown(share: Share, index: Int, cell: Int, width: Int) -> Int {
  if index == share.puzzle.loaves - 1 and cell == width - 1 { return (index + 1) * loaf - 1 }
  index * loaf + (2 * cell + 1) * loaf / (2 * width)
}

// Makes the loaves as long as the frame allows, and then as thick.
pub fn draw(edit frame: Frame, share: Share) {
  if frame.rows == 0 { return }
  count = share.puzzle.loaves
  across = count.ceil_div(frame.rows)
  down = count.ceil_div(across)
  width = (frame.columns + space_between) / across - space_between
  height = frame.rows / down
  top = (frame.rows - down * height) / 2
  for index in 0..count {
    corner = (index % across * (width + space_between), top + index / across * height)
    draw_loaf(edit frame, share, index, corner, (width, height))
  }
}

fn draw_loaf(edit frame: Frame, share: Share, index: Int, corner: (Int, Int), size: (Int, Int)) {
  (width, height) = size

  // Each row starts on the other shade, as in brickwork, so that the pieces can be counted.
  var previous: Cut? = none, is_shaded = corner.1 / height % 2 == 0
  for cell in 0..width {
    cut = cut_at(share, speck_shown(share, index, cell, width))
    if cut != previous { is_shaded = not is_shaded }
    previous = cut

    // Cut pieces are lower than whole bread, and of two heights, so they show without color too.
    (crown, color) = match cut {
      none => ("▇", colors.crust)
      some(Cut { piece, .. }) =>
        (if is_shaded { "▅" } else { "▆" }, colors.of_piece(piece, is_shaded))
    }

    for row in 0..height {
      frame.put(corner.0 + cell, corner.1 + row, if row == 0 { crown } else { "█" }, Style {
        color,
      })
    }
  }
}
