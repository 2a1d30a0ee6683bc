// One worker's portion, magnified to the width of the screen: the player's, and the greedy one.
import extra/tui { Frame, Style }
import ./bread { Piece, loaf, specks }
import ./colors
import ./share { Share }

type Look = handed_out(parts: Int) | preview(Piece) | missing
data Segment { amount: Int, look: Look }

// If the selected piece could be handed out, this shows how much of the gap it would fill.
pub fn draw_share(edit frame: Frame, share: Share, selected: Piece) {
  var segments =
    share.pieces.map(piece => Segment { amount: specks(piece), look: :handed_out(piece) })
  var missing = share.gap
  if share.refusal(selected) is none {
    segments.push(Segment { amount: specks(selected), look: :preview(selected) })
    missing -= specks(selected)
  }

  if missing > 0 { segments.push(Segment { amount: missing, look: :missing }) }
  draw(edit frame, segments)
}

// Greedy pieces needn't be whole specks, so these amounts are rounded. They only size the picture.
pub fn draw_greedy(edit frame: Frame, denominators: [Int]) {
  segments = denominators.map(parts => Segment { amount: loaf / parts, look: :handed_out(parts) })
  draw(edit frame, segments)
}

// Returns the column where each amount ends. They're to scale, except that each gets at least one
// cell, so that a crumb never vanishes.
fn right_edges(amounts: [Int], width: Int) -> List<Int> {
  total = amounts.sum()
  var edges = List<Int>(), so_far = 0, edge = 0
  for at, amount in amounts {
    so_far += amount
    still_to_come = amounts.size - 1 - at
    to_scale = (so_far * width + total / 2) / total
    edge = min(max(to_scale, edge + 1), width - still_to_come)
    edges.push(edge)
  }

  edges
}

fn draw(edit frame: Frame, segments: [Segment]) {
  var left = 0
  for at, right in right_edges(segments.map(segment => segment.amount), frame.columns) {
    draw_segment(edit frame, segments[at].look, left, right - left)
    left = right
  }
}

fn draw_segment(edit frame: Frame, look: Look, left: Int, width: Int) {
  (edge, fill, label, style) = match look {
    :handed_out(parts) =>
      ("▏", " ", "1/{parts}", Style { color: colors.of_piece(parts), reverse: true, bold: true })
    :preview(piece) => ("▒", "▒", " 1/{piece}? ", Style { color: colors.of_piece(piece) })
    :missing => ("░", "░", "", Style { color: colors.crust, dim: true })
  }

  for row in 0..frame.rows {
    for cell in 0..width {
      frame.put(left + cell, row, if cell == 0 { edge } else { fill }, style)
    }
  }

  if label.size < width {
    frame.put(left + (width - label.size + 1) / 2, (frame.rows - 1) / 2, label, style)
  }
}
