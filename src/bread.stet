// Exact amounts of bread. They're counted in specks, which are so small that every piece the player
// can pick is a whole number of them. So nothing is ever rounded.

pub const fewest_parts = 2
pub const most_parts = 24

// The specks in one loaf. This is the least number that all of 2 to 24 divide.
pub const loaf = 5_354_228_880

// A size that the player can pick, named by its denominator: 4 is a quarter of a loaf.
pub type Piece = Int where fewest_parts <= it <= most_parts

// The row of sizes runs from 2 up to this denominator, so it has each `piece <= row_end`.
pub type RowEnd = Int where fewest_parts <= it <= most_parts

// The arithmetic works with any row, but a player's has to reach 1/10, which typing a 1 chooses.
pub const least_playable_row_end = 10

// The sizes that are left out when the row ends at `row_end`.
pub fn sizes_beyond(row_end: RowEnd) -> List<Piece> {
  claim every piece: Piece { result.has(piece) == (piece > row_end) }

  List.filled_by(most_parts - row_end, at => row_end + 1 + at)
}

pub fn specks(piece: Piece) -> Int {
  claim result * piece == loaf
  claim 0 < result < loaf

  loaf / piece
}

// What these pieces add up to, in specks.
pub spec fn weight(pieces: [Piece]) -> Int { pieces.sum(piece => loaf / piece) }

pub spec fn all_differ(pieces: [Piece]) -> Bool { pieces.all_distinct(piece => piece) }

// Whether `text` is a fraction that's exactly `amount` specks of a loaf.
pub spec fn spells(text: [u8], amount: Int) -> Bool {
  (before, some(after)) = text.cut('/') else return false
  top = parsed_int(before) else return false
  bottom = parsed_int(after) else return false
  bottom > 0 and top * loaf == amount * bottom
}

// Returns the top and bottom of the fraction of a loaf that this amount is.
fn lowest_terms(amount: Int) -> (Int, Int) {
  require amount > 0
  claim result.1 > 0 and result.0 * loaf == amount * result.1

  common = amount.gcd(loaf)
  (amount / common, loaf / common)
}

pub fn fraction_text(amount: Int) -> Text {
  claim spells(result, amount)

  (top, bottom) = lowest_terms(amount)
  "{top}/{bottom}"
}

// Writes unit fractions as a sum, from their denominators.
pub fn sum_text(denominators: [Int]) -> Text { denominators.map(parts => "1/{parts}").join(" + ") }

expect fraction_text(specks(4) + specks(5)) == "9/20"
expect fraction_text(1) == "1/5354228880"
expect sizes_beyond(21) == [22, 23, 24] and sizes_beyond(24).is_empty()
expect sum_text([4, 5]) == "1/4 + 1/5"

test "a fraction is written in its lowest terms" (amount: u32) {
  [top, bottom] = fraction_text(Int(amount) + 1).split('/').filter_map(part => part.to_int()) else {
    panic("it isn't a fraction")
  }

  expect top.gcd(bottom) == 1
}

test "every piece is written as its own unit fraction" {
  piece = each(fewest_parts..=most_parts)
  expect fraction_text(specks(piece)) == "1/{piece}"
}
