// The method that the player has to beat: always take the biggest unit fraction that fits.

// Whether each of these unit fractions is the biggest that fits in what's left of top/bottom, and
// they leave nothing over.
pub spec fn is_greedy(denominators: [Int], top: Int, bottom: Int) -> Bool {
  parts = denominators.first() else return top == 0
  fits = bottom <= top * parts
  bigger_fits = bottom <= top * (parts - 1)
  fits and not bigger_fits and is_greedy(denominators[1..], top * parts - bottom, bottom * parts)
}

// Returns the denominators of the greedy answer for top/bottom. They grow very fast, so this
// overflows and panics for some fractions, such as 5/121.
pub fn split(top: Int, bottom: Int) -> List<Int> {
  require top >= 0, bottom > 0
  claim is_greedy(result, top, bottom)

  if top == 0 { return [] }
  parts = bottom.ceil_div(top)
  [parts] + split(top * parts - bottom, bottom * parts)
}

expect split(9, 20) == [3, 9, 180]
expect split(1, 7) == [7]
expect split(6, 8) == [2, 4]
expect split(4, 17) == [5, 29, 1233, 3_039_345]
