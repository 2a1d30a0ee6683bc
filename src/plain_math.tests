// A plain model of the arithmetic, which works in ordinary fractions. It knows nothing of specks,
// and calls none of the game's code.

// Lists the greedy method's pieces, finding each by trying a half, a third and so on.
pub fn greedy(loaves: Int, workers: Int) -> List<Int> {
  var top = loaves, bottom = workers, sizes = List<Int>(), parts = 2
  while bottom % top != 0 {
    while top * parts < bottom { parts += 1 }
    (top, bottom) = (top * parts - bottom, bottom * parts)
    sizes.push(parts)
  }

  sizes + [bottom / top]  // What's left is a unit fraction.
}

// Lists every choice of up to `most` different sizes.
pub fn choices(most: Int) -> List<List<Int>> {
  var found: List<List<Int>> = [[]]
  for size in 2..=24 {
    found += found.filter(choice => choice.size < most).map(choice => choice + [size])
  }

  found
}

pub fn is_exact(sizes: [Int], loaves: Int, workers: Int) -> Bool {
  var top = 0, bottom = 1
  for size in sizes { (top, bottom) = (top * size + bottom, bottom * size) }
  top * workers == bottom * loaves
}

pub fn wins(loaves: Int, workers: Int) -> List<List<Int>> {
  choices(greedy(loaves, workers).size - 1).filter(choice => is_exact(choice, loaves, workers))
}
