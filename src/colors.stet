// The game's colors. They're middle tones, so that they show on a dark terminal and on a light one.
import extra/tui { Color }

pub const crust = Color.rgb(222, 164, 74)
pub const skin = Color.rgb(196, 130, 84)
pub const good = Color.rgb(60, 176, 96)
pub const warning = Color.rgb(226, 88, 72)
pub const advice = Color.rgb(64, 156, 220)

// The hues of 1/2 to 1/24, in degrees. Sizes that are neighbors, or that win a level together, are
// far apart, and none is near the color of uncut bread.
const hues = [
  110, 256, 356, 160, 212, 292, 224, 336, 192, 326, 172, 280, 8, 182, 316, 202, 90, 268, 140, 304,
  75, 240, 346,
]

// The greedy method's smaller pieces use the same hues again.
pub fn of_piece(parts: Int, is_shaded: Bool = false) -> Color {
  hue = hues[(parts - 2) % hues.size]
  brightest = if is_shaded { 160 } else { 220 }
  :rgb(channel(hue, 0, brightest), channel(hue, 120, brightest), channel(hue, 240, brightest))
}

// A channel is brightest within 60 degrees of its own hue, and dimmest beyond 120.
fn channel(hue: Int, own_hue: Int, brightest: Int) -> u8 {
  distance = ((hue - own_hue + 180).floor_mod(360) - 180).abs()
  strength = (120 - distance).clamp(0, 60)
  u8(brightest * (40 + strength) / 100)
}

test "no two sizes share a color" {
  (one, other) = (each(2..=24), each(2..=24))
  expect (of_piece(one) == of_piece(other)) == (one == other)
}
