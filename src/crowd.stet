// The workers, who wait in a line and cheer when the player wins.
import extra/tui { Frame, Style }
import ./colors

pub const height = 2

// `beat` counts up while they're cheering, and sends a wave along the line.
pub fn draw(edit frame: Frame, workers: Int, beat: Int?) {
  is_roomy = workers * 4 <= frame.columns
  step = max(min(frame.columns / workers, 6), 1)
  left = (frame.columns - step * workers) / 2
  for worker in 0..workers {
    is_cheering = beat is some(now) and (worker - now).floor_mod(8) < 5
    (head, body) = figure(is_roomy, is_cheering)
    color = if is_cheering { colors.good } else { colors.skin }
    frame.put(left + worker * step, 0, head, Style { color })
    frame.put(left + worker * step, 1, body, Style { color })
  }
}

table figure(is_roomy: Bool, is_cheering: Bool) -> (Str, Str) {
  true  | true  => ("\\o/", " Λ ")
  true  | false => (" o ", "/Λ\\")
  false | true  => ("o", "Y")
  false | false => ("o", "Λ")
}

test "every worker is drawn" {
  workers = each(20, 35, 72)
  var frame = Frame.new((each(72, 200), height))
  draw(edit frame, workers, each<Int?>(none, 3))
  expect frame.text().count("o") == workers
}
