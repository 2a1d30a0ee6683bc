// Plays generated moves beside the plain model.
import ./bread
import ./player { FakeRecords, Pair, SmallestOption, every_key }
import ./saving { Records }

with Records = FakeRecords {}

// Single keys seldom get far, so some moves are several of them.
type Move =
  | key(u8)
  | hand_out(bread.Piece)
  | take_back(bread.Piece)
  | obey_hint
  | win
  | next
  | wait(tenths_of_a_second: u8)
  | type_slowly(bread.Piece, tenths_of_a_second: u8)
  | in_small_window(u8, u8)
  | set_saving_fails(Bool)
  | delete_record
  | quit
  | restart
  | restart_with(SmallestOption)
  | on_map(u8, u8, u8)

type Moves = List<Move> where it.size <= 25

fn key_chosen_by(choice: u8) -> Text { every_key[choice % every_key.size] }

test "whatever is played, the screen agrees with the plain model" (
  start: u8,
  is_failing_at_first: Bool,
  moves: Moves,
) {
  set_time_limit(120s)
  var pair = Pair.new()
  pair.set_saving_fails(is_failing_at_first)
  pair.press(if start % 24 < 12 { "n".repeat(start % 24) } else { "p".repeat(24 - start % 24) })
  for move in moves {
    match move {
      :key(choice) => pair.press(key_chosen_by(choice))
      :hand_out(size) => pair.press("{size}\r")
      :take_back(size) => pair.press("{size}u")
      :obey_hint => pair.obey_hint()
      :win => pair.win()
      :next => pair.press("n")
      :in_small_window(first, second) =>
        pair.press_in_small_window(key_chosen_by(first) + key_chosen_by(second))
      :set_saving_fails(is_failing) => pair.set_saving_fails(is_failing)
      :on_map(first, second, third) => pair.press(
        "m{["←", "→", "↑", "↓"][first % 4]}{key_chosen_by(second)}{key_chosen_by(third)}"
      )
      :delete_record => pair.delete_record()
      :quit => pair.press("q")
      :restart => pair.restart()
      :restart_with(row_end) => pair.restart(row_end)
      :wait(tenths) => pair.wait(100ms * tenths)
      :type_slowly(size, tenths) => for digit in "{size}".chars {
        pair.press("{digit}")
        pair.wait(100ms * tenths)
      }
    }
  }
}
