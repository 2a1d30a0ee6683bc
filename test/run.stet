// Types into the built program, PROGRAM, on a terminal of its own, and checks what it draws.
//
// This plays only the first puzzle. Whole screens are tested with src/player.tests.
import exec
import io
import net
import settings
import tasks
import extra/tui

// Plays the program's output on `screen`, which is a terminal emulator, until that shows `text`.
fn wait_for(terminal: net.Conn, edit screen: tui.Pane, text: Str) {
  while not screen.frame(0).text().contains(text) {
    output = tasks.limit_waits(10s, () => terminal.next()) catch _ { none }
    _ = screen.push(output else panic("it didn't show {text}, but {screen.frame(0).text()}"))
  }
}

// The records go in the script's own folder, whichever one the game starts from.
fn start(from: Path = ".") -> exec.Child {
  program = settings.program("PROGRAM") else panic("PROGRAM isn't set")
  options = exec.Start {
    input: :terminal,
    output: :terminal,
    error: :terminal,
    rows: 24,
    columns: 80,
    input_permit: exec.any_input(),
    folder: from,
    settings: [exec.any_env("XDG_STATE_HOME", io.real_path("."))],
  }

  :started(child) = exec.start(program, options) else panic("it didn't start")
  child
}

fn main() {
  play_until_saving_fails()
  come_back_after_a_kill()
}

fn play_until_saving_fails() {
  child = start()
  terminal = Exec.stream(child, :input) else panic("it has no terminal")
  var screen = tui.Pane.new(80, 24, 0)
  wait_for(terminal, edit screen, "Press Enter to play")
  terminal.add("\r".bytes)
  wait_for(terminal, edit screen, "1/3 + 1/9 + 1/180")

  // The 2 is forgotten during a pause for thought, so the 3 chooses 1/3 and not 1/23.
  terminal.add("2".bytes)
  _ = tasks.sleep(3s)
  terminal.add("3\r9\r".bytes)
  wait_for(terminal, edit screen, "still short by 1/180")

  // A file in place of the game's folder makes saving fail, so that Q has stars to ask about.
  io.rename("loaves", "moved")
  io.save("loaves", "")
  terminal.add("r4\rh\r".bytes)
  wait_for(terminal, edit screen, "You beat the greedy method")
  terminal.add("q".repeat(30).bytes)
  wait_for(terminal, edit screen, "Press Y to quit, or Enter")
  terminal.add("\r".bytes)
  wait_for(terminal, edit screen, "You beat the greedy method")

  // It asks in a window that's too small to play in, too.
  if Exec.resize(terminal, 10, 40) is not :done { panic("it couldn't be resized") }
  wait_for(terminal, edit screen, "Please make the window")
  terminal.add("q".bytes)
  wait_for(terminal, edit screen, "Press Y to quit and lose")
  terminal.add("\r".bytes)
  wait_for(terminal, edit screen, "Please make the window")
  terminal.add("yqq".bytes)
  wait_for(terminal, edit screen, "Press Y to quit and lose")
  terminal.add("Y".bytes)

  // Read to the end, since it can't end while the terminal's buffer is full.
  while tasks.limit_waits(10s, () => terminal.next()) is not none {}
  if not exec.wait_for_end(child) is :exited(0) { panic("it didn't end cleanly") }
  io.remove("loaves")
  io.rename("moved", "loaves")
}

fn come_back_after_a_kill() {
  first = start()
  terminal = Exec.stream(first, :input) else panic("it has no terminal")
  var screen = tui.Pane.new(80, 24, 0)
  wait_for(terminal, edit screen, "You have 0 stars")
  terminal.add("\r".bytes)
  wait_for(terminal, edit screen, "still short by 1/180")
  terminal.add("r4\r5\r".bytes)
  wait_for(terminal, edit screen, "You beat the greedy method")

  second = start()
  refused = Exec.stream(second, :input) else panic("it has no terminal")
  screen = tui.Pane.new(80, 24, 0)
  wait_for(refused, edit screen, "Guest is already playing")
  if not exec.wait_for_end(second) is :exited(1) { panic("it wasn't refused with status 1") }

  _ = exec.stop(first, :kill, 1s)
  io.make_folders("elsewhere")
  third = start(from: "elsewhere")
  again = Exec.stream(third, :input) else panic("it has no terminal")
  screen = tui.Pane.new(80, 24, 0)
  wait_for(again, edit screen, "You have 3 stars")
  _ = take third
}
