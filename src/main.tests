// These tests run the real main on a fake terminal. Time is simulated, so waiting takes no time.
import sockets { FakeSignals }
import system { FakeDisk, FakeEnv, FakeLog, FakeStdin, FakeStdout }
import unix { FakeProcess, FakeTerminal }
import extra/tui

with Env = FakeEnv.new(),
  Fs, Disk, FileInfo, FileControl = FakeDisk.new(),
  Log = FakeLog.new(),
  Process = FakeProcess.new(),
  Signals = FakeSignals.new(),
  Stdin = FakeStdin { input: [], stays_open: true },
  Stdout, Console = FakeStdout.new(),
  Terminal = FakeTerminal.new()

// What the terminal showed just before the program put it back.
fn last_screen() -> Text {
  (drawn, _) = Stdout.out.cut_bytes("\x1b[?1049l")
  var screen = tui.Pane.new(80, 24, 0)
  _ = screen.push(drawn)
  screen.frame(0).text()
}

test "q quits, and the terminal is put back" {
  // If the q were lost, the program would rightly keep running.
  run_as_written()
  Stdin.after(1s, "\r")
  Stdin.after(2s, "q")
  expect main() == 0 and Terminal.mode is :normal
  expect Stdout.out.contains("Share 9 loaves among 20 brick makers")
}

// Nothing is drawn during the pause, so this shows that a key is timed as it arrives.
test "a 2 joins the next digit only within a second and a half" {
  run_as_written()
  (pause, shortfall) = each((1400ms, "187/460"), (1600ms, "7/60"))
  Stdin.after(1s, "\r")
  Stdin.after(5s, "2")
  Stdin.after(5s + pause, "3")
  Stdin.after(10s, "\r")
  Stdin.after(11s, "q")
  expect main() == 0 and last_screen().contains("short by {shortfall} of a loaf")
}

test "Ctrl-C isn't a success" {
  run_as_written()
  Stdin.after(1s, "\x03")
  expect main() == 130
}

test "the terminal is put back after SIGTERM" {
  run_as_written()  // If the signal were lost, the program would rightly keep running.
  Signals.after(1s, :term)
  _ = main()
  expect Terminal.mode is :normal and Signals.exit_signal == :term
}

test "it says so if there's no terminal" {
  Terminal.attached = false
  expect main() == 1 and Log.lines.any(line => line.contains("can't use the terminal"))
}

test "the rules page gives the name as it was typed, or else Guest" {
  run_as_written()
  name = each<Text?>("aMIRA", none)
  if name is some(typed) { Env.arguments = [typed] }
  Stdin.after(1s, "q")
  expect main() == 0 and last_screen().contains("Welcome, {name else "Guest"}! You have 0 stars.")
}

test "a bad name gets a message and status 2" {
  run_as_written()
  Env.arguments = [each("../Ben", "Ben Ali", "Abcdefghijklm", "")]
  expect main() == 2 and Log.lines.any(line => line.contains("1 to 12 letters A to Z or digits"))
}
