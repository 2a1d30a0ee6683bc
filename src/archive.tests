// Each `with Desk` below stands for another window.
import file_details
import system { FakeDisk, FakeEnv }
import ./game { Action }

with Env = FakeEnv { vars: Map.of_pairs([("HOME", "/home")]) },
  Fs, Disk, FileInfo, FileControl = FakeDisk.new(),
  Desk = DeskState.new()

const amiras_record = "/home/.local/state/loaves/scribe-amira.json"
const amiras_lock = "/home/.local/state/loaves/scribe-amira.lock"

const cut_a_ninth: List<Action> = [:digit(9), :give]
const win: List<Action> = [:digit(4), :give, :digit(5), :give]

fn record_after(actions: [Action]) -> Record {
  var game = Game.new("Amira")
  game.act(:give, 0s)  // This leaves the rules page.
  for action in actions { game.act(action, 0s) }
  game.record()
}

fn save_in_another_window(saved: Record) {
  with Desk = DeskState.new() {
    _ = open("Amira")
    write("Amira", saved)
  }
}

fn on_disk() -> Record { json.decode_saved<Record>(io.read(amiras_record)) }

test "a record comes back in any case of its name, and under no other name" {
  save_in_another_window(record_after(win))
  game = open("AMIRA")
  expect game.is_saved and game.record() == record_after(win) and game.name == "AMIRA"
  expect open("Amir").record() == record_after([])
}

test "XDG_STATE_HOME says where the folder goes" {
  Env.vars["XDG_STATE_HOME"] = "/state"
  save_in_another_window(record_after(win))
  expect Fs.files.keys().sorted()
    == ["/state/loaves/scribe-amira.json", "/state/loaves/scribe-amira.lock"]
}

test "a scribe plays in one window at a time" {
  _ = open("Amira")
  with Desk = DeskState.new() {
    expect open("amira") fails Refusal.already_playing
    expect open("Ben").is_saved
  }
}

test "a record that's cut short anywhere is refused, and left as it is" {
  set_time_limit(120s)
  whole = json.encode(record_after(win + [:hint]))
  for size in 0..whole.size {
    Fs.files[amiras_record] = whole.bytes[..size]
    expect open("Amira") fails Refusal.damaged(amiras_record)
    expect write("Amira", record_after(win)) fails Refusal.damaged(amiras_record)
    expect io.read(amiras_record) == whole.bytes[..size]
  }
}

test "a record that breaks the rules, or has parts missing or unknown, is refused" {
  (part, changed) = each(
    (`"stars":3`, `"stars":4`),
    (`"stars":3`, `"stars":0`),
    ("[4,5]", "[4,25]"),
    (`"level":0`, `"level":-1`),
    (`"level":0,`, ""),
    (`"level":0`, `"level":0,"medals":1`),
  )
  Fs.files[amiras_record] = json.encode(record_after(win)).replace(part, changed).into_bytes()
  expect open("Amira") fails Refusal.damaged(amiras_record)
}

test "a record that can't be read is refused" {
  io.make_folders(amiras_record)
  if each(true, false) { Fs.denied = [amiras_record, amiras_lock] }
  expect open("Amira") fails Refusal.unreadable(io.Error { path: amiras_record, .. })
}

test "a record that's a link is refused, so that it can't be used to change another" {
  save_in_another_window(record_after([]))
  file_details.make_symlink("scribe-amira.json", "/home/.local/state/loaves/scribe-ben.json")
  expect open("Ben") fails Refusal.unreadable(io.Error { reason: :link, .. })
  expect write("Ben", record_after(win)) fails io.Error { reason: :link, .. }
  expect on_disk() == record_after([])
}

test "with nowhere to save, a new game opens" {
  match each(0..3) {
    0 => Env.vars = Map()
    1 => Fs.files["/home/.local/state/loaves"] = []
    else => Fs.denied = ["/home/.local", "/home/.local/state/loaves"]
  }

  game = open("Amira")
  expect game.record() == record_after([]) and not game.is_saved
  expect write("Amira", record_after(win)) fails _
}

test "a record opens even if it can't be locked, and is saved once it can be" {
  save_in_another_window(record_after(cut_a_ninth))
  Fs.denied = [amiras_lock]
  game = open("Amira")
  expect game.record() == record_after(cut_a_ninth) and not game.is_saved
  Fs.denied = []
  write("Amira", record_after(win))
  expect on_disk() == record_after(win)
  with Desk = DeskState.new() { expect open("Amira") fails Refusal.already_playing }
}

test "a window never saves over stars, hints or pieces that it hasn't seen" {
  Fs.denied = [amiras_lock]
  _ = open("Amira")
  Fs.denied = []
  theirs = record_after(each(win + [:start_over], [:hint], cut_a_ninth))
  save_in_another_window(theirs)
  expect write("Amira", record_after([:next_level])) fails WouldLoseProgress {}
  expect on_disk() == theirs
}

test "a window whose lock was removed doesn't save while another has the new one" {
  _ = open("Amira")
  io.remove(amiras_lock)
  _theirs = io.lock(amiras_lock)
  expect write("Amira", record_after(win)) fails Refusal.already_playing
}

test "a folder that's removed during a game is made again" {
  _ = open("Amira")
  io.remove_tree("/home/.local")
  write("Amira", record_after(win))
  expect on_disk() == record_after(win)
}

test "wherever two saves fail, the next one works" {
  _ = open("Amira")
  Fs.failing_changes = [each(0..8), each(0..8)]
  for size in [9, 8] {
    write("Amira", record_after([:digit(size), :give])) catch _ {}
  }

  Fs.failing_changes = []
  write("Amira", record_after(win))
  expect on_disk() == record_after(win)
}
