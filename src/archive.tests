// Each `with Desk` below stands for another window.
import file_details
import system { FakeDisk, FakeEnv }
import unix { FakeProcess, OperatingSystem }
import ./bread { Piece }
import ./game { Action }
import ./helpers { played }

with Env = FakeEnv { vars: Map.of_pairs([("HOME", "/home")]) },
  Fs, Disk, FileInfo, FileControl = FakeDisk.new(),
  Process = FakeProcess.new(),
  Desk = DeskState.new()

const amiras_record = "/home/.local/state/loaves/scribe-amira.json"
const amiras_lock = "/home/.local/state/loaves/scribe-amira.lock"

const cut_a_ninth: List<Action> = [:digit(9), :give]
const win: List<Action> = [:digit(4), :give, :digit(5), :give]

fn record_after(actions: [Action]) -> Record { played(actions).record() }

fn save_in_another_window(saved: Record) {
  with Desk = DeskState.new() {
    _ = open("Amira")
    write("Amira", saved)
  }
}

fn on_disk() -> Record { json.decode_saved<Record>(io.read(amiras_record)) }

data RunningOn { kind: OperatingSystem }

RunningOn is Process {
  fn system(self) -> OperatingSystem { @kind }

  forward pid, user, group, identity, groups, is_alive, resource_limit, priority, host_name
  forward program_name, program_path, uname, cpu_count, cpus, resource_usage, read_clock
}

// What's done in one puzzle. Neither of the first two can be won with pieces this small.
data Visit { is_hinted: Bool, is_won: Bool, left_cut: Cut }
type Cut = List<SmallPiece> where it.size <= 3
type SmallPiece = Piece where it >= 8

fn record_of(visits: [Visit; 2]) -> Record {
  var actions = List<Action>()
  for at, visit in visits {
    if visit.is_hinted { actions.push(:hint) }
    if visit.is_won {
      actions += [:digit(4), :give, :digit([5, 7][at]), :give, :start_over]
    }

    for piece in visit.left_cut { actions += [:digit(piece / 10), :digit(piece % 10), :give] }
    actions.push(:next_level)
  }

  record_after(actions)
}

fn Visit.stars(self) -> Int {
  if not @is_won { 0 } else if @is_hinted { 2 } else { 3 }
}

test "a record comes back in any case of its name, and under no other name" {
  save_in_another_window(record_after(win))
  sitting = open("AMIRA")
  expect sitting.is_saved
    and sitting.game.record() == record_after(win)
    and sitting.game.name == "AMIRA"
  expect open("Amir").game.record() == record_after([])
}

test "XDG_STATE_HOME says where the folder goes" {
  Env.vars["XDG_STATE_HOME"] = "/state"
  save_in_another_window(record_after(win))
  expect Fs.files.keys().sorted()
    == ["/state/loaves/scribe-amira.json", "/state/loaves/scribe-amira.lock"]
}

test "the record is under the first variable that suits the system and holds a full path" {
  set_time_limit(120s)
  kind = each(OperatingSystem.all)
  (full, partial): (List<Text>, List<Text>) = if kind is :windows {
    (["C:/", `d:\`, `\\server\share\`, "//server/share/"], ["", "./", "C:", `\`, "/"])
  } else {
    (["/"], ["", "./", "../", "~/", `C:\`])
  }

  (root, stray) = (each(full), each(partial))
  Env.vars = Map()
  var places = List<Text>()
  for (variable, below) in [
    ("XDG_STATE_HOME", ""),
    ("LOCALAPPDATA", ""),
    ("HOME", "/.local/state"),
  ] {
    is_full = each(true, false)
    Env.vars[variable] = "{if is_full { root } else { stray }}{variable}"
    if is_full and (variable != "LOCALAPPDATA" or kind is :windows) {
      places.push("{variable}{below}/loaves/scribe-amira.json")
    }
  }

  with Process = RunningOn { kind } { _ = OnDisk {}.save("Amira", record_after(win)) }
  if places.first() is some(place) {
    expect Fs.files.size == 2 and Fs.files.any((path, _) => path.ends_with(place))
  } else {
    expect Fs.changes_tried == 0
  }
}

test "an empty variable counts as unset" {
  Env.vars["XDG_STATE_HOME"] = ""
  save_in_another_window(record_after(win))
  expect on_disk() == record_after(win)
}

test "a scribe plays in one window at a time" {
  _ = open("Amira")
  with Desk = DeskState.new() {
    expect open("amira") fails Refusal.already_playing
    expect open("Ben").is_saved
  }
}

test "a record that's cut short anywhere is refused, and left as it is" {
  set_time_limit(120s)
  whole = json.encode(record_after(win + [:hint]))
  for size in 0..whole.size {
    Fs.files[amiras_record] = whole.bytes[..size]
    expect open("Amira") fails Refusal.damaged(amiras_record)
    expect write("Amira", record_after(win)) fails Refusal.damaged(amiras_record)
    expect io.read(amiras_record) == whole.bytes[..size]
  }
}

test "a record that breaks the rules, or has parts missing or unknown, is refused" {
  (part, changed) = each(
    (`"stars":3`, `"stars":4`),
    (`"stars":3`, `"stars":0`),
    ("[4,5]", "[4,25]"),
    (`"level":0`, `"level":-1`),
    (`"level":0,`, ""),
    (`"level":0`, `"level":0,"medals":1`),
  )
  Fs.files[amiras_record] = json.encode(record_after(win)).replace(part, changed).into_bytes()
  expect open("Amira") fails Refusal.damaged(amiras_record)
}

test "a record that can't be read is refused" {
  io.make_folders(amiras_record)
  if each(true, false) { Fs.denied = [amiras_record, amiras_lock] }
  expect open("Amira") fails Refusal.unreadable(io.Error { path: amiras_record, .. })
}

test "a record that's a link is refused, so that it can't be used to change another" {
  save_in_another_window(record_after([]))
  file_details.make_symlink("scribe-amira.json", "/home/.local/state/loaves/scribe-ben.json")
  expect open("Ben") fails Refusal.unreadable(io.Error { reason: :link, .. })
  expect write("Ben", record_after(win)) fails io.Error { reason: :link, .. }
  expect on_disk() == record_after([])
}

test "with nowhere to save, a new game opens" {
  match each(0..3) {
    0 => Env.vars = Map()
    1 => Fs.files["/home/.local/state/loaves"] = []
    else => Fs.denied = ["/home/.local", "/home/.local/state/loaves"]
  }

  sitting = open("Amira")
  expect sitting.game.record() == record_after([]) and not sitting.is_saved
  expect write("Amira", record_after(win)) fails _
}

test "a record opens even if it can't be locked, and is saved once it can be" {
  save_in_another_window(record_after(cut_a_ninth))
  Fs.denied = [amiras_lock]
  sitting = open("Amira")
  expect sitting.game.record() == record_after(cut_a_ninth) and not sitting.is_saved
  Fs.denied = []
  write("Amira", record_after(win))
  expect on_disk() == record_after(win)
  with Desk = DeskState.new() { expect open("Amira") fails Refusal.already_playing }
}

test "a window never saves over stars or hints that it hasn't seen" {
  Fs.denied = [amiras_lock]
  _ = open("Amira")
  Fs.denied = []
  theirs = record_after(each(win + [:start_over], [:hint]))
  save_in_another_window(theirs)
  expect write("Amira", record_after([:next_level])) fails WouldLoseProgress {}
  expect on_disk() == theirs
}

test "a window's pieces replace another window's" {
  Fs.denied = [amiras_lock]
  _ = open("Amira")
  Fs.denied = []
  save_in_another_window(record_after(cut_a_ninth))
  write("Amira", record_after([:next_level]))
  expect on_disk() == record_after([:next_level])
}

test "a save replaces any record, unless that would lose a star or a paid hint" (
  theirs: [Visit; 2],
  mine: [Visit; 2],
) {
  set_time_limit(120s)
  _ = open("Amira")
  io.save(amiras_record, json.encode(record_of(theirs)))
  would_lose = [0, 1].any(at => {
    theirs[at].stars() > mine[at].stars() or theirs[at].is_hinted and not mine[at].is_hinted
  })

  expect (OnDisk {}.save("Amira", record_of(mine)) is :saved) != would_lose
  expect on_disk() == record_of(if would_lose { theirs } else { mine })
}

test "a window whose lock was removed doesn't save while another has the new one" {
  _ = open("Amira")
  io.remove(amiras_lock)
  _theirs = io.lock(amiras_lock)
  expect write("Amira", record_after(win)) fails Refusal.already_playing
}

test "a folder that's removed during a game is made again" {
  _ = open("Amira")
  io.remove_tree("/home/.local")
  write("Amira", record_after(win))
  expect on_disk() == record_after(win)
}

test "wherever two saves fail, the next one works" {
  _ = open("Amira")
  Fs.failing_changes = [each(0..8), each(0..8)]
  for size in [9, 8] {
    write("Amira", record_after([:digit(size), :give])) catch _ {}
  }

  Fs.failing_changes = []
  write("Amira", record_after(win))
  expect on_disk() == record_after(win)
}

test "a save says when the folder itself can't be reached" {
  _ = open("Amira")
  blocked: Path = if each(true, false) { "/home/.local/state/loaves" } else { "/home/.local" }
  io.rename(blocked, "/away")
  match each(0..3) {
    0 => file_details.make_symlink("/disk", blocked)
    1 => io.save(blocked, "")
    else => {
      io.rename("/away", blocked)
      file_details.chmod(blocked, 0)
    }
  }

  expect OnDisk {}.save("Amira", record_after(win)) is :out_of_reach
}

test "a folder that was deleted and can't be made again isn't just out of reach" {
  _ = open("Amira")
  io.remove_tree("/home/.local/state/loaves")
  file_details.chmod("/home/.local/state", 0o555)
  expect OnDisk {}.save("Amira", record_after(win)) is :failed
}
