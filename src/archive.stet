// The folder of records. Each scribe has a record there, and a file that's locked while they play.
import io
import json
import settings
import unix { OperatingSystem }
import ./game { Game }
import ./record { Record }
import ./saving { Records }
import ./scribe { Name }

pub type Refusal = already_playing | unreadable(io.Error) | damaged(file: Text)

type NowhereToSave {}
type WouldLoseProgress {}

pub shared port Desk = DeskState { holds, hold }

// What one window remembers between saves.
pub type DeskState { lock: (io.File, io.Stat)? = none }

pub fn DeskState.new() -> DeskState { DeskState {} }

fn DeskState.holds(self, found: io.Stat) -> Bool {
  @lock is some((_, locked)) and locked.is_same_file(found)
}

fn DeskState.hold(edit self, take file: io.File, stat: io.Stat) { @lock = (file, stat) }

fn folder() -> Path {
  system = Process.system()
  chosen = if is_full_path(Env.get("XDG_STATE_HOME") else "", system) {
    settings.path("XDG_STATE_HOME/loaves")
  } else if system is :windows and is_full_path(Env.get("LOCALAPPDATA") else "", system) {
    settings.path("LOCALAPPDATA/loaves")
  } else if is_full_path(Env.get("HOME") else "", system) {
    settings.path("HOME/.local/state/loaves")
  } else {
    none
  }

  chosen else fail NowhereToSave {}
}

// Whether it names the same place from any folder. On Windows, that takes a drive's root or a
// server.
fn is_full_path(path: Str, system: OperatingSystem) -> Bool {
  if system is not :windows { return path.starts_with("/") }
  path.bytes is ['A'..='Z' | 'a'..='z', ':', '/' | '\\', ..] | ['/' | '\\', '/' | '\\', ..]
}

// The prefix keeps a scribe called Con or Aux from naming one of Windows' devices.
fn file_of(name: Name, extension: Str) -> Path {
  "{folder()}/scribe-{name.lower_ascii()}.{extension}"
}

// Returns the scribe's game, which is marked as not saved if there's nowhere to save it.
pub fn open(name: Name) -> Game {
  var is_locked = true
  lock(name) catch e {
    if e is Refusal(refusal) { fail refusal }
    is_locked = false
  }

  // A record may turn up later, as when a disk is plugged in, so `write` looks again.
  var game = Game.new(name)
  if find_record(name) is some(path) {
    found = load(name, path) catch io.Error(reason) { fail Refusal.unreadable(reason) }
    game = found else game
  }

  if not is_locked { game.note_save(has_worked: false) }
  game
}

// Returns where the record would be, or none if the game's folder can't be found.
fn find_record(name: Name) -> Path? {
  (if io.stat(folder())?.kind == :folder { file_of(name, "json") } else { none }) catch _ { none }
}

pub data OnDisk {}

pub OnDisk is Records {
  fn save(self, name: Name, saved: Record) -> Records.save {
    claim if result is :saved { write(name, saved) returned _ }

    write(name, saved) catch e {
      is_way_missing = e is io.Error(io.Error { reason: :missing, .. })
      return if is_out_of_reach(name, is_way_missing) { :out_of_reach } else { :failed }
    }

    :saved
  }

  fn look(self, name: Name) -> Records.look {
    found = load(name, file_of(name, "json")) catch _ { none }
    if found is some(game) { :found(game.record()) } else { :not_found }
  }
}

// A folder that was deleted looks just like one behind a link to a disk that's away. But only the
// second makes a save fail because something on the way is missing.
fn is_out_of_reach(name: Name, is_way_missing: Bool) -> Bool {
  _ = io.stat_no_follow(file_of(name, "json")) catch _ { return true }
  is_way_missing and find_record(name) is none
}

// A window that was without the lock for a while may find another window's progress in the record,
// so this looks before it writes. Pieces cost nothing, so those are simply replaced.
fn write(name: Name, now: Record) {
  // It writes only with the lock, to the file that it just read, and keeps every star and paid
  // hint that's there.
  claim before io.save(path, contents, _) {
    lock(name) returned _
      and last file_of(name, _) returned own
      and path == own
      and json.spells(contents, now)
      and last load(name, path) returned found
      and if found is some(was) {
        every at, played in was.rounds {
          at < now.puzzles.size
            and now.puzzles[at].stars >= played.stars
            and every advice in played.progress().hints { now.puzzles[at].hints.has(advice) }
        }
      }
  }

  claim if succeeds { io.save returned _ }

  lock(name)
  path = file_of(name, "json")
  if load(name, path) is some(was) and not now.keeps_stars_and_hints_of(was.record()) {
    fail WouldLoseProgress {}
  }

  io.save(path, json.encode(now))
}

// Takes the scribe's lock, unless this window has it. One whose file was removed keeps nobody out,
// so it's taken again. The system lets go of it however the program ends.
fn lock(name: Name) {
  path = file_of(name, "lock")
  if io.stat(path) is some(found) and Desk.holds(found) { return }
  io.make_folders(folder())
  file = io.open_to_write(path, durable: false)
  file.lock(0s) catch io.Error { reason: :busy, .. } { fail Refusal.already_playing }
  stat = file.stat()
  Desk.hold(file, stat)
}

fn load(name: Name, path: Path) -> Game? {
  found = try io.stat_no_follow(path)

  // A link could lead to another scribe's record, or out of the folder.
  if found.kind is :link { fail io.error(path, :link) }
  damaged = Refusal.damaged(path.display())
  saved = json.decode_saved<Record>(io.read(path)) catch json.Error(_) { fail damaged }
  Game.restore(name, saved) else fail damaged
}
