// The folder of records. Each scribe has a record there, and a file that's locked while they play.
import io
import json
import settings
import unix { OperatingSystem }
import ./record { Record }
import ./saving { Records, Sitting }
import ./scribe { Name }

pub type Refusal = already_playing | unreadable(io.Error) | damaged(file: Text)

type NowhereToSave {}
type WouldLoseProgress {}

pub shared port Desk = DeskState { holds, hold }

// What one window remembers between saves.
pub type DeskState { lock: (io.File, io.Stat)? = none }

pub fn DeskState.new() -> DeskState { DeskState {} }

fn DeskState.holds(self, found: io.Stat) -> Bool {
  @lock is some((_, locked)) and locked.is_same_file(found)
}

fn DeskState.hold(edit self, take file: io.File, stat: io.Stat) { @lock = (file, stat) }

fn folder() -> Path {
  system = Process.system()
  chosen = if is_full_path(Env.get("XDG_STATE_HOME") else "", system) {
    settings.path("XDG_STATE_HOME/loaves")
  } else if system is :windows and is_full_path(Env.get("LOCALAPPDATA") else "", system) {
    settings.path("LOCALAPPDATA/loaves")
  } else if is_full_path(Env.get("HOME") else "", system) {
    settings.path("HOME/.local/state/loaves")
  } else {
    none
  }

  chosen else fail NowhereToSave {}
}

// Whether it names the same place from any folder. On Windows, that takes a drive's root or a
// server.
fn is_full_path(path: Str, system: OperatingSystem) -> Bool {
  if system is not :windows { return path.starts_with("/") }
  path.bytes is ['A'..='Z' | 'a'..='z', ':', '/' | '\\', ..] | ['/' | '\\', '/' | '\\', ..]
}

// The prefix keeps a scribe called Con or Aux from naming one of Windows' devices.
fn file_of(name: Name, extension: Str) -> Path {
  "{folder()}/scribe-{name.lower_ascii()}.{extension}"
}

// Begins the scribe's sitting. If their lock can't be made, there's nowhere to save it for now.
pub fn open(name: Name) -> Sitting {
  var is_locked = true
  lock(name) catch e {
    if e is Refusal(refusal) { fail refusal }
    is_locked = false
  }

  resume(name, can_save: is_locked) else Sitting.new(name, can_save: is_locked)
}

// Returns none if there's no record, or no folder to look in. A record may turn up later, as when a
// disk is plugged in, so `write` looks again.
fn resume(name: Name, can_save: Bool) -> Sitting? {
  path = file_of(name, "json") catch _ { return none }
  if not has_folder() { return none }
  found = decode(path) catch io.Error(reason) { fail Refusal.unreadable(reason) }
  Sitting.restore(name, try found, can_save) else fail damaged(path)
}

fn has_folder() -> Bool {
  (io.stat(folder())?.kind == :folder) catch _ { false }
}

pub data OnDisk {}

pub OnDisk is Records {
  fn save(self, name: Name, saved: Record) -> Records.save {
    claim if result is :saved { write(name, saved) returned _ }

    write(name, saved) catch e {
      if not can_look_for_record(name) { return :out_of_reach }
      if e is io.Error(failure) and is_from_dead_link(failure) { return :out_of_reach }
      return :failed
    }

    :saved
  }

  fn look(self, name: Name) -> Records.look {
    found = load(file_of(name, "json")) catch _ { return :unusable }
    if found is some(saved) { :usable(saved) } else { :unusable }
  }
}

// Whether the system will say if the record exists, which it does even when the folder is missing.
// It won't if no variable names a folder, if that can't be looked into, or if a file is in its way.
fn can_look_for_record(name: Name) -> Bool {
  _ = io.stat_no_follow(file_of(name, "json")) catch _ { return false }
  true
}

// A folder behind a link to a disk that's away looks just like one that was deleted. But a save
// makes a deleted folder again, so only the link makes it fail because something is missing.
fn is_from_dead_link(failure: io.Error) -> Bool { failure.reason is :missing and not has_folder() }

// A window that was without the lock for a while may find another window's progress in the record,
// so this looks before it writes. Pieces cost nothing, so those are simply replaced.
fn write(name: Name, now: Record) {
  // It writes only with the lock, to the file that it just read, and keeps every star and paid
  // hint that's there.
  claim before io.save(path, contents, _) {
    lock(name) returned _
      and last file_of(name, _) returned own
      and path == own
      and json.spells(contents, now)
      and last load(path) returned found
      and if found is some(was) {
        every at, played in was.puzzles {
          at < now.puzzles.size
            and now.puzzles[at].stars >= played.stars
            and every advice in played.hints { now.puzzles[at].hints.has(advice) }
        }
      }
  }

  claim if succeeds { io.save returned _ }

  lock(name)
  path = file_of(name, "json")
  if load(path) is some(was) and not now.keeps_stars_and_hints_of(was) { fail WouldLoseProgress {} }

  io.save(path, json.encode(now))
}

// Takes the scribe's lock, unless this window has it. One whose file was removed keeps nobody out,
// so it's taken again. The system lets go of it however the program ends.
fn lock(name: Name) {
  path = file_of(name, "lock")
  if io.stat(path) is some(found) and Desk.holds(found) { return }
  io.make_folders(folder())
  file = io.open_to_write(path, durable: false)
  file.lock(0s) catch io.Error { reason: :busy, .. } { fail Refusal.already_playing }
  stat = file.stat()
  Desk.hold(file, stat)
}

// Returns none if there's no record, and fails if there's one that's damaged or can't be read.
fn load(path: Path) -> Record? {
  saved = try decode(path)
  if saved.breaks_rules() { fail damaged(path) }
  saved
}

// The same, but it leaves the game's rules for the caller to check.
fn decode(path: Path) -> Record? {
  found = try io.stat_no_follow(path)

  // A link could lead to another scribe's record, or out of the folder.
  if found.kind is :link { fail io.error(path, :link) }
  json.decode_saved<Record>(io.read(path)) catch json.Error(_) { fail damaged(path) }
}

fn damaged(path: Path) -> Refusal { :damaged(path.display()) }
