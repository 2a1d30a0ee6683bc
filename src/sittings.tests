// These tests run the real main again and again, on a simulated machine that begins with no
// records.
import file_details
import io
import extra/tui
import server/scenarios { HostProcess, becomes_true, read_file, start_command, write_file }
import ./levels
import ./main as program
import ./plain_math

fn on_new_machine(scene: fn()) {
  scenarios.run(program.main, autostart: false, settings: ["HOME=/home"], scene)
}

fn with_stray_variables(home: Str, scene: fn()) {
  app_data = each(`C:\Users\A\AppData\Local`, "/mnt/c")
  settings = ["HOME={home}", "XDG_STATE_HOME=state", "LOCALAPPDATA={app_data}"]
  scenarios.run(program.main, autostart: false, settings: settings.map(one => one[..]), scene)
}

const amiras_record = "/home/.local/state/loaves/scribe-amira.json"
const guests_record = "/home/.local/state/loaves/scribe-guest.json"
const games_folder = "/home/.local/state/loaves"

fn screen_of(window: HostProcess) -> Text {
  var screen = tui.Pane.new(80, 24, 0)
  _ = screen.push(window.terminal_output().bytes)
  screen.frame(0).text()
}

// Types the keys, and waits for the screen to show `expected`.
fn press(window: HostProcess, keys: Str, expected: Str) {
  window.type_text(keys)
  _ = becomes_true(1s, () => screen_of(window).contains(expected))
  expect screen_of(window).contains(expected)
}

// Checks the name and the stars on the rules page, and leaves it.
fn start(arguments: Str, stars: Int) -> HostProcess {
  name = arguments.words().first_where(word => word[0].is_letter()) else "Guest"
  window = start_command(arguments, has_terminal: true)
  press(window, "", "Welcome, {name}! You have {stars} star")
  press(window, "\r", "Your share:")
  window
}

// Whether the screen has this whole row, with one space between words.
fn has_row(window: HostProcess, row: Str) -> Bool {
  screen_of(window).lines().any(line => line.words().list().join(" ") == row)
}

fn interrupt(window: HostProcess, keys: Str) {
  window.type_text("{keys}\x03")
  expect window.wait_for_exit(1s) == 130
}

fn quit(window: HostProcess, keys: Str) {
  window.type_text("{keys}q")

  // Each key may be a change to save, and the simulated disk takes time.
  expect window.wait_for_exit(1s + 50ms * keys.size) == 0
}

// Returns the one line that it printed.
fn start_refused(name: Str) -> Text {
  ended = scenarios.run_command(name, has_terminal: true)
  said = ended.stdout + ended.stderr
  expect ended.exit_code == 1 and said.lines().size == 1
  said
}

fn all_files() -> List<Text> {
  scenarios.main_host().edit_disk((edit disk) => disk.files.keys().sorted())
}

fn saved_text() -> Text { read_file(guests_record) else panic("there's no record") }

fn cut_record_short() { write_file(guests_record, saved_text()[..20]) }

fn delete_folder() {
  scenarios.main_host().run_function(() => io.remove_tree(games_folder))
}

// Leaves the game's folder as a link to a disk that isn't there.
fn take_disk_away() {
  scenarios.main_host().run_function(() => {
    io.rename(games_folder, "/away")
    file_details.make_symlink("/disk", games_folder)
  })
}

fn bring_disk_back() {
  scenarios.main_host().run_function(() => io.rename("/away", "/disk"))
}

fn set_disk_full(is_full: Bool) {
  scenarios.set_disk_fault(if is_full { :full } else { :ok }, optional: true)
}

// What may befall a record that has 6 stars, and how many of them it then has.
table Mishap     | stars_left: Int | is_damage: Bool {
  nothing        | 6               | false
  deleted        | 0               | false
  folder_deleted | 0               | false
  earlier_copy   | 3               | false
  cut_short      | 0               | true
  breaks_a_rule  | 0               | true
  made_a_folder  | 0               | true
}

fn befall(mishap: Mishap, earlier: Str) {
  match mishap {
    :nothing => {}
    :deleted => scenarios.remove_file(guests_record)
    :folder_deleted => delete_folder()
    :earlier_copy => write_file(guests_record, earlier)
    :cut_short => cut_record_short()
    :breaks_a_rule => write_file(guests_record, saved_text().replace("[4,5]", "[4,4]"))
    :made_a_folder => {
      scenarios.remove_file(guests_record)
      scenarios.main_host().run_function(() => io.make_folders(guests_record))
    }
  }
}

test "the example in README.md runs as shown" with scenarios {
  on_new_machine(() => {
    window = start("Amira", stars: 0)
    press(window, "4\r5\r", "You beat the greedy method: 2 pieces instead of 3! Press N to go on.")
    expect has_row(window, "The Village · Puzzle 1 of 24 · Solved ★★★ Pupil · ★ 3")
    expect has_row(window, "Your share: 1/4 + 1/5 2 pieces")
    expect has_row(window, "Greedy method: 1/3 + 1/9 + 1/180 3 pieces")
    quit(window, "")
  })
}

test "a scribe comes back to where they left off, and Guest starts afresh" with scenarios {
  on_new_machine(() => {
    quit(start("Amira", stars: 0), "4\r5\rn7\r")
    window = start("AMIRA", stars: 3)
    expect ["Puzzle 2 of", "1/7 ", "short by 1/4 of"].all(text => screen_of(window).contains(text))
    press(window, "p", "Puzzle 1 of 24 · Solved ★★★")
    expect screen_of(window).contains("1/4 + 1/5")

    guest = screen_of(start("", stars: 0))
    expect guest.contains("Puzzle 1 of") and guest.contains("is owed 9/20")
  })
}

test "a record is written byte for byte in its format, and opens from that text" with scenarios {
  text = `{"puzzles":[{"stars":2,"pieces":[4,5],"hints":[{"give":4}]},`
    + `{"stars":0,"pieces":[7],"hints":[]}`
    + `,{"stars":0,"pieces":[],"hints":[]}`.repeat(22)
    + `],"level":1,"has_seen_finale":false}`
  on_new_machine(() => {
    quit(start("", stars: 0), "h\r5\rn7\r")
    expect saved_text() == text and text.size == 901

    write_file(amiras_record, text)
    screen = screen_of(start("Amira", stars: 2))
    expect screen.contains("Puzzle 2 of") and screen.contains("short by 1/4 of")
  })
}

test "different scribes play at once, but one scribe doesn't play twice" with scenarios {
  on_new_machine(() => {
    amira = start("Amira", stars: 0)
    expect start_refused("amira").contains("amira is already playing")
    ben = start("Ben", stars: 0)
    simulate(only: [], () => {
      amira.type_text("4\r5\rq")
      ben.type_text("4\r5\rn4\r7\rq")

      // The simulation pauses a process before some of its file calls, for over a second at times.
      expect amira.wait_for_exit(1m) == 0 and ben.wait_for_exit(1m) == 0
    })

    _ = (start("Amira", stars: 3), start("Ben", stars: 6))
  })
}

test "the finale is shown once, even if that's in a later sitting" with scenarios {
  set_time_limit(120s)
  on_new_machine(() => {
    wins = levels.all.map(level => plain_math.wins(level.puzzle.loaves, level.puzzle.workers)[0])
    quit(start("", stars: 0), wins.map(win => win.map(size => "{size}\r").join("")).join("n"))

    second = start("", stars: 72)
    press(second, "n", "THE PYRAMID IS FINISHED")
    quit(second, "")

    third = start("", stars: 72)
    expect screen_of(third).contains("Puzzle 24 of")
    press(third, "n", "Puzzle 1 of")
  })
}

test "killing the game doesn't refund a hint, or block the next game" with scenarios {
  on_new_machine(() => {
    first = start("", stars: 0)
    press(first, "h", "Hint: hand out 1/4")
    first.signal(:kill)

    second = start("", stars: 0)
    expect screen_of(second).contains("Worth 2 stars") and not screen_of(second).contains("Hint:")
    press(second, "h", "Hint: hand out 1/4")
    expect screen_of(second).contains("Worth 2 stars")
    press(second, "\r5\r", "Solved ★★☆")
  })
}

test "pieces come back in the order that they were cut" with scenarios {
  on_new_machine(
    () => for (name, first, last, short) in [("", 6, 9, "17/60"), ("Ben", 9, 6, "61/180")] {
      interrupt(start(name, stars: 0), "{first}\r{last}\r")
      window = start(name, stars: 0)
      expect screen_of(window).contains("1/{first} + 1/{last}")
      press(window, "\x7f", "You took back 1/{last}.")
      expect screen_of(window).contains("short by {short} of")
    }
  )
}

test "a damaged record is named and left as it is, and others can still play" with scenarios {
  on_new_machine(() => {
    quit(start("Amira", stars: 0), "4\r5\r")
    whole = read_file(amiras_record) else panic("it wasn't saved")
    for damaged in [whole[..whole.size / 2], "", "bread"] {
      write_file(amiras_record, damaged)
      expect start_refused("Amira").contains(amiras_record) and read_file(amiras_record) == damaged
    }

    press(start("Ben", stars: 0), "4\r5\r", "★ 3")
  })
}

test "Q asks about just the stars that aren't saved, until saving works again" with scenarios {
  on_new_machine(() => {
    window = start("", stars: 0)
    press(window, "4\r5\r", "★ 3")
    scenarios.set_disk_fault(:full)
    press(window, "n4\r7\r", "★ 6")
    expect screen_of(window).contains("Not saved")
    press(window, "m{"q".repeat(30)}", "Your 3 stars won't be kept")
    expect window.wait_for_exit(5s) is none
    press(window, "\r", "Guest's map")
    expect screen_of(window).contains("Not saved")

    scenarios.set_disk_fault(:ok)
    quit(window, "")
    _ = start("", stars: 6)
  })
}

test "whatever fails, what was shown as saved comes back" with scenarios {
  set_time_limit(120s)
  on_new_machine(() => {
    window = start("Amira", stars: 0)
    press(window, "4\r", "short by 1/5")
    simulate(() => {
      window.type_text("5\r")
      scenarios.wait(1s)
    })

    seen = screen_of(window)
    scenarios.power_loss()
    again = start_command("Amira", has_terminal: true)
    press(again, "\r", "1/4")
    if seen.contains("★ 3") and not seen.contains("Not saved") {
      expect screen_of(again).contains("★ 3") and screen_of(again).contains("1/4 + 1/5")
    }
  })
}

test "with --smallest 12, the row and the right arrow end at a twelfth" with scenarios {
  on_new_machine(() => {
    window = start("--smallest 12", stars: 0)
    expect has_row(window, "2 3 4 5 6 7 8 9 10 11 12")
    press(window, "{"\x1b[C".repeat(20)}\r", "short by 11/30 of")
    expect has_row(window, "Your share: 1/12 1 piece")
    press(window, "\x1b[D\r", "short by 91/330 of")
    expect has_row(window, "Your share: 1/12 + 1/11 2 pieces")
  })
}

test "with --smallest 12, 15 and 24 are a fifth and a quarter, which still win" with scenarios {
  on_new_machine(() => {
    window = start("--smallest 12", stars: 0)
    expect has_row(window, "Greedy method: 1/3 + 1/9 + 1/180 3 pieces")
    press(window, "15\r", "short by 1/4 of")
    expect has_row(window, "Your share: 1/5 1 piece")
    press(window, "24\r", "Solved ★★★")
    expect has_row(window, "Your share: 1/5 + 1/4 2 pieces")
  })
}

test "a scribe has one record with --smallest or without, and it isn't saved" with scenarios {
  on_new_machine(() => {
    first = start("Amira --smallest 10", stars: 0)
    press(first, "4\r5\rnh", "Hint: hand out 1/4.")
    press(first, "\r7\r", "Solved ★★☆")
    quit(first, "")

    second = start("Amira", stars: 5)
    expect screen_of(second).contains("Puzzle 2 of")
    expect has_row(second, "2 3 4 5 6 7 8 9 10 11 12 13 14 15 16 17 18 19 20 21 22 23 24")
    quit(second, "")

    expect has_row(start("--smallest 10 amira", stars: 5), "2 3 4 5 6 7 8 9 10")
  })
}

test "--smallest 24 is the same as leaving it out" with scenarios {
  on_new_machine(() => {
    (given, left_out) = (start("--smallest 24", stars: 0), start("Ben", stars: 0))
    press(given, "24\r", "short by 49/120 of")
    press(left_out, "24\r", "short by 49/120 of")
    expect has_row(given, "Your share: 1/24 1 piece") and screen_of(given) == screen_of(left_out)
  })
}

test "a sitting that can't open a puzzle still saves, and keeps what's in that one" with scenarios {
  on_new_machine(() => {
    quit(start("Amira", stars: 0), "ph\r17\r")
    shorter = start("Amira --smallest 12", stars: 0)
    press(shorter, "4\r5\r", "Puzzle 1 of 24 · Solved ★★★")
    shorter.signal(:kill)

    whole = start("Amira", stars: 3)
    press(whole, "p", "Puzzle 24 of 24 · Worth 2 stars")
    expect has_row(whole, "Your share: 1/2 + 1/17 2 pieces")
  })
}

test "a shorter row's hint may undo a paid one, and costs another star" with scenarios {
  on_new_machine(() => {
    whole = start("", stars: 0)
    press(whole, "pp2\r5\rh", "Hint: hand out 1/6.")
    expect screen_of(whole).contains("Puzzle 23 of")
    quit(whole, "\r")

    shorter = start("--smallest 14", stars: 0)
    press(shorter, "h", "Press Backspace to take back 1/6.")
    expect screen_of(shorter).contains("Worth 1 star")
    press(shorter, "\x7f7\r14\r", "Solved ★☆☆")
    expect has_row(shorter, "Your share: 1/2 + 1/5 + 1/7 + 1/14 4 pieces")
  })
}

test "of two --smallest options, the last counts" with scenarios {
  (arguments, row) = each(
    ("--smallest 10 --smallest 12", "2 3 4 5 6 7 8 9 10 11 12"),
    ("--smallest 12 --smallest 10", "2 3 4 5 6 7 8 9 10"),
  )
  on_new_machine(() => expect has_row(start(arguments, stars: 0), row))
}

test "a bad --smallest gets a message and status 2, and makes no record" with scenarios {
  on_new_machine(
    () => for value in ["9", "25", "twelve", "1/12", "12.5", "-12", ""] {
      ended = scenarios.run_command("Amira --smallest {value}", has_terminal: true)
      expect ended.exit_code == 2 and (ended.stdout + ended.stderr).contains("--smallest")
      expect read_file(amiras_record) is none
    }
  )
}

test "the help describes --smallest" with scenarios {
  on_new_machine(() => {
    ended = scenarios.run_command("--help")
    expect ended.exit_code == 0
    expect ended.stdout.contains("--smallest N") and ended.stdout.contains("10 to 24")
  })
}

test "an earlier copy of a damaged record brings saving back, whatever its pieces" with scenarios {
  on_new_machine(() => {
    window = start("", stars: 0)
    press(window, "3\r", "short by 7/60")
    earlier = saved_text()
    press(window, "\x7f4\r", "short by 1/5")
    cut_record_short()
    press(window, "5\r", "Not saved")

    write_file(guests_record, earlier)
    press(window, "n", "Puzzle 2 of")
    expect not screen_of(window).contains("Not saved")
    quit(window, "4\r7\r")
    _ = start("", stars: 6)
  })
}

test "an old piece on a disk that comes late doesn't stop a save" with scenarios {
  on_new_machine(() => {
    quit(start("", stars: 0), "3\r")
    take_disk_away()
    window = start_command("", has_terminal: true)
    press(window, "", "Not saved")
    press(window, "\r4\r5\r", "★ 3")
    expect screen_of(window).contains("Not saved")

    bring_disk_back()
    press(window, "n", "Puzzle 2 of")
    expect not screen_of(window).contains("Not saved")
    interrupt(window, "")
    press(start("", stars: 3), "p", "1/4 + 1/5")
  })
}

test "stars on a disk that comes late still stop a save" with scenarios {
  on_new_machine(() => {
    quit(start("", stars: 0), "n4\r7\r")
    before = saved_text()
    take_disk_away()
    window = start("", stars: 0)
    press(window, "4\r5\r", "★ 3")

    bring_disk_back()
    press(window, "n", "Puzzle 2 of")
    expect screen_of(window).contains("Not saved")
    press(window, "q", "Your 3 stars won't be kept")
    expect read_file("/disk/scribe-guest.json") == before
  })
}

test "Q saves again if the record or its folder was deleted" with scenarios {
  is_whole_folder = each(false, true)
  on_new_machine(() => {
    window = start("", stars: 0)
    press(window, "4\r5\r", "★ 3")
    if is_whole_folder { delete_folder() } else { scenarios.remove_file(guests_record) }
    quit(window, "")
    press(start("", stars: 3), "", "1/4 + 1/5")
  })
}

test "a new scribe who only looks gets no record" with scenarios {
  on_new_machine(() => {
    quit(start("", stars: 0), "")
    expect read_file(guests_record) is none
  })
}

test "Q asks while the record is damaged, and saves once it's deleted" with scenarios {
  on_new_machine(() => {
    window = start("", stars: 0)
    press(window, "4\r5\r", "★ 3")
    cut_record_short()
    damaged = saved_text()
    press(window, "qq", "Your 3 stars won't be kept")
    expect window.wait_for_exit(1s) is none and saved_text() == damaged

    scenarios.remove_file(guests_record)
    quit(window, "")
    _ = start("", stars: 3)
  })
}

test "Ctrl-C doesn't ask about unsaved stars, and leaves a damaged record alone" with scenarios {
  on_new_machine(() => {
    window = start("", stars: 0)
    press(window, "4\r", "short by 1/5")
    cut_record_short()
    damaged = saved_text()
    press(window, "5\r", "Not saved")
    expect screen_of(window).contains("Solved ★★★")
    interrupt(window, "")
    expect saved_text() == damaged
  })
}

test "with no stars yet, Q still saves a deleted record again" with scenarios {
  on_new_machine(() => {
    window = start("", stars: 0)
    press(window, "4\r", "short by 1/5")
    scenarios.remove_file(guests_record)
    quit(window, "")

    again = start("", stars: 0)
    expect has_row(again, "Your share: 1/4 1 piece")
    expect ["Puzzle 1 of", "short by 1/5 of"].all(text => screen_of(again).contains(text))
  })
}

test "with no stars yet, Q quits at once and leaves a damaged record alone" with scenarios {
  on_new_machine(() => {
    window = start("", stars: 0)
    press(window, "4\r", "short by 1/5")
    cut_record_short()
    damaged = saved_text()
    quit(window, "")
    expect saved_text() == damaged
  })
}

test "Q says that a damaged record puts one star at risk, and then it's Not saved" with scenarios {
  on_new_machine(() => {
    window = start("", stars: 0)
    press(window, "h\rh\r", "Solved ★☆☆")
    cut_record_short()
    press(window, "q", "Your 1 star won't be kept for next time.")
    expect has_row(window, "Your record is gone, damaged or changed, and the game couldn't save.")
    press(window, "\r", "Puzzle 1 of")
    expect screen_of(window).contains("Not saved")
  })
}

test "whatever befell the record, Q keeps my stars or asks about just those at risk"
    with scenarios {
  set_time_limit(120s)
  (mishap, is_disk_full, won_since) = (each(Mishap.all), each(false, true), each(0, 3))
  on_new_machine(() => {
    window = start("", stars: 0)
    press(window, "4\r5\r", "★ 3")
    earlier = saved_text()
    press(window, "n4\r7\r", "★ 6")
    if won_since > 0 {
      set_disk_full(true)
      press(window, "n5\r8\r", "★ 9")
      set_disk_full(false)
    }

    befall(mishap, earlier)
    found = read_file(guests_record)
    set_disk_full(is_disk_full)
    stars = 6 + won_since
    at_risk = if is_disk_full or mishap.is_damage { stars - mishap.stars_left } else { 0 }
    if at_risk == 0 {
      quit(window, "")
      _ = start("", stars)
    } else {
      press(window, "qq", "Your {at_risk} stars won't be kept")
      expect window.wait_for_exit(1s) is none and read_file(guests_record) == found
    }
  })
}

test "while the disk is away, Q asks about just the stars won since the last save" with scenarios {
  has_won_since = each(false, true)
  on_new_machine(() => {
    window = start("", stars: 0)
    press(window, "4\r5\r", "★ 3")
    take_disk_away()
    if has_won_since {
      press(window, "nh\r7\rqq", "Your 2 stars won't be kept")
    } else {
      quit(window, "")
    }
  })
}

test "on Linux, LOCALAPPDATA and a relative XDG_STATE_HOME are passed over" with scenarios {
  with_stray_variables(home: "/home", () => {
    quit(start("", stars: 0), "4\r5\r")
    expect all_files() == [guests_record, "{games_folder}/scribe-guest.lock"]
    _ = start("", stars: 3)
  })
}

test "with no full path to go by, nothing is made, and the rules say Not saved" with scenarios {
  with_stray_variables(home: "rel", () => {
    window = start_command("", has_terminal: true)
    press(window, "", "Not saved")
    press(window, "\r4\r5\r", "★ 3")
    expect screen_of(window).contains("Not saved")
    window.type_text("qy")
    expect window.wait_for_exit(1s) == 0 and all_files().is_empty()
  })
}
