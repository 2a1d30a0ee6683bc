// Helpers that play the game by its keys, with no terminal. In what they type, ←, →, ↑ and ↓ are
// the arrows, ⎋ is Escape and ⌫ is Backspace. Anything else is sent as it is.
import extra/term_ui as ui
import extra/tui { Frame }
import ./game { Game }
import ./plain_game { Model }
import ./record { Record }
import ./saving { Records, Sitting }
import ./scribe
import ./view

// Stands in for the disk. Each file that uses these helpers provides one.
pub shared type FakeRecords { pub is_failing: Bool = false, pub kept: Record? = none }

pub FakeRecords is Records {
  fn save(edit self, _name: scribe.Name, saved: Record) -> Records.save {
    if @is_failing { return :failed }
    @kept = saved
    :saved
  }

  fn look(self, _name: scribe.Name) -> Records.look {
    if @kept is some(saved) { :usable(saved) } else { :unusable }
  }
}

with Records = FakeRecords {}

fn sent_for(key: Char) -> Text {
  match key {
    '←' => "\x1b[D"
    '→' => "\x1b[C"
    '↑' => "\x1b[A"
    '↓' => "\x1b[B"
    '⎋' => "\x1b"
    '⌫' => "\x7f"
    else => "{key}"
  }
}

// A key of each kind that the plain model knows.
pub const every_key: List<Text> = "←→↑↓⎋\r urhnpm?qy/0123456789".char_list().map(key => "{key}")

// What --smallest accepts.
pub type SmallestOption = Int where 10 <= it <= 24

pub data Player { sitting: Sitting, session: ui.Session }

pub fn Player.on_welcome_page(
  size: (Int, Int),
  saved: Record? = none,
  can_save: Bool = true,
) -> Player {
  name: scribe.Name = "Abcdefghijkl"
  sitting = match saved {
    some(kept) => Sitting.restore(name, kept, can_save) else panic("its own record was refused")
    none => Sitting.new(name, can_save)
  }

  Player { sitting, session: ui.Session.new(size) }
}

// Starts at the first puzzle.
pub fn Player.new(size: (Int, Int) = (80, 24)) -> Player {
  var player = Player.on_welcome_page(size)
  player.sitting.act(:play(:give), 0s)
  player
}

// Has won the first puzzle's three stars while saving fails, so that Q has something to ask about.
pub fn Player.with_unsaved_win() -> Player {
  Records.is_failing = true
  var player = Player.new()
  _ = player.press("4\r5\r")
  player
}

pub fn Player.press(edit self, typed: Str) -> Frame {
  @session.send_keys(typed.char_list().map(key => sent_for(key)).join(""))
  edit sitting = @sitting
  @session.render((edit provider) => with ui.View = edit provider { view.show(edit sitting) })
}

pub fn Player.game(self) -> read Game { @sitting.game }

pub fn Player.frame(edit self) -> Frame { @press("") }

pub fn Player.shows(edit self, text: Str) -> Bool { @frame().text().contains(text) }

// Lets time pass with no key pressed.
pub fn Player.wait(edit self, pause: Duration) -> Frame {
  @session.advance(pause)
  @frame()
}

pub fn sitting_after(typed: Str) -> Sitting {
  var player = Player.new()
  _ = player.press(typed)
  player.sitting
}

pub fn game_after(typed: Str) -> Game { sitting_after(typed).game }

pub fn screen_after(typed: Str) -> Text {
  var player = Player.new()
  player.press(typed).text()
}

// Types `first`, waits, and types `second`. Returns the rows of the screen.
pub fn rows_after_pause(first: Str, pause: Duration, second: Str) -> List<Text> {
  var player = Player.new()
  _ = player.press(first)
  _ = player.wait(pause)
  rows_of(player.press(second))
}

// The rows of the screen, with one space between words.
pub fn rows_of(frame: Frame) -> List<Text> {
  frame.text().lines().map(line => line.words().list().join(" "))
}

// The rows of the map's tablets, without their edges or the pictures beside them.
pub fn tablets_in(frame: Frame) -> List<Text> {
  margin = (frame.columns - 72) / 2 + 12
  frame.text()
    .lines()
    .filter(line => ["╮", "│", "╯"].any(edge => line.contains(edge)))
    .map(line => {
      var writing = ""
      for char in line.char_list()[margin..] {
        writing.push_char(if "╭╮╰╯─│╔╗╚╝═║".contains("{char}") { ' ' } else { char })
      }

      writing.words().list().join(" ")
    })
}

pub fn whole_loaves(frame: Frame) -> Int {
  rows_of(frame).sum(row => row.words().filter(word => word.starts_with("▇")).size)
}

// Counts the loaves, whether or not they've been cut.
pub fn loaves_in(frame: Frame) -> Int {
  frame.text().words().filter(word => ["▇", "▆", "▅"].any(crown => word.starts_with(crown))).size
}

// The game in its smallest window, beside the plain model. They're compared after every key.
pub data Pair { player: Player, model: Model }

pub fn Pair.new() -> Pair { Pair { player: Player.new((76, 20)), model: Model.new() } }

pub fn Pair.with_unsaved_win() -> Pair {
  var pair = Pair.new()
  pair.set_saving_fails(true)
  pair.press("4\r5\r")
  pair
}

pub fn Pair.with_row_end(row_end: SmallestOption) -> Pair { Pair.back_after("", row_end) }

// Types with the whole row, and comes back with a shorter one.
pub fn Pair.back_after(typed: Str, row_end: SmallestOption) -> Pair {
  var pair = Pair.new()
  pair.press(typed)
  pair.restart(row_end)
  pair
}

pub fn Pair.press(edit self, typed: Str) {
  for key in typed.chars {
    if @model.has_quit { return }
    frame = @player.press("{key}")
    @model.press(key, suggested: @game().selected)
    expect @player.session.has_quit() == @model.has_quit
    if not @model.has_quit { expect_agreement(frame, @model) }
  }
}

// Waiting changes nothing on the screen that the model knows of.
pub fn Pair.wait(edit self, pause: Duration) {
  if @model.has_quit { return }
  @model.wait(pause)
  expect_agreement(@player.wait(pause), @model)
}

pub fn Pair.game(self) -> read Game { @player.sitting.game }

pub fn Pair.shows(edit self, text: Str) -> Bool { @player.shows(text) }

pub fn Pair.has_row(edit self, row: Str) -> Bool { rows_of(@player.frame()).has(row) }

pub fn Pair.set_saving_fails(edit self, is_failing: Bool) {
  Records.is_failing = is_failing
  @model.is_saving_failing = is_failing
}

pub fn Pair.delete_record(edit self) {
  Records.kept = none
  @model.delete_record()
}

// Drops the game, whether or not it has quit, and starts again from what was saved.
pub fn Pair.restart(edit self, row_end: SmallestOption = 24) {
  @player = Player.on_welcome_page((76, 20), Records.kept)
  @player.sitting.set_row_end(row_end)
  @model.restart(row_end)
  expect_agreement(@player.frame(), @model)
  @press("\r")
}

// Shrinks the window by a row, types there, and puts it back.
pub fn Pair.press_in_small_window(edit self, typed: Str) {
  @set_rows(19)
  @press(typed)
  @set_rows(20)
}

fn Pair.set_rows(edit self, rows: Int) {
  if @model.has_quit { return }
  @player.session.resize((76, rows))
  @model.is_window_small = rows < 20
  expect_agreement(@player.frame(), @model)
}

pub fn Pair.obey_hint(edit self) {
  @press("h")
  @press(if @model.is_told_to_take_back() { "u" } else { "\r" })
}

pub fn Pair.win(edit self) {
  @press("r")
  for size in @model.a_win() { @press("{size}\r") }
}

pub fn Pair.win_every_open_puzzle(edit self) {
  while not @game().round().is_solved() {
    @win()
    @press("p")
  }
}

fn expect_agreement(frame: Frame, model: Model) {
  wanted = model.rows()
  expect rows_of(frame).filter(row => row != "" and wanted.has(row))
    == wanted.filter(row => row != "")
  if model.is_window_small or model.page is not :puzzle | :map | :rules { return }
  expect frame.text().contains("Not saved") != model.is_saved
  if model.page is :rules { return }
  if model.page is :map {
    expect tablets_in(frame) == model.tablets()
    return
  }

  // These rows are counted from the bottom, above the line of keys.
  sentences = model.sentences()
  expect rows_of(frame)[..frame.rows - 3].last_items(sentences.size) == sentences
  highlighted = frame.runs()[frame.rows - 2].filter(run => run.style.reverse)
  expect highlighted.map(run => run.text).join("").trim() == "{model.selected}"
}
