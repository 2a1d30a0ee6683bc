// A plain model of the whole game, written from README.md and NOTES.md. It says which rows the
// screen should have after any keys. All that it takes from the game is the list of levels.
import ./levels
import ./plain_math

data Answers { greedy: List<Int>, wins: List<List<Int>> }

const answers: List<Answers> = levels.all.map(level => Answers {
  greedy: plain_math.greedy(level.puzzle.loaves, level.puzzle.workers),
  wins: plain_math.wins(level.puzzle.loaves, level.puzzle.workers),
})

data Progress { pieces: List<Int> = [], stars: Int = 0, hints: Set<Text> = Set() }

data Record {
  progress: List<Progress> = List.filled(24, Progress {}),
  level: Int = 0,
  has_seen_finale: Bool = false,
}

pub type Page = rules | puzzle | finale | question | map

pub type Model {
  pub readonly page: Page = :puzzle,
  page_before_question: Page = :puzzle,
  row_end: Int = 24,
  pub readonly selected: Int = 2,
  pub readonly has_quit: Bool = false,
  pub is_window_small: Bool = false,
  pub is_saving_failing: Bool = false,
  pub readonly is_saved: Bool = true,
  record: Record? = none,
  // Whether the record was deleted in this sitting, and hasn't been saved since.
  is_record_gone: Bool = false,
  level: Int = 0,
  cursor_row: Int = 0,
  cursor_column: Int = 0,
  progress: List<Progress> = List.filled(24, Progress {}),
  notice: Text = "",
  // The piece that the notice says to take back.
  blamed: Int? = none,
  // The last key, if it was a digit that began a number.
  typed: Text = "",
  since_last_key: Duration = 0s,
  has_seen_finale: Bool = false,
}

pub fn Model.new() -> Model { Model {} }

pub fn Model.pieces(self) -> List<Int> { @progress[@level].pieces }

pub fn Model.a_win(self) -> List<Int> { @wins_in_row(@level)[0] }

pub fn Model.is_told_to_take_back(self) -> Bool { @blamed is not none }

// After more than a second and a half, it's as if another key had followed a 2.
pub fn Model.wait(edit self, pause: Duration) {
  @since_last_key += pause
  if @typed == "2" and @since_last_key > 1500ms { @typed = "" }
}

pub fn Model.delete_record(edit self) {
  if @record.take() is not none { @is_record_gone = true }
}

// The game ends, however that may be, and starts again.
pub fn Model.restart(edit self, row_end: Int) {
  Record { progress, level, has_seen_finale } = @on_record()
  (record, is_saving_failing) = (@record, @is_saving_failing)
  self = Model { page: :rules, progress, level, has_seen_finale, record, is_saving_failing }
  @row_end = row_end
  if not @is_open(@level) { @move_on(1) }
}

fn Model.wins_in_row(self, level: Int) -> List<List<Int>> {
  answers[level].wins.filter(win => win.all(size => size <= @row_end))
}

fn Model.is_open(self, level: Int) -> Bool { not @wins_in_row(level).is_empty() }

fn Model.move_on(edit self, step: Int) {
  (@level, @selected) = ((@level + step) % 24, 2)
  if not @is_open(@level) { @move_on(step) }
}

fn Model.to_keep(self) -> Record {
  Record { progress: @progress, level: @level, has_seen_finale: @has_seen_finale }
}

fn Model.on_record(self) -> Record { @record else Record {} }

fn Model.save(edit self) {
  @is_saved = not @is_saving_failing
  if @is_saved { (@record, @is_record_gone) = (@to_keep(), false) }
}

fn Model.unsaved_stars(self) -> Int { @stars() - @on_record().progress.sum(played => played.stars) }

// Keys are written as in src/player.tests. Where several pieces lead to a win, a hint may suggest
// any of them, so `suggested` is the one that the game chose. The model only goes along with a good
// one.
pub fn Model.press(edit self, key: Char, suggested: Int) {
  before = @to_keep()
  @answer(key, suggested)
  if @to_keep() != before { @save() }
}

fn Model.answer(edit self, key: Char, suggested: Int) {
  if @is_window_small and key != 'q' and @page is not :question { return }
  earlier = replace(edit @typed, "")
  @since_last_key = 0s
  if key == 'q' {
    if @is_record_gone or not @is_saved and @to_keep() != @on_record() { @save() }
    @has_quit = @unsaved_stars() == 0
    if @page is not :question { @page_before_question = replace(edit @page, :question) }
    return
  }

  if key == 'y' {
    @has_quit = @page is :question
    return
  }

  if @page is :map { return @answer_on_map(key) }
  if key is '/' | '↑' | '↓' | '⎋' { return }  // The / stands for any key that the game doesn't use.
  if @page is :question {
    @page = @page_before_question
    return
  }

  if replace(edit @page, :puzzle) is not :puzzle { return }
  @notice = ""
  blamed = @blamed.take()
  match key {
    '←' => @selected = max(@selected - 1, 2)
    '→' => @selected = min(@selected + 1, @row_end)
    '\r' | ' ' => @hand_out()
    'u' | '⌫' => @take_back(blamed else @selected)
    'r' => @progress[@level].pieces = []
    'h' => @hint(suggested)
    'n' if @solved() == 24 and not @has_seen_finale => (@page, @has_seen_finale) = (:finale, true)
    'n' => @move_on(1)
    'p' => @move_on(23)
    '?' => @page = :rules
    'm' => (@page, @cursor_row, @cursor_column) = (:map, @level / 6, @level % 6)
    else => @type_digit(earlier, "{key}")
  }
}

fn Model.answer_on_map(edit self, key: Char) {
  match key {
    '←' => @cursor_column = max(@cursor_column - 1, 0)
    '→' => @cursor_column = min(@cursor_column + 1, 5)
    '↑' => @cursor_row = max(@cursor_row - 1, 0)
    '↓' => @cursor_row = min(@cursor_row + 1, 3)
    '\r' | ' ' if not @is_open(@cursor_row * 6 + @cursor_column) => {}
    '\r' | ' ' => (@page, @level, @selected) = (:puzzle, @cursor_row * 6 + @cursor_column, 2)
    'm' | '⎋' => @page = :puzzle
    else => {}
  }
}

fn Model.type_digit(edit self, earlier: Str, digit: Str) {
  if earlier != "" and @size_named("{earlier}{digit}") is some(size) {
    @selected = size
  } else {
    @selected = @size_named(if digit == "1" { "10" } else { digit }) else @selected
    if digit != "0" { @typed = digit }
  }
}

fn Model.size_named(self, number: Str) -> Int? {
  size = try number.to_int()
  if 2 <= size <= @row_end { size } else { none }
}

fn Model.hand_out(edit self) {
  (top, bottom) = @left_after(@pieces() + [@selected])
  if @pieces().has(@selected) {
    @notice = "You've already used 1/{@selected}. No size may be used twice."
  } else if top < 0 {
    @notice = "Not enough bread! 1/{@selected} is too big by {-top}/{bottom}."
  } else {
    @progress[@level].pieces.push(@selected)
    if @is_won() and @progress[@level].stars == 0 { @progress[@level].stars = @worth() }
  }
}

fn Model.take_back(edit self, wanted: Int) {
  pieces = @pieces()
  if pieces.is_empty() {
    @notice = "There's nothing to take back."
    return
  }

  gone = if pieces.has(wanted) { wanted } else { pieces[pieces.size - 1] }
  if gone <= @row_end { @selected = gone }
  @progress[@level].pieces = pieces.filter(size => size != gone)
  @notice = "You took back 1/{gone}."
}

fn Model.hint(edit self, suggested: Int) {
  pieces = @pieces()
  if @is_won() {
    @notice = "You don't need a hint. You've already won!"
  } else if @can_win(pieces) {
    expect not pieces.has(suggested) and @can_win(pieces + [suggested])
    @selected = suggested
    @notice = "Hint: hand out 1/{@selected}. Press Enter to do it."
  } else {
    var good = 0
    while @can_win(pieces[..good + 1]) { good += 1 }
    @blamed = pieces[good]
    if pieces[good] <= @row_end { @selected = pieces[good] }
    @notice = "Hint: to win, a piece must go back. Press Backspace to take back 1/{pieces[good]}."
  }

  _ = @progress[@level].hints.add(@notice)
}

fn Model.can_win(self, pieces: [Int]) -> Bool {
  answers[@level].wins
    .filter(win => win.all(size => size <= @row_end or @pieces().has(size)))
    .any(win => pieces.all(size => win.has(size)))
}

fn Model.is_won(self) -> Bool { answers[@level].wins.has(@pieces().sorted()) }

// What each worker would still be owed, in lowest terms. It's negative if there isn't enough bread.
fn Model.left_after(self, pieces: [Int]) -> (Int, Int) {
  var top = levels.all[@level].puzzle.loaves, bottom = levels.all[@level].puzzle.workers
  for size in pieces {
    (top, bottom) = (top * size - bottom, bottom * size)
    common = top.gcd(bottom)
    (top, bottom) = (top / common, bottom / common)
  }

  (top, bottom)
}

fn Model.worth(self) -> Int { max(3 - @progress[@level].hints.size, 1) }

fn Model.stars(self) -> Int { @progress.sum(played => played.stars) }

fn Model.solved(self) -> Int { @progress.count(played => played.stars > 0) }

fn Model.rank(self) -> Text {
  rises = [3, 8, 16, 24].count(needed => @solved() >= needed)
  ["Pupil", "Apprentice", "Scribe", "Chief Scribe", "Royal Scribe"][rises]
}

// Rows that the screen has to have, in this order, with one space between words.
pub fn Model.rows(self) -> List<Text> {
  stars = @stars().with_noun("star", "stars")
  unsaved = @unsaved_stars().with_noun("star", "stars")
  if @is_window_small {
    if @page is :question {
      return ["Press Y to quit and lose your {unsaved}, or Enter to keep playing."]
    }

    return ["Please make the window at least 76 by 20, or press Q to quit."]
  }

  match @page {
    :rules => [
      "LOAVES FOR THE WORKERS",
      "Welcome, Abcdefghijkl! You have {stars}. Press Enter to play.",
    ]
    :finale => ["Pharaoh names you Royal Scribe!", "You earned {@stars()} of 72 stars."]
    :question => [
      "Your {unsaved} won't be kept for next time.",
      "Press Y to quit, or Enter to keep playing.",
    ]
    :map => ["Abcdefghijkl's map · {@solved()} of 24 solved {@rank()} · ★ {@stars()}"]
    :puzzle => [@header(), @share_row()] + @sentences() + [@ticks(), @sizes()]
  }
}

// All the rows between the greedy method's bar and the sizes.
pub fn Model.sentences(self) -> List<Text> {
  var rows: List<Text> = [@standing()]
  if @is_won() and @has_finished_these_sizes() {
    rows.push("Every puzzle for these sizes is solved. Smaller pieces open more.")
  }

  rows.push(@notice)
  (top, bottom) = @left_after(@pieces())
  if @notice.contains("too big") and top > 0 and top * @row_end < bottom {
    rows.push("The sizes stop at 1/{@row_end}.")
  }

  rows
}

fn Model.has_finished_these_sizes(self) -> Bool {
  unsolved = List.filled_by(24, at => at).filter(at => @progress[at].stars == 0)
  not unsolved.any(at => @is_open(at)) and unsolved.any(at => not @is_open(at))
}

// What's written on the map's tablets, in four rows for each place.
pub fn Model.tablets(self) -> List<Text> {
  var rows = List.filled(16, List<Text>())
  for at, played in @progress {
    (puzzle, top) = (levels.all[at].puzzle, at / 6 * 4)
    rows[top].push("{at + 1}")
    if not @is_open(at) { rows[top].push("×") }
    if (at / 6, at % 6) == (@cursor_row, @cursor_column) { rows[top + 1].push("►") }
    rows[top + 1].push("{puzzle.loaves}/{puzzle.workers}")
    rows[top + 2].push(["☆☆☆", "★☆☆", "★★☆", "★★★"][played.stars])
    if played.stars == 0 and played.pieces.size + played.hints.size > 0 {
      rows[top + 3].push("begun")
    }
  }

  rows.map(row => row.join(" "))
}

fn Model.sizes(self) -> Text { List.filled_by(@row_end - 1, at => "{at + 2}").join(" ") }

fn Model.ticks(self) -> Text {
  List.filled_by(@row_end - 1, at => if @pieces().has(at + 2) { "✓" } else { "1" }).join(" ")
}

fn Model.header(self) -> Text {
  score = match @progress[@level].stars {
    0 => "Worth {@worth().with_noun("star", "stars")}"
    1 => "Solved ★☆☆"
    2 => "Solved ★★☆"
    else => "Solved ★★★"
  }

  "{levels.all[@level].place} · Puzzle {@level + 1} of 24 · {score} {@rank()} · ★ {@stars()}"
}

// This is for the smallest window, where a long sum is cut off.
fn Model.share_row(self) -> Text {
  count = @pieces().size.with_noun("piece", "pieces")
  sum = @pieces().map(size => "1/{size}").join(" + ")
  room = 56 - count.size
  shown = if sum.size <= room { sum } else { "{sum[..room - 1]}…" }
  "Your share: {shown} {count}".words().list().join(" ")
}

fn Model.standing(self) -> Text {
  (count, to_beat) = (@pieces().size, answers[@level].greedy.size)
  (top, bottom) = @left_after(@pieces())
  if count == 0 { return "Each worker is owed {top}/{bottom} of a loaf." }
  if top > 0 {
    return "Each worker is still short by {top}/{bottom} of a loaf."
  }

  if @is_won() {
    next = if @has_finished_these_sizes() { "" } else { " Press N to go on." }
    "You beat the greedy method: {count} pieces instead of {to_beat}!{next}"
  } else {
    "A fair share, but it took {count} pieces. You need fewer than {to_beat}."
  }
}
