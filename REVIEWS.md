# Reviews

## 2027-01-06, at 8fdcff2
One bug, in saving, which takes a rare situation. None in the arithmetic, the hints, the scoring or
`--smallest`.

### Bug: mending a record from an earlier copy doesn't bring saving back
**Input.** Start with no record, and leave the game running throughout.
1. Press Enter, 3 and Enter. Copy `scribe-guest.json` aside, as a backup would.
2. Press Backspace, 4 and Enter. Cut the record to 20 bytes.
3. Press 5 and Enter. That wins three stars, and rightly says "Not saved".
4. Put the copy back. Press N, 4, Enter, 7 and Enter, which wins three more, and then Q.

**The right answer.** N saves, Q quits at once, and the next sitting has 6 stars. NOTES.md says that
saving fails until a damaged record is "mended or removed". Its exception is a record with stars, hints
or pieces that the game "never had". This one holds only the 1/3 that this same game cut and took back.

**What it did.** It went on saying "Not saved", and each Q asked about losing 6 stars. After Y, the next
sitting had 0 stars and a share of 1/3. With a copy made just before the damage, all 6 were saved.

It also happens with no damage. Hand out 1/3, and delete the `.lock` file. In a second window, press
just Enter, N and Q. Back in the first, take back the 1/3 and win with 1/4 + 1/5. Those stars aren't
saved, even by Q, though the second window added no star, hint or piece.

### For the owner to decide
Each of these was seen, and looks deliberate.
- **Q doesn't notice a record that's lost after the last save.** Win puzzle 1, delete the record and
  press Q. It quits without a word, and the next sitting has 0 stars. Cut the record short instead, and
  the next sitting won't start. NOTES.md promises to write a removed record again only at the next
  change, but rule 12 makes no such exception. Should Q check?
- **A shorter row can charge for undoing a paid hint.** In puzzle 23, cut 1/2 and 1/5, and follow the
  hint to hand out 1/6. Come back with `--smallest 14`. The hint now says to take back 1/6, and costs a
  second star. Both hints are right for their rows. Should the second be free?
- **A child who always plays with twelfths never reaches an ending.** After the ninth and last open
  puzzle, "Press N to go on" leads back to puzzle 1, and nothing says that they've done all they can.
  This is NOTES.md's second open question.
- **While "Not saved" shows, some work goes without a question.** Ctrl-C drops unsaved stars, and Q
  drops unsaved pieces if no star is at stake.

### What was tried
All of it was on the built program, on a terminal.
- 14,720 keys, random or following a hint, in 92 sittings that each ended by Q or a kill. They covered
  every row from 10 to 24, three window sizes and one finale. After each key, the screen agreed with a
  separate model that lists every win in exact fractions.
- Smaller pieces from an earlier sitting, in a win and blamed by a hint. Leaving off in a puzzle that's
  then closed. Pauses between digits, a burst of keys, a paste, odd keys, closing the terminal, and
  windows from 1 by 1 to 500 by 200.
- 25 command lines. Of two `--smallest` options only the last is read, so `--smallest 9 --smallest 12`
  plays with 12. `+12` and `012` count as 12.
- Records that were empty, cut short, doubled, deeply nested or short of stars. A link, a pipe or a
  folder as the record or the lock. The folder linked, removed or replaced, no home, and two windows.

## 2027-01-06, again, at 2c3636c
This looked where the review above didn't. The code is the same, so its bug still stands. There's one
more, which is small and takes an unusual setting.

### Bug: LOCALAPPDATA chooses the folder on Linux too
**Input.** On Linux, leave XDG_STATE_HOME unset, set HOME, and set LOCALAPPDATA to
`C:\Users\A\AppData\Local`, as in a shell that's handed Windows' variables. Press Enter, 4, Enter, 5,
Enter and Q. Change to another folder, and start again.

**The right answer.** 3 stars, from a record in `$HOME/.local/state/loaves`. README.md gives
LOCALAPPDATA as the place "on Windows", and rule 12 says that I come back to my stars.

**What it did.** "You have 0 stars", and it never said "Not saved". The record was under a new folder
named `C:\Users\A\AppData\Local`, in the folder where the first game was started. If the variable holds
a full Linux path, the stars do come back, but the record still isn't under HOME.

### For the owner to decide
Each of these was seen.
- **A relative XDG_STATE_HOME hides the stars in the same way.** With `rel`, or a `~/state` that no
  shell expanded, each starting folder has its own record. The XDG convention is to ignore such a
  value. Should the game?
- **One old piece on a disk that comes back late stops a whole sitting from being saved.** Hand out
  1/3 and quit. Start while the folder is a link to a disk that's away, win puzzle 1, and bring the
  disk back. N still says "Not saved", and Q can only drop the 3 stars, to keep that 1/3. That's
  NOTES.md's rule, though there was no other window. The rules page said "You have 0 stars" with no
  warning, since "Not saved" shows only after it.
- **Backspace doesn't erase a mistyped digit.** 4, Enter, 6 and Backspace takes back the 1/4.
- **Typing the greedy method's crumb gets an answer about another size.** In puzzle 1, cut 1/3 and 1/9,
  which is short by 1/180. Type 180 and Enter. It says "1/18 is too big by 1/20", and not that there's
  no such size.
- **Digits can join in two rare cases.** A pause is timed as the game reads the keys, so 2, two seconds
  and 3 made 1/23 when typed while the game was frozen by SIGSTOP. And 1, another key and 4 made 1/14
  when that key was the keypad's 5 without Num Lock (Esc [ E), or was pressed in too small a window.

### What was tried
All of it was on the built program, on a Linux terminal. It ran as root, so file permissions weren't
put to the test.
- The pictures and sentences of all 24 puzzles, in windows from 76 by 20 to 160 by 50, also with "Not
  saved" and with NO_COLOR. Each puzzle had its nearest miss on either side, its longest and shortest
  exact shares, and a run of the smallest pieces. All 720 screens had the right fractions, down to
  1/13419120, and the right count of loaves, workers, bar pieces and ticks.
- The version before `--smallest` (014be7e) beside this one, for 1,440 moves in 12 sittings, swapping
  their records each time. The records matched, and so did the screens' text, leaving out the workers.
- 150 kills during a run of saves, a write that fails part way, six games started at once, and a
  record that's hard-linked or reformatted by an editor. No saved star was lost.
- 36 ways to set or link the folder, and a folder that's blocked at the start and freed later.
- Ctrl-Z and `fg` in a real shell, four signals, redirected input and output, the game piped into
  itself, seven TERM settings, 16 and 256 colors, held keys, the mouse, half-sent keys and odd names.
- Two minutes of cheering and 6,000 saves stayed under 4 MB. A hint on 15 pieces came at once.
