# Reviews

## 2027-01-06, at 8fdcff2
One bug, in saving, which takes a rare situation. None in the arithmetic, the hints, the scoring or
`--smallest`.

### Bug: mending a record from an earlier copy doesn't bring saving back
**Input.** Start with no record, and leave the game running throughout.
1. Press Enter, 3 and Enter. Copy `scribe-guest.json` aside, as a backup would.
2. Press Backspace, 4 and Enter. Cut the record to 20 bytes.
3. Press 5 and Enter. That wins three stars, and rightly says "Not saved".
4. Put the copy back. Press N, 4, Enter, 7 and Enter, which wins three more, and then Q.

**The right answer.** N saves, Q quits at once, and the next sitting has 6 stars. NOTES.md says that
saving fails until a damaged record is "mended or removed". Its exception is a record with stars, hints
or pieces that the game "never had". This one holds only the 1/3 that this same game cut and took back.

**What it did.** It went on saying "Not saved", and each Q asked about losing 6 stars. After Y, the next
sitting had 0 stars and a share of 1/3. With a copy made just before the damage, all 6 were saved.

It also happens with no damage. Hand out 1/3, and delete the `.lock` file. In a second window, press
just Enter, N and Q. Back in the first, take back the 1/3 and win with 1/4 + 1/5. Those stars aren't
saved, even by Q, though the second window added no star, hint or piece.

### For the owner to decide
Each of these was seen, and looks deliberate.
- **Q doesn't notice a record that's lost after the last save.** Win puzzle 1, delete the record and
  press Q. It quits without a word, and the next sitting has 0 stars. Cut the record short instead, and
  the next sitting won't start. NOTES.md promises to write a removed record again only at the next
  change, but rule 12 makes no such exception. Should Q check?
- **A shorter row can charge for undoing a paid hint.** In puzzle 23, cut 1/2 and 1/5, and follow the
  hint to hand out 1/6. Come back with `--smallest 14`. The hint now says to take back 1/6, and costs a
  second star. Both hints are right for their rows. Should the second be free?
- **A child who always plays with twelfths never reaches an ending.** After the ninth and last open
  puzzle, "Press N to go on" leads back to puzzle 1, and nothing says that they've done all they can.
  This is NOTES.md's second open question.
- **While "Not saved" shows, some work goes without a question.** Ctrl-C drops unsaved stars, and Q
  drops unsaved pieces if no star is at stake.

### What was tried
All of it was on the built program, on a terminal.
- 14,720 keys, random or following a hint, in 92 sittings that each ended by Q or a kill. They covered
  every row from 10 to 24, three window sizes and one finale. After each key, the screen agreed with a
  separate model that lists every win in exact fractions.
- Smaller pieces from an earlier sitting, in a win and blamed by a hint. Leaving off in a puzzle that's
  then closed. Pauses between digits, a burst of keys, a paste, odd keys, closing the terminal, and
  windows from 1 by 1 to 500 by 200.
- 25 command lines. Of two `--smallest` options only the last is read, so `--smallest 9 --smallest 12`
  plays with 12. `+12` and `012` count as 12.
- Records that were empty, cut short, doubled, deeply nested or short of stars. A link, a pipe or a
  folder as the record or the lock. The folder linked, removed or replaced, no home, and two windows.
