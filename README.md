# Loaves for the Workers

A terminal puzzle for children. You're an Egyptian scribe, sharing loaves among workers in unit
fractions of different sizes. For nine loaves and twenty workers, the greedy method gives each
1/3 + 1/9 + 1/180. Can you do it in fewer pieces? There are 24 puzzles, each worth three stars.

To build it and play, in a terminal of at least 76 by 20:

    stet build
    tmp/main Amira

The scribe's name has 1 to 12 letters A to Z or digits, and case doesn't matter. With none, you're
Guest.

| Key | What it does |
|-|-|
| ← → or a number | Chooses a size, from 1/2 to 1/24. Typing 12 or 1/12 chooses a twelfth |
| Enter or Space | Hands a piece of that size to every worker |
| Backspace or U | Takes back the chosen size, or else the latest piece |
| R | Takes back every piece |
| H | Gives a hint, which costs a star |
| N, P | Goes to the next or the previous puzzle |
| M | Opens the map. There the arrows move, Enter or Space goes to a puzzle, and M or Escape goes back |
| ? | Shows the rules |
| Q | Quits. If some stars aren't saved, it asks: Y quits, and Enter keeps playing |

Each digit chooses its size at once. A 2 joins the next digit only if that comes within a second and
a half, so 2 and 3 choose 1/23, but 2, a longer pause and 3 choose 1/3. A 1 waits for its second digit
as long as it takes. A pause is timed as the game reads the keys, so digits that are typed while it's
frozen can still join. And a key that it doesn't take in doesn't part them, such as the keypad's 5
without Num Lock, or one that's pressed while the window is too small.

## Fewer sizes for younger children

    tmp/main Amira --smallest 12

`--smallest N` ends the row of sizes at 1/N, where N is a whole number from 10 to 24. It may come
before or after the name, and leaving it out is the same as giving 24. The arrows, the digits and the
pieces that hints suggest keep to the row, so with 12, typing 1 and 5 chooses 1/5. The greedy answer
and the scoring stay the same.

**A puzzle that the shorter row can't win is closed for that sitting.** N and P pass over it, and the
map marks it with a ×. With 10 or 12, nine puzzles are open. Once they're all solved, a win says so, and
that smaller pieces open more. The finale and the top rank still take all 24.

The option isn't saved, and a scribe has one record with it or without. A smaller piece from an
earlier sitting stays in its share until it's taken back. It can't be chosen, so Backspace takes it
back as the latest piece, or when a hint has just named it.

## Where progress is kept
Each change is saved as it's made. Amira's record is `scribe-amira.json`, with her name in small
letters, in the first of these folders whose variable holds a full path:

1. `$XDG_STATE_HOME/loaves`
2. `%LOCALAPPDATA%\loaves`, on Windows only
3. `$HOME/.local/state/loaves`

A full path begins with `/`, or on Windows with a drive's root such as `C:\`, or with `\\server`. Any
other value counts as unset. With none of the three, nothing is saved.

**To move a misplaced record,** quit the scribe's game, and move their `scribe-NAME.json` into the
folder above, making that if need be. If they have a record there already, keep just one, since two
can't be merged. The game never moves one itself. An earlier version may have left it in:

- `$LOCALAPPDATA/loaves`, on Linux or a Mac.
- The folder that the game was started from, under a variable's value that wasn't a full path, as in
  `state/loaves`, `rel/.local/state/loaves` or `C:\Users\A\AppData\Local/loaves`.

**To start a scribe afresh,** quit their game and delete their record. The empty `.lock` file beside
it keeps them from playing in two windows at once, and can stay. If a record is damaged, the game
names it and won't start for that scribe until it's mended or deleted.

If saving fails, play goes on, and the puzzle, the map and the rules say "Not saved". Each change
tries again, and so does Q. Q also looks at the record, and saves again if it's gone or isn't as the
game left it. A damaged one is left untouched, and Q asks before quitting.

## What's proved
**The arithmetic**
- A share is judged a win exactly when its sizes all differ, add up to each worker's portion, and are
  fewer than the greedy method's. That's also just when its sentence begins "You beat".
- The sentence about a short share gives a fraction that's exactly what's missing. The fraction in
  "too big by" is exactly what's too much.
- No size is in a share twice, and no more bread is handed out than there is. Any other piece is
  accepted.
- Every puzzle can be won with sizes from 1/2 to 1/24. Wherever the row ends, the puzzle that the
  player is in can be won from scratch with the sizes in the row.
- The greedy answer takes the biggest unit fraction that fits at each step, and leaves nothing over.

**Hints**

Here a win may use only the sizes in the row and those already in the share.
- Asking for a hint always gives one. If it names a size in the row, that becomes the chosen size.
- A hint or a refusal is kept only while it's true of the current share.
- A piece that a hint suggests is in the row, can be handed out, and is part of a win with all the
  pieces already cut.
- A hint says to take a piece back only when no win keeps them all. It names the earliest piece after
  which no win was possible.

**The game**
- Handing out adds the chosen size, which is always in the row. Taking back removes the piece that a
  hint has just said to take back, or else the chosen size, or else the latest, and reports the one
  that went. Starting over empties the share. Nothing else changes the pieces.
- A digit that comes more than a second and a half after a 2 chooses just what it would alone. So does
  one that would make a number beyond the row.
- Shortening the row changes no pieces, hints or stars, and no action changes the row.
- No action changes any puzzle but the current one, and none crashes or hangs the game's rules.
- A puzzle's first win earns three stars, less one for each different hint, and at least one. Nothing
  else changes its stars, so taking back, starting over and hints all keep them.
- The finale needs every puzzle solved.
- The map's cursor starts on the current puzzle, moves one step at a time and stops at the edges.
  Going to an open puzzle chooses 1/2, trying a closed one does nothing, going back keeps the size,
  and nothing there changes any pieces, hints or stars.

**Saving and quitting**
- The check on a record passes exactly when it keeps to the game's rules. The rule that its hints
  account for its stars is only tested. A record that a game made always passes, whatever its row.
- A game that's rebuilt from its record has the same stars, pieces in order and paid hints, and knows
  whether the finale was seen. It starts on the rules page, with 1/2 chosen. It's in the same puzzle,
  if that's still open.
- By the end of each action, any change to what the record keeps has been saved, or the game is marked
  as not saved.
- A record is written only after the game has asked for the scribe's lock, loaded the old record, and
  found that no puzzle in it would lose a star or a paid hint. That rule is checked on every save.
- If there are any stars, Q quits only once it has saved them or seen them all in the record, or if the
  folder is out of reach and none was known to be unsaved. Otherwise it asks, however often it's
  pressed and in a window of any size. Quitting then takes a Y while the question is open. This doesn't
  cover Ctrl-C, which never asks.
- If neither the record nor what the game would save has changed since the last save, Q quits and
  writes nothing.
- While that question is open, an action such as "hand out" only withdraws it, and returns to the page
  where Q was pressed.

### Where the proofs stop
They begin at an action, such as "take back", and end at the game's state and the sentences above.
Telling which key was pressed and when, and putting the state on the screen, are only tested.

The saving rules rely on finding a scribe's file, locking it and reading it, at the start, before
each save and at Q. Those jobs are only tested, and so is what the disk does with a write. So it's
tested, and not proved, that a scribe's stars are there at the next sitting.

The proofs assume that memory doesn't run out, and that the stack has room for the hint's search, which
goes one call deeper for each size. Drawing, saving and opening a record aren't proved never to crash
or hang. Their indexes and arithmetic are checked at run time. The puzzles are worked out when the
program is built, so one that couldn't be won, or whose greedy answer overflowed, would stop the build.

## What's only tested
- What each key does, the rest of choosing a size, moving between puzzles, the ranks and the total of
  stars. That the finale does come once it's earned.
- Reading `--smallest`, and that the screen shows that row. That a puzzle is closed only if the row
  can't win it, and which open puzzle comes in its place. When a win says that every puzzle for these
  sizes is solved.
- When a refusal says where the sizes stop.
- That waiting never changes the chosen size, the pieces or the stars.
- That the screen shows the current puzzle's task, share, greedy answer and sentences. Also the rest
  of the wording, including the size that a hint or "You took back" names, and that fractions are in
  their lowest terms.
- Which names are allowed, which folder and file are a scribe's, and so that one scribe never changes
  another's record. Windows' rules for the folder are tested only on a simulated system. Also that the
  lock keeps out a second window, and that a killed game lets go of it.
- That a save survives a kill or a power cut, that a damaged file is refused and left alone, and that a
  piece never stops a save. Telling a folder that's out of reach from one that was deleted, and how
  many stars the question names.
- That "Not saved" shows, and that saving is tried again. What the map shows, including what's begun.
- That Y does quit, and that a small window takes no key but Q unless it's asking about quitting.
- The pictures and the layout.
- That following the hints ends in a win.

src/any_moves.tests plays generated moves and a whole game beside a plain model, and compares the screen
after every key, pause, resize and restart, with any row, and with saving working or failing.
src/sittings.tests runs the whole program on a simulated machine, with `--smallest`, several scribes,
kills and disk faults.
src/levels.tests checks every puzzle and its hints in ordinary fractions, and src/words.tests checks
what a hint says must go back. test/run.stet plays the built program on a terminal, pauses, shrinks
the window, makes saving fail, and kills it.
