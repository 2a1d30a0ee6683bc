# Loaves for the Workers

This terminal puzzle gives children practice with fractions. You're an Egyptian scribe, sharing loaves
among workers in unit fractions of different sizes. The greedy method always takes the biggest piece
that fits, so for nine loaves and twenty workers it gives each 1/3 + 1/9 + 1/180. Can you do it in
fewer pieces? There are 24 puzzles, each worth three stars.

## Your first puzzle
In a terminal of at least 76 columns by 20 rows, build the game and start it with your name:

    stet build
    tmp/main Amira

Press Enter to leave the rules page. Press 4 and Enter to hand every worker a quarter of a loaf, and
then 5 and Enter to hand them a fifth. The workers cheer, and among the pictures the screen says:

    The Village · Puzzle 1 of 24 · Solved ★★★                  Pupil · ★ 3
    Your share:    1/4 + 1/5                                        2 pieces
    Greedy method: 1/3 + 1/9 + 1/180                                3 pieces
    You beat the greedy method: 2 pieces instead of 3! Press N to go on.

Press N for the next puzzle, or Q to quit. Start with the same name to carry on another day. A name
has 1 to 12 letters A to Z or digits, and case doesn't matter. If you give none, you're Guest.

## How to play
You win by giving every worker exactly their share, in fewer pieces than the greedy method and with no
size used twice. A puzzle's first win fixes its stars. It earns three, less one for each different
hint, and always at least one. You can play the puzzles in any order, and each keeps its pieces while
you're away.

| Key | What it does |
|-|-|
| ← → or a number | Chooses a size, from 1/2 to 1/24. Typing 12 or 1/12 chooses a twelfth. |
| Enter or Space | Hands a piece of that size to every worker. |
| Backspace or U | Takes back the chosen size, or else the latest piece. |
| R | Takes back every piece. |
| H | Gives a hint, which costs a star. |
| N, P | Goes to the next or the previous puzzle. |
| M | Opens the map. There the arrows move, Enter or Space goes to a puzzle, and M or Escape goes back. |
| ? | Shows the rules. |
| Q | Quits. If some stars aren't saved, it asks first. Then Y quits, and Enter keeps playing. |
| Ctrl-C | Quits without asking. |

Each digit chooses its size at once. A 2 joins the next digit only if that comes within a second and
a half, so 2 and 3 choose 1/23, but 2, a longer pause and 3 choose 1/3. A 1 waits for its second digit
as long as it takes. A pause is timed as the game reads the keys, so digits that are typed while it's
frozen can still join. And a key that it doesn't take in doesn't part them, such as the keypad's 5
without Num Lock, or one that's pressed while the window is too small.

## Fewer sizes for younger children

    tmp/main Amira --smallest 12

`--smallest N` ends the row of sizes at 1/N, where N is a whole number from 10 to 24. It may come
before or after the name, and leaving it out is the same as giving 24. The arrows, the digits and the
pieces that hints suggest keep to the row, so with 12, typing 1 and 5 chooses 1/5. The greedy method
isn't held to the row, and the scoring stays the same.

**A puzzle that the shorter row can't win is closed for that sitting.** N and P pass over it, and the
map marks it with a ×. With 10 or 12, nine puzzles are open. Once they're all solved, a win says so, and
that smaller pieces open more. The finale and the top rank still take all 24.

The option isn't saved, and a scribe has one record with it or without. A smaller piece from an
earlier sitting stays in its share until it's taken back. It can't be chosen, so Backspace takes it
back as the latest piece, or when a hint has just named it.

## Where progress is kept
Each change is saved as it's made. Amira's record is `scribe-amira.json`, with her name in small
letters, in the first of these folders whose variable holds a full path:

1. `$XDG_STATE_HOME/loaves`
2. `%LOCALAPPDATA%\loaves`, on Windows only
3. `$HOME/.local/state/loaves`

A full path begins with `/`, or on Windows with a drive's root such as `C:\`, or with `\\server`. Any
other value counts as unset. With none of the three, nothing is saved.

**To move a misplaced record,** quit the scribe's game, and move their `scribe-NAME.json` into the
folder above, making that if need be. If they have a record there already, keep just one, since two
can't be merged. The game never moves one itself. An earlier version may have left it in:

- `$LOCALAPPDATA/loaves`, on Linux or a Mac.
- The folder that the game was started from, under a variable's value that wasn't a full path, as in
  `state/loaves`, `rel/.local/state/loaves` or `C:\Users\A\AppData\Local/loaves`.

**To start a scribe afresh,** quit their game and delete their record. The empty `.lock` file beside
it keeps them from playing in two windows at once, and can stay. If a record is damaged, the game
names it and won't start for that scribe until it's mended or deleted.

If saving fails, play goes on, and the puzzle, the map and the rules say "Not saved". Each change
tries again, and so does Q. Q also looks at the record, and saves again if it's gone or isn't as the
game left it. A damaged one is left untouched, and if any stars are at stake, Q asks before quitting.

## What's proved
`stet prove` shows that these hold for every input, and `stet prove --list-claims` has the exact claims.

- **The arithmetic is exact.** A share wins just when its sizes all differ, add up to each worker's
  portion, and are fewer than the real greedy answer's. No share has a size twice or too much bread.
  The sentences that say how much is missing or too much give exactly the right fraction.
- **The puzzle that you're in can be won** from scratch, with the sizes in your row.
- **Hints are sound.** A suggested piece is in your row, and is part of a win with all that you've cut.
  A hint says to take a piece back only when no win keeps them all.
- **Stars are fair.** A first win earns the stars given above, and no action takes them away or changes
  another puzzle. The finale needs every puzzle solved.
- **A record restores its game,** with the same stars, pieces and paid hints. After each action, any
  change has been saved or the game is marked as not saved. No save may drop a star or a paid hint
  from the record that it has just read, and that rule is checked on every save.
- **Q doesn't drop your stars without asking.** If you have any, it quits only once it has saved them or
  seen them in the record, or if the folder is out of reach and none was known to be unsaved.
  Otherwise quitting takes a Y.

The proofs assume that memory and the stack don't run out. Drawing, saving and opening a record aren't
proved never to crash or hang.

## What's only tested
The proofs begin at an action, such as "take back", and end at the game's state and those sentences. So
it's only tested that each key leads to the right action, and that the screen shows the right pictures,
words, ranks and totals. Reading `--smallest` is only tested too. So are the rules that a puzzle is
closed only if the row can't win it, that following the hints ends in a win, and that the finale comes
once it's earned.

Finding, locking, reading and writing a scribe's file are only tested. So it's tested, and not proved,
that your stars are there at the next sitting, even after a kill or a power cut, and that a damaged
record is left alone. Windows' folders and file permissions are tested only on a simulated system.

`stet test --scripts` runs the tests. They compare the screen with a plain model of the game after
every key, run the whole program on a simulated machine with disk faults, and play the built program
on a terminal.
