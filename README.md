# Loaves for the Workers

A terminal puzzle for children. You're an Egyptian scribe, sharing loaves among workers in unit
fractions of different sizes. For nine loaves and twenty workers, the greedy method gives each
1/3 + 1/9 + 1/180. Can you do it in fewer pieces? There are 24 puzzles, each worth three stars.

To build it and play, in a terminal of at least 76 by 20:

    stet build
    tmp/main

| Key | What it does |
|-|-|
| ← → or a number | Chooses a size, from 1/2 to 1/24. Typing 1 and then 2 chooses 1/12 |
| Enter or Space | Hands a piece of that size to every worker |
| Backspace or U | Takes back the chosen size, or else the latest piece |
| R | Takes back every piece |
| H | Gives a hint, which costs a star |
| N, P | Goes to the next or the previous puzzle |
| ?, Q | Shows the rules, or quits |

## What's proved
- A share is judged a win exactly when its sizes all differ, add up to each worker's portion, and are
  fewer than the greedy method's. The amount by which a share is judged short is exact.
- No size is in a share twice, and no more bread is handed out than there is. Any other piece is
  accepted.
- Every puzzle can be won with sizes that the player can pick.
- The greedy answer takes the biggest unit fraction that fits at each step, and leaves nothing over.
- A piece that a hint suggests can be handed out, and is part of a win with all the pieces already
  cut. A hint says to take a piece back only when no win keeps them all.
- Handing out a piece earns a puzzle's first stars exactly when it makes a win.

The proofs cover calls that return. The puzzles are worked out when the program is built, so one
whose greedy answer overflowed would stop the build.

## What's only tested
The keys, the words and the pictures on the screen, including that they show the amounts and the
hints above. Also which piece a hint sends back, that a hint always comes, how many stars a win
earns, and moving between puzzles. src/levels.tests checks every puzzle and its hints against a plain
model, and test/run.stet plays the built program on a terminal.
