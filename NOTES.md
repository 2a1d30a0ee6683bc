# Notes

## Open questions
- If the player presses Q on the rules page, where should withdrawing the question lead? It leads to
  the puzzle, since the question offers to "keep playing". The alternative is the rules again.

## Rules that must always hold
1. I win only when every worker has exactly their share, in fewer pieces than the greedy method.
2. If my share is short, even by a speck, the screen tells me exactly how much is missing.
3. No size is in my share twice, and I never hand out more bread than there is.
4. Every puzzle that I'm given can be won with sizes that I can pick.
5. A piece that a hint suggests leads to a win, together with all the pieces that I've cut.
6. A hint tells me that a piece must go back only when no win keeps all that I've cut.
7. The greedy answer that I'm up against is the real one.
8. I keep the stars that I've won until I quit, and what I do in one puzzle never changes another.
9. A digit that I type after stopping to think never joins an earlier 2.
10. Waiting never changes my chosen size, my pieces or my stars.
11. If I have stars and I'm not on the finale, no number of Qs ends my game.

## Other rules
- The player's sizes are 1/2 to 1/24. The greedy method isn't held to those.
- A 1 or a 2 joins the next digit if together they make a size. Any other key between them parts them,
  and after a 2, so does a pause of more than a second and a half.
- Delete and Ctrl-H do what Backspace does. Some terminals send Ctrl-H for that key.
- A piece that's too big for what's left is refused, and the screen says by how much.
- A share may have any number of pieces. One that's exact but no shorter than greedy's earns nothing.
- Any share that beats the greedy method wins, whether or not it's the shortest.
- When a piece must go back, the hint names the earliest one after which no win was possible, even
  where taking back another would be quicker.
- A hint selects its piece, so Enter or Backspace follows it.
- A win earns at least one star. A hint that was already given in that puzzle is free, and taking
  pieces back doesn't refund one. A puzzle's stars are fixed by its first win.
- Each puzzle keeps its pieces while the player visits others. The first puzzle follows the last.
- Nothing is saved. Every puzzle is open from the start, so a child can go back to where they were.
- The rank rises at 3, 8, 16 and 24 puzzles solved. Once all are solved, the next N shows the finale.
- Q quits at once on the finale, or if the player has no stars. Otherwise it asks, in a window of any
  size, with a question that names Y, Enter and how many stars would be lost.
- While that question shows, Y in either case quits. Enter, N or any other key that plays the game
  withdraws it and does nothing else. Q and keys with no action leave it showing. At any other time,
  Y has no action.
- In a window smaller than 76 by 20, the game asks for more room. Apart from the question about
  quitting, it takes no key but Q there.
- Ctrl-C quits without asking.
- A sum that's too long for its line is cut off. The row of sizes still ticks every piece in it.
- The loaves are drawn as if cut end to end, so a piece may run from one loaf into the next. The
  pictures are to scale only to the nearest cell, and what's missing always gets at least one.
