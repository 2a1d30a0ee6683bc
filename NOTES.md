# Notes

## Open questions
None.

## Rules that must always hold
1. I win only when every worker has exactly their share, in fewer pieces than the greedy method.
2. If my share is short, even by a speck, the screen tells me exactly how much is missing.
3. No size is in my share twice, and I never hand out more bread than there is.
4. Every puzzle that I'm given can be won with sizes that I can pick.
5. A piece that a hint suggests leads to a win, together with all the pieces that I've cut. A hint
   tells me that a piece must go back only when no win keeps them all.
6. The greedy answer that I'm up against is the real one.
7. A digit that I type after stopping to think never joins an earlier 2, and waiting never changes my
   chosen size, my pieces or my stars.
8. What I do in one puzzle never changes another, and playing as one scribe never changes another's
   record.
9. I keep the stars that I've won, with `--smallest` or without. A piece never keeps them from being
   saved, no saved star is ever lost, and no saved star or paid hint is ever saved over.
10. However the game ends, I come back to my stars, pieces and paid hints as I last saw them or later,
    unless it said "Not saved". The folder that I start from never changes which record is mine.
11. If I have stars that aren't saved, even because my record has been deleted or damaged, Q either
    saves them or asks before quitting. No number of Qs gets past that question.

## Other rules
**Keys**
- A 1 or a 2 joins the next digit if together they make a size in the row. Any other key between them
  parts them.
- Delete and Ctrl-H do what Backspace does. Some terminals send Ctrl-H for that key.
- On the map, keys other than its own and Q do nothing. Off it, Up, Down and Escape have no action.
- In a window smaller than 76 by 20, the game asks for more room. Apart from the question about
  quitting, it takes no key but Q there.

**Pieces and hints**
- A piece that's too big for what's left is refused, and the screen says by how much. If the share is
  short by less than the row's smallest piece, it also says where the sizes stop. An exact share isn't
  short.
- A share may have any number of pieces. One that's exact but no shorter than greedy's earns nothing,
  and any that beats greedy's wins, whether or not it's the shortest.
- When a piece must go back, the hint names the earliest one after which no win was possible, even
  where taking back another would be quicker. For hints, a win may use the sizes in the row and those
  already in the share.
- A hint selects its piece, so Enter or Backspace follows it. If that piece is beyond the row, the
  chosen size stays, and Backspace follows the hint only while it shows.
- A hint that was already given in that puzzle is free, and taking pieces back doesn't refund one.

**Puzzles and the map**
- The first puzzle follows the last.
- The rank rises at 3, 8, 16 and 24 puzzles solved. Once all are solved, the next N shows the finale.
- The map gives the scribe's name, rank and stars, and each puzzle's number, fraction and stars. An
  unsolved puzzle with pieces or a paid hint is marked as begun. None of that needs color.
- The map's cursor starts on the current puzzle, and stops at the edges. Going to a puzzle chooses
  1/2, even if it's the current one. Going back keeps the chosen size, but not a hint or a refusal.

**A shorter row**
- A `--smallest` with a bad value, or none, gets a message and status 2. Of two, the last counts.
- A piece from beyond the row can be part of a win.
- The map won't go to a closed puzzle, and while the cursor is on one, the line of keys says why. It
  keeps its pieces, hints and stars, and those stars still count.
- When every open puzzle is solved and some closed one isn't, a winning share doesn't say "Press N to
  go on", though N and P still go round.

**Saving**
- The game opens on the rules page, with the scribe's name and stars. That leads to the puzzle where
  they left off, with 1/2 chosen and no hint or refusal showing. If that's closed, it leads to the next
  open one, and the record keeps their old place until the game next saves.
- Choosing a size or moving the map's cursor isn't a change to save, so it doesn't try a failed save
  again.
- A game may find stars or paid hints in the record that it doesn't have, as from another window.
  They're never merged or saved over, and it goes on saying "Not saved". Otherwise its pieces replace
  the record's, whichever window cut them.
- If the game can't find or make its folder, it starts with no stars, and says "Not saved" from the
  start. If the folder is there but can't be looked into, that counts as a record that can't be read.
  So does a record that's a symbolic link, since it could lead to another scribe's.
- A record is damaged if it has a share that couldn't be handed out, a win with no stars, fewer stars
  than its hints allow, a hint twice or one that doesn't suit its puzzle, or a finale that wasn't
  earned.
- While a record is damaged during a game, saving fails until it's mended or removed. One that's
  removed is written again at the next change or Q.

**Quitting**
- Q writes nothing if the record is as the game left it and lacks no change, or if the game began with
  no record and is still blank.
- If Q can't save, a star counts as saved only if it was in the last save and is still in the record.
  So none does while the record is gone, damaged or unreadable, and the question says so.
- If the folder itself can't be reached, the stars that aren't saved are those won since the last save,
  and any that an earlier Q found to be lost. That's a folder that can't be looked into, or that has a
  file or a link to nowhere in its way. One that's simply missing counts as deleted.
- Q asks its question on any page and in a window of any size. The question names Y, Enter and how
  many stars aren't saved.
- While the question shows, Y in either case quits. Enter, N, M or any other key that plays the game
  withdraws it, returns to the page where Q was pressed and does nothing else. Keys with no action
  leave it showing, and so does Q unless saving now works. At any other time, Y has no action.

**Pictures**
- A sum that's too long for its line is cut off. The row of sizes still ticks every piece in it, apart
  from those beyond the row.
- The loaves are drawn as if cut end to end, so a piece may run from one loaf into the next. The
  pictures are to scale only to the nearest cell, and what's missing always gets at least one.
