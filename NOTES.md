# Notes

## Open questions
None.

## Rules that must always hold
1. I win only when every worker has exactly their share, in fewer pieces than the greedy method.
2. If my share is short, even by a speck, the screen tells me exactly how much is missing.
3. No size is in my share twice, and I never hand out more bread than there is.
4. Every puzzle that I'm given can be won with sizes that I can pick.
5. A piece that a hint suggests leads to a win, together with all the pieces that I've cut.
6. A hint tells me that a piece must go back only when no win keeps all that I've cut.
7. The greedy answer that I'm up against is the real one.
8. I keep the stars that I've won, and what I do in one puzzle never changes another.
9. A digit that I type after stopping to think never joins an earlier 2.
10. Waiting never changes my chosen size, my pieces or my stars.
11. If I have stars that aren't saved, no number of Qs ends my game.
12. However the game ends, I come back to my stars, pieces and paid hints as I last saw them or later,
    unless it said "Not saved".
13. No saved star is ever lost, and playing as one scribe never changes another's record.
14. Stars that I win with `--smallest` are still mine without it.
15. A piece never keeps my stars from being saved, and no saved star or paid hint is ever saved over.
16. If my record has been deleted or damaged, Q either saves my stars or asks before quitting.
17. The folder that I start the game from never changes which record is mine.

## Other rules
- The player's sizes are 1/2 to 1/N, where N is 24 unless `--smallest` gives a whole number from 10 to
  24. Any other value, or none, gets a message and status 2. The greedy method isn't held to those
  sizes. The option isn't saved, and a scribe has one record with it or without.
- A 1 or a 2 joins the next digit if together they make a size in the row. Any other key between them
  parts them, and after a 2, so does a pause of more than a second and a half.
- A piece from an earlier sitting stays in its share, even if it's smaller than 1/N, and can be part
  of a win. It can be taken back, but can't be chosen or handed out again.
- Delete and Ctrl-H do what Backspace does. Some terminals send Ctrl-H for that key.
- A piece that's too big for what's left is refused, and the screen says by how much. If the share is
  short by less than 1/N, it also says that the sizes stop at 1/N. An exact share isn't short.
- A share may have any number of pieces. One that's exact but no shorter than greedy's earns nothing.
- Any share that beats the greedy method wins, whether or not it's the shortest.
- When a piece must go back, the hint names the earliest one after which no win was possible, even
  where taking back another would be quicker. For hints, a win may use the sizes in the row and those
  already in the share.
- A hint selects its piece, so Enter or Backspace follows it. If that piece is beyond the row, the
  chosen size stays, and Backspace still takes back the hint's piece while the hint shows.
- A win earns at least one star. A hint that was already given in that puzzle is free, and taking
  pieces back doesn't refund one. A puzzle's stars are fixed by its first win.
- Each puzzle keeps its pieces while the player visits others. The first puzzle follows the last.
- Every puzzle that can be won from scratch with the sizes in the row is open from the start. The rest
  are closed: N and P pass over them, and the map won't go to them. They keep their pieces, hints and
  stars, and those stars still count.
- The rank rises at 3, 8, 16 and 24 puzzles solved. Once all are solved, the next N shows the finale.
  Both take all 24, whatever the row.
- When every open puzzle is solved and some closed one isn't, a winning share doesn't say "Press N to
  go on". It says that every puzzle for these sizes is solved, and that smaller pieces open more. N and
  P still go round.
- Q quits at once unless some stars aren't saved. Then it asks, on any page and in a window of any
  size, with a question that names Y, Enter and how many stars aren't saved.
- While that question shows, Y in either case quits. Enter, N or any other key that plays the game
  withdraws it, returns to the page where Q was pressed and does nothing else. Keys with no action
  leave it showing, and so does Q unless saving now works. At any other time, Y has no action. M is
  one of the keys that withdraw it.
- In a window smaller than 76 by 20, the game asks for more room. Apart from the question about
  quitting, it takes no key but Q there.
- Ctrl-C quits without asking.
- The game opens on the rules page, with the scribe's name and stars. That leads to the puzzle where
  they left off, with 1/2 chosen and no hint or refusal showing. If that's closed, it leads to the next
  open one, and the record keeps their old place until the game next saves.
- After a save fails, each change to what the record keeps tries again. Choosing a size or moving the
  map's cursor isn't such a change.
- Each Q looks at the record. It tries to save if that's gone, isn't as the game left it, or lacks a
  change. Otherwise it writes nothing. Nor does it if the game began with no record and is still blank.
- If Q can't save, a star counts as saved only if it was in the last save and is still in the record.
  So none does while the record is gone, damaged or unreadable, and the question says so.
- If the folder itself can't be reached, the stars that aren't saved are those won since the last save,
  and any that an earlier Q found to be lost. That's a folder that can't be looked into, or that has a
  file or a link to nowhere in its way. One that's simply missing counts as deleted.
- A game may find stars or paid hints in the record that it doesn't have, as from another window.
  They're never merged or saved over, and it goes on saying "Not saved". Otherwise its pieces replace
  the record's, whichever window cut them.
- If the game can't find or make its folder, it starts with no stars, and says "Not saved" from the
  start. If the folder is there but can't be looked into, that counts as a record that can't be read.
  So does a record that's a symbolic link, since it could lead to another scribe's.
- A record breaks the rules if it has a share that couldn't be handed out, a win with no stars, fewer
  stars than its hints allow, a hint twice or one that doesn't suit its puzzle, or a finale that
  wasn't earned.
- A record that's damaged during a game is left untouched, so saving fails until it's mended or
  removed. One that's removed during a game is written again at the next change or Q.
- The map gives the scribe's name, rank and stars, and each puzzle's number, fraction and stars. An
  unsolved puzzle with pieces or a paid hint is marked as begun. A closed one has a ×, and while the
  cursor is on it, the line of keys says why. None of that needs color.
- The map's cursor starts on the current puzzle, and stops at the edges. Going to a puzzle chooses
  1/2, even if it's the current one. Going back keeps the chosen size, but not a hint or a refusal.
- On the map, keys other than its own and Q do nothing. Off it, Up, Down and Escape have no action.
- A sum that's too long for its line is cut off. The row of sizes still ticks every piece in it, apart
  from those beyond the row.
- The loaves are drawn as if cut end to end, so a piece may run from one loaf into the next. The
  pictures are to scale only to the nearest cell, and what's missing always gets at least one.
