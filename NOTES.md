# Notes

## Open questions
- SPEC.md doesn't say which sizes the player can pick. They are 1/2 to 1/24, which fit on one line.
  The greedy method isn't held to those, since the spec's own example ends in a crumb of 1/180.
- SPEC.md doesn't ask for saved games, so nothing is saved. Every puzzle is open from the start, so
  that a child can go back to where they were.

## Rules that must always hold
1. I win only when every worker has exactly their share, in fewer pieces than the greedy method.
2. If my share is short, even by a speck, the screen tells me exactly how much is missing.
3. No size is in my share twice, and I never hand out more bread than there is.
4. Every puzzle that I'm given can be won with sizes that I can pick.
5. A piece that a hint suggests leads to a win, together with all the pieces that I've cut.
6. A hint tells me to take a piece back only when I can't win otherwise.
7. The greedy answer that I'm up against is the real one.
