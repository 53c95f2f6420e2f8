# Notes

## Open questions about the spec
None.

## Rules that must always hold
1. Every word that a listed play forms, or that a board gives for any play, is in the word list. `has` knows each of them, and never knows a word that a refusal says isn't in the list.
2. Every legal play is listed, and none is listed twice.
3. A word's tiles, put together, are the same text as the word. No tile is split, and no mark is lost or moves to another letter.
4. A bonus counts only under a tile that the play has just placed, and a blank scores nothing.
5. After a move, every mask is what it would be on a board that was set up afresh.
6. A move or a turn that's refused, taken back or undone leaves the board and the game exactly as they were, including every mask and what will be drawn next.
7. No tile of a game is ever made or lost. The bag, the racks and the tiles played are together just the starting bag, with a played blank counting as a blank. After a trade, the tile that was given counts as played in its place.
8. A player only lays or gives tiles that they hold.
9. A trade changes no word on the board, and the score of no earlier turn.
10. A loaded game behaves exactly as the saved one would, in its later draws and undos too. Every save that an earlier release loaded still loads as the same game.
11. A save in today's format never loads as another game because a number was rounded, or because a field, a turn or a tile was lost.

## Other rules

### Words and tiles
- Case matters in symbols and words. A symbol can't be a dot, start with a byte order mark, or have a space, `?` or `|` in it.
- Repeated and empty words in a list are ignored. A word that the tiles can't spell is refused by name. The longest tile wins even if what it leaves can't be spelled.
- A tile fits if the rest of the word starts with it, in any spelling that Unicode counts as the same text. So it may take a letter's circumflex and leave its dot below, but a circumflex and an acute can't change places. A mark that's a tile of its own goes on a later square than its letter, so VIỆT may be V, I, Ê, dot, T.
- A tile doesn't fit if what it leaves, decomposed, starts with a mark that no tile starts with. The vowel and the final consonant of a Korean syllable count as marks here.
- A tile's length is the number of its characters when it's decomposed. Of two that fit and are equally long, the winner takes the first mark of the decomposed word that only one of them takes.
- A play's words have no bars. A refused word that reads the same as a listed one has them between its tiles, as in `L|L|O|NG`.

### Boards and plays
- A line of a layout or a position may end with LF, CR LF or CR, in any mix, and is written out with LF.
- If a side has an even length and there's no star, the start is the later of its two middle squares.
- A board is refused if a play's score could overflow with all of its best word bonuses in one line, even if they aren't in one.
- A given position may have islands, and words that aren't in the list. Only the words that a new play forms are checked. Its tiles can't be taken back, and nor can moves that were made before a game took the board.
- A word needs two tiles, even if one tile has several characters and is in the list.
- Plays that differ in their blanks are different plays, and so are an opening play across and its mirror image down. The start square only matters on an empty board.
- A single tile that forms a word each way is one play, and counts as going across. It's the latest play in either direction.
- The full rack bonus needs `rack_size` tiles, so emptying a shorter rack doesn't earn it.
- A play that was kept from another position is refused, unless it's still legal and scores the same. A single tile also has to still form a word in its own direction. `words` gives the same reason as `play`.
- A board's `judge` and `play` don't know the racks, so only a `Game` checks that the player holds the tiles.
- On a copy of a game's board, `take_back` undoes the latest play along with any trades since.

### Games
- A swap draws before the old tiles go in. With no seed, those go to the end of the bag, in the order named.
- If laid tiles are both illegal and not on the rack, the refusal names a tile that the player lacks. A listed play that no longer fits the board is refused for that first.
- A trade draws nothing, so the bag may be empty. It fails with the first of `game_over`, `no_such_square`, `no_blank`, `not_held` and `given_blank` that applies.
- A traded tile has its own points in later words, and gets no bonus from its square. The blank may be played as anything again.
- `rack` and `unseen` are in the alphabet's order, with blanks last. They panic if there's no such player.
- A turn's tiles are written as on a rack: a play's in reading order, and a swap's in the order named. A trade has one placement, with the tile that was given. A swap or a pass scores 0, and what's lost or gained at the end is in no turn's score.
- A player's total has no limit, so it's an i128.
- Nobody is on turn once a game is over, and nobody has won until then.

### Saves
- Loading refuses a board whose rules, layout or tiles differ from the saved game's, even if its turns would score the same. The tiles' order counts.
- A save in today's format may have 2 written as 2.0. A field that's null counts as lost.
- An earlier release read a layout with only CR endings as one row. A game that was saved on it loads on a board of that one row, and the board that the text now makes refuses it as `other_layout`.
