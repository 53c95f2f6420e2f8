# Notes

## Open questions about the spec
None.

## Rules that must always hold
1. Every word that a listed play forms, or that a board gives for any play, is in the word list. `has` knows each of them, and never knows a word that a refusal says isn't in the list.
2. Every legal play is listed, and none is listed twice.
3. A word's tiles, put together, are the same text as the word. No tile is split, and no mark is lost or moves to another letter.
4. A bonus counts only under a tile that the play has just placed, and a blank scores nothing.
5. After a move, every mask is what it would be on a board that was set up afresh.
6. A move or a turn that's refused, taken back or undone leaves the board and the game exactly as they were, including every mask and what will be drawn next.
7. No tile of a game is ever made or lost. The bag, the racks and the tiles played are together just the starting bag, with a played blank counting as a blank. After a trade, the tile that was given counts as played in its place.
8. A player only lays or gives tiles that they hold.
9. A trade changes no word on the board, and the score of no earlier turn.
10. A loaded game behaves exactly as the saved one would, in its later draws and undos too. Every save that an earlier release loaded still loads as the same game.
11. A save in today's format never loads as another game because a number was rounded, or because a field, a turn or a tile was lost.

## Other rules
- A word needs two tiles, even if one tile has several characters and is in the list.
- Plays that differ in their blanks are different plays, and each is listed once.
- `plays` lists every play, with no limit, so a large rack with many blanks can use up the memory.
- It's up to the caller to use a play only in its own game. A board with another alphabet reads it as other tiles, and makes it if those are legal and score the same.
- On an empty board, a play across and its mirror image down are both listed. On any other board a play has to touch a tile, and the start square doesn't matter.
- A single tile that forms a word each way is one play, and counts as going across.
- The full rack bonus needs `rack_size` tiles, so emptying a shorter rack doesn't earn it.
- A given position may have islands, and words that aren't in the list. Only the words that a new play forms are checked. Its tiles can't be taken back.
- A play that was kept from another position is refused, unless it's still legal and scores the same. A single tile also has to still form a word in its own direction.
- `words` refuses a play for the same reason that the board's `play` would. A single tile that forms a word each way is the latest play in either direction.
- A board's `judge` and `play` don't know the racks, so only a `Game` checks that the player holds the tiles.
- Case matters in symbols and words. A symbol can't be a dot, start with a byte order mark, or have a space, `?` or `|` in it.
- The longest tile that fits wins, unless a bar marks the break. It wins even if what it leaves can't be spelled, and the word is then refused.
- A tile fits if the rest of the word starts with it, in any spelling that Unicode counts as the same text. So it may take a letter's circumflex and leave its dot below, but a circumflex and an acute can't change places.
- A tile's length is the number of its characters when it's decomposed. Of two that fit and are equally long, the winner takes the first mark of the decomposed word that only one of them takes.
- A tile doesn't fit if what it leaves, decomposed, starts with a mark that no tile starts with. The vowel and the final consonant of a Korean syllable count as marks here.
- Repeated and empty words in a list are ignored.
- If a side has an even length and there's no star, the start is the later of its two middle squares.
- An earlier release read a layout with only CR endings as one row. A game that was saved on it loads on a board of that one row, and the board that the text now makes refuses it as `other_layout`.
- A board is refused if a play's score could overflow with all of its best word bonuses in one line, even if they aren't in one.
- Players count from 0. Nobody is on turn once a game is over, and nobody has won until then.
- Moves that were made on a board before a game took it count as given tiles, and can't be undone.
- If laid tiles are both illegal and not on the rack, the refusal names a tile that the player lacks. A listed play that no longer fits the board is refused for that first.
- A blank that was on the board before the deal can't be traded for, since it isn't from the bag.
- A trade for a given blank is only refused as `given_blank` if there's no other reason, so a tile that the player lacks is named first.
- A traded tile has its own points in later words, and gets no bonus from its square.
- On a copy of a game's board, `take_back` undoes the latest play along with any trades since.
- A turn's tiles are written as on a rack: a play's in reading order, and a swap's in the order named. A swap, a trade or a pass scores 0, and what's lost or gained at the end is in no turn's score.
- A player's total has no limit, so it may be more than an Int holds.
- Loading also refuses a board that isn't empty, or whose rules, layout or tiles differ from the saved game's, even if its turns would score the same. The tiles' order counts. Of the word list, it can only check the words that were played.
- A saved game isn't secret or signed. It shows the bag and the seed, and one that was edited into another legal game loads as that game.
