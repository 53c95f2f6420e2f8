# Reviews

## 2027-01-09, at c72b504

**No bug was found.**

### What was tried
All of it went through the public calls, from a caller that isn't committed.

- **Whole games,** against a new model that was written from the rules: 3,200 random games, with 1.9 million listed plays, 2,900 trades and 19,700 saves and loads, among swaps, passes, undos and refusals. They had 1 to 65,536 symbols, odd ones among them (quotes, NUL, `..`, `*`, emoji and bare marks), racks of 1 to 16, boards of one row or column, given tiles and blanks, and the lowest and highest seeds. Every play, word, score, rack and winner agreed.
- **Cutting words and looking them up,** against another new model: 32,000 random alphabets and lists in Vietnamese, Korean, Thai, Devanagari, Bengali, Tibetan, Hebrew and kana, with bars, and with marks typed in several ways. All agreed.
- **Saves** that were cut at every byte, doubled, nested, or given a repeated field, a missing one or huge numbers. All were refused. 30,000 random edits caused no panic.
- **Sizes.** 400,000 words over 11,172 Korean or 8,000 Chinese tiles load in half a second, and up to seven blanks list in 0.2 s. With 280,000 words, 16 tiles with four blanks gave 1.9 million plays in half a second. A word of four million tiles, a play of 256, an empty list, a board of one square and four tasks on one board all work.
- slow/importer.sh, which runs README.md's examples, passes.

### For the owner to decide
Each is a gap that README.md or NOTES.md already names. They were tried, and could hurt a user.

1. **A save whose seed was rounded loads as another game, with no warning.** A save is JSON, and its seed is a bare number of up to 64 bits, which is what README.md suggests. An app that parses the save and stores it again, as JavaScript would, rounds that number. With the ticket's tiles and bag and the seed 12345678901234567891, the racks are C, T, ? and A, A, A. With the seed as 12345678901234567000, the save loads, and they're A, C, T and A, CH, T. It's only refused if a turn so far no longer fits. Should a save guard against that, or README.md say to keep its text as it is?
2. **A trade for a blank that was on the board before the deal is refused.** Give the position `?CH A T`, and a player who holds CH. The trade is refused as `given_blank`, which isn't one of the ticket's reasons. So a puzzle can't start with a blank to trade for. This is the open question in NOTES.md.
3. **`board.words` gives a wrong word for a play that was kept from an earlier position.** Play AT across from (2, 2), list the plays for CH, and keep the one whose word is CHAT. After `take_back`, the same board gives its word as CH, which isn't in the list, and its score is still 8. `play` does refuse it, but a list of hints that's still on screen would be wrong. README.md only warned of another game's board. Should `words` refuse such a play?
4. **A save loads with another word list,** if that has the words played so far. After CHAT in README.md's game, the next player has 13 plays. Loaded with a list of just CHAT, they have none, and nothing says why. That suits a list that gets corrections, but hides a wrong one.
5. **A layout whose lines end with a CR alone is read as one row.** A layout of 5 by 5 becomes a board of 1 by 25, with no warning. Should it be refused?
