# Reviews

## 2027-01-09, at c72b504

**No bug was found.**

### What was tried
All of it went through the public calls, from a caller that isn't committed.

- **Whole games,** against a new model that was written from the rules: 3,200 random games, with 1.9 million listed plays, 2,900 trades and 19,700 saves and loads, among swaps, passes, undos and refusals. They had 1 to 65,536 symbols, odd ones among them (quotes, NUL, `..`, `*`, emoji and bare marks), racks of 1 to 16, boards of one row or column, given tiles and blanks, and the lowest and highest seeds. Every play, word, score, rack and winner agreed.
- **Cutting words and looking them up,** against another new model: 32,000 random alphabets and lists in Vietnamese, Korean, Thai, Devanagari, Bengali, Tibetan, Hebrew and kana, with bars, and with marks typed in several ways. All agreed.
- **Saves** that were cut at every byte, doubled, nested, or given a repeated field, a missing one or huge numbers. All were refused. 30,000 random edits caused no panic.
- **Sizes.** 400,000 words over 11,172 Korean or 8,000 Chinese tiles load in half a second, and up to seven blanks list in 0.2 s. With 280,000 words, 16 tiles with four blanks gave 1.9 million plays in half a second. A word of four million tiles, a play of 256, an empty list, a board of one square and four tasks on one board all work.
- slow/importer.sh, which runs README.md's examples, passes.

### For the owner to decide
Each is a gap that README.md or NOTES.md already names. They were tried, and could hurt a user.

1. **A save whose seed was rounded loads as another game, with no warning.** A save is JSON, and its seed is a bare number of up to 64 bits, which is what README.md suggests. An app that parses the save and stores it again, as JavaScript would, rounds that number. With the ticket's tiles and bag and the seed 12345678901234567891, the racks are C, T, ? and A, A, A. With the seed as 12345678901234567000, the save loads, and they're A, C, T and A, CH, T. It's only refused if a turn so far no longer fits. Should a save guard against that, or README.md say to keep its text as it is?
2. **A trade for a blank that was on the board before the deal is refused.** Give the position `?CH A T`, and a player who holds CH. The trade is refused as `given_blank`, which isn't one of the ticket's reasons. So a puzzle can't start with a blank to trade for. This is the open question in NOTES.md.
3. **`board.words` gives a wrong word for a play that was kept from an earlier position.** Play AT across from (2, 2), list the plays for CH, and keep the one whose word is CHAT. After `take_back`, the same board gives its word as CH, which isn't in the list, and its score is still 8. `play` does refuse it, but a list of hints that's still on screen would be wrong. README.md only warned of another game's board. Should `words` refuse such a play?
4. **A save loads with another word list,** if that has the words played so far. After CHAT in README.md's game, the next player has 13 plays. Loaded with a list of just CHAT, they have none, and nothing says why. That suits a list that gets corrections, but hides a wrong one.
5. **A layout whose lines end with a CR alone is read as one row.** A layout of 5 by 5 becomes a board of 1 by 25, with no warning. Should it be refused?

## 2027-01-09, at 2ae7ad0

**No bug was found.** This review looked where the one above didn't.

### What was tried
All of it went through the public calls, from programs that import the package and aren't committed.

- **Other builds.** The lists of plays below were the same with AVX-512, with only AVX2 and as Wasm. A ninth of them were also tried as JavaScript, and agreed. No ARM machine was at hand.
- **Planted plays,** against a new model that tries every word on every square. Each word list was built from its position, so that long plays with many crossing words are common. There were 3,360 positions, from empty to 97% full and up to 256 long, with moves and take-backs between them. Alphabets had sizes around those where the packing changes, such as 32, 249, 497, 993 and 32,737. All 7.4 million plays agreed, with their words and scores, and half a million of them had 16 tiles.
- **Saves that move.** 500 games that were saved before trades existed (ac3fa28) load today, and go on and undo just as they did then. So do 500 with trades, saved natively and loaded in each other build, or saved as Wasm or JavaScript and loaded natively. Sorting a save's keys, indenting it and adding a byte order mark changes nothing.
- **Every Unicode character as a tile,** and those below U+20000 at each end of a longer tile too, through a word list, a position, a bag, a play, a swap, a trade, a save and a load. All work, but for those that NOTES.md says are refused.
- **Long lists.** 18 million words load in 2 s, and 2.6 million that share their first 40 tiles in 2.3 s. `has` was right about every word, and every one that was left out.
- **An importer** can't change a game's board or turns, a play's score, the rules, the layout or the points. `stet release` of README.md's game passes.

### For the owner to decide
These are more gaps that README.md or NOTES.md names. They were tried, and could hurt a user. The five above are still open.

6. **A word that needs a bar and lacks one is cut wrongly, with no warning.** With the Hungarian tiles Z, S, SZ and ZS, KÖZSÉG becomes K, Ö, ZS, É, G, though it's spelled with Z and S. The rack `K Ö Z S É G` then has no play, and `K Ö ZS É G` has ten. An ordinary word list has no bars, and `has` says that the word is there. Should the package list the words that can be cut in more than one way, for someone to check?
7. **A save that has lost its seed loads as another game.** With README.md's tiles and bag, the seed 5 and one pass, the racks are A, C, T and A, A, CH. With `"seed"` left out of the save, or null, it loads, and they're A, CH, T and A, C, H. So the review above was wrong that every missing field is refused. This is close to gap 1, and one check would cover both.
8. **A player who can reach a save can choose their tiles.** In README.md's game after one pass, change the save's bag to `T CH A ? ? ? ? T A`. It loads, and the second player holds three blanks. That matters if saves are kept on a reader's device and scores are compared.
9. **A play from a game with another alphabet is made as another word, or panics.** List AT with README.md's tiles. A board whose alphabet has A and T in each other's places accepts that play, and lays TA. On a board whose only tile is A, `words` panics. An app with several languages could do this with a hint that's left over.
10. **`plays` has no limit on its memory.** With 280,000 words, a few moves into a game, 16 tiles with six blanks give 9.3 million plays, which take 600 MB. The racks of seven that were tried took 14 MB at most, so it only matters if readers can choose the rules.

Noticed, and not counted as a bug: `plays` needs more stack for a longer word, and README.md doesn't say so. Called from Python on a thread with 512 KB, it lists a word of 128 tiles, and stops with an error for one of 256. With 128 KB, it lists 15 and stops for 21.
