# wordtiles

A package that lists and scores every legal play in a crossing-word tile game, for any alphabet. A tile may be written with several characters, such as Welsh LL, or carry tone marks, such as Vietnamese Ệ. You supply the tiles, the words, a bonus layout and positions. It can also run a whole game, from the deal to the final score, and save it.

## Using it

Add it to your program with `stet add DIR games/wordtiles`, where DIR is this folder.

```stet
import games/wordtiles { Alphabet, Board, Layout, Lexicon }

const layout = """
  3W .  .   .  3W
  .  2L .   2L .
  .  .  *2W .  .
  .  2L .   2L .
  3W .  .   .  3W
  """

fn main() {
  alphabet = Alphabet.new([("A", 1), ("E", 1), ("LL", 5), ("N", 1), ("NG", 10), ("O", 1)])
  lexicon = Lexicon.new(alphabet, ["LLAN", "LLE", "LLONG", "OEN"])
  var board = Board.new(lexicon, Layout.parse(layout))

  plays = board.plays("LL O NG E ?")  // ? is a blank.
  best = plays.max_by(play => play.score) else return
  Console.print("{board.words(best)[0]} scores {best.score}")  // LLONG scores 32

  board.play(best)
  Console.print(board.position())
  _ = board.take_back()
}
```

demo/main.stet is a longer example, in Welsh and Vietnamese. To build it, run `stet build demo/main.stet -o tmp/demo`.

| Call | What it does |
|-|-|
| `Alphabet.new(tiles)` | Takes each tile's symbol and points. |
| `Lexicon.new(alphabet, words)` | Packs a word list. Its copies share memory, so one can serve many boards. |
| `lexicon.has(word)` | Says whether some listed word reads as this text, so it finds `BAN\|GOR` by BANGOR. A text with a bar is cut as a word of the list is, and asks about just those tiles. |
| `Layout.parse(text)` | Reads the board's shape and bonuses. |
| `Board.new(lexicon, layout, rules)` | Makes an empty board. The rules default to `Rules { rack_size: 7, full_rack_bonus: 50 }`. |
| `board.with_position(text)`, `board.position()` | Set up a position, and write one out. |
| `board.plays(rack)` | Lists every legal play, in no particular order. A play has a `score`, a `direction` and a `tile_count()`. |
| `board.placements(play)` | Gives a play's new tiles. Only ask a board of the play's own game: another may give other tiles, or panic. |
| `board.words(play)` | Gives the words that a play forms, which have no bars. It fails with an `IllegalPlay` unless the board would accept the play now, or it's the one that `take_back` would undo. A game's turns keep their own words. |
| `board.judge(placements)` | Turns a player's own tiles into a scored play, or fails with the reason that they're illegal. A refused word that reads the same as a listed one has bars between its tiles, as in `L\|L\|O\|NG`. |
| `board.play(play)`, `board.take_back()` | Make a move, and undo the latest one. |
| `board.at(square)`, `board.allowed_at(square, direction)` | Give a square's tile, and the tiles that its crossing word allows. |

### Running a game

A `Game` keeps the bag, the racks, the turns and the scores, and only lets a player lay tiles that they hold.

```stet
import games/wordtiles { Alphabet, Board, Game, Layout, Lexicon, Placement, Rules, Square }

const layout = """
  . . .   . .
  . . .   . .
  . . *2W . .
  . . .   . .
  . . .   . .
  """

fn main() {
  alphabet = Alphabet.new([("A", 1), ("C", 3), ("CH", 5), ("H", 4), ("T", 2)])
  lexicon = Lexicon.new(alphabet, ["ACH", "AH", "AT", "CAT", "CHAT", "HA", "HAT", "TA", "TAT"])
  board = Board.new(lexicon, Layout.parse(layout), Rules { rack_size: 3, full_rack_bonus: 10 })

  // With no seed, tiles are drawn as written. For a shuffled bag, add one after it, such as
  // `Random.bytes(8).load_le64(0)`.
  var game = Game.new(board, 2, "T CH A H C A ? T A")

  // The first player has A, CH and T, and the second has A, C and H.
  game.lay([tile(2, 1, "CH"), tile(2, 2, "A"), tile(2, 3, "T")])
  game.lay([tile(1, 2, "H")])

  // The reader closes the book, and comes back.
  saved = game.save()
  game = Game.load(board, saved)

  // From here on, each takes the best of the listed plays.
  while not game.is_over() {
    best = game.plays().max_by(play => play.score)
    if best is some(play) { game.play(play) } else { game.pass() }
  }

  for turn in game.turns { Console.print("Player {turn.player}: {turn.words} for {turn.score}") }
  Console.print("Final scores: {game.scores()}")  // Final scores: [53, 1]
}

fn tile(row: Int, column: Int, symbol: Str) -> Placement {
  Placement { square: Square { row, column }, symbol }
}
```

| Call | What it does |
|-|-|
| `Game.new(board, players, bag, seed)` | Deals to one to four players, who count from 0. The bag is written as a rack is. With no seed, tiles are drawn in that order, and swapped ones go to the end. Any tiles on the board stay for good, even blanks. |
| `game.plays()`, `game.play(play)` | List the plays that are open to the player on turn, and make one. |
| `game.lay(placements)` | Plays the tiles that a player has laid. It fails with a `TurnError` that names a tile that they lack, or with the board's `IllegalPlay`. |
| `game.swap(tiles)`, `game.pass()` | Swap tiles, which are written as a rack is, or pass. A swap needs a full rack in the bag, and draws before the old tiles go in. |
| `game.trade(square)` | Gives the tile that a square's blank stands for, and takes the blank. It's a house rule: see below. |
| `game.undo()` | Takes back the latest turn and returns it, or returns none if there's nothing to undo. |
| `game.board`, `game.player_on_turn()`, `game.player_count()`, `game.bag_size()` | Say how the game stands. Nobody is on turn once it's over. |
| `game.rack(player)`, `game.unseen(player)` | Give a player's tiles, and those in the bag and on the other racks. Both are in the alphabet's order, with blanks last, as `?`. They panic if there's no such player. |
| `game.turns` | Has each turn's `player`, `kind`, `tiles` and `score`, and a play's `placements` and `words`. A trade has one placement, with the tile that was given and its square. |
| `game.scores()`, `game.is_over()`, `game.winners()` | Give each player's total as an i128, and the result. |
| `game.save()`, `Game.load(board, text)` | Write the game as text, without the word list, and read it on an empty board with the same tiles, words, layout and rules. A refusal is a `LoadError`. |

A **save** is JSON, which your app may parse and store again, even with its numbers as 64-bit floats, and with 2 written as 2.0. If a field is left out or null, the save is refused. **Older saves,** which have no `stet_version` field, still load, but nothing can tell whether one had its seed rounded or lost, and it may then load as another game. So keep such a text just as it is, or load it and save it again. Earlier releases refuse today's saves.

A **trade** is a house rule. To play without it, just don't offer the turn: `game.plays()` never lists one. If a blank at row 2, column 1 stands for CH, then `game.trade(Square { row: 2, column: 1 })` moves a CH from the rack of the player on turn to that square, and the blank to their rack, whoever played it. Both are ordinary tiles from then on. A trade uses up the turn and scores 0, and since nothing is drawn, the bag may be empty. It fails with the first `TurnError` that applies: `game_over`, `no_such_square`, `no_blank`, `not_held` with the tile, or `given_blank` for one that was on the board before the deal.

A game ends when a player uses their last tile and the bag is empty, or when everyone has passed, swapped or traded twice since the latest play or the deal. Each player then loses the points on their rack, and one who went out gains them all. The highest score wins, and ties share the win.

### How things are written

- **A word** is plain text, and is cut into tiles from its start, taking the longest that fits. So if there's a CH tile, C and H can't spell a word that has CH. Where two tiles only look like one, put a bar between them, as in `BAN|GOR`. Tone marks may be typed in any way that Unicode counts as the same text. A mark that's a tile of its own goes on a later square than its letter, so with Ê and the dot below as tiles, VIỆT is V, I, Ê, dot, T. A word that the tiles can't spell is refused by name.
- **A rack** has spaces between its tiles, and `?` for a blank: `CH A ?`.
- **A layout** has a line for each row. A square is `.`, or a bonus such as `2L` or `3W`. A star marks the start, as in `*` or `*2W`, or else it's the center.
- **A position** has a line for each row. A square is `.`, a tile, or a blank that stands for one, as in `?CH`.

A line of a layout or a position may end with LF, CR LF or CR, in any mix, and is written out with LF.

Rows and columns count from 0. The packed formats hold up to 65,536 symbols, 16 tiles on a rack, and 256 rows and columns. Points go from 0 to 65,535, and a bonus from 1 to 255.

## Speed

bench/main.stet plays 200 games in each of three made-up languages, with 280,000 words, a board of 15 by 15 and racks of seven. These are the mean times on one core of a busy, shared AMD EPYC server with AVX-512:

| Alphabet | Word graph | Loading | Listing, no blank | One blank | Two blanks |
|-|-|-|-|-|-|
| 26 letters | 1.9 MB | 42 ms | 0.05 ms | 0.20 ms | 0.84 ms |
| 36, with digraphs | 2.3 MB | 39 ms | 0.04 ms | 0.14 ms | 0.55 ms |
| 97, with tones | 3.7 MB | 65 ms | 0.02 ms | 0.09 ms | 0.47 ms |

A turn lists 3,200, 1,200 and 230 plays on average. Reading a play's tiles and words, making it and taking it back takes just over 1 µs. Looking a word up takes 0.5 to 2 µs. With only AVX2, listing takes 1.2 to 1.9 times as long. The package starts no threads.

bench/unusual.stet times tiny lists, large racks and large alphabets. Each further blank makes several times as many plays, and each play takes 64 bytes, so 16 tiles with three blanks can need most of a gigabyte. A board takes 8 bytes a square for every 31 symbols, so the largest board with the largest alphabet takes 1.1 GB, and up to five times that while `with_position` runs.

The top of src/search.stet says how the search works, and src/graph.stet has the graph's format.

### Stack

Listing needs about 90 KiB of stack, and just over 2 KiB more for each tile of the longest word that it tries. With too little, it stops with an error. The alphabet and the rack make no difference.

| Board | The most that was needed | Give its thread |
|-|-|-|
| 15 by 15 | 124 KiB | 256 KiB |
| 256 by 256 | 636 KiB | 1,024 KiB |

Those are whole threads' sizes, measured from Python on x86-64 Linux with a release build and a word as long as the board. AVX-512 needs the most, and ARM wasn't measured. If your own code is already deep in its stack when it calls, add that. test/small_stacks.py checks the last column.

## What's proved

These hold for every alphabet, layout, position and rack. src/play_rules.stet has the rules of a play as the claims state them.

- **Every listed play is legal.** Its tiles go on empty squares in one unbroken line, it touches a tile or covers an empty board's start, and the lexicon has each word that it forms. That no play is missing, and that the rack holds each one's tiles, is only tested.
- **No play is listed twice,** even a single tile that forms a word each way.
- **Every listed play has the right score.** A bonus counts only under a tile that the play places, and a blank scores nothing.
- **`board.judge` and `board.play` accept only legal plays, with the right scores.** A judged play has just the tiles that it was given, and making a play adds just its tiles. `board.play` accepts every such play that a rack could hold. That `judge` does too is only tested.
- **`placements` gives a play's tiles, and `words` gives every word of a play that the board would accept.**
- **Every word that `words` gives is in the lexicon,** wherever the play came from. Each one is looked up on every call, and the proof rests on that check. It refuses any play that the board wouldn't accept, except the latest one. That it finds the latest play, gives all of its words and never panics is only tested.
- **Every mask has just the letters that its crossing word allows,** on a new board, in a given position, and after any moves and take-backs. So the masks are always those of a board that was set up afresh with the same tiles.
- **Taking back any number of moves** leaves the board exactly as it was, with every tile and every mask. Taking back the move that was just made returns that play (proved.stet).
- **A refused move changes nothing.**

These hold for every alphabet and text:

- **`alphabet.spell(word)` cuts a word into whole tiles, and no mark is lost or moves to another letter.** It takes the longest tile that fits each time, and refuses the word only if it comes to a place where none does. A mark is only parted from its letter if what's left starts with a mark that begins some tile. `Lexicon.new` cuts your list by a faster way, which is only tested against this one.
- **A symbol is read as one whole tile,** or refused.
- **`has` is true just when the tiles of some word in the lexicon make the text.** For a text with a bar, it's true just when the tiles that it's cut into are a word.

These hold for every game, with or without a seed:

- **No tile is made or lost.** After the deal and after each turn, the bag, the racks and the tiles that the turns have left on the board are together just the starting bag, with a played blank counting as a blank. No turn takes a tile off its square, except a blank that was played in this game.
- **A player puts only tiles that they hold on the board,** in a play or a trade. No turn changes another player's rack.
- **A trade changes no word on the board, and no earlier turn or its score.** The square gets an ordinary tile with the blank's symbol, every other square stays as it was, and the turn scores 0. That the blank goes to the player's rack is only tested.
- **A refused turn changes nothing.**
- **Undoing any number of turns** leaves the game exactly as it was, down to what will be drawn next (proved.stet).
- What's proved of a board holds for `game.board` too.

The first `stet prove` of a program that imports the package proves some of this again, which takes about half a minute on four cores. slow/importer.sh checks that it passes, so run that after you change a proof.

### Where the proofs stop

- **Your word list.** Above, a word is in the lexicon if it's in the packed word graph. That the graph has exactly the words that you gave `Lexicon.new` is only tested.
- **Your text.** The proofs start once a layout, a position, a rack or a bag has been read. They don't cover saving or loading a game.
- **The rest of a game.** They don't say which turns are allowed, which tiles are drawn, when the game ends or who wins. Nor do they cover the racks, turns and scores that a `Game` shows you, but for a trade's 0.
- **Unicode.** The claims use the `unicode` package, and the code's own idea of what a mark is and of when two marks can change places. That this agrees with Unicode is only tested: on every mark, on every character that decomposes, and against a model that tries every spelling (tests/spelling_model.tests).
- **Huge scores.** `Board.new` refuses points and bonuses whose scores might not fit in 64 bits. The proof of the scores counts on that refusal, which is only tested.
- **Panics.** The proofs cover calls that return. An index or a sum that isn't proved is checked at run time, and panics if it's out of range.

## What's only tested

- **No legal play is missing, and each listed one can be made from the rack.** Random games on small boards are compared with a plain model of the rules (tests/model.tests). So are their words, masks and scores, with points and bonuses up to the limits above, and what `judge` says of tiles that are laid at random.
- **A kept play has the right words, or is refused.** Plays from earlier positions and other games are asked about after random moves and take-backs (tests/random_boards.tests).
- **The search at full size** (test/full_size.stet). With 280,000 words, a plain search finds the same plays on every turn, until a board of 15 by 15 has at least 120 tiles. It does the same for a few turns on the largest board, with the largest alphabet, and with tones as tiles. It leaves legality to `judge`.
- **A lexicon has exactly the words that it was given.** The faster way to cut them is compared with the proved one, and graphs are compared with plain lists.
- **`has` knows every word of a listed play, and none that a refusal says isn't in the list.** That's tried on random lists with bars and marks (tests/spelling.tests).
- **The rest of a game's rules:** which turns are allowed, what's drawn, when it ends, the scores, the winners and all that a caller reads. Random games with no seed are compared with a plain model (tests/game_model.tests).
- **A loaded game behaves as the saved one would.** Random games, with and without a seed, are saved and loaded between turns and undos, and compared with one that never was (tests/whole_games.tests). Loading deals and takes each turn again, so every turn is checked on every load. test/long_games.stet does the same with a million tiles and a full board of 256 by 256, and with over 50,000 trades on it.
- **A save that's stored again doesn't become another game.** Random games are loaded after every number has been read as a float, and with each field or item of a list left out or null (tests/whole_games.tests). tests/storing.tests has the largest scores, and older saves.
- **With a seed, every tile is equally likely.** The orders of a small bag are counted over 24,000 seeds. One seed's draws and a saved game in each format are written out in tests, so that a later release can't change them unnoticed.
- Reading racks, layouts and positions, writing a position, and the reason that's given for a refusal.

`board.play` also judges each move again as it's made.
