# wordtiles

This package lists and scores every legal play in a crossing-word tile game, for any alphabet. A tile may be written with several characters, such as Welsh LL, or carry tone marks, such as Vietnamese Ệ. You supply the tiles, the words, a bonus layout and positions. It can also run a whole game and save it.

## Listing the plays

Add the package to your program with `stet add DIR games/wordtiles`, where DIR is this folder. Then put this in src/main.stet, and run it with `stet run src/main.stet`.

```stet
import games/wordtiles { Alphabet, Board, Layout, Lexicon }

const layout = """
  3W .  .   .  3W
  .  2L .   2L .
  .  .  *2W .  .
  .  2L .   2L .
  3W .  .   .  3W
  """

fn main() {
  alphabet = Alphabet.new([("A", 1), ("E", 1), ("LL", 5), ("N", 1), ("NG", 10), ("O", 1)])
  lexicon = Lexicon.new(alphabet, ["LLAN", "LLE", "LLONG", "OEN"])
  var board = Board.new(lexicon, Layout.parse(layout))

  plays = board.plays("LL O NG E ?")  // ? is a blank.
  best = plays.max_by(play => play.score) else return
  Console.print("{board.words(best)[0]} scores {best.score}")  // LLONG scores 32

  board.play(best)
  Console.print(board.position())
  _ = board.take_back()
}
```

demo/main.stet is a longer example, in Welsh and Vietnamese.

### How things are written

- **A word** is plain text. It's cut into tiles from its start, taking the longest that fits, so if there's a CH tile, C and H can't spell it. Where two tiles only look like one, put a bar between them, as in `BAN|GOR`. Tone marks may be typed in any way that Unicode counts as the same text.
- **A rack** has spaces between its tiles, and `?` for a blank, as in `CH A ?`.
- **A layout** has a line for each row. A square is `.`, or a bonus such as `2L` or `3W`. A star marks the start, as in `*` or `*2W`, or else it's the center.
- **A position** has a line for each row. A square is `.`, a tile, or a blank that stands for one, as in `?CH`.

Rows, columns and players count from 0. A rack holds seven tiles, and playing them all earns 50 points, unless you give `Board.new` other `Rules`.

| Call | What it does |
|-|-|
| `board.plays(rack)` | It lists every legal play with its `score`, in no particular order. |
| `board.placements(play)`, `board.words(play)` | They give a play's new tiles and its words. `words` fails unless the play could be made now, or is the latest one. |
| `board.judge(placements)` | It turns a player's own tiles into a scored play, or fails with the reason that they're illegal. |
| `board.play(play)`, `board.take_back()` | They make a move, and undo the latest one. |
| `board.with_position(text)`, `board.position()` | They set up a position, and write one out. |
| `board.at(square)`, `board.allowed_at(square, direction)` | They give a square's tile, and its mask, which is the tiles that its crossing word allows. |
| `lexicon.has(word)` | It says whether a word is in the list. |

`stet doc wordtiles.stet` describes every call.

## Running a game

A `Game` keeps the bag, the racks, the turns and the scores of one to four players, and only lets a player lay tiles that they hold.

```stet
import games/wordtiles { Alphabet, Board, Game, Layout, Lexicon, Placement, Rules, Square }

const layout = """
  . . .   . .
  . . .   . .
  . . *2W . .
  . . .   . .
  . . .   . .
  """

fn main() {
  alphabet = Alphabet.new([("A", 1), ("C", 3), ("CH", 5), ("H", 4), ("T", 2)])
  lexicon = Lexicon.new(alphabet, ["ACH", "AH", "AT", "CAT", "CHAT", "HA", "HAT", "TA", "TAT"])
  board = Board.new(lexicon, Layout.parse(layout), Rules { rack_size: 3, full_rack_bonus: 10 })

  // With no seed, tiles are drawn as written. For a shuffled bag, add one after it, such as
  // `Random.bytes(8).load_le64(0)`.
  var game = Game.new(board, 2, "T CH A H C A ? T A")

  // The first player has A, CH and T, and the second has A, C and H.
  game.lay([tile(2, 1, "CH"), tile(2, 2, "A"), tile(2, 3, "T")])
  game.lay([tile(1, 2, "H")])

  // The reader closes the book, and comes back.
  saved = game.save()
  game = Game.load(board, saved)

  // From here on, each takes the best of the listed plays.
  while not game.is_over() {
    best = game.plays().max_by(play => play.score)
    if best is some(play) { game.play(play) } else { game.pass() }
  }

  for turn in game.turns { Console.print("Player {turn.player}: {turn.words} for {turn.score}") }
  Console.print("Final scores: {game.scores()}")  // Final scores: [53, 1]
}

fn tile(row: Int, column: Int, symbol: Str) -> Placement {
  Placement { square: Square { row, column }, symbol }
}
```

The player on turn can `play` a listed play, `lay` their own tiles, `swap` tiles or `pass`, and `undo` takes back the latest turn. A swap needs a full rack in the bag. `game.rack(player)` gives a player's tiles, and `game.unseen(player)` gives those in the bag and on the other racks.

`game.trade(square)` is a house rule, which you needn't offer. The player gives the tile that a blank on the board stands for, and takes the blank, whoever played it. That uses up their turn and scores 0. Tiles that were on the board before the deal stay for good, even blanks.

A game ends when a player uses their last tile and the bag is empty, or when everyone has passed, swapped or traded twice since the latest play or the deal. Each player then loses the points on their rack, and one who went out gains them all. The highest score wins, and ties share the win.

`game.save()` writes JSON, without the word list. `Game.load` reads it on an empty board with the same tiles, words, layout and rules. Your app may parse a save and store it again, even with its numbers as 64-bit floats. A save that has lost a field is refused.

## Limits

- **Sizes.** There can be up to 65,536 symbols, 16 tiles on a rack, and 256 rows and columns. Points go from 0 to 65,535, and a bonus from 1 to 255.
- **A play belongs to its own game.** A board with another alphabet reads it as other tiles, and makes it if those are legal and score the same. `placements` may panic there.
- **Older saves,** which have no `stet_version` field, still load. But nothing can tell whether one had its seed rounded or lost, and it may then load as another game. So keep such a text just as it is, or load it and save it again. Earlier releases refuse today's saves.
- **A save isn't secret or signed.** It shows the bag and the seed, and one that was edited into another legal game loads as that game. It loads with any word list that has the words played so far.
- **Memory.** `plays` has no limit, and each play takes 64 bytes, so 16 tiles with three blanks can need most of a gigabyte. A board takes 8 bytes a square for every 31 symbols. The largest board with the largest alphabet takes 1.1 GB, and up to five times that while `with_position` runs. Copies of a lexicon share their memory.
- **Stack.** Listing needs about 90 KiB, and just over 2 KiB more for each tile of the longest word that it tries. With too little, it stops with an error. The table has whole threads' sizes, measured from Python on x86-64 Linux, so add what your own code uses. ARM wasn't measured.

| Board | The most that was needed | Give its thread |
|-|-|-|
| 15 by 15 | 124 KiB | 256 KiB |
| 256 by 256 | 636 KiB | 1,024 KiB |

## Speed

These are bench/main.stet's mean times for 280,000 words, a board of 15 by 15 and racks of seven, on one core of a busy AMD EPYC server with AVX-512. With only AVX2, listing takes 1.2 to 1.9 times as long. The package starts no threads.

| Alphabet | Word graph | Loading | Listing, no blank | One blank | Two blanks |
|-|-|-|-|-|-|
| 26 letters | 1.9 MB | 42 ms | 0.05 ms | 0.20 ms | 0.84 ms |
| 36, with digraphs | 2.3 MB | 39 ms | 0.04 ms | 0.14 ms | 0.55 ms |
| 97, with tones | 3.7 MB | 65 ms | 0.02 ms | 0.09 ms | 0.47 ms |

## What's proved

These hold for every alphabet, layout, position, rack and game, whenever a call returns. "The lexicon" means the packed word graph.

- **Every listed play is legal, has the right score and is listed once.** Its tiles go on empty squares in one unbroken line, it touches a tile or covers an empty board's start, and the lexicon has each word that it forms. A bonus counts only under a tile that the play places, and a blank scores nothing.
- **`board.judge` and `board.play` accept only legal plays, with the right scores.** A judged play has just the tiles that it was given, and making a play adds just its tiles. `board.play` accepts every such play that a rack could hold.
- **`placements` gives a play's tiles, and `words` gives every word of a play that the board would accept.** `words` refuses any other play but the latest. Each word that it gives is in the lexicon, which is checked on every call.
- **Every mask has just the letters that its crossing word allows,** on a new board, in a given position, and after any moves and turns.
- **A refused move or turn changes nothing.** Taking back any number of moves, or undoing any number of turns, leaves everything exactly as it was, down to what will be drawn next. Taking back the move that was just made returns that play.
- **No tile is split.** A symbol is read as one whole tile, or refused. `alphabet.spell` cuts a word into the longest tiles that fit, and refuses it only where none does. No mark is lost or moves to another letter, and a mark is only parted from its letter if what's left starts with a mark that begins some tile.
- **`has` is true just when the tiles of some word in the lexicon make the text.** For a text with a bar, it's true just when the tiles that it's cut into are a word.
- **No tile of a game is made or lost.** The bag, the racks and the tiles played are together just the starting bag. No turn takes a tile off its square, except a blank that was played in this game.
- **A player puts only tiles that they hold on the board,** and no turn changes another player's rack.
- **A trade changes no word on the board, and no earlier turn.** Its square gets an ordinary tile with the blank's symbol, and it scores 0.

## What's only tested

- **No legal play is missing, and the rack holds each listed one's tiles.** Random boards are compared with a plain model (tests/random_boards.tests), and full-size ones with a plain search (test/full_size.stet).
- **`judge` accepts every legal play.** It's also only tested that `words` finds the latest play, gives all of its words and never panics.
- **The lexicon has exactly the words that you gave it.** `Lexicon.new` cuts them by a faster way than `spell`, and the two are compared. Random lists also check that `has` knows each word of a listed play, and none that a refusal says isn't in the list.
- **Marks are treated as Unicode says.** The proofs use the code's own idea of what a mark is, and of when two can change places. That's tried on every mark and every character that decomposes.
- **Scores fit in 64 bits.** `Board.new` refuses points and bonuses whose scores might not, and the proof of the scores counts on that.
- **The rest of a game follows its rules.** That covers which turns are allowed, what's drawn, that a trade's blank goes to the rack, when the game ends, and the racks, turns, scores and winners that it shows you. Random games are compared with a plain model (tests/whole_games.tests). With a seed, every order of a small bag comes up about as often.
- **A loaded game behaves as the saved one would,** even if an app stored the save again, or an earlier release wrote it. Loading takes each turn again, so every turn is checked on every load.
- **Text is read and written correctly.** That covers racks, bags, layouts, positions and the reason that's given for a refusal.
- **Calls don't panic.** An index or a sum that isn't proved is checked as it runs, and panics if it's out of range.

## Working on the package

Start with src/board.stet and src/game.stet. The top of src/search.stet says how the search works, and src/play_rules.stet has the rules of a play as the claims state them. NOTES.md has the finer rules.

A change has to pass `stet prove --thorough` and `stet test --thorough --scripts`. A program that imports the package proves some of it again, which takes about a minute on four cores the first time. slow/importer.sh checks that, and runs the examples above, so run it after you change a proof.
