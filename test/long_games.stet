// Runs whole games at sizes that the model is too slow for. Each is saved, loaded and undone.
import random
import wordtiles { Alphabet, Board, Game, Layout, Lexicon, Placement, Rules, Square }
import ../bench/language
import ./plain/checks { check }

fn board_of(symbols: [Text], words: [Text], side: Int, rack_size: Int) -> Board {
  alphabet = Alphabet.new(symbols.map(symbol => (symbol[..], u16(symbol.size))))
  layout = Layout.parse("{". ".repeat(side)}\n".repeat(side))
  Board.new(Lexicon.new(alphabet, words.map(word => word[..])), layout, Rules { rack_size })
}

fn is_same(game: Game, other: Game) -> Bool {
  game.turns == other.turns
    and game.scores() == other.scores()
    and game.board.position() == other.board.position()
    and game.rack(0) == other.rack(0)
    and game.unseen(0) == other.unseen(0)
}

// Deals on an empty board, has `take_turns` play, and checks what has to hold of any game.
fn run<E>(name: Str, board: Board, bag: [Text], take_turns: fn(edit Game) fails E) {
  start = Clock.monotonic()
  dealt = Game.new(board, 4, bag.join(" "), 7)
  var game = copy dealt
  take_turns(edit game)

  on_board = game.board.position().words().filter(entry => entry != ".")
  played = on_board.map(entry => if entry.starts_with("?") { "?" } else { "{entry}" })
  check((played + game.rack(0) + game.unseen(0)).sorted() == bag.sorted(), "a tile is made or lost")

  text = game.save()
  var loaded = Game.load(board, text)
  check(is_same(loaded, game), "the loaded game differs")
  while loaded.undo() is not none {}
  check(is_same(loaded, dealt), "undoing doesn't lead to the deal")
  take_turns(edit loaded)
  check(loaded.save() == text and is_same(loaded, game), "the game goes differently a second time")
  Console.print("{name}: {game.turns.size} turns, {text.size} bytes, {Clock.monotonic() - start}")
}

fn play_best(edit game: Game, turns: Int) {
  while not game.is_over() and game.turns.size < turns {
    if game.plays().max_by(play => play.score) is some(best) {
      game.play(best)
    } else {
      game.pass()
    }
  }
}

fn usual_games(edit rng: random.Rng) {
  for each_language in language.languages() {
    board = board_of(each_language.symbols(), each_language.words(edit rng, 280_000), 15, 7)
    bag = List.filled_by(100, n => if n < 2 { "?" } else { each_language.random_tile(edit rng) })
    run(each_language.name, board, bag, (edit game) => {
      play_best(edit game, 1000)
      check(game.is_over() and game.turns.size > 15, "the game didn't run its course")
    })
  }
}

// Fills every square of the largest board, and swaps between the plays, with a million tiles.
fn longest_game() {
  board = board_of(["A"], List.filled_by(256, n => "A".repeat(n + 1)), 256, 16)
  run("the largest board", board, List.filled(1_000_000, "A"), (edit game) => {
    for n in 0..256 * 16 {
      // Each row is filled from its middle to its end, and then back to its start. So are the rows.
      (row, block) = (outward(n / 16, 256), outward(n % 16, 16))
      game.lay(List.filled_by(16, at => Placement {
        square: Square { row, column: block * 16 + at },
        symbol: "A",
      }))

      for _ in 0..7 { game.swap("A ".repeat(16)) }
    }

    game.pass()
    check(game.is_over() and not game.board.position().contains("."), "the board isn't full")
  })
}

// Fills the largest board two squares at a time, with blanks where it can, and trades for each.
fn most_trades() {
  board = board_of(["A"], List.filled_by(256, n => "A".repeat(n + 1)), 256, 16)
  bag: List<Text> = List.filled_by(1_000_000, n => if n % 8 == 0 { "?" } else { "A" })
  run("trades on the largest board", board, bag, (edit game) => {
    for n in 0..256 * 128 {
      (row, block) = (outward(n / 128, 256), outward(n % 128, 128))
      held = rack_on_turn(game).last_items(2)
      placements = List.filled_by(2, at => Placement {
        square: Square { row, column: block * 2 + at },
        symbol: "A",
        is_blank: held[at] == "?",
      })

      game.lay(placements)
      for placed in placements {
        if placed.is_blank and rack_on_turn(game).has("A") { game.trade(placed.square) }
      }
    }

    check(game.turns.count(turn => turn.kind is :trade) > 50_000, "there were few trades")
    check(not game.board.position().contains("."), "the board isn't full")
  })
}

fn rack_on_turn(game: Game) -> List<Text> {
  game.rack(game.player_on_turn() else panic("the game is over too soon"))
}

fn outward(step: Int, size: Int) -> Int {
  if step < size / 2 { size / 2 + step } else { size - 1 - step }
}

fn largest_alphabet() {
  symbols = List.filled_by(65_536, n => "<{n}>")
  (first, last) = (symbols[0], symbols[65_535])
  board = board_of(symbols, [first + last, last + last, last + first + last], 15, 7)
  bag = symbols + List.filled_by(200_000, n => [first, last, last, "?"][n % 4])
  run("65,536 tiles", board, bag, (edit game) => {
    play_best(edit game, 12)
    check(not game.board.is_empty(), "nothing was played")
    check(
      Set.of(game.unseen(0)).keys().last_items(2) == [last, "?"],
      "the last letter and a blank are mixed up",
    )
  })

  small_bag = List.filled_by(40, n => [last, "?"][n % 2])
  run("a trade of the last tile", board, small_bag, (edit game) => {
    start = board.layout.start
    game.lay(List.filled_by(2, at => Placement {
      square: Square { ..start, column: start.column + at },
      symbol: last,
      is_blank: at == 0,
    }))

    game.trade(start)
    check(game.board.at(start) == Placement { square: start, symbol: last }, "it's another tile")
  })
}

fn main() {
  var rng = random.new(7)
  usual_games(edit rng)
  longest_game()
  most_trades()
  largest_alphabet()
}
