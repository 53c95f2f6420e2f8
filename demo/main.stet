// Plays a few turns in Welsh, where LL and TH are single tiles, and then looks for plays in
// Vietnamese, where each tone makes a different tile.
import unicode
import wordtiles { Alphabet, Board, Layout, Lexicon, Placement, Play, Square }

const layout = """
  3W .  .  2L  .  .  3W
  .  2W .  .   .  2W .
  .  .  2L .   2L .  .
  2L .  .  *2W .  .  2L
  .  .  2L .   2L .  .
  .  2W .  .   .  2W .
  3W .  .  2L  .  .  3W
  """

fn welsh_board() -> Board {
  alphabet = Alphabet.new([
    ("A", 1),
    ("C", 4),
    ("CH", 5),
    ("D", 1),
    ("DD", 1),
    ("E", 1),
    ("H", 4),
    ("L", 2),
    ("LL", 5),
    ("N", 1),
    ("NG", 10),
    ("O", 1),
    ("T", 3),
    ("TH", 4),
    ("U", 2),
  ])

  words =
    "AC AT CATH CATHOD COCH COED DDOE HAUL HEN LLAETH LLAN LLE LLO LLONG LLONGAU NEU OEN TAD TON"
  Board.new(Lexicon.new(alphabet, words.words().list()), Layout.parse(layout))
}

fn vietnamese_board() -> Board {
  alphabet = Alphabet.new([
    ("A", 1),
    ("Á", 2),
    ("À", 2),
    ("Ạ", 3),
    ("B", 3),
    ("C", 2),
    ("CH", 3),
    ("M", 2),
    ("N", 1),
    ("NH", 3),
  ])

  words = "BA BÀ BÀN BẠN BÁNH CÁ CHA MA MÁ MÀ MẠNH NHÀ"
  Board.new(Lexicon.new(alphabet, words.words().list()), Layout.parse(layout))
}

fn describe(board: Board, play: Play) -> Text {
  placed = board.placements(play)
  tiles = placed.map(tile => if tile.is_blank { "?{tile.symbol}" } else { tile.symbol })
  "{board.words(play).join(" and ")} for {play.score}: {tiles.join(" ")}, {play.direction.name} from {placed[0].square}"
}

fn print_board(board: Board) {
  for row in board.position().lines() {
    Console.print("    {row.words().map(entry => unicode.pad_end(entry, 4)).join("").trim_end()}")
  }
}

fn play_welsh() {
  var board = welsh_board()
  for rack in ["LL O NG A E T H", "C A TH D N E U", "LL E O CH A N ?"] {
    plays = board.plays(rack)
    best = plays.max_by(play => play.score) else continue
    Console.print("{rack} has {plays.size} plays. The best is {describe(board, best)}")
    board.play(best)
  }

  print_board(board)
  _ = board.take_back()
  Console.print("With the last move taken back:")
  print_board(board)
}

fn search_vietnamese() {
  board = vietnamese_board().with_position("""
    . . . . . . .
    . . . . . . .
    . . . . . . .
    . . B Ạ N . .
    . . . . . . .
    . . . . . . .
    . . . . . . .
    """)

  Console.print("Every play for M Á NH, beside BẠN:")
  for play in board.plays("M Á NH").sorted_by(play => -play.score) {
    Console.print("    {describe(board, play)}")
  }

  // A player's own tiles are judged by the same rules.
  attempt = [Placement { square: Square { row: 4, column: 2 }, symbol: "Á" }]
  _ = board.judge(attempt) catch reason { Console.print("Á under the B is refused: {reason}") }
}

fn main() {
  play_welsh()
  search_vietnamese()
}
