import wordtiles { Alphabet, Board, Direction, Layout, Lexicon, Placement, Rules, Square }
import ./model { Move, Tile }

const tiles: [(Str, u16)] = [
  ("A", 1),
  ("Á", 6),
  ("C", 3),
  ("CH", 5),
  ("H", 4),
  ("O", 2),
  ("S", 1),
  ("T", 1),
]

// An empty board for a small alphabet that has a digraph and a tone mark.
pub fn board_with(words: Str, layout: Str, rules: Rules = Rules {}) -> Board {
  Board.new(Lexicon.new(Alphabet.new(tiles), words.words().list()), Layout.parse(layout), rules)
}

pub fn plain_layout(rows: Int, columns: Int) -> Text { "{". ".repeat(columns)}\n".repeat(rows) }

// A position on a board without bonuses.
pub fn position_with(words: Str, position: Str) -> Board {
  rows = position.lines()
  board_with(words, plain_layout(rows.size, rows[0].words().count())).with_position(position)
}

// One row of seven plain squares that starts at its left end. Every tile is worth 1 point.
pub fn one_row_board(symbols: Str, words: Str, rules: Rules = Rules {}) -> Board {
  alphabet = Alphabet.new(symbols.words().map(symbol => (symbol, u16(1))))
  Board.new(Lexicon.new(alphabet, words.words().list()), Layout.parse("* . . . . . ."), rules)
}

// Each play's tiles, with spaces between them, and its score.
pub fn scored_plays(board: Board, rack: Str) -> List<(Text, Int)> {
  plays = board.plays(rack)
  plays
    .map(play => (board.placements(play).map(tile => tile.symbol).join(" "), play.score))
    .sorted()
}

pub fn square(row: Int, column: Int) -> Square { Square { row, column } }

// Lays tiles out from a square. A dot skips a square, and ?A is a blank that stands for A.
pub fn laid(row: Int, column: Int, direction: Direction, entries: Str) -> List<Placement> {
  var placements = List<Placement>()
  for n, entry in entries.words().list() {
    if entry == "." { continue }
    placements.push(Placement {
      square: if direction is :across { square(row, column + n) } else { square(row + n, column) },
      symbol: entry.trim_prefix("?"),
      is_blank: entry.starts_with("?"),
    })
  }

  placements
}

// The same tiles, as the model writes them.
pub fn move_of(placements: [Placement]) -> Move {
  placements.map(placed => {
    (
      (placed.square.row, placed.square.column),
      Tile { symbol: placed.symbol, is_blank: placed.is_blank },
    )
  })
}
