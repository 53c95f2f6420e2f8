// Reads the words that some new tiles form, square by square.
import wordtiles { Board, Direction, Placement, Square }

pub fn moved(square: Square, direction: Direction, steps: Int) -> Square {
  match direction {
    :across => Square { ..square, column: square.column + steps }
    :down => Square { ..square, row: square.row + steps }
  }
}

// The word in the given direction, and then each that crosses it.
pub fn words_formed(board: Board, laid: [Placement], direction: Direction) -> List<Text> {
  var words = [word_through(board, laid, laid[0].square, direction)].list()
  for placed in laid {
    words.push(word_through(board, laid, placed.square, direction.other()))
  }

  words.filter(symbols => symbols.size > 1).map(symbols => symbols.join(""))
}

fn word_through(board: Board, laid: [Placement], square: Square, way: Direction) -> List<Text> {
  var at = square, symbols = List<Text>()
  while symbol_at(board, laid, moved(at, way, -1)) is not none { at = moved(at, way, -1) }
  while symbol_at(board, laid, at) is some(symbol) {
    symbols.push(symbol)
    at = moved(at, way, 1)
  }

  symbols
}

fn symbol_at(board: Board, laid: [Placement], square: Square) -> Text? {
  if laid.first_where(placed => placed.square == square) is some(placed) { return placed.symbol }
  board.at(square)?.symbol
}
