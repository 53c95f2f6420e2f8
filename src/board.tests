import ./alphabet { Alphabet }

test "a move writes only the masks that it affects, however large the board is" {
  lexicon = Lexicon.new(Alphabet.new([("A", 1)]), ["AAA"])
  var board = Board.new(lexicon, Layout.parse("{". ".repeat(41)}\n".repeat(41)))
  board.play(board.judge(List.filled_by(3, n => Placement {
    square: Square { row: 20, column: 20 + n },
    symbol: "A",
  })))

  // Each of the 3 tiles clears its two masks. Each of the 8 squares around them has one mask
  // written, once.
  expect board.allowed.checkpoint() == 3 * 2 + 8
}

const with_blank = ". . . .\n. ?A T .\n. T . .\n. . . .\n"

fn four_by_four(position: Str) -> Board {
  lexicon = Lexicon.new(Alphabet.new([("A", 7), ("T", 2)]), ["AT", "TAT", "ATT"])
  Board.new(lexicon, Layout.parse(". . . .\n. 3L . .\n. . . .\n. . . .")).with_position(position)
}

fn Board.is_same_position(self, other: Board) -> Bool {
  @cells.items == other.cells.items and @allowed.items == other.allowed.items
}

test "a trade leaves the board as if the tile had always been there, until it's undone" {
  var board = four_by_four(with_blank)
  board.trade(Square { row: 1, column: 1 })
  expect board.is_same_position(four_by_four(with_blank.replace("?A", "A")))
  board.undo_move()
  expect board.is_same_position(four_by_four(with_blank))
}

test "taking back a play undoes the trades since" {
  start = four_by_four(with_blank.replace("?A", "."))
  var board = copy start
  square = Square { row: 1, column: 1 }
  play = board.judge([Placement { square, symbol: "A", is_blank: true }])
  board.play(play)
  board.trade(square)
  expect board.take_back() == play and board.is_same_position(start)
  expect board.take_back() is none
}
