import ./alphabet { Alphabet }

test "a move writes only the masks that it affects, however large the board is" {
  lexicon = Lexicon.new(Alphabet.new([("A", 1)]), ["AAA"])
  var board = Board.new(lexicon, Layout.parse("{". ".repeat(41)}\n".repeat(41)))
  board.play(board.judge(List.filled_by(3, n => Placement {
    square: Square { row: 20, column: 20 + n },
    symbol: "A",
  })))

  // Each of the 3 tiles clears its two masks. Each of the 8 squares around them has one mask
  // cleared and then filled in.
  expect board.allowed.checkpoint() <= 3 * 2 + 8 * 2
}
