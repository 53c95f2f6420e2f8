// The words of a play that was kept while the board changed.
import wordtiles { Board, Play }
import ./helpers { laid, square, words_of }
import ./small_game { deal, empty_board }

fn listed(board: Board, rack: Str, row: Int, column: Int, entries: Str) -> Play {
  board.plays(rack)
      .first_where(play => board.placements(play) == laid(row, column, :across, entries))
    else panic("the play isn't listed")
}

test "a kept play has words only while it could be made or taken back" {
  var board = empty_board()
  opening = board.judge(laid(2, 2, :across, "A T"))
  board.play(opening)
  hint = listed(board, "CH", 2, 1, "CH")
  expect board.words(hint) == ["CHAT"]

  board.play(hint)
  expect board.words(hint) == ["CHAT"]
  expect words_of(board, opening) fails _

  _ = board.take_back()
  expect board.words(opening) == ["AT"] and board.words(hint) == ["CHAT"]

  _ = board.take_back()
  expect board.words(opening) == ["AT"]
  expect words_of(board, hint) fails _

  board.play(opening)
  expect board.words(hint) == ["CHAT"]
}

test "a kept play that would now score differently has no words" {
  var board = empty_board()
  board.play(board.judge(laid(2, 2, :across, "A T")))
  hint = listed(board, "H", 1, 2, "H")
  expect board.words(hint) == ["HA"] and hint.score == 5

  _ = board.take_back()
  board.play(board.judge(laid(2, 2, :across, "?A T")))
  expect board.judge(board.placements(hint)).score == 4
  expect words_of(board, hint) fails _
  expect board.play(hint) fails :from_another_position
}

test "a play from another game has no words" {
  opening = empty_board().judge(laid(2, 2, :across, "A T"))
  expect words_of(empty_board(tiles: [("A", 1)], words: "AA"), opening) fails _
  expect words_of(empty_board(layout: "."), opening) fails _
}

test "a game's board gives a play's words until the next play, and its turn keeps them" {
  var game = deal("? A T CH H A T A C H T A C")
  opening = listed(game.board, "? A T", 2, 1, "?CH A T")
  game.play(opening)
  game.trade(square(2, 1))
  expect game.board.words(opening) == ["CHAT"]

  game.lay(laid(1, 0, :across, "T A"))
  expect words_of(game.board, opening) fails _
  expect game.turns[0].words == ["CHAT"]
}
