// The words of a play that was kept while the board changed.
import wordtiles { Board, Game, Play }
import ./helpers { laid, square }
import ./small_game { deal, empty_board }

fn listed(board: Board, rack: Str, row: Int, column: Int, entries: Str) -> Play {
  board.plays(rack)
      .first_where(play => board.placements(play) == laid(row, column, :across, entries))
    else panic("the play isn't listed")
}

test "a kept play has words only while it could be made or taken back" {
  var board = empty_board()
  opening = board.judge(laid(2, 2, :across, "A T"))
  board.play(opening)
  hint = listed(board, "CH", 2, 1, "CH")
  expect board.words(hint) == ["CHAT"]

  board.play(hint)
  expect board.words(hint) == ["CHAT"]
  expect board.words(opening) fails :taken(square(2, 2))

  _ = board.take_back()
  expect board.words(opening) == ["AT"] and board.words(hint) == ["CHAT"]

  _ = board.take_back()
  expect board.words(opening) == ["AT"]
  expect board.words(hint) fails :misses_start

  board.play(opening)
  expect board.words(hint) == ["CHAT"]
}

test "a kept play that would now score differently has no words" {
  var board = empty_board()
  board.play(board.judge(laid(2, 2, :across, "A T")))
  hint = listed(board, "H", 1, 2, "H")
  expect board.words(hint) == ["HA"] and hint.score == 5

  _ = board.take_back()
  board.play(board.judge(laid(2, 2, :across, "?A T")))
  expect board.judge(board.placements(hint)).score == 4
  expect board.words(hint) fails :from_another_position
  expect board.play(hint) fails :from_another_position
}

test "a play from another game has no words" {
  opening = empty_board().judge(laid(2, 2, :across, "A T"))
  expect empty_board(tiles: [("A", 1)], words: "AA").words(opening) fails :from_another_position
  expect empty_board(layout: ".").words(opening) fails :off_board(square(2, 2))
}

test "a game's board gives a play's words until the next play, and its turn keeps them" {
  var game = deal("? A T CH H A T A C H T A C")
  opening = listed(game.board, "? A T", 2, 1, "?CH A T")
  game.play(opening)
  game.trade(square(2, 1))
  expect game.board.words(opening) == ["CHAT"]

  game.lay(laid(1, 0, :across, "T A"))
  expect game.board.words(opening) fails :taken(square(2, 1))
  expect game.turns[0].words == ["CHAT"]
}

// A game judges the tile afresh, and it then counts as going across.
test "a single tile that was kept still has its words once a game has made it" {
  board = empty_board(tiles: [("A", 0), ("T", 0)], words: "AT TA", layout: "* . .\n. . .")
  var game = Game.new(board.with_position("A . .\n. . ."), 1, "T A T ".repeat(3))
  kept = game.board.judge(laid(1, 0, :down, "T"))
  game.lay(laid(0, 1, :down, "T A"))
  expect game.board.words(kept) == ["AT", "TA"]
  game.play(kept)
  expect game.board.words(kept) == ["AT", "TA"] and game.turns[1].words == ["TA", "AT"]
}

test "the latest play's tile has no words in a direction where it stands alone" {
  board = empty_board(layout: ". .\n. .")
  down = board.with_position(". A\n. .").judge(laid(1, 1, :down, "T"))
  var other = board.with_position(". .\nA .")
  other.play(other.judge(laid(1, 1, :across, "T")))
  expect other.words(down) fails :from_another_position
}
