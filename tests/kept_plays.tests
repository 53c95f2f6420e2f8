// Plays that were kept while the board changed, or that come from another game. random_boards.tests
// tries those at random.
import wordtiles { Alphabet, Board, Game, Layout, Lexicon, Play }
import ./helpers { board_with, laid, plain_layout, position_with, square }
import ./small_game { deal, empty_board, opened_with_blank, view }

fn find_play(board: Board, rack: Str, row: Int, column: Int, entries: Str) -> Play {
  board.plays(rack)
      .first_where(play => board.placements(play) == laid(row, column, :across, entries))
    else panic("the play isn't listed")
}

test "a play that was kept too long is refused" {
  var board = position_with("AT CAT ATS CATS", ". A T .")
  first = board.judge(laid(0, 0, :across, "C"))
  second = board.judge(laid(0, 3, :across, "S"))
  board.play(first)
  expect board.play(first) fails :taken(_)
  expect board.play(second) fails :from_another_position
  expect board.position() == "C A T .\n"
  expect board.take_back() == first and board.take_back() is none
}

test "a single tile that was kept can still be played, if its new word scores nothing" {
  var board = position_with("AT TA", "T A\n. .")
  kept = board.judge(laid(1, 1, :down, "?T"))
  board.play(board.judge(laid(1, 0, :down, "?A")))
  expect board.judge(board.placements(kept)).score == kept.score
  expect board.play(kept) succeeds
  expect board.words(kept) == ["AT", "AT"] and board.take_back() == kept
}

test "a single tile that was kept is refused once it forms no word in its own direction" {
  kept = position_with("AT", ". A\n?A .").judge(laid(1, 1, :across, "?T"))
  var board = position_with("AT", ". A\n. .")
  expect board.play(kept) fails :from_another_position
}

test "a play from another game is refused" {
  play = board_with("AT", plain_layout(5, 5)).judge(laid(2, 2, :across, "A T"))
  var smaller = board_with("AT", ". .")
  expect smaller.play(play) fails :off_board(_)
  var other = Board.new(Lexicon.new(Alphabet.new([("A", 1)]), []), Layout.parse(plain_layout(5, 5)))
  expect other.play(play) fails :from_another_position
}

test "a kept play has words only while it could be made or taken back" {
  var board = empty_board()
  opening = board.judge(laid(2, 2, :across, "A T"))
  board.play(opening)
  hint = find_play(board, "CH", 2, 1, "CH")
  expect board.words(hint) == ["CHAT"]

  board.play(hint)
  expect board.words(hint) == ["CHAT"]
  expect board.words(opening) fails :taken(square(2, 2))

  _ = board.take_back()
  expect board.words(opening) == ["AT"] and board.words(hint) == ["CHAT"]

  _ = board.take_back()
  expect board.words(opening) == ["AT"]
  expect board.words(hint) fails :misses_start

  board.play(opening)
  expect board.words(hint) == ["CHAT"]
}

test "a kept play that would now score differently has no words" {
  var board = empty_board()
  board.play(board.judge(laid(2, 2, :across, "A T")))
  hint = find_play(board, "H", 1, 2, "H")
  expect board.words(hint) == ["HA"] and hint.score == 5

  _ = board.take_back()
  board.play(board.judge(laid(2, 2, :across, "?A T")))
  expect board.judge(board.placements(hint)).score == 4
  expect board.words(hint) fails :from_another_position
  expect board.play(hint) fails :from_another_position
}

test "a play from another game has no words" {
  opening = empty_board().judge(laid(2, 2, :across, "A T"))
  expect empty_board(tiles: [("A", 1)], words: "AA").words(opening) fails :from_another_position
  expect empty_board(layout: ".").words(opening) fails :off_board(square(2, 2))
}

test "a game's board gives a play's words until the next play, and its turn keeps them" {
  var game = deal("? A T CH H A T A C H T A C")
  opening = find_play(game.board, "? A T", 2, 1, "?CH A T")
  game.play(opening)
  game.trade(square(2, 1))
  expect game.board.words(opening) == ["CHAT"]

  game.lay(laid(1, 0, :across, "T A"))
  expect game.board.words(opening) fails :taken(square(2, 1))
  expect game.turns[0].words == ["CHAT"]
}

// A game judges the tile afresh, and it then counts as going across.
test "a single tile that was kept still has its words once a game has made it" {
  board = empty_board(tiles: [("A", 0), ("T", 0)], words: "AT TA", layout: "* . .\n. . .")
  var game = Game.new(board.with_position("A . .\n. . ."), 1, "T A T ".repeat(3))
  kept = game.board.judge(laid(1, 0, :down, "T"))
  game.lay(laid(0, 1, :down, "T A"))
  expect game.board.words(kept) == ["AT", "TA"]
  game.play(kept)
  expect game.board.words(kept) == ["AT", "TA"] and game.turns[1].words == ["TA", "AT"]
}

test "the latest play's tile has no words in a direction where it stands alone" {
  board = empty_board(layout: ". .\n. .")
  down = board.with_position(". A\n. .").judge(laid(1, 1, :down, "T"))
  var other = board.with_position(". .\nA .")
  other.play(other.judge(laid(1, 1, :across, "T")))
  expect other.words(down) fails :from_another_position
}

test "a game refuses a play from another position or another alphabet" {
  var game = deal("A T T A H H")
  kept = game.board.judge(laid(2, 2, :across, "A H"))
  game.lay(laid(2, 2, :across, "A T"))
  expect game.play(kept) fails :taken(_)

  other = empty_board(tiles: "a b c d e f g".words().map(symbol => (symbol, u16(1))), words: "fg")
  expect deal().play(other.plays("f g")[0]) fails :from_another_position
}

test "a play that was listed before a trade is refused if it now scores more" {
  var game = opened_with_blank()
  kept = game.board.judge(laid(1, 0, :across, "T A"))
  game.trade(square(2, 1))
  expect game.play(kept) fails :from_another_position
}

// A single tile that was listed as going down would now be listed as going across.
test "a play that was kept from an earlier turn is loaded with its words in the same order" {
  board = empty_board(tiles: [("A", 0)], words: "AA", layout: "* . .\n. . .")
  var game = Game.new(board.with_position("A . .\n. . ."), 1, "A ".repeat(9))
  kept = game.board.judge(laid(1, 0, :down, "A"))
  game.lay(laid(0, 1, :down, "A A"))
  game.play(kept)
  expect view(Game.load(board, game.save())) == view(game)
}
