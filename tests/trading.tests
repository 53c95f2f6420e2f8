import wordtiles { Game, Turn, TurnError }
import ./helpers { laid, square }
import ./small_game { a_on_start, after_a_trade, deal, empty_board, opened_with_blank, racks, view }

test "a trade puts the tile on the blank's square, and the blank on the rack" {
  expect racks(opened_with_blank())[1] == "A CH H"
  game = after_a_trade()
  expect racks(game)[1] == "A H ?" and game.board.at(square(2, 1)) == laid(2, 1, :across, "CH")[0]
  expect game.bag_size() == 4 and game.scores() == [16, 0] and game.player_on_turn() == 0
  expect game.turns[1]
    == Turn { player: 1, kind: :trade, tiles: ["CH"], placements: laid(2, 1, :across, "CH") }
  expect game.turns[0].placements == laid(2, 1, :across, "?CH A T") and game.turns[0].score == 16
}

test "a traded tile scores in later words" {
  var game = after_a_trade(), passed = opened_with_blank()
  game.lay(laid(1, 0, :across, "T A"))
  expect game.turns[2].words == ["TA", "ACH"] and game.turns[2].score == 9

  passed.pass()
  passed.lay(laid(1, 0, :across, "T A"))
  expect passed.turns[2].score == 4
}

test "the blank may be played as anything, and traded for again" {
  var game = after_a_trade()
  game.lay(laid(1, 0, :across, "T A"))
  game.lay(laid(3, 2, :across, "?T"))
  expect game.turns[3].words == ["AT"] and game.turns[3].score == 1 and racks(game)[0] == "C H T"
  game.trade(square(3, 2))
  expect racks(game)[0] == "C H ?" and game.scores() == [25, 1] and game.bag_size() == 1
}

test "a trade needs a blank on the board, and the very tile that it stands for" {
  var game = opened_with_blank("? A T C H ? T A C")
  before = view(game)
  expect racks(game)[1] == "C H ?"
  expect game.trade(square(2, 1)) fails :not_held("CH")
  for bare in [square(2, 2), square(0, 0)] { expect game.trade(bare) fails :no_blank(bare) }
  for outside in [square(5, 0), square(0, 5), square(-1, 1), square(2, Int.max_value())] {
    expect game.trade(outside) fails :no_such_square(outside)
  }

  expect game.player_on_turn() == 1 and view(game) == before
  expect "{TurnError.no_blank(square(2, 2))}" == "there's no blank at row 2, column 2"
  expect "{TurnError.no_such_square(square(5, 0))}" == "row 5, column 0 is off the board"
}

test "a trade needs no bag, and counts toward the end as a swap does" {
  var game = opened_with_blank("? A T CH H A T")
  expect game.bag_size() == 0
  game.trade(square(2, 1))
  for _ in 0..2 { game.pass() }
  expect not game.is_over()
  game.pass()
  expect game.is_over() and game.scores() == [14, -5]
  expect game.trade(each(square(0, 0), square(5, 0))) fails :game_over
}

test "a trade can be the turn that ends the game" {
  var game = opened_with_blank("? A T H A T CH")
  for _ in 0..3 { game.pass() }
  game.trade(square(2, 1))
  expect game.is_over() and game.scores() == [16, -7]
}

test "a player who trades their last tile hasn't gone out" {
  var game = Game.new(empty_board(), 1, "? A T H")
  game.lay(laid(2, 1, :across, "?H A T"))
  expect game.scores() == [16]
  game.trade(square(2, 1))
  expect not game.is_over() and racks(game) == ["?"]
  game.lay(laid(3, 1, :across, "?A"))
  expect game.turns[2].words == ["HA"] and game.turns[2].score == 4
  expect game.is_over() and game.scores() == [20]
}

test "a traded tile gets no bonus from its square" {
  var game = Game.new(empty_board(), 1, "? T H A")
  game.lay(laid(2, 2, :across, "?A T"))
  game.trade(square(2, 2))
  game.lay(laid(1, 2, :across, "H"))
  expect game.turns.map(turn => turn.score) == [4, 0, 5]
}

test "a blank that was on the board before the deal stays for good" {
  var moved = empty_board()
  moved.play(moved.judge(laid(2, 2, :across, "?A T")))
  board = each(empty_board().with_position(a_on_start.replace("A", "?A")), moved)
  var game = Game.new(board, 2, "A T T T T T")
  if each(false, true) { game = Game.load(empty_board(), game.save()) }
  expect game.trade(square(2, 2)) fails :given_blank(square(2, 2))
  game.pass()
  expect game.trade(square(2, 2)) fails :not_held("A")
  expect game.board.position() == board.position()
}

test "undo takes back just the trade, even in a loaded game" {
  var game = after_a_trade()
  if each(false, true) { game = Game.load(empty_board(), game.save()) }
  expect view(game) == view(after_a_trade())
  expect game.undo()?.kind == :trade
  expect view(game) == view(opened_with_blank())
}

test "on a copy of a game's board, a play is taken back with the trades since it" {
  var game = deal("? ? A CH T H A T A C H T A C")
  opening = game.board.judge(laid(2, 1, :across, "?CH A ?T"))
  game.play(opening)
  game.trade(square(2, 1))
  game.trade(square(2, 3))
  hook = game.board.judge(laid(1, 2, :across, "H"))
  game.play(hook)
  before = view(game)

  var board = copy game.board
  expect board.words(opening) fails :taken(square(2, 1))
  expect board.take_back() == hook
  expect board.position() == ". . . . .\n. . . . .\n. CH A T .\n. . . . .\n. . . . .\n"
  expect board.words(opening) == ["CHAT"]
  expect board.take_back() == opening
  expect board.is_empty() and board.position() == empty_board().position()
  expect board.take_back() is none
  expect view(game) == before and game.scores() == [12, 5]
}

// Readers have texts with trades written like this.
test "a saved trade has its square, and is checked when it's loaded" {
  text = after_a_trade().save()
  expect text.ends_with(`{"trade":{"row":2,"column":1}}]}`)
  expect Game.load(empty_board(), text.replace(`"column":1`, `"column":2`)) fails :illegal_turn(
    1,
    "there's no blank at row 2, column 2",
  )
}
