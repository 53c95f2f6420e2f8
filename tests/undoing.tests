import wordtiles { Game }
import ./helpers { laid }
import ./small_game { after_two_plays, deal, empty_board, racks, usual_bag, view }

test "undo goes back from the end of a game to the deal" {
  var game = after_two_plays()
  game.lay(laid(3, 2, :across, "T A ?T"))
  expect game.undo()?.score == 23
  expect game.scores() == [26, 5] and game.player_on_turn() == 0 and racks(game)[0] == "A T ?"
  expect view(game) == view(after_two_plays())

  for _ in 0..2 { expect game.undo() is not none }
  expect view(game) == view(deal()) and game.board.is_empty()
  expect game.undo() is none
  expect view(game) == view(deal())
}

test "undoing a pass or a swap leaves the board alone" {
  var game = deal("{usual_bag} {usual_bag}")
  game.lay(laid(2, 1, :across, "CH A T"))
  before = view(game)
  game.swap("C")
  game.pass()
  expect game.undo()?.kind == :pass
  expect game.undo()?.kind == :swap
  expect view(game) == before
}

test "a swap that's undone and made again gives the same rack" (seed: u64) {
  var game = deal("{usual_bag} ".repeat(4), seed)
  rack = racks(game)[0]
  game.swap(rack)
  swapped = view(game)
  _ = game.undo()
  game.swap(rack)
  expect view(game) == swapped
}

test "a move that was made before the deal can't be undone" {
  var board = empty_board()
  board.play(board.judge(laid(2, 2, :across, "A T")))
  var game = Game.new(board, 1, "CH T A")
  game.lay(laid(2, 1, :across, "CH"))
  expect game.undo() is not none
  expect game.undo() is none
  expect game.board.position() == board.position()
}
