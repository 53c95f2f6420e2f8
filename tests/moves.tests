import wordtiles { Direction }
import ./helpers { board_with, laid, position_with, square }

test "a move changes the masks at the ends of its words, and taking it back restores them" {
  var board = position_with("AT CHAT CHATS SO TO", ". A T .\n. . . .")
  before = copy board
  play = board.judge(laid(0, 0, :down, "CH"))
  expect board.allowed_at(square(0, 3), :down) == []

  board.play(play)
  expect board.position() == "CH A T .\n. . . .\n"
  expect board.allowed_at(square(0, 3), :down) == ["S"]
  expect board.allowed_at(square(1, 0), :across) == []

  expect board.take_back() == play
  expect board.position() == before.position()
  (at, direction) = (square(each(0..2), each(0..4)), each(Direction.all))
  expect board.allowed_at(at, direction) == before.allowed_at(at, direction)
  expect board.take_back() is none
}

test "taking back the first move frees its bonus" {
  var board = board_with("AT", "*3W .")
  board.play(board.judge(laid(0, 0, :across, "A T")))
  _ = board.take_back()
  expect board.is_empty() and board.judge(laid(0, 0, :across, "A T")).score == 6
}
