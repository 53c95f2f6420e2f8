import wordtiles { Alphabet, Board, Layout, Lexicon }
import ./helpers { board_with, laid, plain_layout, position_with, square }

test "a move changes the masks at the ends of its words, and taking it back restores them" {
  var board = position_with("AT CHAT CHATS SO TO", ". A T .\n. . . .")
  before = copy board
  play = board.judge(laid(0, 0, :down, "CH"))
  expect board.allowed_at(square(0, 3), :down) == []

  board.play(play)
  expect board.position() == "CH A T .\n. . . .\n"
  expect board.allowed_at(square(0, 3), :down) == ["S"]
  expect board.allowed_at(square(1, 0), :across) == []

  expect board.take_back() == play
  expect board.position() == before.position()
  (at, direction) = (square(each(0..2), each(0..4)), each(wordtiles.Direction.all))
  expect board.allowed_at(at, direction) == before.allowed_at(at, direction)
  expect board.take_back() is none
}

test "taking back the first move frees its bonus" {
  var board = board_with("AT", "*3W .")
  board.play(board.judge(laid(0, 0, :across, "A T")))
  _ = board.take_back()
  expect board.is_empty() and board.judge(laid(0, 0, :across, "A T")).score == 6
}

test "a play that was kept too long is refused" {
  var board = position_with("AT CAT ATS CATS", ". A T .")
  first = board.judge(laid(0, 0, :across, "C"))
  second = board.judge(laid(0, 3, :across, "S"))
  board.play(first)
  expect board.play(first) fails :taken(_)
  expect board.play(second) fails :from_another_position
  expect board.position() == "C A T .\n"
  expect board.take_back() == first and board.take_back() is none
}

test "a single tile that was kept can still be played, if its new word scores nothing" {
  var board = position_with("AT TA", "T A\n. .")
  kept = board.judge(laid(1, 1, :down, "?T"))
  board.play(board.judge(laid(1, 0, :down, "?A")))
  expect board.judge(board.placements(kept)).score == kept.score
  expect board.play(kept) succeeds
  expect board.words(kept) == ["AT", "AT"] and board.take_back() == kept
}

test "a single tile that was kept is refused once it forms no word in its own direction" {
  kept = position_with("AT", ". A\n?A .").judge(laid(1, 1, :across, "?T"))
  var board = position_with("AT", ". A\n. .")
  expect board.play(kept) fails :from_another_position
}

test "a play from another game is refused" {
  play = board_with("AT", plain_layout(5, 5)).judge(laid(2, 2, :across, "A T"))
  var smaller = board_with("AT", ". .")
  expect smaller.play(play) fails :off_board(_)
  var other = Board.new(Lexicon.new(Alphabet.new([("A", 1)]), []), Layout.parse(plain_layout(5, 5)))
  expect other.play(play) fails :from_another_position
}
