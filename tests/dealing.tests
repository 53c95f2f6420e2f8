import wordtiles { Game, StartError }
import ./helpers { laid }
import ./small_game { a_on_start, deal, empty_board, racks, usual_bag }

test "each player in order draws a full rack" {
  game = deal()
  expect racks(game) == ["A CH T", "A C H"] and game.bag_size() == 3
  expect game.plays().size == 18
  expect game.unseen(0) == ["A", "A", "C", "H", "T", "?"]
  expect game.unseen(1) == ["A", "A", "CH", "T", "T", "?"]
}

test "a game needs one to four players, known tiles, and enough of them" {
  expect Game.new(empty_board(), each(-1, 0, 5), "A ".repeat(20)) fails :wrong_player_count
  expect Game.new(empty_board(), each(0, 5), usual_bag) fails :wrong_player_count
  expect deal("A A A A A X") fails StartError.unknown_tile("X")
  expect deal("A A A A A ?A") fails StartError.unknown_tile("?A")
  expect deal(each("A A A A A", "")) fails :bag_too_small
}

test "a game is refused for its players first, then for an unknown tile, then for a small bag" {
  expect Game.new(empty_board(), 5, "X") fails :wrong_player_count
  expect deal("A X") fails StartError.unknown_tile("X")
  expect "{StartError.unknown_tile("X")}" == "'X' in the bag isn't a tile of the alphabet, or a ?"
  expect deal("A A") fails :bag_too_small
  expect "{StartError.bag_too_small}" == "the bag has too few tiles to fill the racks"
}

test "the deal may empty the bag" {
  players = each(1..=4)
  game = Game.new(empty_board(), players, "? T\nA ".repeat(players))
  expect racks(game) == List.filled(players, "A T ?") and game.bag_size() == 0
}

test "racks follow the alphabet's order, and a tile may be typed in any spelling" {
  board = empty_board(tiles: [("Z", 1), ("Á", 1), ("B", 1)], words: "")
  game = Game.new(board, 1, "? B A\u{301} B ? Z")
  expect game.rack(0) == ["Á", "B", "?"] and game.unseen(0) == ["Z", "B", "?"]
}

test "with a seed, a tile is dealt to either player about as often" {
  var dealt = 0
  for seed in 1..=1000 {
    dealt += Int(deal("A C CH H T ?", u64(seed)).rack(0).has("CH"))
  }

  expect 400 <= dealt <= 600
}

test "the board's tiles aren't in the bag, and stay for good even if moves put them there" {
  given = Game.new(empty_board().with_position(a_on_start), 1, "CH T A")
  expect given.rack(0) == ["A", "CH", "T"] and given.unseen(0) == []

  var board = empty_board()
  board.play(board.judge(laid(2, 2, :across, "A T")))
  var kept = copy Game.new(board, 1, "CH T A").board
  expect kept.take_back() is none and kept.position() == board.position()
  expect kept.plays("CH T A") == board.plays("CH T A")
}
