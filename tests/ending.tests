import wordtiles { Game }
import ./helpers { laid }
import ./small_game { a_on_start, after_two_plays, deal, empty_board }

test "a player who goes out gains what the others lose" {
  var game = after_two_plays()
  expect not game.is_over() and game.winners() == []
  game.lay(laid(3, 2, :across, "T A ?T"))
  expect game.is_over() and game.scores() == [53, 1] and game.winners() == [0]
  expect game.turns.map(turn => turn.score) == [26, 5, 23]
  expect game.pass() fails :game_over
}

test "a player who goes out gains from every other player, and may still lose" {
  var game = Game.new(empty_board(), 3, "CH A T ? ? ? A A T")
  game.lay(laid(2, 2, :across, "A CH"))
  game.lay(laid(1, 2, :down, "?H . ?T"))
  for _ in 0..2 { game.pass() }
  game.lay(laid(3, 1, :across, "?A"))
  expect game.turns.map(turn => turn.score) == [12, 1, 0, 0, 0]
  expect game.scores() == [10, 7, -4] and game.winners() == [0]
}

test "a game that's over lists no plays, and refuses every turn" {
  var game = deal()
  play = game.plays()[0]
  for _ in 0..4 { game.pass() }
  expect game.plays() == [] and game.player_on_turn() is none
  expect game.play(play) fails :game_over
  expect game.lay(game.board.placements(play)) fails :game_over
  expect game.swap("A") fails :game_over
  expect game.pass() fails :game_over
}

test "swaps count toward the end as passes do" {
  var game = deal()
  game.swap("T CH")
  game.swap("H C A")
  game.pass()
  expect not game.is_over()
  game.pass()
  expect game.is_over() and game.scores() == [-3, -8] and game.winners() == [0]
}

test "ties share the win" {
  var game = deal("A A T T A A")
  for _ in 0..4 { game.pass() }
  expect game.is_over() and game.scores() == [-4, -4] and game.winners() == [0, 1]
}

test "a play that scores 0 is still a play" {
  var game = deal("? ? A A A A")
  for _ in 0..2 { game.pass() }
  game.lay(laid(2, 2, :across, "?A ?T"))
  expect game.turns[2].score == 0
  for _ in 0..3 { game.pass() }
  expect not game.is_over()
  game.pass()
  expect game.is_over() and game.scores() == [-1, -3]
}

test "one player ends a game by passing twice" {
  var game = Game.new(empty_board().with_position(a_on_start), 1, "CH T A")
  game.lay(laid(2, 1, :across, "CH . T"))
  game.pass()
  expect not game.is_over() and game.scores() == [8]
  game.pass()
  expect game.is_over() and game.scores() == [7] and game.winners() == [0]
}
