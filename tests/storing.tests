// Saves that an app has parsed as JSON, and stored again.
import wordtiles { Game, Rules }
import ./helpers { laid }
import ./json_store { through_floats, with_one_value_lost }
import ./small_game { after_a_pass, deals, empty_board, racks, view }

test "a save keeps its seed when its numbers are read as floats" {
  (seed, dealt) = each(deals)
  text = through_floats(after_a_pass(seed).save(), has_points: each(false, true))
  loaded = Game.load(empty_board(), text)
  expect racks(loaded) == dealt and loaded.player_on_turn() == 1
}

test "a save that has lost a field is refused" {
  game = after_a_pass(5)
  expect racks(game) == ["A C T", "A A CH"]
  for text in with_one_value_lost(game.save()) { expect Game.load(empty_board(), text) fails _ }
}

test "a save's numbers may be written in any way, but have to be whole" {
  game = after_a_pass(5)
  players = `"players":2`
  same = game.save().replace(players, players + each(".0", "E0", "0e-1"))
  expect view(Game.load(empty_board(), same)) == view(game)
  other = game.save().replace(players, players + each(".5", `.0,"players":1`))
  expect Game.load(empty_board(), other) fails :not_a_saved_game(_)
}

test "points, bonuses and scores of any size come through floats" (points: u16, bonus: u32) {
  rules = Rules { rack_size: 6, full_rack_bonus: bonus }
  board = empty_board([("A", points)], "AAAAAA", "255W 255W 255W 255W 255W 3W", rules)
  var game = Game.new(board, 1, "A ".repeat(6))
  game.lay(laid(0, 0, :across, "A ".repeat(6)))
  expect view(Game.load(board, through_floats(game.save()))) == view(game)
}

// Without its blank, the play is still legal and scores the same.
test "a save that has lost a turn, or a tile of a play, is refused" {
  board = empty_board(rules: Rules { rack_size: 4 })
  var game = Game.new(board, 1, "? A T H H H H")
  game.lay(laid(2, 1, :across, "?C A T"))
  game.pass()
  lost = each(`,"pass"`, `[2,1,"C",true],`)
  expect Game.load(board, game.save().replace(lost, "")) fails :not_a_saved_game(_)
}
