import wordtiles { Game, IllegalPlay, Turn, TurnError }
import ./helpers { laid, square }
import ./small_game { after_two_plays, deal, empty_board, racks, usual_bag }

test "a play is scored, and its player refills their rack as far as the bag allows" {
  var game = deal()
  game.lay(laid(2, 1, :across, "CH A T"))
  expect game.scores() == [26, 0] and racks(game) == ["A T ?", "A C H"] and game.bag_size() == 0

  expect game.lay(laid(3, 2, :across, "CH")) fails :not_held("CH")
  expect game.lay(laid(3, 2, :across, "?H")) fails :not_held("?")
  expect game.swap("C") fails :bag_too_low
  expect game.player_on_turn() == 1

  game.lay(laid(1, 2, :across, "H"))
  expect game.turns[1].words == ["HA"]
  expect game.scores() == [26, 5] and racks(game) == ["A T ?", "A C"]
}

test "a turn records its player, its tiles in reading order, its score and its words" {
  var game = after_two_plays()
  game.lay(laid(3, 2, :across, "T A ?T").reversed())
  expect game.turns[2] == Turn {
    player: 0,
    kind: :play,
    tiles: ["T", "A", "?"],
    score: 23,
    placements: laid(3, 2, :across, "T A ?T"),
    words: ["TAT", "HAT", "TA"],
  }
}

test "every listed play can be made, and does just what laying its tiles does" {
  var from_list = deal(), by_hand = deal()
  play = from_list.plays()[each(0..18)]
  by_hand.lay(by_hand.board.placements(play))
  from_list.play(play)
  expect from_list.turns == by_hand.turns and racks(from_list) == racks(by_hand)
  expect from_list.turns[0].score == play.score
}

test "a player needs those very tiles, as many times as they're laid" {
  var game = deal("A T ? A A A")
  expect game.lay(laid(2, 2, :across, "T A T")) fails :not_held("T")
  expect game.lay(laid(2, 2, :across, "?T A ?T")) fails :not_held("?")
  expect game.lay(laid(2, 2, :across, "H A")) fails :not_held("H")
  expect game.play(game.board.plays("A H")[0]) fails :not_held("H")
  expect deal("A C H A A A").lay(laid(2, 2, :across, "A CH")) fails :not_held("CH")
  expect "{TurnError.not_held("?")}" == "the player is short of a blank"
  expect "{TurnError.not_held("CH")}" == "the player is short of the tile 'CH'"
}

test "a play is judged as on a board, once its tiles are known to be held" {
  var game = deal()
  expect game.lay(laid(2, 2, :across, "T CH")) fails :not_a_word("TCH")
  expect game.lay(laid(0, 0, :across, "A T")) fails :misses_start
  expect game.lay([]) fails IllegalPlay.no_tiles
  expect game.lay(laid(2, 2, :across, "A X")) fails IllegalPlay.unknown_tile("X")
  expect game.lay(laid(0, 0, :across, "H T")) fails :not_held("H")
}

test "a refusal names an unknown tile first, then one that isn't held, then the play's fault" {
  var game = deal()
  expect game.swap("H X") fails :not_held("X")
  expect game.swap("A CH T A") fails :not_held("A")
  expect game.lay(laid(2, 2, :across, "H X")) fails IllegalPlay.unknown_tile("X")

  far_t = laid(4, 4, :across, "T")
  expect game.lay(laid(2, 2, :across, "H") + far_t) fails :not_held("H")
  expect game.lay(laid(2, 2, :across, "A") + far_t) fails :not_in_line
}

test "of several tiles that aren't held, the refusal names the first that was given" {
  expect deal().lay(laid(2, 2, :across, "C A H").reversed()) fails :not_held("H")
}

test "a listed play is checked against the board first, but laid or swapped tiles against the rack" {
  var game = deal()
  tiles = laid(2, 1, :across, "CH A T")
  play = try game.plays().first_where(open => game.board.placements(open) == tiles)
  game.play(play)
  expect game.bag_size() == 0

  expect game.play(play) fails :taken(square(2, 1))
  expect game.lay(tiles) fails :not_held("CH")
  expect game.swap("CH") fails :not_held("CH")
  expect game.swap("C") fails :bag_too_low
}

test "a total may be more than an Int holds" {
  layout = "*128W{" 128W".repeat(255)}"
  words = List.filled_by(51, n => "AAAAA".repeat(n + 1)).join(" ")
  rules = wordtiles.Rules { rack_size: 5 }
  var game = Game.new(empty_board([("A", 65_535)], words, layout, rules), 1, "A ".repeat(260))
  for n in 0..51 { game.lay(laid(0, 5 * n, :across, "A A A A A")) }
  expect game.scores()[0] == (i128(65_535) << 35) * (5 * 51 * 52 / 2) + 51 * 50
  expect game.scores()[0] > Int.max_value()
}

test "swapped tiles have to be held, and go to the end of the bag in the order named" {
  var game = deal()
  expect game.swap("A A") fails :not_held("A")
  expect game.swap("A X") fails :not_held("X")
  expect game.swap(each("", " ")) fails :nothing_to_swap

  game.swap("T CH")
  expect game.rack(0) == ["A", "T", "?"]
  expect game.turns == [Turn { player: 0, kind: :swap, tiles: ["T", "CH"] }]
  game.swap("H C A")
  expect game.rack(1) == ["A", "CH", "T"]
  game.swap("?")
  expect game.rack(0) == ["A", "H", "T"]
}

test "a swap needs a full rack in the bag, even for one tile" {
  expect deal("A A A A A A T T").swap("A") fails :bag_too_low
}

test "a swap draws the new tiles before the old ones go in" (seed: u64) {
  var game = deal(usual_bag, seed)
  var in_bag = game.unseen(0)
  for symbol in game.rack(1) {
    _ = in_bag.remove(in_bag.find(symbol) else panic("it's unseen"))
  }

  game.swap(game.rack(0).join(" "))
  expect game.rack(0) == in_bag
}
