import wordtiles { Rules }
import ./helpers { board_with, laid, plain_layout, position_with, square }

test "letter bonuses come first, and word bonuses multiply each other" {
  board = board_with("CHAT", "2L *2W 3W")
  expect board.judge(laid(0, 0, :across, "CH A T")).score == (5 * 2 + 1 + 1) * 2 * 3
}

test "a blank scores nothing, but still earns its square's word bonus" {
  board = board_with("CHAT", "3L * 2W")
  expect board.judge(laid(0, 0, :across, "?CH A ?T")).score == 1 * 2
}

test "a bonus under an old tile doesn't count again" {
  board = board_with("CATS", "3W 3L 2W 2L").with_position("C A ?T .")
  expect board.judge(laid(0, 3, :across, "S")).score == 3 + 1 + 0 + 1 * 2
}

test "a new tile's bonus counts in both of its words, and in no other" {
  board = board_with("SO AS TO", "3W 3W\n3L 2W").with_position("A T\n. .")
  play = board.judge(laid(1, 0, :across, "S O"))
  expect board.words(play) == ["SO", "AS", "TO"]
  expect play.score == (3 + 2) * 2 + (1 + 3) + (1 + 2) * 2
}

test "the full rack bonus counts tiles, and isn't multiplied" {
  board = board_with("CHAT CHA", "2W . .", Rules { rack_size: 3, full_rack_bonus: 35 })
  expect board.judge(laid(0, 0, :across, "CH A T")).score == 7 * 2 + 35
  expect board.judge(laid(0, 0, :across, "CH A")).score == 6 * 2
}

test "tiles can come in any order, and go around old ones" {
  board = position_with("CATS", ".\nA\n.\n.")
  tiles = laid(0, 0, :down, "C . ?T S")
  play = board.judge(tiles.reversed())
  expect board.placements(play) == tiles and board.words(play) == ["CATS"]
  expect play.direction == :down and play.tile_count() == 3
}

test "C and H don't spell a word that has CH" {
  board = board_with("CHAT", plain_layout(1, 4))
  expect board.judge(laid(0, 0, :across, "C H A T")) fails :not_a_word("C|H|A|T")
}

test "the first word covers the start, and has two tiles" {
  board = board_with("AT CH", plain_layout(3, 3))
  expect board.judge(laid(0, 0, :across, "A T")) fails :misses_start
  expect board.judge(laid(1, 1, :across, "CH")) fails :one_tile_word
}

test "each kind of illegal play is named" {
  board = position_with("AT SO", "A T . .\n. . . .\n. . . .")
  expect board.judge([]) fails :no_tiles
  expect board.judge(laid(2, 0, :across, "A ".repeat(8))) fails :too_many_tiles
  expect board.judge(laid(1, 0, :across, "X")) fails :unknown_tile("X")
  expect board.judge(laid(2, 3, :across, "A T")) fails :off_board(_)
  expect board.judge(laid(0, 0, :down, "A T")) fails :taken(_)
  expect board.judge(laid(1, 0, :down, "T") + laid(1, 0, :down, "T")) fails :taken(_)
  expect board.judge(laid(1, 0, :down, "T") + laid(2, 1, :down, "T")) fails :not_in_line
  expect board.judge(laid(1, 0, :across, "T . A")) fails :gap(_)
  expect board.judge(laid(2, 0, :across, "S O")) fails :not_connected
  expect board.judge(laid(1, 1, :across, "S O")) fails :not_a_word("TS")
}

test "a play of 16 tiles forms 17 words, and each of them is checked" {
  // Each crossing word has one more O than the one before.
  crossing = List.filled_by(16, n => "{"O".repeat(n + 1)}T")
  rows = List.filled_by(17, row => "{". ".repeat(if row < 16 { 15 - row } else { 16 })}")
  position = rows.map(dots => dots + "O ".repeat(16 - dots.count("."))).join("\n")
  words = ["T".repeat(16)] + crossing
  (layout, rules, tiles) = (plain_layout(17, 16), Rules { rack_size: 16 }, "T ".repeat(16))

  board = board_with(words.join(" "), layout, rules).with_position(position)
  play = board.judge(laid(16, 0, :across, tiles))
  expect board.words(play) == words and board.plays(tiles).has(play)

  missing = words[each(0..17)]
  others = words.filter(word => word != missing).join(" ")
  var stricter = board_with(others, layout, rules).with_position(position)
  expect stricter.judge(laid(16, 0, :across, tiles)) fails :not_a_word(_)
  expect stricter.play(play) fails :not_a_word(_)
  expect stricter.plays(tiles).all(other => other.tile_count() < 16)
}
