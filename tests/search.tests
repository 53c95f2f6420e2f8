import wordtiles { Alphabet, Board, Layout, Lexicon, RackError, Rules }
import ./helpers { board_with, plain_layout, position_with }
import ./small_game { empty_board }

// Each play as its first new square, its direction, its tiles and its score.
fn described_plays(board: Board, rack: Str) -> List<Text> {
  board.plays(rack)
    .map(play => {
      placed = board.placements(play)
      tiles = placed.map(tile => "{if tile.is_blank { "?" } else { "" }}{tile.symbol}").join(" ")
      "{placed[0].square.row},{placed[0].square.column} {play.direction.name} {tiles} = {play.score}"
    })
    .sorted()
}

test "an opening play covers the start, in either direction" {
  expect described_plays(board_with("AT A", ". . .\n. 2W .\n. . ."), "T A") == [
    "0,1 down A T = 4",
    "1,0 across A T = 4",
    "1,1 across A T = 4",
    "1,1 down A T = 4",
  ]
}

test "a word is extended at either end, or at both" {
  expect described_plays(position_with("CAT ATS CATS", ". A T ."), "S C") == [
    "0,0 across C = 5",
    "0,0 across C S = 6",
    "0,3 across S = 3",
  ]
}

test "a crossing word counts however far it is from the tile that a play runs into" {
  board = position_with("COAT SOAT AS", "A . . .\n. . . T")
  expect described_plays(board, "C O A") == []
  expect described_plays(board, "S O A").has("1,0 across S O A = 7")
}

test "a single tile that forms two words is listed once" {
  expect described_plays(position_with("AT SO TO AS", "S A\nA ."), "T") == ["1,1 across T = 4"]
}

test "a single tile that's also a word by itself is listed once" {
  expect described_plays(position_with("AT T", "A\n."), "T") == ["1,0 down T = 2"]
}

test "repeated tiles don't repeat a play" {
  expect described_plays(position_with("TOO", "T . ."), "O O O") == ["0,1 across O O = 5"]
}

test "a blank can stand for any of the tiles, even one that's on the rack" {
  board = position_with("TOO", "T . .")
  expect described_plays(board, "O ?") == ["0,1 across ?O O = 3", "0,1 across O ?O = 3"]
  expect described_plays(board, "? ?") == ["0,1 across ?O ?O = 1"]
  expect described_plays(board, "O O ? ?").size == 4
}

test "a digraph is one tile, for a rack and for a blank" {
  board = position_with("CHAT", ". . A T")
  expect described_plays(board, "C H") == []
  expect described_plays(board, "CH") == ["0,1 across CH = 7"]
  expect described_plays(board, "C ?") == ["0,1 across ?CH = 2"]
}

test "there may be no play at all" {
  expect described_plays(board_with("AT", plain_layout(3, 3)), "") == []
  expect described_plays(board_with("", plain_layout(3, 3)), "? ?") == []
  expect described_plays(board_with("A AA", "."), "A A") == []
  expect described_plays(position_with("AT", "A T"), "? ?") == []
}

test "a rack can't have more tiles than the game's own rules allow" {
  rack_size = each(1..=16)
  board = board_with("AA", ". .", Rules { rack_size }).with_position("A .")
  expect board.plays("A ".repeat(rack_size)).size == 1
  expect board.plays("A ".repeat(rack_size + 1)) fails :too_many_tiles
}

test "a full rack of the largest size can be played, at the far edge of the largest board" {
  layout = "{". ".repeat(255)}*"
  board = board_with("A".repeat(16), layout, Rules { rack_size: 16 })
  plays = board.plays("{"A ".repeat(15)}?")
  expect plays.size == 16 and plays.all(play => play.score == 15 + 50)
  expect plays.all(play => board.judge(board.placements(play)) == play)
}

test "word bonuses can multiply to any size if no tile has points" {
  lexicon = Lexicon.new(Alphabet.new([("A", 0)]), ["A".repeat(9)])
  var board = Board.new(lexicon, Layout.parse("255W ".repeat(9)), Rules { rack_size: 9 })
  plays = board.plays("A ".repeat(9))
  expect plays.map(play => play.score) == [50]
  expect board.play(plays[0]) succeeds
}

test "each letter of a full page can follow tiles on the board, from a rack or a blank" {
  symbols = List.filled_by(32, n => "<{n}>")
  alphabet = Alphabet.new(symbols.map(symbol => (symbol[..], u16(1))))
  symbol = symbols[each(0..32)]
  board = Board.new(Lexicon.new(alphabet, ["<1><2>{symbol}"]), Layout.parse(". . ."))
    .with_position("<1> <2> .")

  expect described_plays(board, "{symbol} ?")
    == ["0,2 across {symbol} = 3", "0,2 across ?{symbol} = 2"]
}

test "the last row and the last column of the largest board are searched" {
  position = plain_layout(255, 256) + "{". ".repeat(255)}T"
  expect described_plays(position_with("AT", position), "A")
    == ["254,255 down A = 2", "255,254 across A = 2"]
}

test "no play is missed among a thousand islands" {
  three_rows = plain_layout(2, 96) + "{". . T ".repeat(32)}\n"
  board = position_with("AT SAT", three_rows.repeat(32))

  // Each T can end AT or SAT, across or down, except that SAT can't touch the T before it.
  plays = board.plays("A S")
  expect plays.count(play => play.tile_count() == 1) == 2 * 32 * 32
  expect plays.count(play => play.tile_count() == 2) == 2 * 32
}

test "a rack's tiles are counted before they're read, and the first unknown one is named" {
  board = empty_board()
  expect board.plays("X A A A") fails :too_many_tiles
  expect board.plays("A X Y") fails :unknown_tile("X")
  expect "{RackError.unknown_tile("X")}" == "'X' on the rack isn't a tile of the alphabet, or a ?"
  expect board.plays("A ?A") fails :unknown_tile("?A")
}
