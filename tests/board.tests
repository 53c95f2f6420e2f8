import unicode
import wordtiles { Alphabet, Board, Layout, Lexicon, Placement, Rules }
import ./helpers { board_with, plain_layout, position_with, square }

test "a position reads back as it was written" {
  position = "CH ?Á T\n. . .\n"
  board = position_with("", position)
  expect board.position() == position
  expect board.at(square(0, 1)) == Placement { square: square(0, 1), symbol: "Á", is_blank: true }
  expect board.at(each(square(1, 1), square(-1, 0), square(0, 3))) is none
  expect board.with_position(". . .\n. . S").position() == ". . .\n. . S\n"
}

// ASCII, and every space, control and invisible character.
fn odd_chars() -> List<Char> {
  var chars = List<Char>()
  for code in 0..=0x10_ffff {
    c = Char.of(u32(code)) else continue
    if code < 128 or c.is_space() or unicode.category(c) is :control | :format { chars.push(c) }
  }

  chars
}

test "any symbol that's accepted can be written in a word, a rack and a position" {
  for c in odd_chars() {
    for symbol in ["{c}", "{c}A", "A{c}"] {
      alphabet = Alphabet.new([(symbol, 1)]) catch :bad_symbol(_) { continue }
      var board = Board.new(Lexicon.new(alphabet, [symbol.repeat(2)]), Layout.parse(". ."))
      board.play(board.plays("{symbol} {symbol}")[0])
      expect board.with_position(board.position()).position() == "{symbol} {symbol}\n"
    }
  }
}

test "a mask has the tiles that complete the crossing word" {
  board = position_with("CAT CHAT HAT ATS COT CÁT SO", ". A T .\n. . . .\nC . T .")
  expect board.allowed_at(square(0, 0), :down) == ["C", "CH", "H"]
  expect board.allowed_at(square(0, 3), :down) == ["S"]
  expect board.allowed_at(square(2, 1), :down) == ["A", "Á", "O"]
  expect board.allowed_at(square(1, 2), :across) == []
}

test "a square with no crossing word allows everything, and a taken one nothing" {
  board = position_with("CAT", ". A T")
  expect board.allowed_at(square(0, 0), :across).size == 8
  expect board.allowed_at(each(square(0, 1), square(5, 5)), :across) == []
}

test "a word doesn't wrap from one row to the next" {
  board = position_with("AT", ". . A\n. . .")
  expect board.allowed_at(square(1, 0), :down).size == 8
}

test "a faulty position is refused" {
  board = board_with("", plain_layout(2, 2))
  expect board.with_position(each("", ". .", ". .\n. . .")) fails :wrong_shape
  entry = each("X", "?", "??A", "AT")
  expect board.with_position(". .\n. {entry}") fails :unknown_tile(_, _)
}

test "a game whose scores could overflow is refused at the start" {
  lexicon = Lexicon.new(Alphabet.new([("A", 65535)]), [])
  expect Board.new(lexicon, Layout.parse("255W ".repeat(7))) fails :scores_too_large
  expect Board.new(lexicon, Layout.parse("4W 4L ".repeat(128)), Rules { rack_size: 16 }) succeeds
}
