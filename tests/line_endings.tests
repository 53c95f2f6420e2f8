import random
import wordtiles { Layout }
import ./helpers { laid, square }
import ./small_game { a_on_start, empty_board, usual_layout }

test "a layout's lines may end with a CR alone, or with any mix" {
  rows = usual_layout.lines()
  layout = each(rows.join("\r"), "{rows[0]}\r{rows[1]}\n{rows[2]}\r\n{rows[3]}\r{rows[4]}\r")
  board = empty_board(layout: layout)
  expect board.layout.rows == 5 and board.layout.columns == 5
  expect board.judge(laid(2, 1, :across, "CH A T")).score == 26
}

test "a position with CR endings is read, and written out with LF" {
  board = empty_board().with_position(a_on_start.replace("\n", "\r"))
  expect board.at(square(2, 2))?.symbol == "A" and board.position() == a_on_start
}

test "uneven rows are refused, however they end" {
  expect Layout.parse(". . .{each("\n", "\r", "\r\n")}. .") fails :uneven_row(1)
}

// Each line has any of the endings, and may have blank lines after it.
fn with_any_endings(rows: [Text], edit rng: random.Rng) -> Text {
  var text = if rng.chance(0.2) { "\u{feff}" } else { "" }
  for index, row in rows {
    text.add(row)
    fewest = Int(index < rows.size - 1)
    for _ in 0..rng.between(fewest, 2) { text.add(["\n", "\r\n", "\r"][rng.below(3)]) }
  }

  text
}

test "any layout and position keep their rows, whatever their lines end with" (seed: u64) {
  var rng = random.new(seed)
  (rows, columns) = (rng.between(1, 6), rng.between(1, 6))
  bonuses = List.filled_by(rows, _ => List.filled_by(columns, _ => rng.between(1, 9)))
  layout = bonuses.map(row => row.map(factor => "{factor}L").join(" "))
  position = List.filled_by(rows, _ => {
    List.filled_by(columns, _ => [".", "A", "CH", "?T"][rng.below(4)]).join(" ")
  })

  board = empty_board(layout: with_any_endings(layout, edit rng))
  expect board.layout.rows == rows and board.layout.columns == columns
  for row, factors in bonuses {
    for column, factor in factors {
      expect Int(board.layout.bonus(square(row, column)).letter) == factor
    }
  }

  given = board.with_position(with_any_endings(position, edit rng))
  expect given.position() == "{position.join("\n")}\n"
}
