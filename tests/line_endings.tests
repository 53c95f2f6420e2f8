import wordtiles { Layout }
import ./helpers { laid, square }
import ./small_game { a_on_start, empty_board, usual_layout }

test "a layout's lines may end with a CR alone, or with any mix" {
  rows = usual_layout.lines()
  layout = each(rows.join("\r"), "{rows[0]}\r{rows[1]}\n{rows[2]}\r\n{rows[3]}\r{rows[4]}\r")
  board = empty_board(layout: layout)
  expect board.layout.rows == 5 and board.layout.columns == 5
  expect board.judge(laid(2, 1, :across, "CH A T")).score == 26
}

test "a position with CR endings is read, and written out with LF" {
  board = empty_board().with_position(a_on_start.replace("\n", "\r"))
  expect board.at(square(2, 2))?.symbol == "A" and board.position() == a_on_start
}

test "uneven rows are refused, however they end" {
  expect Layout.parse(". . .{each("\n", "\r", "\r\n")}. .") fails :uneven_row(1)
}
