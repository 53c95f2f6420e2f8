test "a layout has its bonuses and its start" {
  layout = Layout.parse("\n*3W . 2L\r\n.  12L  .\n\n")
  expect layout.rows == 2 and layout.columns == 3
  expect layout.start == Square { row: 0, column: 0 }
  expect layout.bonus(layout.start) == Bonus { word: 3 }
  expect layout.bonus(Square { row: 0, column: 1 }) == Bonus {}
  expect layout.bonus(Square { row: 1, column: 1 }) == Bonus { letter: 12 }
}

test "the start is the center, unless a star says otherwise" {
  expect Layout.parse(". . .\n. . .\n. . .").start == Square { row: 1, column: 1 }
  expect Layout.parse(". . . .\n. . . .").start == Square { row: 1, column: 2 }
  expect Layout.parse(". . *").start == Square { row: 0, column: 2 }
}

test "a faulty layout is refused" {
  expect Layout.parse(" \n") fails :no_squares
  expect Layout.parse(". .\n.") fails :uneven_row(1)
  expect Layout.parse("* *") fails :second_start(Square { row: 0, column: 1 })
  expect Layout.parse(". ".repeat(257)) fails :too_large
  expect Layout.parse(".\n".repeat(257)) fails :too_large
  expect Layout.parse(each("0W", "256L", "-2L", "W", "2", "2X", "**")) fails :bad_bonus(_, _)
}

test "a step off any edge lands on the border" {
  layout = Layout.parse(". . .\n. . .")
  square = Square { row: each(0..2), column: each(0..3) }
  (direction, sign) = (each(Direction.all), each(-1, 1))
  expected = match direction {
    :across => Square { ..square, column: square.column + sign }
    :down => Square { ..square, row: square.row + sign }
  }

  cell = layout.cell_of(square, direction) + sign
  expect 0 <= cell < layout.cell_count()
  expect if layout.has(expected) {
    layout.square_of(cell) == expected
  } else {
    layout.sites[cell].is_border()
  }
}

test "a square's two cells are each other's twins" {
  (rows, columns) = (each(1, 2, max_side), each(1, 3, max_side))
  layout = Layout.parse("{". ".repeat(columns)}\n".repeat(rows))
  for row in 0..rows {
    for column in 0..columns {
      square = Square { row, column }
      for direction in Direction.all {
        cell = layout.cell_of(square, direction)
        expect layout.square_of(cell) == square and layout.direction_of(cell) == direction
        expect layout.twin(cell) == layout.cell_of(square, direction.other())
      }
    }
  }
}

test "a layout is written in one way, however it was typed" {
  written = "3W . 2L\n. *. 255L"
  expect Layout.parse(each(written, "3W  1L 2L\r\n1W . 255L\n")).written() == written
  expect Layout.parse("*2W .").written() == "*2W ."
}
