// The shape of a board, and its bonus squares.

// A play keeps each row and column in a byte.
pub const max_side = 256

pub type Side = Int where 1 <= it <= max_side

// Both count from 0, at the top left.
pub data Square { row: Int, column: Int }

Square is Shown {
  fn text(self) -> Text { "row {@row}, column {@column}" }
}

pub type Direction = across | down

pub fn Direction.other(self) -> Direction {
  if self is :across { :down } else { :across }
}

// The row that a play across would be in, or the column for a play down.
internal fn Square.line(self, direction: Direction) -> Int {
  if direction is :across { @row } else { @column }
}

// How far along that line the square is.
internal fn Square.offset(self, direction: Direction) -> Int { @line(direction.other()) }

internal fn Square.along(direction: Direction, line: Int, offset: Int) -> Square {
  match direction {
    :across => Square { row: line, column: offset }
    :down => Square { row: offset, column: line }
  }
}

// What a square multiplies a new tile by, and each word that the tile is in.
pub data Bonus { letter: u8 = 1, word: u8 = 1 }

// A board is refused if its scores could overflow. So a word's factor can reach the limit only if
// no tile has points, and then it makes no difference.
internal fn Bonus.times_word_factor(self, factor: Int) -> Int { factor.saturating_mul(@word) }

pub type LayoutError =
  | no_squares
  | too_large
  | uneven_row(Int)
  | bad_bonus(Square, Text)
  | second_start(Square)

LayoutError is Shown {
  fn text(self) -> Text {
    match self {
      :no_squares => "a layout needs at least one square"
      :too_large => "a layout can have at most {max_side} rows and {max_side} columns"
      :uneven_row(row) => "row {row} isn't as long as the first"
      :bad_bonus(square, text) => "'{text}' at {square} isn't a dot, or a bonus such as 2L or 3W"
      :second_start(square) => "there's a second start square at {square}"
    }
  }
}

// Inside the package, a square has two cells: one in its row and one in its column. A cell is an
// index into a list of all the rows and then all the columns, so a word's cells are always side by
// side. There's a border cell at each end of a line, so a walk along a word can stop at an empty
// cell without testing for the edge.
pub type Layout {
  pub readonly rows: Side,
  pub readonly columns: Side,
  pub readonly start: Square,
  // One for each cell.
  internal sites: List<Site>,
}

// Where a cell is. `twin` is the same square's cell in the other direction, or 0 on the border.
internal data Site { twin: u32 = 0, bonus: Bonus = Bonus {}, line: u8 = 0, offset: u8 = 0 }

internal fn Site.is_border(self) -> Bool { @twin == 0 }

// Reads a line for each row, with spaces between its squares. A square is a dot, or a bonus such as
// 2L or 3W. A star marks where the first word has to go, as in * or *2W, or else that's the center.
pub fn Layout.parse(text: Str) -> Layout fails LayoutError {
  grid = split_grid(text)
  [first_row, ..] = grid else fail :no_squares
  rows = Side.of(grid.size) else fail :too_large
  columns = Side.of(first_row.size) else fail :too_large

  var layout = Layout {
    rows,
    columns,
    start: Square { row: rows / 2, column: columns / 2 },
    sites: [],
  }

  layout.sites.grow_to(layout.cell_count(), Site {})
  var has_start = false
  for row, entries in grid {
    if entries.size != columns { fail :uneven_row(row) }
    for column, entry in entries {
      square = Square { row, column }
      bonus = parse_bonus(entry) else fail :bad_bonus(square, entry)
      layout.add_sites(square, bonus)
      if entry.starts_with("*") {
        if has_start { fail :second_start(square) }
        has_start = true
        layout.start = square
      }
    }
  }

  layout
}

fn Layout.add_sites(edit self, square: Square, bonus: Bonus) {
  for direction in Direction.all {
    @sites[@cell_of(square, direction)] = Site {
      twin: u32(@cell_of(square, direction.other())),
      bonus,
      line: u8(square.line(direction)),
      offset: u8(square.offset(direction)),
    }
  }
}

// Cuts text into rows of entries, leaving out blank lines.
internal fn split_grid(text: Str) -> List<List<Str>> {
  text.lines().map(line => line.words().list()).filter(entries => not entries.is_empty())
}

fn parse_bonus(entry: Str) -> Bonus? {
  name = entry.trim_prefix("*")
  if name == "." or name == "" { return Bonus {} }
  if name.strip_suffix("L") is some(digits) { return Bonus { letter: try parse_factor(digits) } }
  Bonus { word: try parse_factor(try name.strip_suffix("W")) }
}

fn parse_factor(digits: Str) -> u8? {
  factor = try u8.of(try digits.to_u64())
  if factor == 0 { none } else { factor }
}

pub fn Layout.has(self, square: Square) -> Bool {
  0 <= square.row < @rows and 0 <= square.column < @columns
}

pub fn Layout.bonus(self, square: Square) -> Bonus {
  require @has(square)

  @sites[@cell_of(square, :across)].bonus
}

internal fn Layout.line_count(self, direction: Direction) -> Side {
  if direction is :across { @rows } else { @columns }
}

// One border cell serves as both the end of a line and the start of the next.
internal fn Layout.first_cell(self, direction: Direction) -> Size {
  if direction is :across { 1 } else { 1 + @rows * (@columns + 1) }
}

internal fn Layout.cell_count(self) -> Size { @first_cell(:down) + @columns * (@rows + 1) }

internal fn Layout.cell_of(self, square: Square, direction: Direction) -> Int {
  require @has(square)

  line_size = @line_count(direction.other()) + 1
  @first_cell(direction) + square.line(direction) * line_size + square.offset(direction)
}

internal fn Layout.direction_of(self, cell: Int) -> Direction {
  if cell < @first_cell(:down) { :across } else { :down }
}

internal fn Layout.twin(self, cell: Int) -> Int { @sites[cell].twin }

internal fn Layout.square_of(self, cell: Int) -> Square {
  require not @sites[cell].is_border()

  Square.along(@direction_of(cell), @sites[cell].line, @sites[cell].offset)
}
