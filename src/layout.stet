// The shape of a board, and its bonus squares.
part proofs/layout

// A play keeps each row and column in a byte.
pub const max_side = 256

pub type Side = Int where 1 <= it <= max_side

// Both count from 0, at the top left.
pub data Square { row: Int, column: Int }

Square is Shown {
  fn text(self) -> Text { "row {@row}, column {@column}" }
}

pub type Direction = across | down

pub fn Direction.other(self) -> Direction {
  if self is :across { :down } else { :across }
}

// The row that a play across would be in, or the column for a play down.
internal fn Square.line(self, direction: Direction) -> Int {
  if direction is :across { @row } else { @column }
}

// How far along that line the square is.
internal fn Square.offset(self, direction: Direction) -> Int { @line(direction.other()) }

internal fn Square.along(direction: Direction, line: Int, offset: Int) -> Square {
  match direction {
    :across => Square { row: line, column: offset }
    :down => Square { row: offset, column: line }
  }
}

// What a square multiplies a new tile by, and each word that the tile is in.
pub data Bonus { letter: u8 = 1, word: u8 = 1 }

spec fn Bonus.is_usable(self) -> Bool { @letter >= 1 and @word >= 1 }

// A board is refused if its scores could overflow. So a word's factor can reach the limit only if
// no tile has points, and then it makes no difference.
internal fn Bonus.times_word_factor(self, factor: Int) -> Int { factor.saturating_mul(@word) }

pub type LayoutError =
  | no_squares
  | too_large
  | uneven_row(Int)
  | bad_bonus(Square, Text)
  | second_start(Square)

LayoutError is Shown {
  fn text(self) -> Text {
    match self {
      :no_squares => "a layout needs at least one square"
      :too_large => "a layout can have at most {max_side} rows and {max_side} columns"
      :uneven_row(row) => "row {row} isn't as long as the first"
      :bad_bonus(square, text) => "'{text}' at {square} isn't a dot, or a bonus such as 2L or 3W"
      :second_start(square) => "there's a second start square at {square}"
    }
  }
}

// Inside the package, a square has two cells: one in its row and one in its column. A cell is an
// index into a list of all the rows and then all the columns, so a word's cells are always side by
// side. There's a border cell at each end of a line, so a walk along a word can stop at an empty
// cell without testing for the edge.
pub type Layout {
  pub readonly rows: Side,
  pub readonly columns: Side,
  pub readonly start: Square,
  // One for each cell.
  internal readonly sites: List<Site>,
}
  // The table agrees with how the cells are numbered, and a square's two cells have one bonus.
  claim @sites.size == Extent { rows: @rows, columns: @columns }.cell_count()
  claim every cell, site in @sites {
    Extent { rows: @rows, columns: @columns }.describes(cell, site)
  }
  claim every site in @sites {
    site.bonus.is_usable() and (site.is_border() or @sites.get(site.twin)?.bonus == site.bonus)
  }

// Where a cell is. `twin` is the same square's cell in the other direction, or 0 on the border.
internal data Site { twin: u32 = 0, bonus: Bonus = Bonus {}, line: u8 = 0, offset: u8 = 0 }

internal fn Site.is_border(self) -> Bool { @twin == 0 }

fn Site.square(self, direction: Direction) -> Square { Square.along(direction, @line, @offset) }

// Reads a line for each row, with spaces between its squares. A square is a dot, or a bonus such as
// 2L or 3W. A star marks where the first word has to go, as in * or *2W, or else that's the center.
pub fn Layout.parse(text: Str) -> Layout fails LayoutError {
  grid = split_grid(text)
  [first_row, ..] = grid else fail :no_squares
  rows = Side.of(grid.size) else fail :too_large
  columns = Side.of(first_row.size) else fail :too_large

  var bonuses = List<Bonus>(), star: Square? = none
  for row, entries in grid {
    invariant every bonus in bonuses { bonus.is_usable() }

    if entries.size != columns { fail :uneven_row(row) }
    for column, entry in entries {
      square = Square { row, column }
      bonuses.push(parse_bonus(entry) else fail :bad_bonus(square, entry))
      if entry.starts_with("*") {
        if star is not none { fail :second_start(square) }
        star = square
      }
    }
  }

  extent = Extent { rows, columns }
  var sites = List<Site>()
  for cell in 0..extent.cell_count() {
    invariant sites.size == cell and every done, site in sites {
      extent.describes(done, site)
        and extent.has_bonus(done, site, bonuses)
        and site.bonus.is_usable()
    }

    sites.push(extent.site_at(cell, bonuses))
  }

  prove every cell, site in sites {
    site.is_border() or sites.get(site.twin)?.bonus == site.bonus
  } by {
    extent.twins_share_bonus(sites, bonuses, cell)
  }

  Layout { rows, columns, start: star else Square { row: rows / 2, column: columns / 2 }, sites }
}

// Cuts text into rows of entries, leaving out blank lines. A line ends with LF, CR LF or CR.
internal fn split_grid(text: Str) -> List<List<Str>> {
  lines = text.lines().flat_map(line => line.split('\r').list())
  lines.map(line => line.words().list()).filter(entries => not entries.is_empty())
}

fn parse_bonus(entry: Str) -> Bonus? {
  name = entry.trim_prefix("*")
  if name == "." or name == "" { return Bonus {} }
  if name.strip_suffix("L") is some(digits) { return Bonus { letter: try parse_factor(digits) } }
  Bonus { word: try parse_factor(try name.strip_suffix("W")) }
}

fn parse_factor(digits: Str) -> u8? {
  factor = try u8.of(try digits.to_u64())
  if factor == 0 { none } else { factor }
}

// Writes the layout in a form that `parse` reads. Saved games are compared with this, so it mustn't
// change.
internal fn Layout.written(self) -> Text {
  lines = List.filled_by(@rows, row => {
    List.filled_by(@columns, column => @entry_at(Square { row, column })).join(" ")
  })

  lines.join("\n")
}

fn Layout.entry_at(self, square: Square) -> Text {
  star = if square == @start { "*" } else { "" }
  match @bonus(square) {
    Bonus { letter: 1, word: 1 } => "{star}."
    Bonus { letter, word: 1 } => "{star}{letter}L"
    Bonus { word, .. } => "{star}{word}W"
  }
}

pub fn Layout.has(self, square: Square) -> Bool { @extent().has(square) }

pub fn Layout.bonus(self, square: Square) -> Bonus {
  require @has(square)

  @sites[@cell_of(square, :across)].bonus
}

internal fn Layout.line_count(self, direction: Direction) -> Side {
  @extent().line_count(direction)
}

internal fn Layout.first_cell(self, direction: Direction) -> Size {
  @extent().first_cell(direction)
}

internal fn Layout.cell_count(self) -> Size { @extent().cell_count() }

internal fn Layout.cell_of(self, square: Square, direction: Direction) -> Int {
  require @has(square)

  claim @is_square(result)
  claim @square_of(result) == square and @direction_of(result) == direction
  claim result == @line_start(direction, square.line(direction)) + square.offset(direction)
  claim @extent().is_at(@twin(result), square, direction.other())

  cell = @extent().cell_of(square, direction)
  cell
}

internal fn Layout.direction_of(self, cell: Int) -> Direction { @extent().direction_of(cell) }

internal fn Layout.twin(self, cell: Int) -> Int { @sites[cell].twin }

internal fn Layout.square_of(self, cell: Int) -> Square {
  require not @sites[cell].is_border()

  @sites[cell].square(@direction_of(cell))
}

internal spec fn Layout.square_on(self, cell: Int) -> Square {
  require 0 <= cell < @sites.size

  @sites[cell].square(@direction_of(cell))
}

// The first cell of a row or a column.
internal spec fn Layout.line_start(self, direction: Direction, line: Int) -> Int {
  opaque
  @first_cell(direction) + line * @extent().line_size(direction)
}

// Whether there's such a cell, and it isn't on the border.
internal spec fn Layout.is_square(self, cell: Int) -> Bool {
  0 <= cell < @sites.size and not @sites[cell].is_border()
}

fn Layout.extent(self) -> Extent { Extent { rows: @rows, columns: @columns } }

// A board's size, which decides how its cells are numbered.
data Extent { rows: Side, columns: Side }

fn Extent.has(self, square: Square) -> Bool {
  0 <= square.row < @rows and 0 <= square.column < @columns
}

fn Extent.line_count(self, direction: Direction) -> Side {
  if direction is :across { @rows } else { @columns }
}

// One border cell serves as both the end of a line and the start of the next.
fn Extent.line_size(self, direction: Direction) -> Size { @line_count(direction.other()) + 1 }

fn Extent.first_cell(self, direction: Direction) -> Size {
  if direction is :across { 1 } else { 1 + @rows * (@columns + 1) }
}

fn Extent.cell_count(self) -> Size { @first_cell(:down) + @columns * (@rows + 1) }

fn Extent.direction_of(self, cell: Int) -> Direction {
  if cell < @first_cell(:down) { :across } else { :down }
}

fn Extent.cell_of(self, square: Square, direction: Direction) -> Int {
  require @has(square)

  claim @is_at(result, square, direction)

  @first_cell(direction) + square.line(direction) * @line_size(direction) + square.offset(direction)
}

// The bonuses are in reading order.
fn Extent.site_at(self, cell: Size, bonuses: [Bonus]) -> Site {
  claim @describes(cell, result) and @has_bonus(cell, result, bonuses)
  claim if every bonus in bonuses { bonus.is_usable() } { result.bonus.is_usable() }

  direction = @direction_of(cell)
  steps = cell - @first_cell(direction)
  (line, offset) = (steps / @line_size(direction), steps % @line_size(direction))
  square = Square.along(direction, line, offset)
  if not @has(square) { return Site {} }
  Site {
    twin: u32(@cell_of(square, direction.other())),
    bonus: bonuses[square.row * @columns + square.column],
    line: u8(line),
    offset: u8(offset),
  }
}

// Whether this is the square's cell in that direction.
spec fn Extent.is_at(self, cell: Int, square: Square, direction: Direction) -> Bool {
  opaque
  @has(square)
    and cell == match direction {
      :across => 1 + square.row * (@columns + 1) + square.column
      :down => 1 + @rows * (@columns + 1) + square.column * (@rows + 1) + square.row
    }
}

spec fn Extent.describes(self, cell: Int, site: Site) -> Bool {
  direction = @direction_of(cell)
  if site.is_border() {
    return every square: Square { not @is_at(cell, square, direction) }
  }

  @is_at(cell, site.square(direction), direction)
    and @is_at(site.twin, site.square(direction), direction.other())
}
