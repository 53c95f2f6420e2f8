// Lemmas about how cells are numbered.
part of layout

// A square's two cells are each other's twins, and each has a cell on both sides.
internal proof fn Layout.twins_pair_up(self, cell: Int) {
  require @is_square(cell)

  claim 0 < cell < @sites.size - 1
  claim @is_square(@twin(cell)) and @twin(@twin(cell)) == cell and @twin(cell) != cell
  claim @direction_of(@twin(cell)) != @direction_of(cell)

  direction = @direction_of(cell)
  square = @sites[cell].square(direction)
  @read_site(cell, square, direction)
}

proof fn Layout.read_site(self, cell: Int, square: Square, direction: Direction) {
  require @extent().is_at(cell, square, direction)

  claim 0 < cell < @sites.size - 1 and @is_square(cell) and @direction_of(cell) == direction
  claim @sites[cell].square(direction) == square
  claim @extent().is_at(@twin(cell), square, direction.other())
}

spec fn Extent.has_bonus(self, cell: Int, site: Site, bonuses: [Bonus]) -> Bool {
  square = site.square(@direction_of(cell))
  site.is_border() or bonuses.get(square.row * @columns + square.column) == site.bonus
}

proof fn Extent.twins_share_bonus(self, sites: [Site], bonuses: [Bonus], cell: Int) {
  require 0 <= cell < sites.size and sites.size == @cell_count()
  require every other, site in sites {
    @describes(other, site) and @has_bonus(other, site, bonuses)
  }

  claim sites[cell].is_border() or sites.get(sites[cell].twin)?.bonus == sites[cell].bonus

  if sites[cell].is_border() { return }
}

// The lines come one after another, with a border cell between each two.
internal proof fn Layout.has_line(self, direction: Direction, line: Int) {
  require 0 <= line < @line_count(direction)

  spec first = @line_start(direction, line)
  spec end = first + @line_count(direction.other())
  claim 0 < first and end < @sites.size and not @is_square(first - 1) and not @is_square(end)
  claim every cell in first..end { @is_square(cell) and @direction_of(cell) == direction }
  claim @line_start(direction, line + 1) == end + 1

  unfold @line_start(direction, line)
  unfold @line_start(direction, line + 1)
  prove every cell in first..end { @is_square(cell) and @direction_of(cell) == direction } by {
    unfold @extent().is_at(cell, Square.along(direction, line, cell - first), direction)
    @read_site(cell, Square.along(direction, line, cell - first), direction)
  }

  @ends_line(direction, line)
  if line > 0 {
    @ends_line(direction, line - 1)
  } else if direction is :down {
    @ends_line(:across, @rows - 1)
  } else if @is_square(0) {
    @twins_pair_up(0)
  }
}

proof fn Layout.ends_line(self, direction: Direction, line: Int) {
  require 0 <= line < @line_count(direction)

  spec end = @first_cell(direction) + (line + 1) * @extent().line_size(direction) - 1
  claim end < @sites.size and not @is_square(end)

  if @is_square(end) { unfold @extent().is_at(end, @square_on(end), direction) }
}

internal proof fn Layout.lines_fill_cells(self) {
  claim @line_start(:across, 0) == 1 and @line_start(:down, 0) == @line_start(:across, @rows)
  claim @line_start(:down, @columns) == @sites.size and not @is_square(0)
}

// A cell's site says where it is.
internal proof fn Layout.locates(self, cell: Int) {
  require @is_square(cell)

  claim @has(@square_on(cell))
  claim cell == @line_start(@direction_of(cell), @sites[cell].line) + @sites[cell].offset
}

// Cells with no border between them are in one line.
internal proof fn Layout.stays_in_line(self, first: Int, last: Int) {
  require first <= last and every cell in first..last + 1 { @is_square(cell) }

  claim @is_in_line(first, last)

  (direction, site) = (@direction_of(first), @sites[first])
  @has_line(direction, site.line)
}

internal spec fn Layout.is_in_line(self, first: Int, last: Int) -> Bool {
  @is_square(first)
    and @is_square(last)
    and @direction_of(last) == @direction_of(first)
    and @sites[last].line == @sites[first].line
    and @sites[last].offset == @sites[first].offset + last - first
}
