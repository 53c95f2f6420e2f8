// Lemmas about how cells are numbered.
part of layout

// A square's two cells are each other's twins, and each has a cell on both sides.
internal proof fn Layout.twins_pair_up(self, cell: Int) {
  require @is_square(cell)

  claim 0 < cell < @sites.size - 1
  claim @is_square(@twin(cell)) and @twin(@twin(cell)) == cell and @twin(cell) != cell
  claim @direction_of(@twin(cell)) != @direction_of(cell)

  direction = @direction_of(cell)
  square = @sites[cell].square(direction)
  prove @extent().describes(cell, @sites[cell])
  @read_site(cell, square, direction)
  @read_site(@twin(cell), square, direction.other())
  @extent().has_one_cell(cell, @twin(@twin(cell)), square, direction)
}

proof fn Layout.read_site(self, cell: Int, square: Square, direction: Direction) {
  require @extent().is_at(cell, square, direction)

  claim 0 < cell < @sites.size - 1 and @is_square(cell) and @direction_of(cell) == direction
  claim @sites[cell].square(direction) == square
  claim @extent().is_at(@twin(cell), square, direction.other())

  @extent().is_inside(cell, square, direction)
  prove @extent().describes(cell, @sites[cell])
  @extent().has_one_square(cell, square, @sites[cell].square(direction), direction)
}

proof fn Extent.is_inside(self, cell: Int, square: Square, direction: Direction) {
  require @is_at(cell, square, direction)

  claim @has(square) and 0 < cell < @cell_count() - 1 and @direction_of(cell) == direction

  unfold @is_at(cell, square, direction)
}

proof fn Extent.has_one_cell(self, a: Int, b: Int, square: Square, direction: Direction) {
  claim if @is_at(a, square, direction) and @is_at(b, square, direction) { a == b }
}

proof fn Extent.has_one_square(self, cell: Int, a: Square, b: Square, direction: Direction) {
  claim if @is_at(cell, a, direction) and @is_at(cell, b, direction) { a == b }
}

spec fn Extent.has_bonus(self, cell: Int, site: Site, bonuses: [Bonus]) -> Bool {
  square = site.square(@direction_of(cell))
  site.is_border() or bonuses.get(square.row * @columns + square.column) == site.bonus
}

proof fn Extent.twins_share_bonus(self, sites: [Site], bonuses: [Bonus], cell: Int) {
  require 0 <= cell < sites.size and sites.size == @cell_count()
  require every other, site in sites {
    @describes(other, site) and @has_bonus(other, site, bonuses)
  }

  claim sites[cell].is_border() or sites.get(sites[cell].twin)?.bonus == sites[cell].bonus

  if sites[cell].is_border() { return }
  (twin, direction) = (sites[cell].twin, @direction_of(cell))
  square = sites[cell].square(direction)
  prove @describes(cell, sites[cell])
  @is_inside(twin, square, direction.other())
  prove @describes(twin, sites[twin])
  @has_one_square(twin, square, sites[twin].square(direction.other()), direction.other())
  prove @has_bonus(cell, sites[cell], bonuses) and @has_bonus(twin, sites[twin], bonuses)
}
