// Keeps each empty square's masks and crossing points in step with the tiles around it.
part of board

fn Board.mask_index(self, cell: Int, direction: Direction, page: Int) -> Int {
  (cell * 2 + Int(direction)) * @pages + page
}

// One mask for each page.
fn Board.masks_at(self, cell: Int, direction: Direction) -> [u64] {
  @allowed.items[@mask_index(cell, direction, 0)..@mask_index(cell, direction, @pages)]
}

fn Board.allows(self, cell: Int, direction: Direction, letter: Letter) -> Bool {
  mask = @allowed.items[@mask_index(cell, direction, masks.page_of(letter))]
  masks.has(mask, masks.bit_of(letter))
}

// The masks of all the cell's pages, laid over each other.
fn Board.allowed_bits(self, cell: Int, direction: Direction) -> u64 {
  var bits: u64 = 0
  for mask in @masks_at(cell, direction) { bits |= mask }
  bits
}

// Whether a play in this direction would form a second word at an empty cell.
fn Board.has_crossing(self, cell: Int, direction: Direction) -> Bool {
  @cells.items[cell].crossing_points[Int(direction)] is not none
}

// Whether a cell is an empty square beside a tile.
fn Board.touches_tile(self, cell: Int) -> Bool {
  @has_crossing(cell, :across) or @has_crossing(cell, :down)
}

// The caller has to refresh the cells at the ends of this tile's words.
fn Board.put(edit self, cell: Int, tile: Tile) {
  claim every earlier: Board {
    if (old self).continues(earlier) { @continues(earlier) }
  }

  @cells.set(cell, Cell { tile })
  for direction in Direction.all { @clear_mask(cell, direction) }
}

fn Board.clear_mask(edit self, cell: Int, direction: Direction) {
  claim every earlier: Board {
    if (old self).continues(earlier) { @continues(earlier) }
  }

  for page in 0..@pages { @allowed.set(@mask_index(cell, direction, page), 0) }
}

// Works out an empty square's crossing word again, for plays in one direction.
fn Board.refresh(edit self, cell: Int, direction: Direction) {
  claim every earlier: Board {
    if (old self).continues(earlier) { @continues(earlier) }
  }

  if @cells.items[cell].tile is not none or not @layout.has(@layout.square_of(cell)) { return }

  step = @layout.step(direction.other())
  before = @run_beside(cell, -step)
  after = @run_beside(cell, step)
  if before.size + after.size == 0 { return }

  var crossing_points = @cells.items[cell].crossing_points
  crossing_points[Int(direction)] = before.points + after.points
  @cells.set(cell, Cell { crossing_points })
  @clear_mask(cell, direction)

  node = @follow(@lexicon.graph.root, cell - before.size * step, step) else return
  var next = some(@lexicon.graph.first_block(node))
  while next is some(block) {
    var candidates = block.letters, mask: u64 = 0
    while masks.pop_lowest(edit candidates) is some(bit) {
      if @follow(@lexicon.graph.child_at(block, bit), cell + step, step) is some(end)
          and @lexicon.graph.ends_word(end) {
        mask |= masks.only(bit)
      }
    }

    @allowed.set(@mask_index(cell, direction, block.page()), mask)
    next = @lexicon.graph.next_block(block)
  }
}

// Tiles that stand side by side.
data Run { size: Size = 0, points: u32 = 0 }

// Measures the tiles that touch a cell on one side. The step is negative for those before it.
fn Board.run_beside(self, cell: Int, step: Int) -> Run {
  var run = Run {}
  while @cells.items[cell + (run.size + 1) * step].tile is some(tile) {
    run.size += 1
    run.points += tile.points
  }

  run
}

// The first empty cell beyond this one, which may be on the border.
fn Board.next_empty(self, cell: Int, step: Int) -> Int {
  cell + (@run_beside(cell, step).size + 1) * step
}

// Follows the tiles from `first` up to the next empty cell, if any word goes on that way.
fn Board.follow(self, start: Node, first: Int, step: Int) -> Node? {
  var node = start, cell = first
  while @cells.items[cell].tile is some(tile) {
    node = try @lexicon.graph.child(node, tile.letter)
    cell += step
  }

  node
}
