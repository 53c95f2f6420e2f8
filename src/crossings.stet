// Keeps each empty square's masks and crossing points in step with the tiles around it.
part of board

// One mask for each page.
fn Board.masks_at(self, cell: Int) -> [u64] { @allowed.items.chunk(cell, @pages) }

fn Board.allows(self, cell: Int, letter: Letter) -> Bool {
  masks.has(@allowed.items[cell * @pages + masks.page_of(letter)], masks.bit_of(letter))
}

// The masks of all the cell's pages, laid over each other.
fn Board.allowed_bits(self, cell: Int) -> u64 {
  var bits: u64 = 0
  for mask in @masks_at(cell) { bits |= mask }
  bits
}

// Whether a new tile on an empty cell would form a word at right angles to its line.
fn Board.has_crossing(self, cell: Int) -> Bool { @cells.items[cell].crossing_points is not none }

// Whether a cell is an empty square beside a tile.
fn Board.touches_tile(self, cell: Int) -> Bool {
  @has_crossing(cell) or @has_crossing(@layout.twin(cell))
}

// The caller has to refresh the cells at the ends of this tile's words.
fn Board.put(edit self, cell: Int, tile: Tile) {
  claim every earlier: Board {
    if (old self).continues(earlier) { @continues(earlier) }
  }

  @reset(cell, Cell { tile })
  @reset(@layout.twin(cell), Cell { tile })
}

// Replaces a cell, and leaves it allowing no letter.
fn Board.reset(edit self, cell: Int, contents: Cell) {
  claim every earlier: Board {
    if (old self).continues(earlier) { @continues(earlier) }
  }

  @cells.set(cell, contents)
  for page in 0..@pages { @allowed.set(cell * @pages + page, 0) }
}

// Works out which letters on an empty cell would make a word with the tiles beside it in its line.
// That's the crossing word for the cell's twin.
fn Board.refresh(edit self, cell: Int) {
  claim every earlier: Board {
    if (old self).continues(earlier) { @continues(earlier) }
  }

  if @tile_at(cell) is not none or @layout.sites[cell].is_border() { return }
  before = @run_beside(cell, -1)
  after = @run_beside(cell, 1)
  if before.size + after.size == 0 { return }

  twin = @layout.twin(cell)
  @reset(twin, Cell { crossing_points: before.points + after.points })

  node = @follow(@lexicon.graph.root, cell - before.size) else return
  var next = some(@lexicon.graph.first_block(node))
  while next is some(block) {
    var candidates = block.letters, mask: u64 = 0
    while masks.pop_lowest(edit candidates) is some(bit) {
      if @follow(@lexicon.graph.child_at(block, bit), cell + 1) is some(end)
          and @lexicon.graph.ends_word(end) {
        mask |= masks.only(bit)
      }
    }

    @allowed.set(twin * @pages + block.page(), mask)
    next = @lexicon.graph.next_block(block)
  }
}

// Tiles that stand side by side.
data Run { size: Size = 0, points: u32 = 0 }

// Measures the tiles that touch a cell on one side. The step is -1 for those before it, or else 1.
fn Board.run_beside(self, cell: Int, step: Int) -> Run {
  var run = Run {}
  while @tile_at(cell + (run.size + 1) * step) is some(tile) {
    run.size += 1
    run.points += tile.points
  }

  run
}

// The first empty cell beyond this one, which may be on the border.
fn Board.next_empty(self, cell: Int, step: Int) -> Int {
  cell + (@run_beside(cell, step).size + 1) * step
}

// Follows the tiles from `first` up to the next empty cell, if any word goes on that way.
fn Board.follow(self, start: Node, first: Int) -> Node? {
  var node = start, cell = first
  while @tile_at(cell) is some(tile) {
    node = try @lexicon.graph.child(node, tile.letter)
    cell += 1
  }

  node
}
