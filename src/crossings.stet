// Keeps each empty square's masks and crossing points in step with the tiles around it.
part of board

// One mask for each page.
fn Board.masks_at(self, cell: Int) -> [u32] { @allowed.items.chunk(cell, @pages) }

fn Board.allows(self, cell: Int, code: Code) -> Bool {
  masks.has(@allowed.items[cell * @pages + masks.page_of(code)], masks.digit_of(code))
}

// Has a bit for each of a row of codes that the cell allows.
inline fn Board.allows_each(self, cell: Int, codes: Row) -> u16 {
  pages = rows.of(lane => codes[lane] / masks.page_size)
  allowed = if @pages <= lanes {
    rows.shuffle(rows.load(@allowed.items, cell * @pages), pages)
  } else {
    rows.of(lane => @masks_at(cell)[pages[lane]])
  }

  bits = rows.of(lane => u32(1) << (codes[lane] % masks.page_size))
  rows.where_true(lane => (allowed[lane] & bits[lane]) != 0)
}

// Whether a new tile on an empty cell would form a word at right angles to its line.
fn Board.has_crossing(self, cell: Int) -> Bool { @cells.items[cell].crossing_points is not none }

// Whether a cell is an empty square beside a tile.
fn Board.touches_tile(self, cell: Int) -> Bool {
  @has_crossing(cell) or @has_crossing(@layout.twin(cell))
}

// The caller has to refresh the cells at the ends of this tile's words.
fn Board.put(edit self, cell: Int, tile: Tile) {
  claim every earlier: Board {
    if (old self).continues(earlier) { @continues(earlier) }
  }

  for taken in [cell, @layout.twin(cell)] {
    @cells.set(taken, Cell { tile })
    for page in 0..@pages { @allowed.set(taken * @pages + page, 0) }
  }
}

// Works out which letters on an empty cell would make a word with the tiles beside it in its line.
// That's the crossing word for the cell's twin.
fn Board.refresh(edit self, cell: Int) {
  claim every earlier: Board {
    if (old self).continues(earlier) { @continues(earlier) }
  }

  if @tile_at(cell) is not none or @layout.sites[cell].is_border() { return }
  before = @run_beside(cell, -1)
  after = @run_beside(cell, 1)
  if before.size + after.size == 0 { return }

  twin = @layout.twin(cell)
  @cells.set(twin, Cell { crossing_points: before.points + after.points })

  if before.size + after.size == 1 and @lexicon.pairs.value is some(pairs) {
    is_before = after.size == 1
    tile = @tile_at(cell + after.size - before.size) else panic("the cell has one neighbor")
    for page in 0..@pages {
      @allowed.set(twin * @pages + page, pairs.beside(tile.code, is_before, page))
    }

    return
  }

  // An escape is allowed if its page allows anything, so the last page is done first.
  node = @follow(@lexicon.graph.root, cell - before.size)
  for page in reverse 0..@pages {
    @allowed.set(twin * @pages + page, @mask_after(node, page, cell))
  }
}

// One page of the letters that could go on a cell, after the tiles that lead to a node.
simd fn Board.mask_after(self, node: Node, page: Size, cell: Int) -> u32 {
  simd512.enable()
  graph = @lexicon.graph.value
  var escapes = masks.escapes(page, @pages)
  var candidates = Candidates.new(graph, graph.turn_to(node, page), ~escapes), next = cell + 1
  while not candidates.is_empty() and @tile_at(next) is some(tile) {
    candidates.pass(graph, tile.code)
    next += 1
  }

  var mask = candidates.words()
  while masks.pop_lowest(edit escapes) is some(digit) {
    later_page = masks.page_after(masks.code_at(page, digit))
    mask |= u32(@masks_at(@layout.twin(cell))[later_page] != 0) << digit
  }

  mask
}

// Tiles that stand side by side.
data Run { size: Size = 0, points: u32 = 0 }

// Measures the tiles that touch a cell on one side. The step is -1 for those before it, or else 1.
fn Board.run_beside(self, cell: Int, step: Int) -> Run {
  var run = Run {}
  while @tile_at(cell + (run.size + 1) * step) is some(tile) {
    run.size += 1
    run.points += tile.points
  }

  run
}

// The first empty cell beyond this one, which may be on the border.
fn Board.next_empty(self, cell: Int, step: Int) -> Int {
  cell + (@run_beside(cell, step).size + 1) * step
}

// Follows the tiles from `first` up to the next empty cell.
fn Board.follow(self, start: Node, first: Int) -> Node {
  var node = start, cell = first
  while @tile_at(cell) is some(tile) {
    node = @lexicon.graph.child(node, tile.code)
    cell += 1
  }

  node
}
