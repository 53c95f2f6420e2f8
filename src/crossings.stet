// Keeps each empty square's masks and crossing points in step with the tiles around it.
part of board

// One mask for each page.
fn Board.masks_at(self, cell: Int) -> [u32] {
  claim result == @masks_of(cell)

  @allowed.items.chunk(cell, @pages)
}

fn Board.allows(self, cell: Int, code: Code) -> Bool {
  claim if masks.page_of(code) < @pages { result == masks.holds(@masks_of(cell), code) }

  masks.has(@allowed.items[cell * @pages + masks.page_of(code)], masks.digit_of(code))
}

// Has a bit for each of a row of codes that the cell allows.
inline fn Board.allows_each(self, cell: Int, codes: Row) -> u16 {
  claim every lane in 0..lanes {
    masks.page_of(codes[lane]) >= @pages
      or rows.has(result, lane) == masks.holds(@masks_of(cell), codes[lane])
  }

  pages = rows.of(lane => codes[lane] / masks.page_size)
  allowed = if @pages <= lanes {
    rows.shuffle(rows.load(@allowed.items, cell * @pages), pages)
  } else {
    rows.of(lane => @masks_at(cell)[pages[lane]])
  }

  bits = rows.of(lane => u32(1) << (codes[lane] % masks.page_size))
  rows.where_true(lane => (allowed[lane] & bits[lane]) != 0)
}

// Whether a new tile on an empty cell would form a word at right angles to its line.
fn Board.has_crossing(self, cell: Int) -> Bool { @cells.items[cell].crossing_points is not none }

// Whether a cell is an empty square beside a tile.
fn Board.touches_tile(self, cell: Int) -> Bool {
  spec is_free = @is_up_to_date() and @layout.is_square(cell) and @tiles()[cell] is none
  claim if is_free {
    result == (has_neighbor(@tiles(), cell) or has_neighbor(@tiles(), @layout.twin(cell)))
  }

  proof if is_free {
    @mirrors(cell)
    @layout.twins_pair_up(cell)
  }

  @has_crossing(cell) or @has_crossing(@layout.twin(cell))
}

inline fn Board.set_mask(edit self, cell: Size, page: Size, mask: u32) {
  proved require page < @pages

  claim @extends(old self)
    and @differs_only_at(old self, cell, cell)
    and identical(@cells, old @cells)
  claim @masks_of(cell) == (old self).masks_of(cell).with_item_at(page, mask)

  @allowed.set(cell * @pages + page, mask)
}

// The caller has to refresh the cells at the ends of this tile's words.
fn Board.put(edit self, cell: Int, tile: BoardTile) {
  spec other = (old self).layout.sites.get(cell)?.twin else 0
  claim @extends(old self) and @differs_only_at(old self, cell, other)
  claim @is_taken_by(cell, tile) and @is_taken_by(other, tile)
  claim if (old self).is_refreshable() and @layout.is_square(cell) and tile.is_of(@lexicon) {
    @is_refreshable()
  }

  twin = @layout.twin(cell)
  @take_cell(cell, tile)
  @take_cell(twin, tile)
  proof if (old self).is_refreshable() and @layout.is_square(cell) and tile.is_of(@lexicon) {
    put_leaves_refreshable(old self, self, cell, tile)
  }
}

inline fn Board.take_cell(edit self, cell: Size, tile: BoardTile) {
  claim @extends(old self) and @differs_only_at(old self, cell, cell)
  claim @is_taken_by(cell, tile)

  @cells.set(cell, Cell { tile })
  for page in 0..@pages {
    invariant every done in 0..page { @masks_of(cell)[done] == 0 }

    @set_mask(cell, page, 0)
  }
}

// Works out which letters on an empty cell would make a word with the tiles beside it in its line.
// That's the crossing word for the cell's twin.
fn Board.refresh(edit self, cell: Int) {
  claim @extends(old self)
  claim if (old self).is_refreshable() { @is_fresher_than(old self) and @is_fresh_beside(cell) }

  proof if @layout.is_square(cell) { @layout.twins_pair_up(cell) }
  proof if @is_refreshable() and @layout.is_square(cell) { @mirrors(cell) }
  if @tile_at(cell) is not none or @layout.sites[cell].is_border() { return }
  before = @run_beside(cell, -1)
  after = @run_beside(cell, 1)
  if before.size + after.size == 0 { return }

  twin = @layout.twin(cell)
  if before.size + after.size == 1 and @lexicon.pairs.value is not none {
    @look_up_masks(cell, twin, is_before_tile: after.size == 1)
  } else {
    @work_out_masks(cell, twin, before.size)
  }

  @cells.set(twin, Cell { crossing_points: before.points + after.points })
  proof if (old self).is_refreshable() { refresh_leaves_fresher(old self, self, cell) }
}

inline fn Board.look_up_masks(edit self, cell: Size, twin: Size, is_before_tile: Bool) {
  spec before = tiles_before((old self).tiles(), cell)
  spec after = tiles_after((old self).tiles(), cell)
  proved require before.size + after.size == 1 and is_before_tile == (after.size == 1)

  claim @has_set_masks(old self, twin)
  claim if @is_well_formed() { are_hooks_between(@masks_of(twin), @lexicon, before, after) }

  tile = @tile_at(if is_before_tile { cell + 1 } else { cell - 1 }) else panic("it's the neighbor")
  spec table = @lexicon.pairs.value?.set_beside(tile.code, is_before_tile) else []
  for page in 0..@pages {
    invariant if (old self).is_well_formed() {
      every done in 0..page { @masks_of(twin)[done] == table[done] }
    }

    pairs = @lexicon.pairs.value else panic("the caller has seen them")
    @set_mask(twin, page, pairs.beside(tile.code, is_before_tile, page))
  }

  prove if @is_well_formed() { @masks_of(twin) == table }
  proof if @is_well_formed() { pairs_are_hooks(@lexicon, tile, is_before_tile) }
}

inline fn Board.work_out_masks(edit self, cell: Size, twin: Size, size_before: Size) {
  spec before = tiles_before((old self).tiles(), cell)
  spec after = tiles_after((old self).tiles(), cell)
  spec rest = (old self).lexicon.codes.path_of(letters_of(after))
  proved require size_before == before.size and @tiles().get(cell) == some(none)
  proved require cell < @layout.sites.size and twin == @layout.twin(cell)

  claim @has_set_masks(old self, twin)
  claim if @is_well_formed() { are_hooks_between(@masks_of(twin), @lexicon, before, after) }

  proof before_is_run(@tiles(), cell)
  node = @follow(@lexicon.graph.root, cell - size_before)

  // An escape is allowed if its page allows anything, so the last page is done first.
  for page in reverse 0..@pages {
    invariant if (old self).is_well_formed() {
      every done in page..@pages {
        hooks.is_page_of_hooks(
          @masks_of(twin)[done],
          done,
          @masks_of(twin),
          @lexicon.graph,
          node,
          rest,
        )
      }
    }

    mask = @mask_after(node, page, cell)
    @set_mask(twin, page, mask)
  }

  proof if @is_well_formed() {
    hooks.pages_make_hooks(@masks_of(twin), @lexicon.graph, node, rest)
  }
}

// One page of the letters that could go on a cell, after the tiles that lead to a node.
simd fn Board.mask_after(self, node: Node, page: Size, cell: Size) -> u32 {
  proved require page < @pages

  spec rest = @lexicon.codes.path_of(letters_of(tiles_after(@tiles(), cell)))
  claim if @is_well_formed() {
    hooks.is_page_of_hooks(
      result,
      page,
      @masks_of(@layout.sites.get(cell)?.twin else 0),
      @lexicon.graph,
      node,
      rest,
    )
  }

  simd512.enable()
  graph = @lexicon.graph.value
  var escapes = masks.escapes(page, @pages)
  candidates = Candidates.new(graph, graph.turn_to(node, page), ~escapes)
  var mask = @ends_after(candidates, cell)
  proof dead_ends_stay_dead(graph.nodes, rest)
  prove if @is_well_formed() {
    every digit in 0..masks.page_size {
      candidates.node(digit)
        == if masks.has(escapes, digit) {
          Node {}
        } else {
          graph.after_code(node, masks.code_at(page, digit))
        }
    }
  }

  spec letters = mask
  spec set = @masks_of(@layout.sites.get(cell)?.twin else 0)

  while masks.pop_lowest(edit escapes) is some(digit) {
    invariant if @is_well_formed() {
      every other in 0..masks.page_size {
        code = page * masks.page_size + other
        if code >= @pages - 1 {
          not masks.has(escapes, other) and masks.has(mask, other) == masks.has(letters, other)
        } else {
          masks.has(mask, other) == (not masks.has(escapes, other) and set[code + 1] != 0)
        }
      }
    }

    later_page = masks.page_after(masks.code_at(page, digit))
    mask |= u32(@masks_at(@layout.twin(cell))[later_page] != 0) << digit
  }

  mask
}

// Takes the candidates past the tiles after a cell, and returns those that then end a word.
inline fn Board.ends_after(self, start: Candidates, cell: Size) -> u32 {
  spec path = @lexicon.codes.path_of(letters_of(tiles_after(@tiles(), cell)))
  claim if @is_well_formed() {
    every at in 0..masks.page_size {
      masks.has(result, at) == after_path(@lexicon.graph.nodes, start.node(at), path).ends_word()
    }
  }

  var candidates = start, next = cell + 1
  while not candidates.is_empty() and @tile_at(next) is some(tile) {
    invariant if @is_well_formed() {
      every at in 0..masks.page_size {
        @lexicon.after(candidates.node(at), letters_of(tiles_after(@tiles(), next - 1)))
          == after_path(@lexicon.graph.nodes, start.node(at), path)
      }
    }

    proof if @is_well_formed() { @passes_tile(next) }
    candidates.pass(@lexicon.graph, tile.code)
    next += 1
  }

  proof dead_ends_stay_dead(
    @lexicon.graph.nodes,
    @lexicon.codes.path_of(letters_of(tiles_after(@tiles(), next - 1))),
  )
  candidates.words()
}

// Tiles that stand side by side.
data Run { size: Size = 0, points: u32 = 0 }

// Measures the tiles that touch a cell on one side. The step is -1 for those before it, or else 1.
fn Board.run_beside(self, cell: Int, step: Int) -> Run {
  proved require step == -1 or step == 1

  spec all = tiles_beside(@tiles(), cell, step)
  claim result.size == all.size and result.points == all.sum(tile => tile.points)

  var run = Run {}
  while @tile_at(cell + (run.size + 1) * step) is some(tile) {
    spec rest =
      tiles_beside(@tiles(), if step < 0 { cell - run.size } else { cell + run.size }, step)

    invariant run.size + rest.size == all.size
    invariant run.points + rest.sum(tile => tile.points) == all.sum(tile => tile.points)

    run.size += 1
    run.points += tile.points
  }

  run
}

spec fn tiles_beside(tiles: [BoardTile?], cell: Int, step: Int) -> [BoardTile] {
  if step < 0 { tiles_before(tiles, cell) } else { tiles_after(tiles, cell) }
}

// The first empty cell beyond this one, which may be on the border.
fn Board.next_empty(self, cell: Int, step: Int) -> Int {
  proved require step == -1 or step == 1

  claim result == if step < 0 { empty_before(@tiles(), cell) } else { empty_after(@tiles(), cell) }

  cell + (@run_beside(cell, step).size + 1) * step
}

// Follows the tiles from `first` up to the next empty cell.
fn Board.follow(self, start: Node, first: Int) -> Node {
  spec end = @lexicon.after(start, letters_of(tiles_after(@tiles(), first - 1)))
  claim if @is_well_formed() { result == end }

  var node = start, cell = first
  while @tile_at(cell) is some(tile) {
    invariant if @is_well_formed() {
      @lexicon.after(node, letters_of(tiles_after(@tiles(), cell - 1))) == end
    }

    proof if @is_well_formed() { @passes_tile(cell) }
    node = @lexicon.graph.child(node, tile.code)
    cell += 1
  }

  node
}
