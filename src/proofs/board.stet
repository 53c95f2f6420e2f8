// Why a move leaves every mask up to date.
part of board

// The tiles before a cell are those on the cells back to the first that's empty.
proof fn before_is_run(tiles: [BoardTile?], cell: Int) {
  require 0 <= cell <= tiles.size
  decreases cell

  spec run = tiles_before(tiles, cell)
  spec first = cell - run.size
  claim first >= 0 and (first == 0 or tiles[first - 1] is none)
  claim every at in first..cell { tiles[at] == run[at - first] }
  claim tiles_after(tiles, first - 1) == run + tiles_after(tiles, cell - 1)

  if cell > 0 { before_is_run(tiles, cell - 1) }
}

proof fn after_is_run(tiles: [BoardTile?], cell: Int) {
  require -1 <= cell < tiles.size
  decreases tiles.size - cell

  spec run = tiles_after(tiles, cell)
  spec end = cell + 1 + run.size
  claim end <= tiles.size and (end == tiles.size or tiles[end] is none)
  claim every at in cell + 1..end { tiles[at] == run[at - cell - 1] }

  if cell + 1 < tiles.size { after_is_run(tiles, cell + 1) }
}

proof fn Board.is_real(self, cell: Int) {
  require @is_well_formed() and 0 <= cell < @tiles().size

  claim if @tiles()[cell] is some(tile) { tile.is_of(@lexicon) and @layout.is_square(cell) }
}

// A square's two cells have the same tile.
proof fn Board.mirrors(self, cell: Int) {
  require @is_well_formed() and @layout.is_square(cell)

  claim @layout.is_square(@layout.twin(cell)) and @tiles()[@layout.twin(cell)] == @tiles()[cell]
}

// A walk along the tiles from a cell on starts with that cell's.
proof fn Board.passes_tile(self, cell: Int) {
  require @is_well_formed() and 0 <= cell < @tiles().size

  claim if @tiles()[cell] is some(tile) {
    every node: Node {
      @lexicon.after(node, letters_of(tiles_after(@tiles(), cell - 1))) == @lexicon.after(
        @lexicon.graph.after_code(node, tile.code),
        letters_of(tiles_after(@tiles(), cell)),
      )
    }
  }

  @is_real(cell)
  if @tiles()[cell] is some(tile) {
    prove letters_of(tiles_after(@tiles(), cell - 1))
      == [tile.letter] + letters_of(tiles_after(@tiles(), cell))
    @lexicon.passes_first(tile.letter, letters_of(tiles_after(@tiles(), cell)))
  }
}

proof fn pairs_are_hooks(lexicon: Lexicon, tile: BoardTile, is_before_tile: Bool) {
  require tile.is_of(lexicon)

  claim if lexicon.pairs.value is some(pairs) {
    set = pairs.set_beside(tile.code, is_before_tile)
    if is_before_tile {
      are_hooks_between(set, lexicon, [], [tile])
    } else {
      are_hooks_between(set, lexicon, [tile], [])
    }
  }
}

proof fn put_leaves_refreshable(earlier: Board, board: Board, cell: Int, tile: BoardTile) {
  require earlier.is_refreshable()
    and earlier.layout.is_square(cell)
    and tile.is_of(earlier.lexicon)

  spec twin = earlier.layout.twin(cell)

  require board.differs_only_at(earlier, cell, twin)
  require board.is_taken_by(cell, tile) and board.is_taken_by(twin, tile)

  claim board.is_refreshable()

  earlier.layout.twins_pair_up(cell)
  prove board.tiles() == earlier.tiles().with_item_at(cell, tile).with_item_at(twin, tile)
  prove are_real_tiles(board.tiles(), board.lexicon, board.layout) by {
    prove every other, entry in board.tiles() {
      if entry is some(there) {
        there.is_of(board.lexicon)
          and board.layout.is_square(other)
          and board.tiles().get(board.layout.twin(other)) == some(entry)
      }
    } by {
      if board.layout.is_square(other) { board.layout.twins_pair_up(other) }
    }
  }

  prove every other in 0..board.layout.sites.size {
    surroundings(board.tiles(), board.layout, other).has_word() or board.is_fresh(other)
  }
}

proof fn refresh_leaves_fresher(earlier: Board, board: Board, cell: Int) {
  require earlier.is_refreshable() and earlier.layout.is_square(cell)

  spec twin = earlier.layout.twin(cell)
  spec before = tiles_before(earlier.tiles(), cell)
  spec after = tiles_after(earlier.tiles(), cell)

  require board.differs_only_at(earlier, twin, twin) and board.tiles() == earlier.tiles()
  require earlier.tiles()[cell] is none and before.size + after.size > 0
  require board.cells.items.get(twin)?.crossing_points is some(points)
    and points == before.sum(tile => tile.points) + after.sum(tile => tile.points)
  require are_hooks_between(board.masks_of(twin), board.lexicon, before, after)

  claim board.is_fresher_than(earlier) and board.is_fresh_beside(cell)

  earlier.layout.twins_pair_up(cell)
  earlier.mirrors(cell)
  prove board.is_fresh(twin) by {
    unfold surroundings(board.tiles(), board.layout, twin)
      .give(board.lexicon, board.cells.items[twin].crossing_points, board.masks_of(twin))
  }

  prove every other in 0..board.layout.sites.size {
    not earlier.is_fresh(other) or board.is_fresh(other)
  }
}

proof fn Board.is_fresh_everywhere(self) {
  require @is_refreshable() and every cell in 0..@layout.sites.size { @is_fresh_beside(cell) }

  claim @is_up_to_date()

  prove every cell in 0..@layout.sites.size { @is_fresh(cell) }
}

spec fn has_emptied_none(earlier: [BoardTile?], tiles: [BoardTile?]) -> Bool {
  earlier.size == tiles.size
    and every cell, tile in earlier { tile is none or tiles[cell] is not none }
}

proof fn same_before(earlier: [BoardTile?], tiles: [BoardTile?], cell: Int) {
  require has_emptied_none(earlier, tiles) and 0 <= cell <= tiles.size
  require every new in 0..tiles.size {
    earlier[new] == tiles[new] or empty_after(tiles, new) != empty_after(tiles, cell - 1)
  }

  decreases cell

  claim tiles_before(earlier, cell) == tiles_before(tiles, cell)

  if cell > 0 and tiles[cell - 1] is not none { same_before(earlier, tiles, cell - 1) }
}

proof fn same_after(earlier: [BoardTile?], tiles: [BoardTile?], cell: Int) {
  require has_emptied_none(earlier, tiles) and -1 <= cell < tiles.size
  require every new in 0..tiles.size {
    earlier[new] == tiles[new] or empty_before(tiles, new) != empty_before(tiles, cell + 1)
  }

  decreases tiles.size - cell

  claim tiles_after(earlier, cell) == tiles_after(tiles, cell)

  if cell + 1 < tiles.size and tiles[cell + 1] is not none { same_after(earlier, tiles, cell + 1) }
}

proof fn same_ends(tiles: [BoardTile?], first: Int, last: Int) {
  require 0 <= first <= last < tiles.size
    and every cell in first..last + 1 { tiles[cell] is not none }
  decreases last - first

  claim empty_before(tiles, first) == empty_before(tiles, last)
    and empty_after(tiles, first) == empty_after(tiles, last)

  if first < last { same_ends(tiles, first, last - 1) }
}

// Once a line of new tiles is down, no cell is empty from the first up to any other.
proof fn fills_line(earlier: [BoardTile?], tiles: [BoardTile?], laid: [Laid], index: Int) {
  require has_added(earlier, tiles) and is_unbroken(earlier, laid) and 0 <= index < laid.size
  require every new in laid { tiles[new.cell] is not none }
  decreases index

  claim laid[0].cell <= laid[index].cell
  claim every cell in laid[0].cell..laid[index].cell + 1 { tiles[cell] is not none }

  if index > 0 {
    fills_line(earlier, tiles, laid, index - 1)
    after_is_run(earlier, laid[index - 1].cell)
  }
}

// Whether the board is the earlier one with these tiles put on it, and nothing refreshed.
spec fn Board.has_put(self, earlier: Board, laid: [Laid]) -> Bool {
  @is_same_game(earlier)
    and @is_refreshable()
    and @has_laid(earlier, laid)
    and every cell, tile in @tiles() {
      tile is not none
        or (@cells.items[cell] == earlier.cells.items[cell]
          and @masks_of(cell) == earlier.masks_of(cell))
    }
}

// The only cells that are out of date are at the ends of the new tiles' words.
proof fn only_ends_are_stale(earlier: Board, board: Board, laid: [Laid], cell: Int) {
  require earlier.is_up_to_date() and board.has_put(earlier, laid)
  require earlier.has_room_for(laid)

  spec tiles = board.tiles()

  require not is_end(tiles, laid[0].cell, cell)
  require every new in laid { not is_end(tiles, new.crossing(board.layout).cell, cell) }

  claim board.is_fresh_beside(cell)

  if not board.layout.is_square(cell) { return }
  board.layout.twins_pair_up(cell)
  board.mirrors(cell)
  if tiles[cell] is not none { return }
  prove every index, new in laid { not is_end(tiles, new.cell, cell) } by {
    fills_line(earlier.tiles(), tiles, laid, index)
    same_ends(tiles, laid[0].cell, new.cell)
  }

  prove every new in 0..tiles.size {
    earlier.tiles()[new] == tiles[new] or not is_end(tiles, new, cell)
  }

  same_before(earlier.tiles(), tiles, cell)
  same_after(earlier.tiles(), tiles, cell)
}

// The same, once a single square has been given another tile.
proof fn only_ends_of_tile_are_stale(
  earlier: Board,
  board: Board,
  at: Int,
  tile: BoardTile,
  cell: Int,
) {
  require earlier.is_up_to_date() and earlier.layout.is_square(at) and board.is_refreshable()

  spec twin = earlier.layout.twin(at)
  spec tiles = board.tiles()

  require board.differs_only_at(earlier, at, twin)
  require board.is_taken_by(at, tile) and board.is_taken_by(twin, tile)

  claim is_end(tiles, at, cell) or is_end(tiles, twin, cell) or board.is_fresh_beside(cell)

  if is_end(tiles, at, cell) or is_end(tiles, twin, cell) { return }
  if not board.layout.is_square(cell) { return }
  board.layout.twins_pair_up(cell)
  board.mirrors(cell)
  if tiles[cell] is not none { return }
  prove tiles == earlier.tiles().with_item_at(at, tile).with_item_at(twin, tile)
  same_before(earlier.tiles(), tiles, cell)
  same_after(earlier.tiles(), tiles, cell)
}

spec fn is_end(tiles: [BoardTile?], new: Int, cell: Int) -> Bool {
  cell == empty_before(tiles, new) or cell == empty_after(tiles, new)
}

spec fn Board.has_fresh_ends(self, cell: Int) -> Bool {
  @is_fresh_beside(empty_before(@tiles(), cell)) and @is_fresh_beside(empty_after(@tiles(), cell))
}

proof fn in_order(tiles: [BoardTile?], laid: [Laid], index: Int) {
  require is_unbroken(tiles, laid) and 0 <= index < laid.size
  decreases index

  claim every earlier in laid[..index] { earlier.cell < laid[index].cell }

  if index > 0 { in_order(tiles, laid, index - 1) }
}

proof fn puts_next(
  start: Board,
  earlier: Board,
  board: Board,
  laid: [Laid],
  index: Int,
  tile: BoardTile,
) {
  require start.is_up_to_date() and start.has_room_for(laid) and 0 <= index < laid.size

  spec cell = laid[index].cell
  spec twin = start.layout.twin(cell)

  require tile.letter == laid[index].letter and tile.is_blank == laid[index].is_blank
  require earlier.has_put(start, laid[..index]) and board.is_refreshable()
  require board.differs_only_at(earlier, cell, twin)
    and board.is_taken_by(cell, tile)
    and board.is_taken_by(twin, tile)

  claim board.has_put(start, laid[..index + 1])

  start.mirrors(cell)
  start.layout.twins_pair_up(cell)
  in_order(start.tiles(), laid, index)
  prove board.tiles() == earlier.tiles().with_item_at(cell, tile).with_item_at(twin, tile)
}

proof fn Surroundings.give_one_answer(
  self,
  lexicon: Lexicon,
  points: u32?,
  set: [u32],
  other_points: u32?,
  other: [u32],
) {
  require @give(lexicon, points, set) and @give(lexicon, other_points, other)
  require set.size == other.size == lexicon.codes.pages

  claim points == other_points and set == other

  if @has_word() { masks.same_letters_are_same_set(set, other, 0) }
}

proof fn Board.crossing_points_are_right(self, cell: Int) {
  require @is_up_to_date() and @layout.is_square(cell) and @tiles()[cell] is none

  spec twin = @layout.twin(cell)
  claim (@cells.items[cell].crossing_points is not none) == has_neighbor(@tiles(), twin)
  claim (@cells.items[cell].crossing_points else 0)
    == tiles_before(@tiles(), twin).sum(tile => tile.points)
      + tiles_after(@tiles(), twin).sum(tile => tile.points)
}

proof fn Board.starts_valid(self) {
  require @is_empty() and @pages == @lexicon.codes.pages and @cells.items.size == @layout.sites.size
  require every cell, site in @layout.sites {
    @cells.items[cell] == Cell {} and are_starting_masks(@masks_of(cell), site)
  }

  claim @is_valid() and has_no_tile(@tiles())
}

spec fn are_starting_masks(set: [u32], site: layout.Site) -> Bool {
  every mask in set {
    mask == if site.is_border() { 0 } else { masks.every_code }
  }
}

// Partway through a change, only the cells that have a crossing word may be out of date.
spec fn Board.is_refreshable(self) -> Bool {
  @is_well_formed() and every cell in 0..@layout.sites.size {
    surroundings(@tiles(), @layout, cell).has_word() or @is_fresh(cell)
  }
}

// Whether what `refresh` works out for this cell is up to date.
spec fn Board.is_fresh_beside(self, cell: Int) -> Bool {
  not @layout.is_square(cell)
    or (0 <= @layout.twin(cell) < min(@layout.sites.size, @cells.items.size)
      and @is_fresh(@layout.twin(cell)))
}

// Whether the boards differ only in these two cells and their masks.
spec fn Board.differs_only_at(self, earlier: Board, a: Int, b: Int) -> Bool {
  @is_same_game(earlier)
    and @cells.items.size == earlier.cells.items.size
    and every cell in 0..@cells.items.size {
      cell == a
        or cell == b
        or (@cells.items[cell] == earlier.cells.items[cell]
          and @masks_of(cell) == earlier.masks_of(cell))
    }
}

spec fn Board.has_set_masks(self, earlier: Board, cell: Int) -> Bool {
  @extends(earlier) and @differs_only_at(earlier, cell, cell) and identical(@cells, earlier.cells)
}

spec fn Board.is_taken_by(self, cell: Int, tile: BoardTile) -> Bool {
  @cells.items.get(cell) == Cell { tile } and every mask in @masks_of(cell) { mask == 0 }
}

// Whether the boards have the same tiles, and every cell that was up to date still is.
spec fn Board.is_fresher_than(self, earlier: Board) -> Bool {
  @is_same_game(earlier)
    and @tiles() == earlier.tiles()
    and @is_refreshable()
    and every cell in 0..@layout.sites.size {
      not earlier.is_fresh_beside(cell) or @is_fresh_beside(cell)
    }
}

// Whether only the cells and the masks differ.
spec fn Board.is_same_game(self, earlier: Board) -> Bool {
  identical(self, Board { ..earlier, cells: @cells, allowed: @allowed })
}

// Whether every change since the last board was logged.
spec fn Board.extends(self, last: Board) -> Bool {
  @is_same_game(last) and every earlier: Board {
    if last.continues(earlier) { @continues(earlier) }
  }
}
