// What has to be true of a board between calls. Nothing here runs.
part of board

// Every board that a caller can get is valid: see the claims of Board, `new` and `with_position`.
internal spec fn Board.is_valid(self) -> Bool {
  opaque

  decreases @moves.size
  claim if result { @is_up_to_date() and @is_empty() == has_no_tile(@tiles()) }

  @is_up_to_date()
    and @is_empty() == has_no_tile(@tiles())
    and (@moves.last() is not some(move)
      or (move.cells_before <= @cells.checkpoint()
        and move.masks_before <= @allowed.checkpoint()
        and @before(move).is_valid()))
}

// A mask has just the letters that fit.
proof fn Board.masks_are_right(self, cell: Int, letter: Letter) {
  require @is_up_to_date() and @layout.is_square(cell) and letter < @lexicon.alphabet.symbols.size

  claim masks.holds(@masks_of(cell), @lexicon.codes.by_letter[letter]) == @fits(cell, letter)

  around = surroundings(@tiles(), @layout, cell)
  prove @is_fresh(cell)
  unfold around.give(@lexicon, @cells.items[cell].crossing_points, @masks_of(cell))
  if around.has_word() {
    (before, after) = (letters_of(around.before), letters_of(around.after))
    unfold are_hooks_between(@masks_of(cell), @lexicon, around.before, around.after)
    prove word_of(@tiles(), [Laid { cell, letter, is_blank: false }.crossing(@layout)])
      == before + [letter] + after
    @lexicon.passes_both(@lexicon.graph.root, before + [letter], after)
  }
}

// The masks depend only on the tiles, so they're the same after any moves as on a board that was
// set up afresh.
pub proof fn Board.has_masks_of(self, other: Board) {
  require @is_valid() and other.is_valid()
  require identical(@lexicon, other.lexicon) and identical(@layout, other.layout)
  require @tiles() == other.tiles()

  claim every cell in 0..@layout.sites.size {
    @masks_of(cell) == other.masks_of(cell) and @cells.items[cell] == other.cells.items[cell]
  } by {
    around = surroundings(@tiles(), @layout, cell)
    around.give_one_answer(
      @lexicon,
      @cells.items[cell].crossing_points,
      @masks_of(cell),
      other.cells.items[cell].crossing_points,
      other.masks_of(cell),
    )
  }
}

// The board as it was before its latest move.
spec fn Board.before(self, move: Move) -> Board {
  require @moves.size > 0

  Board {
    ..self,
    cells: @cells.as_of(move.cells_before),
    allowed: @allowed.as_of(move.masks_before),
    moves: @moves[..@moves.size - 1],
  }
}

// Whether every mask, and every cell's crossing points, are what the tiles make them.
spec fn Board.is_up_to_date(self) -> Bool {
  @is_well_formed() and every cell in 0..@layout.sites.size { @is_fresh(cell) }
}

spec fn Board.is_well_formed(self) -> Bool {
  @pages == @lexicon.codes.pages
    and @cells.items.size == @layout.sites.size
    and are_real_tiles(@tiles(), @lexicon, @layout)
}

// Whether each tile is the alphabet's, and is on both cells of a square.
spec fn are_real_tiles(tiles: [BoardTile?], lexicon: Lexicon, layout: Layout) -> Bool {
  opaque
  tiles.size == layout.sites.size and every cell, entry in tiles {
    if entry is some(tile) {
      tile.is_of(lexicon) and layout.is_square(cell) and tiles.get(layout.twin(cell)) == some(entry)
    }
  }
}

// A blank has no points.
spec fn BoardTile.is_of(self, lexicon: Lexicon) -> Bool {
  lexicon.codes.by_letter.get(@letter) == @code
    and @points == if @is_blank { 0 } else { lexicon.alphabet.points.get(@letter) else 0 }
}

spec fn Board.is_fresh(self, cell: Int) -> Bool {
  require 0 <= cell < @layout.sites.size and cell < @cells.items.size

  surroundings(@tiles(), @layout, cell)
    .give(@lexicon, @cells.items[cell].crossing_points, @masks_of(cell))
}

spec fn Board.masks_of(self, cell: Int) -> [u32] { masks.set_in(@allowed.items, @pages, cell) }

// All that a cell's masks depend on: whether a tile can go there, and the tiles at right angles.
spec data Surroundings {
  is_free: Bool = false,
  before: List<BoardTile> = [],
  after: List<BoardTile> = [],
}

spec fn surroundings(tiles: [BoardTile?], layout: Layout, cell: Int) -> Surroundings {
  if not layout.is_square(cell) or tiles.get(cell) is some(some(_)) { return Surroundings {} }
  twin = layout.twin(cell)
  Surroundings { is_free: true, before: tiles_before(tiles, twin), after: tiles_after(tiles, twin) }
}

spec fn Surroundings.give(self, lexicon: Lexicon, crossing_points: u32?, set: [u32]) -> Bool {
  opaque
  if @before.size + @after.size == 0 {
    return crossing_points is none and every mask in set {
      mask == if @is_free { masks.every_code } else { 0 }
    }
  }

  crossing_points is some(points)
    and points == @before.sum(tile => tile.points) + @after.sum(tile => tile.points)
    and are_hooks_between(set, lexicon, @before, @after)
}

// Whether a set has just the letters that make a word between these tiles.
spec fn are_hooks_between(
  set: [u32],
  lexicon: Lexicon,
  before: [BoardTile],
  after: [BoardTile],
) -> Bool {
  opaque
  node = lexicon.after(lexicon.graph.root, letters_of(before))
  hooks.are_hooks(set, lexicon.graph, node, lexicon.codes.path_of(letters_of(after)))
}

spec fn Surroundings.has_word(self) -> Bool { @before.size + @after.size > 0 }
