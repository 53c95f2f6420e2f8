// A position in a game: the tiles on the board, and what may go on each empty square.
part anchors
part bookkeeping
part crossings
part judging
part kept_plays
part listing
part moves
part play_rules
part plays
part scoring
part search
part trading
part validity
part words
part proofs/board
part proofs/extending, proofs/listing, proofs/plays, proofs/search, proofs/tracks

import cpu/simd512
import ./alphabet { Alphabet, Letter }
import ./graph { Graph, Node, after_digit, after_path, dead_ends_stay_dead }
import ./hooks { Candidates }
import ./layout { Direction, Layout, Square, split_grid }
import ./lexicon { Lexicon }
import ./masks { Code }
import ./prefixes {
  Batch, Draw, Outlook, Prefix, Prefixes, are_distinct, are_drawn, are_followed, are_kept,
  are_words, is_padded, pads_distinct,
}
import ./rack { Drawn, Rack, RackError, TileCount, parse_rack }
import ./rows { Row, lanes }
import ./rules { Rules, max_rack_size }
import ./stack { Stack }
import ./tiles { Tile }
import ./undo_list { Checkpoint, UndoList }

// A tile on a square. A blank has the symbol that it stands for.
pub data Placement { square: Square, symbol: Text, is_blank: Bool = false }

// A tile as a cell keeps it, with all that a search needs to know of it.
internal data BoardTile { code: Code, letter: Letter, points: u16, is_blank: Bool }

internal data Cell {
  tile: BoardTile? = none,
  // The points of the tiles that a new one here would join at right angles. It's none if there
  // aren't any, or if the cell is taken.
  crossing_points: u32? = none,
}

pub type Board {
  pub readonly lexicon: Lexicon,
  pub readonly layout: Frozen<Layout>,
  pub readonly rules: Rules,
  cells: UndoList<Cell>,
  // The letters that the crossing word allows, for each cell and page. A cell that's taken, or on
  // the border, allows none.
  allowed: UndoList<u32>,
  pages: Size,
  has_given_tiles: Bool = false,
  moves: List<Move> = [],
}
  // No call leaves a mask out of date (see validity.stet).
  claim every pub method {
    if (old self).is_valid() { @is_valid() }
  }

pub type BoardError = scores_too_large | wrong_shape | unknown_tile(Square, Text)

BoardError is Shown {
  fn text(self) -> Text {
    match self {
      :scores_too_large => "with these points and bonuses, a score might not fit in 64 bits"
      :wrong_shape => "the position doesn't have the layout's rows and columns"
      :unknown_tile(square, text) => "'{text}' at {square} isn't a tile of the alphabet"
    }
  }
}

// Makes an empty board.
pub fn Board.new(take lexicon: Lexicon, take layout: Layout, rules: Rules = Rules {}) -> Board
    fails BoardError {
  claim if succeeds {
    result.is_valid() and result.is_empty() and result.rules == rules
  }

  claim if succeeds { has_no_tile(result.tiles()) }

  claim if succeeds {
    identical(result.lexicon, lexicon) and identical(result.layout.value, layout)
  }

  if rules.score_ceiling(lexicon.alphabet, layout) is none { fail :scores_too_large }

  pages = lexicon.codes.pages
  var allowed = List<u32>()
  for cell, site in layout.sites {
    invariant allowed.size == cell * pages
    invariant every done in 0..cell {
      are_starting_masks(masks.set_in(allowed, pages, done), layout.sites[done])
    }

    allowed.grow_by(pages, if site.is_border() { 0 } else { masks.every_code })
  }

  // A search reads a whole row of masks from any cell.
  allowed.grow_by(lanes, 0)

  cells = UndoList.new(List.filled(layout.cell_count(), Cell {}))
  board = Board {
    lexicon,
    layout: Frozen.of(layout),
    rules,
    cells,
    allowed: UndoList.new(allowed),
    pages,
  }

  proof board.starts_valid()
  board
}

// Returns a board for the same game, with just the given tiles. The position has a line for each
// row, with spaces between its squares. A square is a dot, a symbol, or ? and a symbol for a blank.
// Its words needn't be in the list, since a game may let an unchallenged one stand.
pub fn Board.with_position(self, position: Str) -> Board fails BoardError {
  claim if succeeds { result.is_valid() and result.rules == @rules }
  claim if succeeds {
    identical(result.lexicon, @lexicon) and identical(result.layout, @layout)
  }

  grid = split_grid(position)
  if grid.size != @layout.rows or grid.any(entries => entries.size != @layout.columns) {
    fail :wrong_shape
  }

  var board = Board.new(@lexicon, @layout.value, @rules)
  for row, entries in grid {
    invariant board.is_refreshable()
      and board.moves.is_empty()
      and identical(board.layout, @layout)
      and identical(board.lexicon, @lexicon)

    for column, entry in entries {
      if entry == "." { continue }
      square = Square { row, column }
      letter =
        @lexicon.alphabet.letter(entry.trim_prefix("?")) else fail :unknown_tile(square, entry)
      board.put(@layout.cell_of(square, :across), @tile_of(letter, entry.starts_with("?")))
      board.has_given_tiles = true
    }
  }

  for cell in 0..@layout.cell_count() {
    invariant board.has_given_tiles != has_no_tile(board.tiles())

    board.refresh(cell)
  }

  proof board.is_fresh_everywhere()
  board.cells.forget()
  board.allowed.forget()
  board
}

// Writes the position in the form that `with_position` reads.
pub fn Board.position(self) -> Text {
  var text = ""
  for row in 0..@layout.rows {
    entries = List.filled_by(@layout.columns, column => {
      placed = @at(Square { row, column }) else return "."
      if placed.is_blank { "?{placed.symbol}" } else { placed.symbol }
    })

    text.add("{entries.join(" ")}\n")
  }

  text
}

pub fn Board.is_empty(self) -> Bool { @moves.is_empty() and not @has_given_tiles }

// Returns none for an empty square, or one that's off the board.
pub fn Board.at(self, square: Square) -> Placement? {
  if not @layout.has(square) { return none }
  tile = try @tile_at(@layout.cell_of(square, :across))
  Placement { square, symbol: @symbol_of(tile.letter), is_blank: tile.is_blank }
}

// Lists the square's mask: the tiles that a play in this direction could put there without spoiling
// the word that crosses it.
pub fn Board.allowed_at(self, square: Square, direction: Direction) -> List<Text> {
  claim if @is_valid() and @layout.has(square) {
    result == @symbols_that_fit(@layout.cell_of(square, direction), @lexicon.alphabet.symbols.size)
  }

  if not @layout.has(square) { return [] }
  cell = @layout.cell_of(square, direction)
  var symbols = List<Text>()
  for letter, symbol in @lexicon.alphabet.symbols {
    invariant if @is_valid() { symbols == @symbols_that_fit(cell, letter) }

    proof if @is_valid() { @masks_are_right(cell, u16(letter)) }
    if @allows(cell, @lexicon.codes.by_letter[letter]) { symbols.push(symbol) }
  }

  symbols
}

// Those among the first so many of the alphabet.
spec fn Board.symbols_that_fit(self, cell: Int, count: Int) -> [Text] {
  symbols = @lexicon.alphabet.symbols
  if not 0 < count <= symbols.size { return [] }
  earlier = @symbols_that_fit(cell, count - 1)
  if @fits(cell, u16(count - 1)) { earlier + [symbols[count - 1]] } else { earlier }
}

fn Board.tile_at(self, cell: Int) -> BoardTile? { @cells.items[cell].tile }

fn Board.symbol_of(self, letter: Letter) -> Str { @lexicon.alphabet.symbols[letter] }

fn Board.tile_of(self, letter: Letter, is_blank: Bool) -> BoardTile {
  BoardTile {
    code: @lexicon.codes.by_letter[letter],
    letter,
    points: if is_blank { 0 } else { @lexicon.alphabet.points[letter] },
    is_blank,
  }
}
