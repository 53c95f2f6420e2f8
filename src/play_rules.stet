// The rules of a play, as the claims state them. Nothing here runs.
part of board

// The tile on each cell.
spec fn Board.tiles(self) -> [BoardTile?] { @cells.items.map(cell => cell.tile) }

// The tiles that stand side by side up to a cell, in reading order.
spec fn tiles_before(tiles: [BoardTile?], cell: Int) -> [BoardTile] {
  decreases max(cell, 0)

  if not (0 < cell <= tiles.size) { return [] }
  tile = tiles[cell - 1] else return []
  tiles_before(tiles, cell - 1) + [tile]
}

spec fn tiles_after(tiles: [BoardTile?], cell: Int) -> [BoardTile] {
  decreases max(tiles.size - cell, 0)

  if not (0 <= cell + 1 < tiles.size) { return [] }
  tile = tiles[cell + 1] else return []
  [tile] + tiles_after(tiles, cell + 1)
}

spec fn empty_before(tiles: [BoardTile?], cell: Int) -> Int {
  cell - tiles_before(tiles, cell).size - 1
}

spec fn empty_after(tiles: [BoardTile?], cell: Int) -> Int {
  cell + tiles_after(tiles, cell).size + 1
}

spec fn has_neighbor(tiles: [BoardTile?], cell: Int) -> Bool {
  tiles_before(tiles, cell).size + tiles_after(tiles, cell).size > 0
}

spec fn letters_of(tiles: [BoardTile]) -> [Letter] { tiles.map(tile => tile.letter) }

// A new tile, on its cell in the line of some word.
spec data Laid { cell: Int, letter: Letter, is_blank: Bool }

spec fn Board.laid(self, play: Play) -> [Laid] {
  play.laid_from(@layout.line_start(play.direction, play.line), 0, play.size)
}

// Some of a play's tiles, in a line whose first cell is `origin`.
spec fn Play.laid_from(self, origin: Int, first: Int, end: Int) -> [Laid] {
  require 0 <= first <= end <= max_rack_size

  range_list(first, end).map(index => Laid {
    cell: origin + @offsets[index],
    letter: @letter(index),
    is_blank: @is_blank(index),
  })
}

// The same tile, in the line that crosses this one.
spec fn Laid.crossing(self, layout: Layout) -> Laid {
  Laid { ..self, cell: layout.sites.get(@cell)?.twin else 0 }
}

// Whether the tiles are on empty cells, and only the board's tiles are between them.
spec fn is_unbroken(tiles: [BoardTile?], laid: [Laid]) -> Bool {
  (every new in laid { 0 <= new.cell < tiles.size and tiles[new.cell] is none })
    and every index in 1..laid.size {
      laid[index].cell == laid[index - 1].cell + tiles_after(tiles, laid[index - 1].cell).size + 1
    }
}

// Whether the tiles are on the board, and make one unbroken line.
spec fn Board.has_room_for(self, laid: [Laid]) -> Bool {
  laid.size > 0 and is_unbroken(@tiles(), laid) and every new in laid {
    @layout.is_square(new.cell)
      and @layout.direction_of(new.cell) == @layout.direction_of(laid[0].cell)
  }
}

// Whether the board has the earlier one's tiles and these, and no others.
spec fn Board.has_laid(self, earlier: Board, laid: [Laid]) -> Bool {
  has_added(earlier.tiles(), @tiles())
    and (every new in laid {
      @tiles().get(new.cell) is some(some(tile))
        and tile.letter == new.letter
        and tile.is_blank == new.is_blank
    })
    and every cell, tile in @tiles() {
      tile == earlier.tiles()[cell]
        or any new in laid { cell == new.cell or cell == new.crossing(@layout).cell }
    }
}

// The word that new tiles make along their line.
spec fn word_of(tiles: [BoardTile?], laid: [Laid]) -> [Letter] {
  first = laid.first() else return []
  letters_of(tiles_before(tiles, first.cell)) + word_from(tiles, laid)
}

spec fn word_from(tiles: [BoardTile?], laid: [Laid]) -> [Letter] {
  laid.flat_map(new => [new.letter] + letters_of(tiles_after(tiles, new.cell)))
}

spec fn Board.is_word(self, laid: [Laid]) -> Bool {
  word_of(@tiles(), laid).size >= 2 and @lexicon.lists(word_of(@tiles(), laid))
}

// Whether the tile's crossing word is in the list, if it has one.
spec fn Board.crosses_well(self, new: Laid) -> Bool {
  crossing = new.crossing(@layout)
  not has_neighbor(@tiles(), crossing.cell) or @is_word([crossing])
}

// Whether a letter can go on a cell, as far as the crossing word is concerned.
spec fn Board.fits(self, cell: Int, letter: Letter) -> Bool {
  @tiles().get(cell) == some(none) and @crosses_well(Laid { cell, letter, is_blank: false })
}

spec fn Board.forms_only_words(self, laid: [Laid]) -> Bool {
  @is_word(laid) and every new in laid { @crosses_well(new) }
}

spec fn Board.is_connected(self, play: Play) -> Bool {
  if @is_empty() {
    return any index in 0..Int(play.size) { play.square(index) == @layout.start }
  }

  any new in @laid(play) {
    has_neighbor(@tiles(), new.cell) or has_neighbor(@tiles(), new.crossing(@layout).cell)
  }
}

spec fn Board.is_legal(self, play: Play) -> Bool {
  (every index in 0..Int(play.size) { @layout.has(play.square(index)) })
    and @has_room_for(@laid(play))
    and @is_connected(play)
    and @forms_only_words(@laid(play))
}

// Whether a rack of this game could hold the play's tiles.
spec fn Board.fits_some_rack(self, play: Play) -> Bool {
  play.size <= @rules.rack_size
    and every index in 0..Int(play.size) { play.letter(index) < @lexicon.alphabet.symbols.size }
}

// Whether the play can be made now.
spec fn Board.accepts(self, play: Play) -> Bool {
  @fits_some_rack(play) and @is_legal(play) and play.score == @score_of(@laid(play))
}

// A single tile that forms a word each way is only listed as going across.
spec fn Board.is_listable(self, play: Play) -> Bool {
  opaque
  laid = @laid(play)
  @is_legal(play)
    and play.score == @score_of(laid)
    and (play.size > 1
      or play.direction is :across
      or not has_neighbor(@tiles(), laid[0].crossing(@layout).cell))
}

// Only the new tiles' squares are looked at for bonuses.
spec fn Board.score_of(self, laid: [Laid]) -> Int {
  @word_score(laid)
    + laid.sum(new => @crossing_score(new))
    + if laid.size == @rules.rack_size { @rules.full_rack_bonus } else { 0 }
}

spec fn Board.crossing_score(self, new: Laid) -> Int {
  crossing = new.crossing(@layout)
  if has_neighbor(@tiles(), crossing.cell) { @word_score([crossing]) } else { 0 }
}

spec fn Board.word_score(self, laid: [Laid]) -> Int {
  (@old_points(laid) + laid.sum(new => @new_points(new))) * @word_factor(laid)
}

// The points of the board's own tiles in the word, which no bonus multiplies by itself.
spec fn Board.old_points(self, laid: [Laid]) -> Int {
  first = laid.first() else return 0
  points_of(tiles_before(@tiles(), first.cell))
    + laid.sum(new => points_of(tiles_after(@tiles(), new.cell)))
}

spec fn points_of(tiles: [BoardTile]) -> Int { tiles.sum(tile => tile.points) }

spec fn Board.new_points(self, new: Laid) -> Int { @face_value(new) * @bonus_at(new.cell).letter }

spec fn Board.face_value(self, new: Laid) -> Int {
  if new.is_blank { 0 } else { @lexicon.alphabet.points.get(new.letter) else 0 }
}

// This stops at the largest Int, which `Board.new` only allows if no tile has points.
spec fn Board.word_factor(self, laid: [Laid]) -> Int {
  claim 0 <= result <= Int.max_value()

  last = laid.last() else return 1
  min(@word_factor(laid[..laid.size - 1]) * @bonus_at(last.cell).word, Int.max_value())
}

spec fn Board.bonus_at(self, cell: Int) -> layout.Bonus {
  @layout.sites.get(cell)?.bonus else layout.Bonus {}
}

spec fn has_no_tile(tiles: [BoardTile?]) -> Bool {
  every tile in tiles { tile is none }
}

// Whether some tiles were added, and none was changed.
spec fn has_added(earlier: [BoardTile?], tiles: [BoardTile?]) -> Bool {
  earlier.size == tiles.size and every cell, tile in earlier { tile is none or tile == tiles[cell] }
}
