// What a game needs from its board, to tell the tiles that were there before the deal from those
// that came out of its bag.
part of board

// Makes the tiles so far a given position, so that their moves can't be taken back.
internal fn Board.forget_moves(edit self) {
  claim every tile: Tile { @played(tile) == 0 }
  claim @tiles() == (old self).tiles()
  claim if (old self).is_valid() { @is_valid() }

  @has_given_tiles = not @is_empty()
  @moves.clear()
  @cells.forget()
  @allowed.forget()
}

internal fn Board.blank_squares(self) -> Set<Square> {
  claim every square: Square { result.has(square) == @has_blank(square) }

  var squares = Set<Square>()
  for row in 0..@layout.rows {
    for column in 0..@layout.columns {
      invariant every done: Square {
        squares.has(done) == ((done.row, done.column) < (row, column) and @has_blank(done))
      }

      square = Square { row, column }
      if @blank_at(square) is not none { squares.add(square) }
    }
  }

  squares
}

internal spec fn Board.has_blank(self, square: Square) -> Bool {
  @layout.has(square)
    and @tiles().get(@layout.cell_of(square, :across)) is some(some(tile))
    and tile.is_blank
}

// How many of a tile, as it was on its rack, the moves so far have left on the board.
internal spec fn Board.played(self, tile: Tile) -> Int {
  @moves.sum(move => match move.change {
    :play(play) => play.rack_tiles().count_of(tile)
    :trade(letter) => Int(tile == letter) - Int(tile == tiles.blank)
  })
}

// The tiles that the play takes from a rack, in reading order.
internal spec fn Play.rack_tiles(self) -> [Tile] {
  range_list(0, @size)
    .map(index => if @is_blank(index) { tiles.blank } else { Tile(@letter(index)) })
}

// The tile that this takes from a rack. That means nothing if the alphabet has no such symbol.
internal spec fn Placement.rack_tile(self, alphabet: Alphabet) -> Tile {
  if @is_blank { tiles.blank } else { Tile(alphabet.letter(@symbol) else 0) }
}
