// The board's side of a trade, which replaces a blank with the tile that it stands for. Only a game
// makes one, and `Game.trade` decides whether it's allowed.
part of board

// The letter that a square's blank stands for, if it has one.
internal fn Board.blank_at(self, square: Square) -> Letter? {
  require @layout.has(square)

  tile = try @tile_at(@layout.cell_of(square, :across))
  if tile.is_blank { tile.letter } else { none }
}

// Replaces a blank with the tile that it stands for. No word changes, but the tile has points, and
// the cells at the ends of its two words keep those.
internal fn Board.trade(edit self, square: Square) {
  require @layout.has(square)

  claim if (old self).is_valid() { @is_valid() and @has_traded(old self, square) }
  claim (old self).blank_at(square) is some(given) and every tile: Tile {
    @played(tile) == (old self).played(tile) + Int(tile == given) - Int(tile == tiles.blank)
  }

  letter = @blank_at(square) else panic("the caller has seen the blank")
  move = @start_move(:trade(letter))
  @replace_tile(@layout.cell_of(square, :across), @tile_of(letter, is_blank: false))
  @moves.push(move)
  prove identical(@before(move), old self)
}

// Whether the square's blank has become an ordinary tile with the same symbol, and every other
// square is as it was.
internal spec fn Board.has_traded(self, earlier: Board, square: Square) -> Bool {
  earlier.at(square) is some(blank)
    and blank.is_blank
    and @at(square) == Placement { ..blank, is_blank: false }
    and every other: Square { other == square or @at(other) == earlier.at(other) }
}

fn Board.replace_tile(edit self, cell: Int, tile: BoardTile) {
  proved require @layout.is_square(cell)

  spec was_valid = (old self).is_up_to_date() and tile.is_of(old @lexicon)
  claim @continues(old self)
  claim if was_valid {
    @is_up_to_date()
      and @tiles()
        == (old self).tiles().with_item_at(cell, tile).with_item_at(@layout.twin(cell), tile)
  }

  @put(cell, tile)
  spec stale = self
  @refresh_ends(cell)
  @refresh_ends(@layout.twin(cell))
  proof if was_valid {
    prove every other in 0..@layout.sites.size { @is_fresh_beside(other) } by {
      only_ends_of_tile_are_stale(old self, stale, cell, tile, other)
    }

    @is_fresh_everywhere()
  }
}
