// Makes moves, and takes them back.
part of board

// A trade has the letter that took a blank's place (see trading.stet).
type Change = play(Play) | trade(Letter)

data Move { change: Change, cells_before: Checkpoint, masks_before: Checkpoint }

// Makes a play that `plays` or `judge` returned. It's judged again first, so one that was kept from
// an earlier position goes through only if it's still legal and still scores the same.
pub fn Board.play(edit self, play: Play) fails IllegalPlay {
  claim if fails { identical(self, old self) }

  // A move is made just when it's legal and has the score that it says. It adds only its own tiles.
  claim if (old self).is_valid() { succeeds == (old self).accepts(play) }
  claim if succeeds and (old self).is_valid() { @has_laid(old self, (old self).laid(play)) }
  claim if succeeds {
    every tile: Tile {
      @played(tile) == (old self).played(tile) + play.rack_tiles().count_of(tile)
    }
  }

  @check_kept_play(play)
  move = @start_move(:play(play))
  @apply_play(play)
  @moves.push(move)
  prove identical(@before(move), old self)
}

inline fn Board.start_move(self, change: Change) -> Move {
  Move { change, cells_before: @cells.checkpoint(), masks_before: @allowed.checkpoint() }
}

// Puts down the tiles of a play that has been checked, and updates the masks. The only ones that it
// can change are under its tiles, and at the two ends of each word that it forms.
fn Board.apply_play(edit self, play: Play) {
  spec laid = (old self).laid(play)
  spec was_valid = (old self).is_up_to_date()
  proved require @has_room_for(laid)

  claim @continues(old self)
  claim if was_valid { @is_up_to_date() and @has_laid(old self, laid) }

  @put_all(play)
  spec stale = self
  @refresh_ends(@cell_of(play, 0))
  for index in 0..Int(play.size) {
    invariant @continues(old self)
    invariant if was_valid { @is_fresher_than(stale) and @has_fresh_ends(laid[0].cell) }
    invariant if was_valid {
      every new in laid[..index] { @has_fresh_ends(new.crossing(@layout).cell) }
    }

    @refresh_ends(@layout.twin(@cell_of(play, index)))
  }

  proof if was_valid {
    prove every cell in 0..@layout.sites.size { @is_fresh_beside(cell) } by {
      only_ends_are_stale(old self, stale, laid, cell)
    }

    @is_fresh_everywhere()
  }
}

inline fn Board.put_all(edit self, play: Play) {
  spec laid = (old self).laid(play)
  proved require @has_room_for(laid)

  claim @extends(old self)
  claim if (old self).is_up_to_date() { @has_put(old self, laid) }

  for index in 0..Int(play.size) {
    invariant @extends(old self)
    invariant if (old self).is_up_to_date() { @has_put(old self, laid[..index]) }

    spec before = self
    cell = @cell_of(play, index)
    tile = @tile_of(play.letter(index), play.is_blank(index))
    @put(cell, tile)
    proof if (old self).is_up_to_date() { puts_next(old self, before, self, laid, index, tile) }
  }
}

fn Board.refresh_ends(edit self, cell: Int) {
  claim @extends(old self)
  claim if (old self).is_refreshable() { @is_fresher_than(old self) and @has_fresh_ends(cell) }

  @refresh(@next_empty(cell, -1))
  @refresh(@next_empty(cell, 1))
}

// Undoes the latest play and returns it, or returns none if no play is left. The tiles of a given
// position can't be taken back. On a copy of a game's board, any trades since that play go with it.
pub fn Board.take_back(edit self) -> Play? {
  (index, play) = try @latest_play()
  while @moves.size > index + 1 {
    invariant (old @moves).size > index + 1 or identical(self, old self)
    decreases @moves.size

    @undo_move()  // This is a trade.
  }

  @undo_move()
  play
}

// The play that `take_back` would undo, and its index in `moves`. Only trades come after it.
fn Board.latest_play(self) -> (Size, Play)? {
  claim if @moves.last()?.change is some(:play(last)) { result == (@moves.size - 1, last) }

  for index, move in reverse @moves {
    if move.change is :play(play) { return (index, play) }
  }

  none
}

// Undoes just the latest play or trade.
internal fn Board.undo_move(edit self) {
  move = @moves.pop() else panic("the caller has made one")
  @cells.roll_back(move.cells_before)
  @allowed.roll_back(move.masks_before)
}

// Whether only the cells and the masks have changed since the earlier board, and each change was
// logged.
spec fn Board.continues(self, earlier: Board) -> Bool {
  @cells.continues(earlier.cells)
    and @allowed.continues(earlier.allowed)
    and identical(self, Board { ..earlier, cells: @cells, allowed: @allowed })
}
