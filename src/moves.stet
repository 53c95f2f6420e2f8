// Makes moves, and takes them back.
part of board

data Move { play: Play, cells_before: Checkpoint, masks_before: Checkpoint }

// Makes a play that `plays` or `judge` returned. It's judged again first, so one that was kept from
// an earlier position goes through only if it's still legal and still scores the same.
pub fn Board.play(edit self, play: Play) fails IllegalPlay {
  claim if fails { identical(self, old self) }

  for index in 0..Int(play.size) {
    if Int(play.letter(index)) >= @lexicon.alphabet.symbols.size { fail :from_another_position }
  }

  if @judge_again(play) != play { fail :from_another_position }

  move = Move { play, cells_before: @cells.checkpoint(), masks_before: @allowed.checkpoint() }
  @lay(play)
  @moves.push(move)
}

// The only masks that a play can change are under its tiles, and at the two ends of each word that
// it forms.
fn Board.lay(edit self, play: Play) {
  claim @continues(old self)

  for index in 0..Int(play.size) {
    @put(@cell_of(play, index), @tile_of(play.letter(index), play.is_blank(index)))
  }

  @refresh_ends(@cell_of(play, 0))
  for index in 0..Int(play.size) { @refresh_ends(@layout.twin(@cell_of(play, index))) }
}

fn Board.refresh_ends(edit self, cell: Int) {
  claim every earlier: Board {
    if (old self).continues(earlier) { @continues(earlier) }
  }

  @refresh(@next_empty(cell, -1))
  @refresh(@next_empty(cell, 1))
}

// Undoes the latest move and returns it, or returns none if no move is left. The tiles of a given
// position can't be taken back.
pub fn Board.take_back(edit self) -> Play? {
  move = try @moves.pop()
  @cells.roll_back(move.cells_before)
  @allowed.roll_back(move.masks_before)
  move.play
}

// Whether only the cells and the masks have changed since the earlier board, and each change was
// logged.
spec fn Board.continues(self, earlier: Board) -> Bool {
  @cells.continues(earlier.cells)
    and @allowed.continues(earlier.allowed)
    and identical(self, Board { ..earlier, cells: @cells, allowed: @allowed })
}
