// This file is only here for its proofs. The package's users can't import it.
import ./src/board { Board, Play }

// Makes any number of moves, up to the first that's refused, and takes them all back. The board is
// then just as it was, with every tile and every mask.
pub fn play_and_take_back(edit board: Board, plays: [Play]) {
  claim identical(board, old board)

  [first, ..] = plays else return
  board.play(first) catch _ { return }

  // allow(may-not-terminate): each call has one play fewer.
  play_and_take_back(edit board, plays[1..])
  _ = board.take_back()
}

// Taking a move back returns that very play, so its player gets the right tiles and score back.
pub fn take_back_at_once(edit board: Board, play: Play) -> Play? {
  claim if succeeds { result == some(play) }

  board.play(play)
  board.take_back()
}
