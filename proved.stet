// This file is only here for its proofs. The package's users can't import it.
import ./src/board { Board, Placement, Play }
import ./src/game { Game }
import ./src/layout { Square }

// Makes any number of moves, up to the first that's refused, and takes them all back. The board is
// then just as it was, with every tile and every mask.
pub fn play_and_take_back(edit board: Board, plays: [Play]) {
  claim identical(board, old board)

  [first, ..] = plays else return
  board.play(first) catch _ { return }

  // allow(may-not-terminate): each call has one play fewer.
  play_and_take_back(edit board, plays[1..])
  _ = board.take_back()
}

// Taking a move back returns that very play, so its player gets the right tiles and score back.
pub fn take_back_at_once(edit board: Board, play: Play) -> Play? {
  claim if succeeds { result == some(play) }

  board.play(play)
  board.take_back()
}

pub type Action = play(Play) | lay(List<Placement>) | swap(Text) | pass | trade(Square)

// Tries any number of turns, and undoes each one that wasn't refused. The game is then just as it
// was, down to the order of the bag and the state of its random numbers.
pub fn take_turns_and_undo(edit played: Game, actions: [Action]) {
  claim identical(played, old played)

  [first, ..] = actions else return
  is_taken = try_turn(edit played, first)

  // allow(may-not-terminate): each call has one action fewer.
  take_turns_and_undo(edit played, actions[1..])
  if is_taken { _ = played.undo() }
}

inline fn try_turn(edit played: Game, action: Action) -> Bool {
  {
    match action {
      :play(play) => played.play(play)
      :lay(placements) => played.lay(placements)
      :swap(symbols) => played.swap(symbols)
      :pass => played.pass()
      :trade(square) => played.trade(square)
    }
  } catch _ {
    return false
  }

  true
}
