// A caller may keep a play while the board changes, or take it to another board. So any play that a
// caller passes in is checked again.
part of board

// The word along the play's line, and then each word that crosses it. It's refused unless the play
// can be made now, or is the one that a take-back would undo.
pub fn Board.words(self, play: Play) -> List<Text> fails IllegalPlay {
  claim if @is_valid() and @accepts(play) {
    succeeds and @are_words_of(@laid(play), play.size, result)
  }

  claim if @is_valid() and succeeds { @accepts(play) or @is_latest(play) }

  // Wherever the play came from, each word is in the list.
  claim if succeeds {
    every word in result { @is_listed(word) }
  }

  if @is_latest(play) { @check_kept_words(play) } else { @check_kept_play(play) }
  @read_words(play)
}

// Fails unless the play can be made here, and scores what it says.
internal fn Board.check_kept_play(self, play: Play) fails IllegalPlay {
  claim if @is_valid() { succeeds == @accepts(play) }
  claim if succeeds { @has_room_for(@laid(play)) and @reads_as_listed(play) }

  for index in 0..Int(play.size) {
    if Int(play.letter(index)) >= @lexicon.alphabet.symbols.size { fail :from_another_position }
  }

  if Int(play.size) > @rules.rack_size { fail :too_many_tiles }
  for index in 0..Int(play.size) {
    if not @layout.has(play.square(index)) { fail :off_board(play.square(index)) }
  }

  @check_squares(play)
  @check_kept_words(play)
  if @score(play) != play.score { fail :from_another_position }
}

// Every play was legal where it came from, so a word of one tile has lost the others since.
inline fn Board.check_kept_words(self, play: Play) fails IllegalPlay {
  @check_words(play) catch :one_tile_word { fail :from_another_position }
}

fn Board.is_latest(self, play: Play) -> Bool {
  @latest_play() is some((_, latest)) and play.is_same_as(latest)
}

// A single tile that forms a word each way is one play, whichever way it was listed.
fn Play.is_same_as(self, other: Play) -> Bool {
  if @size != 1 { return self == other }
  @square(0) == other.square(0)
    and Play { ..self, direction: other.direction, line: other.line, offsets: other.offsets }
      == other
}
