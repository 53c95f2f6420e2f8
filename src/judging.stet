// Decides whether tiles that someone has laid out are a legal play.
part of board

pub type IllegalPlay =
  | no_tiles
  | too_many_tiles
  | unknown_tile(Text)
  | off_board(Square)
  | taken(Square)
  | not_in_line
  | gap(Square)
  | misses_start
  | not_connected
  | one_tile_word
  | not_a_word(Text)
  | from_another_position

IllegalPlay is Shown {
  fn text(self) -> Text {
    match self {
      :no_tiles => "a play needs at least one tile"
      :too_many_tiles => "the play has more tiles than a rack holds"
      :unknown_tile(symbol) => "'{symbol}' isn't a tile of the alphabet"
      :off_board(square) => "{square} is off the board"
      :taken(square) => "there's already a tile at {square}"
      :not_in_line => "the tiles aren't all in one row or one column"
      :gap(square) => "the play leaves a gap at {square}"
      :misses_start => "the first word has to cover the start square"
      :not_connected => "the play doesn't touch any tile on the board"
      :one_tile_word => "a word needs at least two tiles"
      :not_a_word(word) => "'{word}' isn't in the word list"
      :from_another_position => "the play was worked out for another position"
    }
  }
}

// Returns the scored play that these tiles make, given in any order. The board doesn't know the
// players' racks, so it's up to the caller to see that the player has them.
pub fn Board.judge(self, placements: [Placement]) -> Play fails IllegalPlay {
  claim if succeeds { @has_room_for(@laid(result)) and @reads_as_listed(result) }
  claim if succeeds and @is_valid() {
    @is_legal(result) and result.score == @score_of(@laid(result))
  }

  claim if succeeds {
    result.size == placements.size
      and result.size <= @rules.rack_size
      and every placed in placements {
        any index in 0..placements.size { @places(result, index, placed) }
      }
  }

  claim if succeeds {
    is_permutation(
      result.rack_tiles(),
      placements.map(placed => placed.rack_tile(@lexicon.alphabet)),
    )
  }

  if placements.size > @rules.rack_size { fail :too_many_tiles }
  ordered = placements.sorted_by(placed => (placed.square.row, placed.square.column))
  first = ordered.first()?.square else fail :no_tiles
  for placed in ordered {
    if not @layout.has(placed.square) { fail :off_board(placed.square) }
  }

  direction = @direction_of(ordered.map(placed => placed.square)) else fail :not_in_line
  var play = Play { direction, line: u8(first.line(direction)), size: u8(ordered.size) }
  for index, placed in ordered {
    invariant play.direction == direction
      and play.line == first.line(direction)
      and play.size == ordered.size
    invariant every done in 0..index { @places(play, done, ordered[done]) }
    invariant every done in 0..index {
      ordered[done].rack_tile(@lexicon.alphabet) == play.rack_tiles()[done]
    }

    invariant every later in index..max_rack_size {
      play.letter(later) == 0 and not play.is_blank(later)
    }

    if index > 0 and ordered[index - 1].square == placed.square { fail :taken(placed.square) }
    letter = @lexicon.alphabet.letter(placed.symbol) else fail :unknown_tile(placed.symbol)
    play.set_tile(index, u8(placed.square.offset(direction)), letter, placed.is_blank)
  }

  prove play.rack_tiles() == ordered.map(placed => placed.rack_tile(@lexicon.alphabet))
  proof permutation_map(ordered, placements, placed => placed.rack_tile(@lexicon.alphabet))
  @check_squares(play)
  @check_words(play)
  Play { ..play, score: @score(play) }
}

spec fn Board.places(self, play: Play, index: Drawn, placed: Placement) -> Bool {
  play.square(index) == placed.square
    and play.is_blank(index) == placed.is_blank
    and @lexicon.alphabet.is_written(play.letter(index), placed.symbol)
}

// Returns none unless the squares are in one line.
fn Board.direction_of(self, squares: [Square]) -> Direction? {
  claim if result is some(direction) {
    every square in squares { square.line(direction) == squares[0].line(direction) }
  }

  if squares is [only] { return @single_tile_direction(only) }
  for direction in Direction.all {
    if squares.all(square => square.line(direction) == squares[0].line(direction)) {
      return direction
    }
  }

  none
}

// A single tile may form a word each way, but it's still one play.
fn Board.single_tile_direction(self, square: Square) -> Direction {
  if @has_crossing(@layout.cell_of(square, :down)) { :across } else { :down }
}

fn Board.check_squares(self, play: Play) fails IllegalPlay {
  spec laid = @laid(play)
  claim if succeeds { @has_room_for(laid) }
  claim if succeeds {
    every index in 0..Int(play.size) { @layout.has(play.square(index)) }
  }

  claim if @is_valid() { succeeds == (@has_room_for(laid) and @is_connected(play)) }

  var covers_start = false, touches_tile = false
  for index in 0..Int(play.size) {
    invariant every new in laid[..index] {
      @layout.is_square(new.cell)
        and @tiles().get(new.cell) == some(none)
        and @layout.direction_of(new.cell) == play.direction
    }

    invariant every done in 0..index { @layout.has(play.square(done)) }
    invariant index > 0 or not (covers_start or touches_tile)
    invariant covers_start == any done in 0..index { play.square(done) == @layout.start }
    invariant if @is_valid() {
      touches_tile == any new in laid[..index] {
        has_neighbor(@tiles(), new.cell) or has_neighbor(@tiles(), new.crossing(@layout).cell)
      }
    }

    cell = @cell_of(play, index)
    if @tile_at(cell) is not none { fail :taken(play.square(index)) }
    covers_start |= play.square(index) == @layout.start
    touches_tile |= @touches_tile(cell)
  }

  for index in 1..Int(play.size) {
    invariant every done in 1..index {
      laid[done].cell == empty_after(@tiles(), laid[done - 1].cell)
    }

    next_empty = @next_empty(@cell_of(play, index - 1), 1)
    if next_empty != @cell_of(play, index) { fail :gap(@layout.square_of(next_empty)) }
  }

  if @is_empty() {
    if not covers_start { fail :misses_start }
  } else if not touches_tile {
    fail :not_connected
  }
}

fn Board.check_words(self, play: Play) fails IllegalPlay {
  spec laid = @laid(play)
  claim if @is_well_formed() and @has_room_for(laid) { succeeds == @forms_only_words(laid) }
  claim if succeeds { @reads_as_listed(play) }

  @each_word(play, word => @check_word(play, word))
}

inline fn Board.check_word(self, play: Play, word: FormedWord) fails IllegalPlay {
  claim if word.letters(@tiles(), play) is some(letters) {
    succeeds == (letters.size >= 2 and @lexicon.lists(letters))
  }

  spec whole = word.reading(@tiles(), play)
  claim if succeeds { @lexicon.lists(whole) }

  var node = @lexicon.graph.root, size = 0, rest = word
  while @next_letter(play, edit rest) is some(letter) {
    invariant 0 <= size <= whole.size
      and rest.reading(@tiles(), play) == whole[size..]
      and node == @lexicon.after(@lexicon.graph.root, whole[..size])
    invariant if word.letters(@tiles(), play) is some(all) {
      0 <= size <= all.size
        and rest.letters(@tiles(), play) == some(all[size..])
        and node == @lexicon.after(@lexicon.graph.root, all[..size])
    }

    node = @lexicon.graph.child(node, @lexicon.codes.by_letter[letter])
    size += 1
  }

  if size < 2 { fail :one_tile_word }
  if not node.ends_word() { fail :not_a_word(@refused_text(play, word)) }
}

// If a listed word reads the same, only the tiles are wrong, so this shows where each one ends.
fn Board.refused_text(self, play: Play, word: FormedWord) -> Text {
  text = @text_of(play, word)
  if not @lexicon.has(text) { return text }

  var symbols = List<Text>(), rest = word
  while @next_letter(play, edit rest) is some(letter) { symbols.push(@symbol_of(letter)) }
  symbols.join("|")
}
