// Decides whether tiles that someone has laid out are a legal play.
part of board

pub type IllegalPlay =
  | no_tiles
  | too_many_tiles
  | unknown_tile(Text)
  | off_board(Square)
  | taken(Square)
  | not_in_line
  | gap(Square)
  | misses_start
  | not_connected
  | one_tile_word
  | not_a_word(Text)
  | from_another_position

IllegalPlay is Shown {
  fn text(self) -> Text {
    match self {
      :no_tiles => "a play needs at least one tile"
      :too_many_tiles => "the play has more tiles than a rack holds"
      :unknown_tile(symbol) => "'{symbol}' isn't a tile of the alphabet"
      :off_board(square) => "{square} is off the board"
      :taken(square) => "there's already a tile at {square}"
      :not_in_line => "the tiles aren't all in one row or one column"
      :gap(square) => "the play leaves a gap at {square}"
      :misses_start => "the first word has to cover the start square"
      :not_connected => "the play doesn't touch any tile on the board"
      :one_tile_word => "a word needs at least two tiles"
      :not_a_word(word) => "'{word}' isn't in the word list"
      :from_another_position => "the play was worked out for another position"
    }
  }
}

// Returns the scored play that these tiles make, given in any order. The board doesn't know the
// players' racks, so it's up to the caller to see that the player has them.
pub fn Board.judge(self, placements: [Placement]) -> Play fails IllegalPlay {
  if placements.size > @rules.rack_size { fail :too_many_tiles }
  ordered = placements.sorted_by(placed => (placed.square.row, placed.square.column))
  first = ordered.first()?.square else fail :no_tiles
  for placed in ordered {
    if not @layout.has(placed.square) { fail :off_board(placed.square) }
  }

  direction = @direction_of(ordered.map(placed => placed.square)) else fail :not_in_line
  var play = Play { direction, line: u8(first.line(direction)), size: u8(ordered.size) }
  for index, placed in ordered {
    if index > 0 and ordered[index - 1].square == placed.square { fail :taken(placed.square) }
    play.offsets[index] = u8(placed.square.offset(direction))
    play.letters[index] =
      @lexicon.alphabet.letter(placed.symbol) else fail :unknown_tile(placed.symbol)
    play.blanks |= u16(placed.is_blank) << index
  }

  @check_squares(play)
  @check_words(play)
  var worths: Worths = [0; max_rack_size]
  Play { ..play, score: @score(play, @passed_points(play), edit worths) }
}

// Returns none unless the squares are in one line.
fn Board.direction_of(self, squares: [Square]) -> Direction? {
  if squares is [only] { return @single_tile_direction(@layout.cell_of(only)) }
  for direction in Direction.all {
    if squares.all(square => square.line(direction) == squares[0].line(direction)) {
      return direction
    }
  }

  none
}

// A single tile may form a word each way, but it's still one play.
fn Board.single_tile_direction(self, cell: Int) -> Direction {
  if @has_crossing(cell, :down) { :across } else { :down }
}

fn Board.check_squares(self, play: Play) fails IllegalPlay {
  cells = List.filled_by(play.size, index => @layout.cell_of(play.square(index)))
  for cell in cells {
    if @cells.items[cell].tile is not none { fail :taken(@layout.square_of(cell)) }
  }

  step = @layout.step(play.direction)
  for index in 1..cells.size {
    next_empty = @next_empty(cells[index - 1], step)
    if next_empty != cells[index] { fail :gap(@layout.square_of(next_empty)) }
  }

  if @is_empty() {
    if not cells.has(@layout.cell_of(@layout.start)) { fail :misses_start }
  } else if not cells.any(cell => @touches_tile(cell)) {
    fail :not_connected
  }
}

fn Board.check_words(self, play: Play) fails IllegalPlay {
  for letters in @spellings(play) {
    if letters.size < 2 { fail :one_tile_word }
    if not @lexicon.graph.has(letters) { fail :not_a_word(@text_of(letters)) }
  }
}

// The points of the tiles that the play's main word passes through.
fn Board.passed_points(self, play: Play) -> Int {
  step = @layout.step(play.direction)
  var points: Int = @run_beside(@layout.cell_of(play.square(0)), -step).points
  for index in 0..Int(play.size) {
    points += @run_beside(@layout.cell_of(play.square(index)), step).points
  }

  points
}
