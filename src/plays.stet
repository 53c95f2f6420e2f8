// What a play is, which words it forms, and what it scores.
part of board

// A play is 64 bytes and owns no memory, so listing thousands of them allocates only the list. It
// means something only on the board that it came from: see `placements` and `words`.
pub type Play {
  pub readonly score: Int = 0,
  // A single tile counts as going across if it forms a word across, and otherwise as going down.
  pub readonly direction: Direction,
  // The row of a play across, or the column of a play down.
  line: u8,
  // How many tiles it places.
  size: u8 = 0,
  // The new tiles, in reading order. Entries past `size` are 0, so that equal plays compare equal.
  offsets: [u8; max_rack_size] = [0; max_rack_size],
  letters: Letters = [0; max_rack_size],
  // Has a bit for each new tile that's a blank.
  blanks: u16 = 0,
}

pub Play is Equal

pub fn Play.tile_count(self) -> Int { @size }

fn Play.square(self, index: Int) -> Square { Square.along(@direction, @line, @offsets[index]) }

fn Play.is_blank(self, index: Int) -> Bool { ((@blanks >> index) & 1) != 0 }

// The tiles that the play takes from the rack, in reading order.
pub fn Board.placements(self, play: Play) -> List<Placement> {
  List.filled_by(play.size, index => Placement {
    square: play.square(index),
    symbol: @symbol_of(play.letters[index]),
    is_blank: play.is_blank(index),
  })
}

// The word along the play's line, and then each word that crosses it.
pub fn Board.words(self, play: Play) -> List<Text> {
  @spellings(play).map(letters => @text_of(letters))
}

fn Board.text_of(self, letters: [Letter]) -> Text {
  letters.map(letter => @symbol_of(letter)).join("")
}

fn Board.spellings(self, play: Play) -> List<List<Letter>> {
  var spellings: List<List<Letter>> = [@spelling_through(play, 0, play.direction)]
  for index in 0..Int(play.size) {
    crossing = @spelling_through(play, index, play.direction.other())
    if crossing.size > 1 { spellings.push(crossing) }
  }

  spellings
}

// The letters that stand side by side with one of the play's tiles, once it's made.
fn Board.spelling_through(self, play: Play, index: Int, direction: Direction) -> List<Letter> {
  step = @layout.step(direction)
  var cell = @layout.cell_of(play.square(index)), letters = List<Letter>()
  while @letter_after(play, cell - step) is not none { cell -= step }
  while @letter_after(play, cell) is some(letter) {
    letters.push(letter)
    cell += step
  }

  letters
}

fn Board.letter_after(self, play: Play, cell: Int) -> Letter? {
  for index in 0..Int(play.size) {
    if @layout.cell_of(play.square(index)) == cell { return play.letters[index] }
  }

  @cells.items[cell].tile?.letter
}

// What each of a play's new tiles adds to its score, over all of its words, unless it's a blank.
type Worths = [Int; max_rack_size]

// Scores a play that hasn't been made yet, and fills in `worths`. `passed_points` is the total of
// the tiles that are already in its main word. Only the new tiles' squares are looked at for
// bonuses.
inline fn Board.score(self, play: Play, passed_points: Int, edit worths: Worths) -> Int {
  first_cell = @layout.cell_of(Square.along(play.direction, play.line, 0))
  step = @layout.step(play.direction)
  var main_factor = 1
  for offset in play.offsets[..play.size] {
    main_factor *= @layout.bonuses[first_cell + offset * step].word
  }

  var score = passed_points * main_factor
  for index, offset in play.offsets[..play.size] {
    cell = first_cell + offset * step
    bonus = @layout.bonuses[cell]
    var factor = main_factor
    if @cells.items[cell].crossing_points[Int(play.direction)] is some(crossing) {
      factor += bonus.word
      score += Int(crossing) * bonus.word
    }

    worths[index] = factor * bonus.letter * @lexicon.alphabet.points[play.letters[index]]
    score += worths[index] * Int(not play.is_blank(index))
  }

  if Int(play.size) == @rules.rack_size { score + @rules.full_rack_bonus } else { score }
}
