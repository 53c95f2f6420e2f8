// What a play is, which words it forms, and what it scores.
part of board

// A play is 64 bytes and owns no memory, so listing thousands of them allocates only the list. It
// means something only on the board that it came from: see `placements` and `words`.
pub type Play {
  pub readonly score: Int = 0,
  // A single tile counts as going across if it forms a word across, and otherwise as going down.
  pub readonly direction: Direction,
  // The row of a play across, or the column of a play down.
  line: u8,
  // How many tiles it places.
  size: u8 = 0,
  // The new tiles, in reading order. Entries past `size` are 0, so that equal plays compare equal.
  offsets: [u8; max_rack_size] = [0; max_rack_size],
  // There are four letters in each of these, starting from its lowest bits.
  letters: [u64; max_rack_size / 4] = [0; max_rack_size / 4],
  // Has a bit for each new tile that's a blank.
  blanks: u16 = 0,
}
  claim @size <= max_rack_size

pub Play is Equal

pub fn Play.tile_count(self) -> Int { @size }

fn Play.square(self, index: Int) -> Square { Square.along(@direction, @line, @offsets[index]) }

fn Play.letter(self, index: Int) -> Letter {
  u16((@letters[index / 4] >> (index % 4 * 16)) & 0xffff)
}

fn Play.is_blank(self, index: Int) -> Bool { ((@blanks >> index) & 1) != 0 }

// The cell, in the play's own line, of one of its new tiles.
fn Board.cell_of(self, play: Play, index: Int) -> Int {
  claim @layout.is_square(result) and @layout.direction_of(result) == play.direction
  claim if index < play.size { result == @laid(play)[index].cell }

  @layout.cell_of(play.square(index), play.direction)
}

// The tiles that the play takes from the rack, in reading order.
pub fn Board.placements(self, play: Play) -> List<Placement> {
  List.filled_by(play.size, index => Placement {
    square: play.square(index),
    symbol: @symbol_of(play.letter(index)),
    is_blank: play.is_blank(index),
  })
}

// The word along the play's line, and then each word that crosses it.
pub fn Board.words(self, play: Play) -> List<Text> {
  var words = List<Text>()
  @each_word(play, word => words.push(@text_of(play, word)))
  words
}

// One of the words that a play forms. It has the new tiles from `first` up to `end`, and the first
// of those is on `cell`.
data FormedWord { cell: Int, first: Int, end: Int }

inline fn Board.each_word<E>(self, play: Play, visit: fn(FormedWord) fails E) fails E {
  visit(FormedWord { cell: @cell_of(play, 0), first: 0, end: play.size })
  for index in 0..Int(play.size) {
    cell = @layout.twin(@cell_of(play, index))
    if @tile_at(cell - 1) is not none or @tile_at(cell + 1) is not none {
      visit(FormedWord { cell, first: index, end: index + 1 })
    }
  }
}

// Reads a word as it is once the play is made, whether or not it has been.
inline fn Board.each_letter(self, play: Play, word: FormedWord, visit: fn(Letter)) {
  var cell = @next_empty(word.cell, -1) + 1, index = word.first
  loop {
    if index < word.end and cell - word.cell == play.offsets[index] - play.offsets[word.first] {
      visit(play.letter(index))
      index += 1
    } else {
      visit(@tile_at(cell)?.letter else return)
    }

    cell += 1
  }
}

fn Board.text_of(self, play: Play, word: FormedWord) -> Text {
  var text = ""
  @each_letter(play, word, letter => text.add(@symbol_of(letter)))
  text
}

// Scores a play that hasn't been made yet. Only the new tiles' squares are looked at for bonuses.
fn Board.score(self, play: Play) -> Int {
  var main_points: Int = @run_beside(@cell_of(play, 0), -1).points
  var main_factor = 1, crossing_scores = 0
  for index in 0..Int(play.size) {
    cell = @cell_of(play, index)
    bonus = @layout.sites[cell].bonus
    points: Int = @tile_of(play.letter(index), play.is_blank(index)).points * bonus.letter
    main_points += points + @run_beside(cell, 1).points
    main_factor = bonus.times_word_factor(main_factor)
    if @cells.items[cell].crossing_points is some(crossing) {
      crossing_scores += (points + crossing) * bonus.word
    }
  }

  main_points * main_factor + crossing_scores + @rules.bonus_for(play.size)
}
