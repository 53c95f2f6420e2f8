// How a play is packed, and which tiles it places.
part of board

// A play is 64 bytes and owns no memory, so listing thousands of them allocates only the list. It
// means something only on the board that it came from: see `placements` and `words`.
pub type Play {
  pub readonly score: Int = 0,
  // A single tile counts as going across if it forms a word across, and otherwise as going down.
  pub readonly direction: Direction,
  // The row of a play across, or the column of a play down.
  line: u8,
  // How many tiles it places.
  size: u8 = 0,
  // The new tiles, in reading order. Entries past `size` are 0, so that equal plays compare equal.
  offsets: [u8; max_rack_size] = [0; max_rack_size],
  // There are four letters in each of these, starting from its lowest bits.
  letters: [u64; max_rack_size / 4] = [0; max_rack_size / 4],
  // Has a bit for each new tile that's a blank.
  blanks: u16 = 0,
}
  claim @size <= max_rack_size

pub Play is Equal

pub fn Play.tile_count(self) -> Int { @size }

fn Play.square(self, index: Drawn) -> Square { Square.along(@direction, @line, @offsets[index]) }

fn Play.letter(self, index: Drawn) -> Letter {
  u16((@letters[index / 4] >> (index % 4 * 16)) & 0xffff)
}

fn Play.is_blank(self, index: Drawn) -> Bool { ((@blanks >> index) & 1) != 0 }

inline fn Play.set_tile(edit self, index: Drawn, offset: u8, letter: Letter, is_blank: Bool) {
  proved require @letter(index) == 0 and not @is_blank(index)

  claim @direction == old @direction and @line == old @line and @size == old @size
  claim @offsets[index] == offset and @letter(index) == letter and @is_blank(index) == is_blank
  claim every other in 0..max_rack_size {
    other == index
      or (@offsets[other] == old @offsets[other]
        and @letter(other) == (old self).letter(other)
        and @is_blank(other) == (old self).is_blank(other))
  }

  @offsets[index] = offset
  @letters[index / 4] |= u64(letter) << (index % 4 * 16)
  @blanks |= u16(is_blank) << index
}

// The cell, in the play's own line, of one of its new tiles.
fn Board.cell_of(self, play: Play, index: Drawn) -> Int {
  claim @layout.has(play.square(index))
  claim @layout.is_square(result) and @layout.direction_of(result) == play.direction
  claim if index < play.size { result == @laid(play)[index].cell }

  @layout.cell_of(play.square(index), play.direction)
}

// The tiles that the play takes from the rack, in reading order.
pub fn Board.placements(self, play: Play) -> List<Placement> {
  claim result.size == play.size and every index, placed in result {
    placed.square == play.square(index)
      and placed.is_blank == @laid(play)[index].is_blank
      and placed.symbol == @symbol_of(@laid(play)[index].letter)
  }

  List.filled_by(play.size, index => Placement {
    square: play.square(index),
    symbol: @symbol_of(play.letter(index)),
    is_blank: play.is_blank(index),
  })
}
