// A rack, packed so that what's left of it partway through a play is one number.
import ./alphabet { Alphabet }
import ./codes { Codes }
import ./masks { Code }
import ./rows { Row, lanes }
import ./rules { RackSize, max_rack_size }
import ./tiles { Tile }

pub type RackError = too_many_tiles | unknown_tile(Text)

RackError is Shown {
  fn text(self) -> Text {
    match self {
      :too_many_tiles => "the rack has more tiles than the rules allow"
      :unknown_tile(symbol) => "'{symbol}' on the rack isn't a tile of the alphabet, or a ?"
    }
  }
}

// Each tile has a slot, which is one bit of a u16.
pub type Slots = u16

// The low half has the slots that are left. The high half has a bit for each draw so far that took
// a blank.
pub type Hand = u32

pub type TileCount = Int where 0 <= it <= max_rack_size

// The number of tiles that a hand has drawn, when it can draw another.
pub type Drawn = Int where 0 <= it < max_rack_size

pub type Rack {
  pub readonly size: TileCount,
  pub readonly blanks: Slots,
  // The set of the letters on the other tiles.
  pub readonly letters: List<u32>,
  pages: List<Page>,
}

// A rack's tiles on one page. An escape stands for all the tiles behind it.
pub type Page {
  // For each digit.
  slots: [Slots; masks.page_size] = [0; masks.page_size],
  // For each four slots, and each choice of those, the digits of their tiles.
  digits: [Row; max_rack_size / 4] = [[0; lanes]; max_rack_size / 4],
}

// Reads a caller's rack. One that's too large is refused for that, whatever its symbols are.
pub fn parse_rack(text: Str, alphabet: Alphabet, capacity: RackSize) -> List<Tile> fails RackError {
  if text.words().count() > capacity { fail :too_many_tiles }
  tiles.parse_all(text, alphabet) catch e { fail :unknown_tile(e.symbol) }
}

pub fn Rack.new(held: [Tile], codes: Codes) -> Rack {
  require held.size <= max_rack_size

  var rack = Rack {
    size: held.size,
    blanks: 0,
    letters: List.filled(codes.pages, u32(0)),
    pages: List.filled(codes.pages, Page {}),
  }

  for index, tile in held {
    if tile == tiles.blank {
      rack.blanks |= u16(1) << index
    } else {
      masks.each_step(codes.by_letter[tile], step => {
        rack.letters[masks.page_of(step)] |= masks.only(masks.digit_of(step))
        rack.pages[masks.page_of(step)].add(masks.digit_of(step), index)
      })
    }
  }

  rack
}

pub fn Rack.full_hand(self) -> Hand { (u32(1) << @size) - 1 }

fn Page.add(edit self, digit: masks.Digit, slot: Drawn) {
  @slots[digit] |= u16(1) << slot
  for choice in 0..lanes {
    is_chosen = ((choice >> (slot % 4)) & 1) != 0
    @digits[slot / 4][choice] |= if is_chosen { masks.only(digit) } else { 0 }
  }
}

pub fn Rack.page(self, page: Size) -> read Page { @pages[page] }

// The digits of the lettered tiles that each hand has left.
pub inline fn Page.held(self, hands: Row) -> Row {
  var held: Row = [0; lanes]
  for group in 0..max_rack_size / 4 {
    digits = rows.shuffle(@digits[group], rows.of(lane => hands[lane] >> (4 * group)))
    held = rows.of(lane => held[lane] | digits[lane])
  }

  held
}

pub fn Page.slots_with(self, digit: masks.Digit) -> Slots { @slots[digit] }

// The digits of a page that some tile can be played as.
pub fn Rack.playable(self, page: Size) -> u32 {
  if @blanks != 0 { masks.every_code } else { @letters[page] }
}

pub fn holds(hand: Hand, slots: Slots) -> Bool { (hand & u32(slots)) != 0 }

// Takes the lowest of the slots that's left. Tiles that are alike are always drawn in that order,
// so they never give the same play twice.
pub fn draw(hand: Hand, slots: Slots) -> Hand {
  claim drawn_blanks(result) == drawn_blanks(hand)

  matching = hand & u32(slots)
  hand ^ (matching & (0 -% matching))
}

pub fn draw_blank(hand: Hand, blanks: Slots, drawn: Drawn) -> Hand {
  claim drawn_blanks(result) == (drawn_blanks(hand) | (u16(1) << drawn))

  draw(hand, blanks) | blank_bit(drawn)
}

pub fn blank_bit(tile: Drawn) -> Hand { u32(1) << (max_rack_size + tile) }

pub fn drawn_blanks(hand: Hand) -> u16 { u16(hand >> max_rack_size) }
