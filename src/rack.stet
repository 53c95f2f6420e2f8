// A rack, packed so that what's left of it partway through a play is one number.
import ./alphabet { Alphabet }
import ./codes { Codes }
import ./masks { Code }
import ./rules { RackSize, max_rack_size }

pub type RackError = too_many_tiles | unknown_tile(Text)

RackError is Shown {
  fn text(self) -> Text {
    match self {
      :too_many_tiles => "the rack has more tiles than the rules allow"
      :unknown_tile(symbol) => "'{symbol}' on the rack isn't a tile of the alphabet, or a ?"
    }
  }
}

// Each tile has a slot, which is one bit of a u16.
pub type Slots = u16

// The low half has the slots that are left. The high half has a bit for each draw so far that took
// a blank.
pub type Hand = u32

// The number of tiles that a hand has drawn, when it can draw another.
pub type Drawn = Int where 0 <= it < max_rack_size

pub type Rack {
  pub readonly size: Size,
  pub readonly blanks: Slots,
  // The set of the letters on the other tiles.
  pub readonly letters: List<u32>,
  slots_by_code: List<Slots>,
}

// Reads symbols with spaces between them, where ? is a blank. The spaces tell C H from CH.
pub fn Rack.parse(text: Str, alphabet: Alphabet, codes: Codes, capacity: RackSize) -> Rack
    fails RackError {
  symbols = text.words().list()
  if symbols.size > capacity { fail :too_many_tiles }

  var rack = Rack {
    size: symbols.size,
    blanks: 0,
    letters: List.filled(codes.pages, u32(0)),
    slots_by_code: List.filled(codes.pages * masks.page_size, u16(0)),
  }

  for index, symbol in symbols {
    slot = u16(1) << index
    if symbol == "?" {
      rack.blanks |= slot
    } else {
      code = codes.by_letter[alphabet.letter(symbol) else fail :unknown_tile(symbol)]
      masks.add(edit rack.letters, code)
      rack.slots_by_code[code] |= slot
    }
  }

  rack
}

pub fn Rack.full_hand(self) -> Hand { (u32(1) << @size) - 1 }

pub fn Rack.slots_with(self, code: Code) -> Slots { @slots_by_code[code] }

// The digits of a page that some tile can be played as.
pub fn Rack.playable(self, page: Size) -> u32 {
  if @blanks != 0 { masks.every_code } else { @letters[page] }
}

pub fn holds(hand: Hand, slots: Slots) -> Bool { (hand & u32(slots)) != 0 }

// Takes the lowest of the slots that's left. Tiles that are alike are always drawn in that order,
// so they never give the same play twice.
pub fn draw(hand: Hand, slots: Slots) -> Hand {
  matching = hand & u32(slots)
  hand ^ (matching & (0 -% matching))
}

pub fn Rack.draw_blank(self, hand: Hand, drawn: Drawn) -> Hand {
  draw(hand, @blanks) | (u32(1) << (max_rack_size + drawn))
}

pub fn drawn_blanks(hand: Hand) -> u16 { u16(hand >> max_rack_size) }
