// A rack, packed so that drawing a tile takes a few bit operations, and putting it back takes none.
import ./alphabet { Alphabet }
import ./codes { Codes }
import ./masks { Code, Digit }
import ./rules { RackSize }

pub type RackError = too_many_tiles | unknown_tile(Text)

RackError is Shown {
  fn text(self) -> Text {
    match self {
      :too_many_tiles => "the rack has more tiles than the rules allow"
      :unknown_tile(symbol) => "'{symbol}' on the rack isn't a tile of the alphabet, or a ?"
    }
  }
}

// Each lettered tile has a slot, which is one bit of a u16. A letter's slots are those that have
// both its bit and its page.
pub type Rack {
  slots_by_bit: [u16; masks.page_size],
  slots_by_page: List<u16>,
  pub readonly full: Hand,
}

// What's left of a rack partway through a play. It's 16 bytes, so a search passes it by value.
pub type Hand {
  // The masks of the letters that are left, with all pages laid over each other.
  bits: u32 = 0,
  slots: u16 = 0,
  pub readonly blanks: u8 = 0,
  pub readonly drawn: u8 = 0,
  // Has a bit for each draw so far that took a blank.
  pub readonly drawn_blanks: u16 = 0,
}

// Reads symbols with spaces between them, where ? is a blank. The spaces tell C H from CH.
pub fn Rack.parse(text: Str, alphabet: Alphabet, codes: Codes, capacity: RackSize) -> Rack
    fails RackError {
  symbols = text.words().list()
  if symbols.size > capacity { fail :too_many_tiles }

  var rack = Rack {
    slots_by_bit: [0; masks.page_size],
    slots_by_page: List.filled(codes.pages, u16(0)),
    full: Hand {},
  }

  for index, symbol in symbols {
    if symbol == "?" {
      rack.full.blanks += 1
    } else {
      letter = alphabet.letter(symbol) else fail :unknown_tile(symbol)
      rack.add(codes.by_letter[letter], u16(1) << index)
    }
  }

  rack
}

fn Rack.add(edit self, code: Code, slot: u16) {
  @slots_by_bit[masks.digit_of(code)] |= slot
  @slots_by_page[masks.page_of(code)] |= slot
  @full.bits |= masks.only(masks.digit_of(code))
  @full.slots |= slot
}

// A mask, for any page, that has every letter that the hand can play. If the alphabet has several
// pages it may have others too, which `draw` refuses.
pub fn Hand.playable(self) -> u32 {
  if @blanks > 0 { masks.every_code } else { @bits }
}

// Takes a tile with this letter, or a blank if there's none. That never rules out a later draw that
// the other choice would allow, so a search needn't try both.
pub fn Rack.draw(self, hand: Hand, page: Size, bit: Digit) -> Hand? {
  with_bit = hand.slots & @slots_by_bit[bit]
  matching = with_bit & @slots_by_page[page]
  is_blank = matching == 0
  if is_blank & (hand.blanks == 0) { return none }

  // Which kind of tile it is would be hard to predict, so nothing below branches on that.
  slot = matching & (0 -% matching)
  was_last = (with_bit == slot) & (not is_blank)
  Hand {
    bits: hand.bits ^ (u32(was_last) << bit),
    slots: hand.slots ^ slot,
    blanks: hand.blanks - u8(is_blank),
    drawn: hand.drawn + 1,
    drawn_blanks: hand.drawn_blanks | (u16(is_blank) << hand.drawn),
  }
}
