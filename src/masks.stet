// Sets of letters, as bits. An alphabet is cut into pages of 64 letters, and each page has its own
// u64. So most languages need one page, Vietnamese needs two, and Amharic five.
import ./alphabet { Letter, max_letters }

pub const page_size = 64
pub const every_letter: u64 = 0xffff_ffff_ffff_ffff

pub type Page = Int where 0 <= it < max_letters / page_size
pub type Bit = Int where 0 <= it < page_size

pub fn page_count(letter_count: Size) -> Size { letter_count.ceil_div(page_size) }

pub fn page_of(letter: Letter) -> Page { Int(letter) / page_size }

pub fn bit_of(letter: Letter) -> Bit { Int(letter) % page_size }

pub fn letter_at(page: Page, bit: Bit) -> Letter {
  claim page_of(result) == page and bit_of(result) == bit

  u16(page * page_size + bit)
}

pub fn only(bit: Bit) -> u64 { u64(1) << bit }

pub fn below(bit: Bit) -> u64 { only(bit) - 1 }

pub fn has(mask: u64, bit: Bit) -> Bool { (mask & only(bit)) != 0 }

// How many of the mask's bits are below this one.
pub fn rank(mask: u64, bit: Bit) -> Int { (mask & below(bit)).count_ones() }

// Removes the lowest bit, and returns it.
pub fn pop_lowest(edit mask: u64) -> Bit? {
  claim (result is none) == (old mask == 0)
  claim if result is some(bit) { has(old mask, bit) and mask == (old mask ^ only(bit)) }

  if mask == 0 { return none }
  bit = mask.trailing_zeros()
  mask &= mask - 1
  bit
}
