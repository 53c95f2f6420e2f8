// Sets of letters, as bits. Each letter has a code, which is a page and a digit on that page, and a
// set has a u32 for each page. Up to 32 letters need only one page.
//
// With more pages, the lowest codes aren't letters but escapes: code 0 leads to page 1, code 1 to
// page 2, and so on. A set has a page's escape whenever it has anything on that page, so a search
// starts at page 0 and skips those that are empty.
part proofs/masks

pub const page_size = 32
pub const every_code: u32 = 0xffff_ffff

pub type Code = u32
pub type Digit = Int where 0 <= it < page_size

// Each page after the first costs one code, for its escape.
pub fn page_count(letter_count: Size) -> Size { max((letter_count - 1).ceil_div(page_size - 1), 1) }

pub fn page_of(code: Code) -> Size { Int(code) / page_size }

pub fn digit_of(code: Code) -> Digit { Int(code) % page_size }

pub fn code_at(page: Size, digit: Digit) -> Code {
  claim page_of(result) == page and digit_of(result) == digit

  u32(page * page_size + digit)
}

pub fn escape_to(page: Size) -> Code {
  require page > 0

  u32(page - 1)
}

pub fn page_after(escape: Code) -> Size { Int(escape) + 1 }

// Which of a page's digits are escapes.
pub fn escapes(page: Size, pages: Size) -> u32 { codes_below(pages - 1, page) }

pub fn codes_below(end: Int, page: Size) -> u32 {
  claim every digit in 0..page_size { has(result, digit) == (page * page_size + digit < end) }

  u32((u64(1) << (end - page * page_size).clamp(0, page_size)) - 1)
}

pub fn only(digit: Digit) -> u32 { u32(1) << digit }

pub fn below(digit: Digit) -> u32 { only(digit) - 1 }

pub fn has(mask: u32, digit: Digit) -> Bool { (mask & only(digit)) != 0 }

// How many of the mask's digits are below this one.
pub fn rank(mask: u32, digit: Digit) -> Int { (mask & below(digit)).count_ones() }

// Removes the lowest digit, and returns it.
pub fn pop_lowest(edit mask: u32) -> Digit? {
  claim (result is none) == (old mask == 0)
  claim if result is some(digit) { has(old mask, digit) and mask == (old mask ^ only(digit)) }
  claim if result is some(digit) {
    every other in 0..page_size {
      has(mask, other) == (has(old mask, other) and other != digit)
    }
  }

  claim if result is some(digit) {
    every other in 0..digit { not has(old mask, other) }
  }

  if mask == 0 { return none }
  digit = mask.trailing_zeros()
  mask &= mask - 1
  digit
}

// Visits a code, and then the escapes that lead to it, back to page 0.
pub inline fn each_step(code: Code, visit: fn(Code)) {
  var step = code
  loop {
    decreases step

    visit(step)
    if page_of(step) == 0 { return }
    step = escape_to(page_of(step))
  }
}

pub inline fn add(edit set: [u32], code: Code) {
  each_step(code, step => { set[page_of(step)] |= only(digit_of(step)) })
}

// The same, for a set whose escapes are all on page 0.
pub inline fn add_to_small(edit set: [u32], code: Code) {
  proved require set.size <= page_size and is_letter(code, set.size)

  claim is_with(old set, code, set)

  set[page_of(code)] |= only(digit_of(code))
  if page_of(code) > 0 { set[0] |= only(escape_to(page_of(code))) }
}

// Visits the digit of each escape that leads to a code, from page 0 on, and then the code's own.
// The largest alphabet needs three escapes.
pub inline fn each_digit(code: Code, visit: fn(Digit)) {
  if page_of(code) > 0 {
    last = escape_to(page_of(code))
    if page_of(last) > 0 {
      middle = escape_to(page_of(last))
      if page_of(middle) > 0 { visit(escape_to(page_of(middle))) }
      visit(digit_of(middle))
    }

    visit(digit_of(last))
  }

  visit(digit_of(code))
}

// The digits that `each_digit` visits.
pub spec fn path_of(code: Code) -> [u8] {
  decreases code

  digit = u8(digit_of(code))
  if page_of(code) == 0 { [digit] } else { path_of(escape_to(page_of(code))) + [digit] }
}

// Whether the code is on one of so many pages, and isn't an escape.
pub spec fn is_letter(code: Int, pages: Int) -> Bool { pages - 1 <= code < pages * page_size }

pub spec fn holds(set: [u32], code: Int) -> Bool {
  0 <= code < set.size * page_size and has(set[code / page_size], code % page_size)
}

// Whether the set has each page's escape just when it has anything on that page.
pub spec fn has_right_escapes(set: [u32]) -> Bool {
  every page in 1..set.size { holds(set, page - 1) == (set[page] != 0) }
}

// Whether `larger` is the set with one more letter.
pub spec fn is_with(set: [u32], code: Code, larger: [u32]) -> Bool {
  (not has_right_escapes(set) or has_right_escapes(larger)) and every other: Code {
    if is_letter(other, set.size) { holds(larger, other) == (holds(set, other) or other == code) }
  }
}

// One of the sets in a table, where each has so many pages.
pub spec fn set_in(table: [u32], pages: Int, index: Int) -> [u32] {
  opaque

  claim result.size == max(pages, 0)

  range_list(0, pages).map(page => table.get(index * pages + page) else 0)
}
