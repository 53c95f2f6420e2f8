// Many words in one buffer, as the digits that spell them, so that they can be sorted quickly.
import sorted/numbers

// A word's first 8 digits are read at once.
const head_size = 8

pub type WordList {
  // This may go on past the last word.
  digits: List<u8>,
  // Where each word starts, and then where the last one ends.
  bounds: List<Size>,
}

// Calls `write` for each word, with the buffer and the word's place in it. That grows the buffer if
// it has to, and returns where the word ends.
pub inline fn WordList.new<E>(
  count: Size,
  expected_digits: Size,
  write: fn(Int, edit List<u8>, Size) -> Size fails E,
) -> WordList fails E {
  var digits = List.filled(expected_digits + head_size, u8(0))
  var bounds = List<Size>.filled(count + 1, 0)
  for index in 0..count { bounds[index + 1] = write(index, edit digits, bounds[index]) }
  digits.grow_to(bounds[count] + head_size, 0)
  WordList { digits, bounds }
}

pub fn WordList.count(self) -> Size { @bounds.size - 1 }

pub fn WordList.digit_count(self) -> Size { @bounds[@count()] }

pub fn WordList.word(self, index: Int) -> [u8] { @digits[@bounds[index]..@bounds[index + 1]] }

// Visits the words in sorted order, each with the number of digits that the next one shares.
pub inline fn WordList.each_sorted<E>(self, visit: fn([u8], Size) fails E) fails E {
  order = @sorted_indexes()
  for at, index in order {
    if at + 16 < order.size {
      @bounds.prefetch(Int(order[at + 16]))
      @digits.prefetch(@bounds[Int(order[at + 8])])
    }

    shared = if at + 1 < order.size { @shared_size(Int(index), Int(order[at + 1])) } else { 0 }
    visit(@word(Int(index)), shared)
  }
}

inline fn WordList.shared_size(self, a: Int, b: Int) -> Size {
  limit = min(@word(a).size, @word(b).size)
  for at in 0..limit by head_size {
    difference = @digits.load_le64(@bounds[a] + at) ^ @digits.load_le64(@bounds[b] + at)
    if difference != 0 { return min(at + difference.trailing_zeros() / 8, limit) }
  }

  limit
}

// Sorts plain numbers, which have a word's head above its index. Only the words whose heads tie
// have to be compared.
fn WordList.sorted_indexes(self) -> List<u64> {
  index_mask = (u64(1) << @count().bit_width()) - 1
  var keys = List.filled_by(@count(), index => (@head(index) & ~index_mask) | u64(index))
  numbers.sort_u64s(edit keys)

  var start = 0
  for at in 0..keys.size {
    ties_with_next = at + 1 < keys.size and (keys[at] ^ keys[at + 1]) <= index_mask
    keys[at] &= index_mask
    if ties_with_next { continue }
    if at > start {
      keys[start..at + 1].sort_with((a, b) => @is_before(Int(a), Int(b)))
    }

    start = at + 1
  }

  keys
}

inline fn WordList.is_before(self, a: Int, b: Int) -> Bool {
  shared = @shared_size(a, b)
  shared < @word(b).size and (shared == @word(a).size or @word(a)[shared] < @word(b)[shared])
}

// The word's first digits, at five bits each from the top bit down, and then zeros.
inline fn WordList.head(self, index: Int) -> u64 {
  size = min(@word(index).size, head_size)
  var head: u64 = 0
  for at, digit in @digits[@bounds[index]..][..head_size] {
    head |= u64(digit * u8(at < size)) << (59 - 5 * at)
  }

  head
}
