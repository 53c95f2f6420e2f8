// Decomposed text (NFD), and the other spellings that Unicode counts as the same.
//
// Decomposing sorts a letter's marks by where they're drawn, so Ệ is E, dot below, circumflex. It's
// the same text as E, circumflex, dot below. So it starts with Ê, which *passes* the dot.
part proofs/marks

import unicode

pub fn decompose(text: Str) -> List<Char> {
  claim result == decomposed(text)

  // `char_list` grows its list as it goes, which slows the loading of a large alphabet's words.
  normal = unicode.nfd(text)
  var chars = List<Char>()
  chars.reserve(normal.size)
  for c in normal.chars { chars.push(c) }
  chars
}

pub fn is_mark(c: Char) -> Bool {
  Int(c) >= 0x300 and unicode.category(c).label.starts_with("M")
}

// Whether these are two marks whose order doesn't matter.
pub fn can_swap(a: Char, b: Char) -> Bool {
  a != b and is_mark(a) and is_mark(b) and unicode.nfd("{a}{b}") == unicode.nfd("{b}{a}")
}

// The text without the marks at its end.
pub fn stem_of(text: [Char]) -> [Char] {
  claim result == text[..stem_size(text)]

  var size = text.size
  while size > 0 and is_mark(text[size - 1]) { size -= 1 }
  text[..size]
}

// If some spelling of the text starts with the key, returns the marks that the key passes.
pub fn passed_by(key: [Char], text: [Char]) -> List<Char>? {
  claim match result {
    some(passed) => leaves(key, text, passed) and (passed.size > 0 or key.is_prefix_of(text))
    none => left_by(key, text) is none
  }

  var passed = List<Char>(), taken = 0
  while taken < key.size {
    invariant match left_by(key[taken..], text[taken + passed.size..]) {
      some(left) => left_by(key, text) == some(passed + left)
      none => left_by(key, text) is none
    }

    c = try text.get(taken + passed.size)
    if c == key[taken] {
      taken += 1
    } else if key[taken..].all(later => can_swap(c, later)) {
      passed.push(c)
    } else {
      return none
    }
  }

  passed
}

// Takes two equally long keys that the text starts with. It's false if there's a character that
// only one of them takes, and the first such is the second key's.
pub fn comes_first(key: [Char], other: [Char], text: [Char]) -> Bool {
  require key.size == other.size

  claim result == is_no_later(key, other, text)

  var taken = 0
  for at, c in text {
    invariant is_no_later(key, other, text) == is_no_later(key[taken..], other[taken..], text[at..])

    if taken == key.size { break }
    if (c == key[taken]) != (c == other[taken]) { return c == key[taken] }
    if c == key[taken] { taken += 1 }
  }

  true
}

// The part of a text that hasn't been cut into tiles yet.
pub type Rest { buffer: List<Char>, start: Size = 0 } where start <= buffer.size

pub fn Rest.new(text: Str) -> Rest { Rest { buffer: decompose(text) } }

pub fn Rest.chars(self) -> [Char] { @buffer[@start..] }

// Removes a key of so many characters, and keeps the marks that it passes.
pub fn Rest.remove(edit self, size: Size, passed: [Char]) {
  require size + passed.size <= @chars().size

  claim @chars() == passed + (old self).chars()[size + passed.size..]

  @start += size
  @buffer[@start..@start + passed.size].copy_from(passed)
}

pub spec fn decomposed(text: Str) -> [Char] { unicode.nfd(text).char_list() }

// What's left of the text without the key, if some spelling of it starts with the key. Each
// character that the key passes has to change places with all of the key that's after it.
pub spec fn left_by(key: [Char], text: [Char]) -> [Char]? {
  decreases text.size
  claim if result is some(left) { left.size == text.size - key.size }

  wanted = key.first() else return text
  c = try text.first()
  if c == wanted { return left_by(key[1..], text[1..]) }
  if not key.all(later => can_swap(c, later)) { return none }
  [c] + try left_by(key, text[1..])
}

// Whether the key leaves these marks, and then all of the text that's past its end.
pub spec fn leaves(key: [Char], text: [Char], passed: [Char]) -> Bool {
  end = key.size + passed.size
  end <= text.size and left_by(key, text) == some(passed + text[end..])
}

// Whether a key's marks come at least as early in the text as another's.
pub spec fn is_no_later(key: [Char], other: [Char], text: [Char]) -> Bool {
  decreases text.size

  if key.is_empty() or other.is_empty() or text.is_empty() { return true }
  if text[0] == key[0] {
    text[0] != other[0] or is_no_later(key[1..], other[1..], text[1..])
  } else {
    text[0] != other[0] and is_no_later(key, other, text[1..])
  }
}

// Whether the texts have the same characters, and any two whose order matters are in the same
// order.
pub spec fn is_same_text(text: [Char], other: [Char]) -> Bool {
  every a: Char, b: Char {
    not order_matters(a, b) or only(a, b, text) == only(a, b, other)
  }
}

pub spec fn order_matters(a: Char, b: Char) -> Bool {
  opaque
  not can_swap(a, b) and not can_swap(b, a)
}

pub spec fn only(a: Char, b: Char, text: [Char]) -> [Char] { text.filter(c => c == a or c == b) }

pub spec fn stem_size(text: [Char]) -> Int {
  claim 0 <= result <= text.size and (result == 0 or not is_mark(text[result - 1]))
  claim every at in result..text.size { is_mark(text[at]) }

  if text.last() is some(last) and is_mark(last) {
    stem_size(text[..text.size - 1])
  } else {
    text.size
  }
}
