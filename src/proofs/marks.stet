// Lemmas about taking a key from the start of a text.
part of marks

pub proof fn passes_nothing(key: [Char], text: [Char]) {
  require key.is_prefix_of(text)

  decreases key.size
  claim left_by(key, text) == some(text[key.size..])

  if key.size > 0 { passes_nothing(key[1..], text[1..]) }
}

pub proof fn prefix_comes_first(key: [Char], other: [Char], text: [Char]) {
  require key.is_prefix_of(text)

  decreases key.size
  claim is_no_later(key, other, text)

  if key.size > 0 and other.size > 0 { prefix_comes_first(key[1..], other[1..], text[1..]) }
}

// A key that passes something starts with its stem, and has only marks from there to its end.
pub proof fn passes_only_marks(key: [Char], text: [Char]) {
  require left_by(key, text) is not none

  decreases text.size

  spec stem = stem_size(key)
  claim key.size <= text.size and key[..stem] == text[..stem]
  claim every at in stem..key.size { is_mark(text[at]) }
  claim key.is_prefix_of(text) or (stem < key.size < text.size and is_mark(text[key.size]))

  if key.size > 0 {
    if key[0] == text[0] {
      passes_only_marks(key[1..], text[1..])
    } else {
      passes_only_marks(key, text[1..])
    }
  }
}

pub proof fn one_comes_first(key: [Char], other: [Char], text: [Char]) {
  decreases text.size
  claim is_no_later(key, other, text) or is_no_later(other, key, text)

  if key.size > 0 and other.size > 0 and text.size > 0 {
    one_comes_first(key, other, text[1..])
    one_comes_first(key[1..], other[1..], text[1..])
  }
}

pub proof fn order_is_transitive(a: [Char], b: [Char], c: [Char], text: [Char]) {
  require a.size == b.size, b.size == c.size

  decreases text.size
  claim if is_no_later(a, b, text) and is_no_later(b, c, text) { is_no_later(a, c, text) }

  if a.size > 0 and text.size > 0 {
    order_is_transitive(a, b, c, text[1..])
    order_is_transitive(a[1..], b[1..], c[1..], text[1..])
  }
}

pub proof fn keeps_order(key: [Char], text: [Char], a: Char, b: Char) {
  require order_matters(a, b)

  decreases text.size
  claim if left_by(key, text) is some(left) {
    only(a, b, key) + only(a, b, left) == only(a, b, text)
  }

  if key.size > 0 and text.size > 0 and left_by(key, text) is not none {
    prove text == [text[0]] + text[1..]
    if key[0] == text[0] {
      prove key == [key[0]] + key[1..]
      keeps_order(key[1..], text[1..], a, b)
    } else {
      keeps_order(key, text[1..], a, b)
      if text[0] == a or text[0] == b { prove only(a, b, key) == [] }
    }
  }
}
