// Lemmas about sets of letters.
part of masks

pub proof fn same_letters_are_same_set(a: [u32], b: [u32], from: Int) {
  require 0 <= from <= a.size <= 4096
    and a.size == b.size
    and has_right_escapes(a)
    and has_right_escapes(b)
  require every code: Code {
    if is_letter(code, a.size) { holds(a, code) == holds(b, code) }
  }

  decreases a.size - from

  claim every page in from..a.size { a[page] == b[page] }

  if from == a.size { return }
  same_letters_are_same_set(a, b, from + 1)
  prove every digit in 0..page_size { has(a[from], digit) == has(b[from], digit) } by {
    code = u32(from * page_size + digit)
    prove holds(a, code) == holds(b, code)
  }
}
