fn numbered(size: Size) -> Alphabet {
  symbols = List.filled_by(size, n => "<{n}>")
  Alphabet.new(symbols.map(symbol => (symbol[..], u16(1))))
}

test "a letter's digits lead through escapes to its own code" {
  // Each of these is the most that some number of pages or escapes can hold, or one more.
  size = each(1, 32, 33, 63, 64, 993, 994, 32_737, 32_738, alphabet.max_letters)
  codes = Codes.new(numbered(size), [])
  for letter in 0..size {
    digits = codes.digits([u16(letter)])
    var page: Size = 0
    for digit in digits[..digits.size - 1] {
      expect masks.has(masks.escapes(page, codes.pages), digit)
      page = masks.page_after(masks.code_at(page, digit))
    }

    last = digits[digits.size - 1]
    expect not masks.has(masks.escapes(page, codes.pages), last)
    expect codes.faces[masks.code_at(page, last)] == u32((1 << 16) + letter)
  }
}

test "a common letter needs no escape" {
  expect Codes.new(numbered(100), []).digits([99]).size == 2
  expect Codes.new(numbered(100), ["<99><99>", "unspellable"]).digits([99]).size == 1
}
