import random

// These have tiles inside other tiles, marks that are reordered or that stand alone, and syllables
// that decompose.
const fragments: [Str] = [
  "A",
  "C",
  "H",
  "CH",
  "HH",
  "CHA",
  "Â",
  "Ậ",
  "Ạ",
  "\u{302}",
  "\u{323}",
  "\u{323}C",
  "\u{f73}",
  "가",
  "각",
  "\u{1100}",
  "\u{1161}",
  "\u{11a8}",
  "𐐀",
]

fn Speller.digits(edit self, word: Str) -> List<u8> {
  var buffer: List<u8> = [9]
  end = @write(word, edit buffer, 1)
  expect buffer[0] == 9
  copy buffer[1..end]
}

fn Speller.expect_same_spelling(edit self, word: Str) {
  letters = @alphabet.spell(word) catch Unspellable(reason) {
    expect @digits(word) fails Unspellable { .. }
    _ = @digits(word) catch Unspellable(given) { expect given == reason }
    return
  }

  // The first call learns the word's steps, and the second takes them.
  for _ in 0..2 { expect @digits(word) == @codes.digits(letters) }
}

test "a speller cuts words as its alphabet does" (seed: u64) {
  var rng = random.new(seed)
  symbols = rng.sample(fragments, rng.between(1, fragments.size))
  alphabet = Alphabet.new(symbols.map(symbol => (symbol, u16(1))))
  codes = Codes.new(alphabet, [])
  var speller = Speller.new(alphabet, codes)
  for _ in 0..60 {
    var word = ""
    for _ in 0..rng.below(6) {
      choices = if rng.chance(0.9) { symbols[..] } else { fragments }
      word.add(if rng.chance(0.1) { "|" } else { choices[rng.below(choices.size)] })
    }

    speller.expect_same_spelling(word)
  }
}

test "a piece goes on where a tile starts with a mark that another has passed" {
  alphabet = Alphabet.new([("Ê", 1), ("\u{323}", 1), ("T", 1), ("\u{323}T", 1)])
  codes = Codes.new(alphabet, [])
  var speller = Speller.new(alphabet, codes)
  expect alphabet.spell("ỆT") == [0, 3]
  speller.expect_same_spelling("ỆT")
}

test "a speller doesn't need the alphabet for pieces that it has seen" {
  alphabet = Alphabet.new([("C", 1), ("H", 1), ("CH", 1), ("Ậ", 1)])
  codes = Codes.new(alphabet, [])
  var speller = Speller.new(alphabet, codes)
  _ = speller.digits("CHÂ\u{323}CHH")
  var buffer = [u8(0); 99]
  expect speller.run("CHÂ\u{323}CHÂ\u{323}CHH", edit buffer, 0) == 6
}

test "a speller goes on when its table is full" {
  symbols = List.filled_by(max_states, n => "<{n}>")
  alphabet = Alphabet.new(symbols.map(symbol => (symbol[..], u16(1))))
  codes = Codes.new(alphabet, [])
  var speller = Speller.new(alphabet, codes)
  for symbol in symbols { speller.expect_same_spelling(symbol + symbols[7]) }

  expect speller.steps.size == max_states
}
