import ./alphabet { Letter }

// Letters 1 and 65 have the same digit, on different pages.
const samples: [Letter; 4] = [0, 1, 63, 65]

type Sample = Int where 0 <= it < 4
type Tiles = List<Sample?> where it.size <= 16

fn numbered() -> Alphabet {
  symbols = List.filled_by(70, n => "{n}")
  Alphabet.new(symbols.map(symbol => (symbol[..], u16(1))))
}

test "a packed rack gives the tiles that a plain list would" (tiles: Tiles, draws: List<Sample>) {
  text = tiles.map(tile => if tile is some(sample) { "{samples[sample]}" } else { "?" }).join(" ")
  codes = Codes.new(numbered(), [])
  rack = Rack.parse(text, numbered(), codes, 16)
  var hand = rack.full, left = copy tiles[..]
  for sample in draws {
    code = codes.by_letter[samples[sample]]
    (page, bit) = (masks.page_of(code), masks.digit_of(code))
    next = rack.draw(hand, page, bit)
    found = left.find(sample) else left.find(none)
    expect (next is none) == (found is none)
    if next is some(after) and found is some(at) {
      expect masks.has(hand.playable(), bit)
      expect ((after.drawn_blanks >> hand.drawn) == 1) == (left.remove(at) is none)
      hand = after
    }
  }

  expect Int(hand.drawn) == tiles.size - left.size
  if left.is_empty() { expect hand.playable() == 0 }
}

test "a faulty rack is refused" {
  expect Rack.parse("1 2 ?", numbered(), Codes.new(numbered(), []), 2) fails :too_many_tiles
  expect Rack.parse("1 ??", numbered(), Codes.new(numbered(), []), 7) fails :unknown_tile("??")
}
