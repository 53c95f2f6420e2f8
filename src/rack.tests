import ./alphabet { Letter }

// Letters 1 and 65 have the same digit, on different pages.
const samples: [Letter; 4] = [0, 1, 63, 65]

type Sample = Int where 0 <= it < 4
type Tiles = List<Sample?> where it.size <= 16

fn numbered() -> Alphabet {
  symbols = List.filled_by(70, n => "{n}")
  Alphabet.new(symbols.map(symbol => (symbol[..], u16(1))))
}

test "a packed rack gives the tiles that a plain list would" (tiles: Tiles, draws: List<Sample?>) {
  text = tiles.map(tile => if tile is some(sample) { "{samples[sample]}" } else { "?" }).join(" ")
  codes = Codes.new(numbered(), [])
  packed = Rack.new(parse_rack(text, numbered(), 16), codes)
  var hand = packed.full_hand(), left = copy tiles[..]
  for wanted in draws {
    var slots = packed.blanks
    if wanted is some(sample) {
      code = codes.by_letter[samples[sample]]
      page = packed.page(masks.page_of(code))
      slots = page.slots_with(masks.digit_of(code))
      expect masks.has(page.held([hand; lanes])[0], masks.digit_of(code)) == left.has(wanted)
    }

    expect holds(hand, slots) == left.has(wanted)
    at = left.find(wanted) else continue
    drawn = tiles.size - left.size
    hand = if wanted is none { draw_blank(hand, slots, drawn) } else { draw(hand, slots) }
    expect ((drawn_blanks(hand) >> drawn) == 1) == (left.remove(at) is none)
  }

  expect (hand & 0xffff).count_ones() == left.size
  for sample, letter in samples {
    code = codes.by_letter[letter]
    expect masks.has(packed.playable(masks.page_of(code)), masks.digit_of(code))
      == (tiles.has(sample) or tiles.has(none))
  }
}

test "a faulty rack is refused" {
  expect parse_rack("1 2 ?", numbered(), 2) fails :too_many_tiles
  expect parse_rack("1 ??", numbered(), 7) fails :unknown_tile("??")
}
