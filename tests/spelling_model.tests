// How words are cut into tiles, written slowly and plainly. It knows nothing about the order of
// marks, but tries every way and asks Unicode whether the text is the same.
import random
import unicode

// The two marks below can't change places, nor can the two above, but any other two of these can.
const free_marks: [Str] = ["\u{31b}", "\u{323}", "\u{331}", "\u{302}", "\u{301}"]

// No mark can change places with these. One is a mark itself, and one takes more bytes than a mark.
const fixed_chars: [Str] = ["E", "T", "\u{e31}", "𐐀"]

fn random_text(edit rng: random.Rng, size: Size) -> Text {
  chars = List.filled_by(size, _ => {
    if rng.chance(0.6) {
      free_marks[rng.below(free_marks.size)]
    } else {
      fixed_chars[min(rng.below(4), rng.below(4))]
    }
  })

  chars.join("")
}

// Most alphabets have a tile for most single characters, so that most words can be spelled.
pub fn random_symbols(edit rng: random.Rng) -> List<Text> {
  var symbols = Set.of(fixed_chars.map(c => "{c}"))
  share = [0.0, 0.6, 0.9, 1.0][rng.below(4)]
  for mark in free_marks {
    if rng.chance(share) { symbols.add("{mark}") }
  }

  for _ in 0..rng.below(30) {
    start = if share == 0.0 or rng.chance(0.6) { "E" } else { "" }
    symbols.add(unicode.nfc(start + random_text(edit rng, rng.between(1, 2))))
  }

  symbols.keys()
}

pub fn random_tiles(edit rng: random.Rng, symbols: [Text]) -> List<Text> {
  List.filled_by(rng.between(1, 4), _ => symbols[rng.below(symbols.size)])
}

// Some tiles, and now and then a bar or a stray character.
pub fn random_word(edit rng: random.Rng, symbols: [Text]) -> Text {
  var word = ""
  for tile in random_tiles(edit rng, symbols) {
    word.add(tile)
    if rng.chance(0.1) { word.add("|") }
    if rng.chance(0.1) { word.add(random_text(edit rng, 1)) }
  }

  if rng.chance(0.5) { unicode.nfc(word) } else { word }
}

pub fn is_same_text(a: Str, b: Str) -> Bool { unicode.nfd(a) == unicode.nfd(b) }

// Returns none if the word can't be spelled.
pub fn cut(symbols: [Text], word: Str) -> List<Text>? {
  var tiles = List<Text>()
  for part in word.split('|') {
    var rest = unicode.nfd(part)
    while not rest.is_empty() {
      fits = symbols.flat_map(symbol => ways_to_fit(symbols, symbol, rest))
      best = try fits.min_by(fit => (-fit.places.size, fit.places))
      tiles.push(best.symbol)
      rest = best.left
    }
  }

  tiles
}

// A tile takes the characters at these places in a decomposed text, and leaves the others.
data Fit { symbol: Text, places: List<Int>, left: Text }

fn ways_to_fit(symbols: [Text], symbol: Str, text: Str) -> List<Fit> {
  chars = text.char_list()
  var ways: List<List<Int>> = [[]]
  for wanted in unicode.nfd(symbol).chars {
    ways = ways.flat_map(places => {
      List
        .filled_by(chars.size, at => at)
        .filter(at => chars[at] == wanted and not places.has(at))
        .map(at => (places + [at]).sorted())
    })
  }

  ways.filter_map(places => {
    others = List.filled_by(chars.size, at => if places.has(at) { "" } else { "{chars[at]}" })
    left = unicode.nfd(others.join(""))
    if is_same_text("{symbol}{left}", text) and not starts_with_stray_mark(symbols, left) {
      Fit { symbol, places, left }
    } else {
      none
    }
  })
}

fn starts_with_stray_mark(symbols: [Text], text: Str) -> Bool {
  first = text.chars.first() else return false
  unicode.category(first).label.starts_with("M")
    and not symbols.any(symbol => unicode.nfd(symbol).starts_with("{first}"))
}
