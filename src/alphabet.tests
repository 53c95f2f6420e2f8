fn alphabet_of(symbols: Str) -> Alphabet {
  Alphabet.new(symbols.words().map(symbol => (symbol, u16(1))))
}

fn cut(symbols: Str, word: Str) -> Text {
  alphabet = alphabet_of(symbols)
  alphabet.spell(word).map(letter => alphabet.symbols[letter]).join(" ")
}

test "the longest tile wins, wherever it is in the alphabet" {
  expect cut(each("C H CH W E", "CH C H W E"), "CHWECH") == "CH W E CH"
  expect cut("D Z S DZ ZS DZS E M", "DZSEM") == "DZS E M"
  expect cut("C E L L·L A", "CEL·LA") == "C E L·L A"
}

test "a tile isn't split to make the rest of a word fit" {
  expect cut("A AB BC", "ABC") fails Unspellable { word: "ABC", rest: "C" }
}

test "a bar keeps two tiles apart" { expect cut("B A N G NG O R", "BAN|GOR") == "B A N G O R" }

test "a tone mark means the same however it's typed" {
  typed = each("VIỆT", "VIE\u{323}\u{302}T", "VIE\u{302}\u{323}T", "VIÊ\u{323}T")
  expect cut("V I E Ê Ẹ Ệ T", typed) == "V I Ệ T"
  expect alphabet_of("E Ệ").letter("E\u{302}\u{323}") == 1
}

test "a letter keeps its mark" {
  expect cut("M A", "MÁ") fails Unspellable { word: "MÁ", rest: "Á" }
  expect cut("A AA Á", "AÁAA") == "A Á AA"

  // Unicode has no single character for this Yoruba letter.
  expect cut("B Ẹ Ẹ\u{301}", "BẸ\u{301}Ẹ") == "B Ẹ\u{301} Ẹ"
}

// The claims share `is_mark` with the code, so they'd still hold if it missed some.
test "every mark in Unicode stays with its letter" {
  ranges = unicode.category_ranges("M") else panic("it's a category")
  for range in ranges.chunks(2) {
    for code in range[0]..=range[1] {
      mark = Char.of(u32(code)) else panic("a mark is a character")
      expect cut("A AB B{mark}", "AB{mark}") == "A B{mark}"
    }
  }
}

// The claims share `can_swap` with the code too. A horn is sorted before most marks, an iota below
// after all of them, and a circumflex in between.
test "a tile passes any mark in Unicode, just when that leaves the text the same" {
  set_time_limit(120s)
  taken = each("\u{31b}", "\u{302}", "\u{345}")
  ranges = unicode.category_ranges("M") else panic("it's a category")
  for range in ranges.chunks(2) {
    for code in range[0]..=range[1] {
      mark = "{Char.of(u32(code)) else panic("a mark is a character")}"
      if mark == taken or unicode.nfd(mark) != mark { continue }
      (symbols, word) = ("E{taken} {mark}", "E{mark}{taken}")
      if unicode.nfd(word) == unicode.nfd("E{taken}{mark}") {
        expect cut(symbols, word) == symbols
      } else {
        expect cut(symbols, word) fails Unspellable { .. }
      }
    }
  }
}

test "a mark can be a tile of its own" { expect cut("ม \u{e49} า", "ม้า") == "ม \u{e49} า" }

test "a tone's own tile comes after its letter's circumflex, with a bar or without" {
  expect cut("V I Ê T \u{301} \u{323}", "VIẾT") == "V I Ê \u{301} T"
  expect cut("V I Ê T \u{301} \u{323}", each("VIÊ|\u{323}T", "VIỆT")) == "V I Ê \u{323} T"
}

test "Korean can be played in syllables" {
  expect cut("가 각 나", "각가나") == "각 가 나"
  expect cut("가 나", "각") fails Unspellable { .. }
}

test "Korean can be played in the parts of its syllables" {
  parts = "\u{1112} \u{1161} \u{11ab}"
  expect cut(parts, "한") == parts
}

test "a tile of two syllables doesn't take part of another syllable" {
  expect cut("하 다 하다 달", "하달") == "하 달"
}

test "no character in Unicode is cut open to make a longer tile fit" {
  set_time_limit(120s)
  for code in 0..=0x10_ffff {
    whole = Char.of(u32(code)) else continue
    parts = unicode.nfd("{whole}").char_list()
    for end in 1..parts.size {
      start = parts[..end].map(part => "{part}").join("")

      // The B keeps a tile from starting with a mark, which would let that mark stand alone.
      expect cut("A AB{start} B{whole}", "AB{whole}") == "A B{whole}"
    }
  }
}

test "case matters" { expect cut("q Q a", "Qaq") == "Q a q" }

test "an alphabet that would be ambiguous is refused" {
  expect alphabet_of("") fails :no_tiles
  expect alphabet_of("Á A\u{301}") fails :repeated_symbol("A\u{301}")
  symbol = each("", ".", "?", "A?", "A|B", "A B", "A\n")
  expect Alphabet.new([(symbol, 1)]) fails :bad_symbol(_)
}

test "a symbol can't start with a file's byte order mark" {
  expect alphabet_of("\u{feff}A B") fails :bad_symbol("\u{feff}A")
}

test "an alphabet can use every letter number, and no more" {
  symbols = List.filled_by(max_letters + 1, n => "t{n}")
  expect alphabet_of(symbols[1..].join(" ")).letter("t65536") == 65535
  expect alphabet_of(symbols.join(" ")) fails :too_many_tiles
}

type Piece = Int where 0 <= it < 5

test "cutting loses nothing, and never leaves C beside H" (pieces: List<Piece>) {
  word = pieces.map(piece => ["C", "H", "A", "Á", "A\u{301}"][piece]).join("")
  tiles = cut("C H CH A Á", word)
  expect tiles.replace(" ", "") == unicode.nfc(word)
  expect not tiles.contains("C H")
}
