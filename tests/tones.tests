// Games whose tone marks are tiles of their own.
import wordtiles { Rules, Unspellable }
import ./helpers { laid, one_row_board, scored_plays }

const dot = "\u{323}"
const circumflex = "\u{302}"
const acute = "\u{301}"
const vietnamese = "V I E Ê T M A Ă O Ô {dot} {acute}"

// The tiles of each play, in a game whose list has just this word and whose rack has every tile.
fn cuts(symbols: Str, word: Str) -> List<Text> {
  board = one_row_board(symbols, word, Rules { rack_size: 16 })
  scored_plays(board, symbols).map(((tiles, _)) => tiles)
}

test "a dot below is played after its letter, even one that has a mark above" {
  board = one_row_board(vietnamese, "VIỆT VIẾT MẶT MỘT")
  expect scored_plays(board, "V I Ê {dot} T") == [("V I Ê {dot} T", 5)]
  expect scored_plays(board, "M Ă Ô {dot} T") == [("M Ô {dot} T", 4), ("M Ă {dot} T", 4)]
  expect board.judge(laid(0, 0, :across, "V I {dot} Ê T")) fails :not_a_word("VI{dot}ÊT")
}

test "a word is cut the same, and found, however its marks are typed" {
  vowels: List<Text> = [
    "Ệ",
    "Ê{dot}",
    "Ẹ{circumflex}",
    "E{dot}{circumflex}",
    "E{circumflex}{dot}",
    "Ê|{dot}",
  ]

  word = "VI{vowels[each(0..6)]}T"
  expect cuts(vietnamese, word) == ["V I Ê {dot} T"]
  lexicon = one_row_board(vietnamese, word).lexicon
  expect vowels.all(vowel => lexicon.has("VI{vowel}T"))
}

test "a tile doesn't fit if it leaves a mark that no tile starts with" {
  expect cuts("{vietnamese} Ẹ", "VIỆT") == ["V I Ê {dot} T"]
}

test "the longest tile wins, and then the one whose marks come earlier" {
  expect cuts("{vietnamese} {circumflex}", "VIỆT") == ["V I Ê {dot} T"]
  expect cuts("{vietnamese} Ẹ {circumflex}", "VIỆT") == ["V I Ẹ {circumflex} T"]
  expect cuts("{vietnamese} Ệ", "VIỆT") == ["V I Ệ T"]
}

test "marks whose order matters don't change places, and none is dropped" {
  expect cuts("V I É T {circumflex}", "VIẾT") fails Unspellable { word: "VIẾT", .. }
  expect cuts("V I E Ê T", "VIỆT") fails Unspellable { word: "VIỆT", .. }
}

test "a mark doesn't move to the next letter" {
  expect cuts("K Ê ÊU U {dot}", "KÊU") == ["K ÊU"]
  expect cuts("K Ê ÊU U {dot}", "KỆU") == ["K Ê {dot} U"]
}
