// Plays games at sizes that the model is too slow for. Here the search is checked against `judge`,
// which shares none of its anchors or masks of letters, against a plain set of the words, and
// against a plain search.
import random
import unicode
import wordtiles { Alphabet, Board, Layout, Lexicon, Rules }
import ../bench/language
import ./plain/checks { check }
import ./plain/search as plain
import ./plain/words { words_formed }

fn square_layout(side: Int) -> Layout {
  rows = List.filled_by(side, row => {
    List
      .filled_by(side, column => [".", "2L", ".", ".", "3L", ".", "2W"][(row * 3 + column) % 7])
      .join(" ")
  })

  Layout.parse(rows.join("\n"))
}

// A word list, in the forms that the checks need.
data Known { words: Set<Text>, prefixes: plain.Prefixes }

fn Known.new(lexicon: Lexicon, words: [Text]) -> Known {
  Known { words: Set.of(words), prefixes: plain.Prefixes.new(lexicon.alphabet, words) }
}

// Makes the best play for each rack, and returns how many plays were checked.
fn play_game(edit board: Board, known: Known, racks: [Text], min_tiles: Int = 2) -> Int {
  var checked = 0
  for rack in racks {
    plays = board.plays(rack)
    listed = Set.of(plays.map(play => board.placements(play)))
    check(listed.size == plays.size, "a play is listed twice")
    check(listed == plain.plays(board, known.prefixes, rack), "the plain search finds others")

    for play in plays {
      check(board.judge(board.placements(play)) == play, "a play is judged differently")
      formed = words_formed(board, board.placements(play), play.direction)
      check(board.words(play) == formed, "a play's words aren't those on its squares")
      check(formed.all(word => known.words.has(word)), "a word isn't in the list")
    }

    checked += plays.size
    if plays.max_by(play => play.score) is some(best) { board.play(best) }
  }

  tile_count = board.position().words().filter(entry => entry != ".").size
  check(tile_count >= min_tiles, "the board didn't get crowded")
  afresh = board.with_position(board.position())
  check(afresh.plays(racks[0]) == board.plays(racks[0]), "the updated masks differ from fresh ones")
  while board.take_back() is not none {}
  check(board.is_empty(), "a tile is left after taking every move back")
  check(checked > 0, "no play was found")
  checked
}

fn lexicon_of(symbols: [Text], words: [Text]) -> Lexicon {
  Lexicon.new(
    Alphabet.new(symbols.map(symbol => (symbol[..], u16(symbol.size)))),
    words.map(word => word[..]),
  )
}

fn full_word_lists(edit rng: random.Rng) {
  for each_language in language.languages() {
    words = each_language.words(edit rng, 280_000)
    lexicon = lexicon_of(each_language.symbols(), words)
    check(words.all(word => lexicon.has(word)), "a word is missing from the graph")

    known = Known.new(lexicon, words)

    // A usual game has 100 tiles, so the first of these gets more crowded than that.
    for (side, rack_size, turns, min_tiles) in [(15, 7, 40, 120), (256, 16, 3, 2)] {
      racks = List.filled_by(turns, turn => {
        blanks = if rack_size == 7 { turn % 3 } else { 0 }
        "? ".repeat(blanks)
          + List.filled_by(rack_size - blanks, _ => each_language.random_tile(edit rng)).join(" ")
      })

      var board = Board.new(lexicon, square_layout(side), Rules { rack_size })
      checked = play_game(edit board, known, racks, min_tiles)
      Console.print("{each_language.name}, {side} by {side}: {checked} plays agree")
    }
  }
}

fn largest_alphabet(edit rng: random.Rng) {
  symbols = List.filled_by(65_536, n => "<{n}>")
  common = List.filled_by(12, n => symbols[65_535 - n * 5_000])
  var words = List<Text>()
  for symbol in symbols {
    words.push(symbol + List.filled_by(rng.between(1, 3), _ => common[rng.below(12)]).join(""))
  }

  var board = Board.new(lexicon_of(symbols, words), square_layout(15))
  known = Known.new(board.lexicon, words)
  racks = List.filled_by(4, _ => "? " + rng.sample(common, 6).join(" "))
  Console.print("65,536 tiles: {play_game(edit board, known, racks)} plays agree")
}

// The language that has tones, with each tone as a tile of its own.
fn tones_as_tiles(edit rng: random.Rng) {
  tones = language.languages()[2]
  words = tones.words(edit rng, 280_000)
  vowels = "E A I O U Y Â Ê Ô Ă Ơ Ư \u{301} \u{300} \u{309} \u{303} \u{323}"
  symbols = vowels.words().map(symbol => "{symbol}") + tones.consonants

  // Each word was made from these tiles, and is listed with its marks composed.
  lexicon = lexicon_of(symbols, words.map(word => unicode.nfc(word)))
  check(words.all(word => lexicon.has(word)), "a word with tones is missing")
  var board = Board.new(lexicon, square_layout(15))
  racks = List.filled_by(12, _ => "? Ê \u{323} " + rng.sample(symbols, 4).join(" "))
  checked = play_game(edit board, Known.new(lexicon, words), racks)
  Console.print("tones as tiles: {checked} plays agree")
}

fn check_lookup(lexicon: Lexicon, text: Str, expected: Bool) {
  start = Clock.monotonic()
  check(lexicon.has(text) == expected, "a long word is looked up wrongly")
  check(Clock.monotonic() - start < 1s, "a lookup took a second")
}

fn long_words() {
  barred = lexicon_of(["A", "AA"], [List.filled(200, "A").join("|")])
  for size in 199..=201 { check_lookup(barred, "A".repeat(size), size == 200) }

  for word in ["VIỆT".repeat(50_000), "Ê" + "\u{323}".repeat(50_000)] {
    lexicon = lexicon_of(["V", "I", "E", "Ê", "T", "\u{323}", "\u{301}"], [word])
    check_lookup(lexicon, word, true)
    check_lookup(lexicon, "{word}|", true)
    check_lookup(lexicon, "{word}T", false)
  }
}

fn main() {
  var rng = random.new(7)
  full_word_lists(edit rng)
  largest_alphabet(edit rng)
  tones_as_tiles(edit rng)
  long_words()
}
