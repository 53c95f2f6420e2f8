// Times inputs that are unlike those in main.stet, so that tuning for those doesn't spoil these.
import random
import wordtiles { Alphabet, Board, Layout, Lexicon, Rules }
import ./language

data Vocabulary { symbols: List<Text>, words: List<Text> }

fn Vocabulary.load(self) -> Lexicon {
  tiles = @symbols.map(symbol => (symbol[..], u16(symbol.size)))
  Lexicon.new(Alphabet.new(tiles), @words.map(word => word[..]))
}

// `work` returns a total, which is printed so that two builds can be compared.
fn time<E>(name: Str, runs: Int, work: fn() -> Int fails E) fails E {
  start = Clock.monotonic()
  var total = 0
  for _ in 0..runs { total += work() }
  micros = (Clock.monotonic() - start).float_seconds() * 1e6 / F64(runs)
  Console.print("{name}: {total / runs} in {micros.to_fixed(1)} us")
}

// Lists the plays for a rack, once a move has been made with its lettered tiles.
fn time_rack(name: Str, lexicon: Lexicon, side: Int, rack: Str, runs: Int) {
  layout = Layout.parse("{". ".repeat(side)}\n".repeat(side))
  var board = Board.new(lexicon, layout, Rules { rack_size: rack.words().count() })
  best = board.plays(rack.replace("?", "")).max_by(play => {
    tiles = board.placements(play).map(tile => (tile.square.row, tile.square.column, tile.symbol))
    (play.score, tiles)
  })

  board.play(best else panic("each rack has an opening"))
  time(name, runs, () => board.plays(rack).sum(play => play.score))
}

// Words of two to four tiles, of which the first dozen are the commonest.
fn large_alphabet(symbols: List<Text>, edit rng: random.Rng) -> Vocabulary {
  words = List.filled_by(100_000, _ => {
    tiles = List.filled_by(rng.between(2, 4), _ => {
      symbols[rng.below(if rng.chance(0.6) { 12 } else { symbols.size })]
    })

    tiles.join("")
  })

  Vocabulary { symbols, words }
}

fn main() {
  tiny = Vocabulary {
    symbols: ["A", "E", "LL", "N", "NG", "O"],
    words: ["LLAN", "LLE", "LLONG", "OEN"],
  }

  time("loading four words", 1000, () => Int(tiny.load().has("LLE")))
  time_rack("four words on 5 by 5", tiny.load(), 5, "LL O NG E ?", 1000)

  var rng = random.new(1)
  plain = language.languages()[0]
  lexicon = Vocabulary { symbols: plain.symbols(), words: plain.words(edit rng, 280_000) }.load()
  time_rack("a rack of two", lexicon, 15, "E S", 1000)
  time_rack("four blanks", lexicon, 15, "E S A ? ? ? ?", 5)
  time_rack("256 by 256", lexicon, 256, "E S A R N I T", 20)
  time_rack("16 tiles", lexicon, 21, "E S A R N I T L O D C U E G P M", 5)
  time_rack("16 tiles with three blanks", lexicon, 21, "E S A R N I T L O D C U E ? ? ?", 1)

  syllables = List.filled_by(2000, n => "{Char.of(u32(0xac00 + n * 5)) else panic("a syllable")}")
  for symbols in [syllables, List.filled_by(65_536, n => "<{n}>")] {
    vocabulary = large_alphabet(symbols, edit rng)
    time("loading {symbols.size} tiles", 1, () => Int(vocabulary.load().has(vocabulary.words[0])))
    large = vocabulary.load()
    time_rack("{symbols.size} tiles", large, 15, symbols[..7].join(" "), 20)
    time_rack("{symbols.size} tiles with a blank", large, 15, "? {symbols[..6].join(" ")}", 5)
  }
}
