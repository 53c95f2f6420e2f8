// Cuts and looks up random words in random alphabets, with both the package and the model.
import random
import unicode
import wordtiles { Alphabet, Board, Layout, Lexicon, Unspellable }
import ./helpers { laid, plain_layout }
import ./spelling_model as model

fn alphabet_of(symbols: [Text]) -> Alphabet {
  Alphabet.new(symbols.map(symbol => (symbol[..], u16(1))))
}

fn lexicon_of(symbols: [Text], words: [Text]) -> Lexicon {
  Lexicon.new(alphabet_of(symbols), words.map(word => word[..]))
}

test "a word is cut as the model cuts it, and its tiles are the same text" (seed: u64) {
  set_time_limit(120s)
  var rng = random.new(seed)
  symbols = model.random_symbols(edit rng)
  alphabet = alphabet_of(symbols)
  for _ in 0..20 {
    word = model.random_word(edit rng, symbols)
    expected = model.cut(symbols, word)
    letters = alphabet.spell(word) catch Unspellable(reason) {
      expect expected is none and reason.word == word
      continue
    }

    tiles = letters.map(letter => symbols[letter])
    expect expected == tiles
    expect model.is_same_text(tiles.join(""), word.replace("|", ""))
  }
}

// A list's words are cut in pieces, and a piece is only cut the first time that it's seen.
test "a list's words are cut as the model cuts them" (seed: u64) {
  set_time_limit(120s)
  var rng = random.new(seed)
  symbols = model.random_symbols(edit rng)
  var words = List<Text>(), barred = List<Text>()
  for _ in 0..20 {
    word = model.random_word(edit rng, symbols)
    tiles = model.cut(symbols, word) else continue
    words.push(word)
    barred.push(tiles.join("|") + "|")
  }

  // Each word is cut twice. If either went wrong, the graph would lack a word or have another.
  lexicon = lexicon_of(symbols, words + words)
  expect barred.all(word => lexicon.has(word))
  expect lexicon.size_in_bytes() == lexicon_of(symbols, barred + barred).size_in_bytes()
}

// A list whose words have a bar between every two tiles, so that they needn't be the longest.
data Vocabulary { symbols: List<Text>, words: List<List<Text>> }

fn Vocabulary.new(edit rng: random.Rng) -> Vocabulary {
  symbols = model.random_symbols(edit rng)
  words = List.filled_by(12, _ => model.random_tiles(edit rng, symbols))
  Vocabulary { symbols, words }
}

fn Vocabulary.lexicon(self) -> Lexicon { lexicon_of(@symbols, @words.map(word => word.join("|"))) }

fn Vocabulary.has(self, text: Str) -> Bool {
  if text.has('|') {
    model.cut(@symbols, text) is some(tiles) and @words.has(tiles)
  } else {
    @words.any(word => model.is_same_text(word.join(""), text))
  }
}

// A listed word, often with its characters in another order, one fewer, or a bar among them.
fn Vocabulary.near_word(self, edit rng: random.Rng) -> Text {
  var chars = unicode.nfd(@words[rng.below(@words.size)].join("")).char_list()
  at = rng.below(chars.size)
  match rng.below(5) {
    0 | 1 => chars.swap(at, max(at - 1, 0))
    2 => chars.insert(at, '|')
    3 => _ = chars.remove(at)
    else => {}
  }

  if rng.chance(0.5) { unicode.nfc(Text.from_chars(chars)) } else { Text.from_chars(chars) }
}

test "a lexicon has just the texts that its words' tiles make" (seed: u64) {
  set_time_limit(120s)
  var rng = random.new(seed)
  vocabulary = Vocabulary.new(edit rng)
  lexicon = vocabulary.lexicon()
  for _ in 0..60 {
    text = vocabulary.near_word(edit rng)
    expect lexicon.has(text) == vocabulary.has(text)
  }
}

test "a lexicon knows every word of a listed play" (seed: u64) {
  set_time_limit(120s)
  var rng = random.new(seed)
  vocabulary = Vocabulary.new(edit rng)
  var board = Board.new(vocabulary.lexicon(), Layout.parse(plain_layout(5, 5)))
  for word in vocabulary.words.first_items(4) {
    plays = board.plays("{word.join(" ")} ?")
    expect plays.all(play => board.words(play).all(formed => board.lexicon.has(formed)))
    if rng.choice(plays) is some(play) { board.play(play) }
  }
}

test "a lexicon never knows a word that a refusal says isn't in the list" (seed: u64) {
  set_time_limit(120s)
  var rng = random.new(seed)
  vocabulary = Vocabulary.new(edit rng)
  board = Board.new(vocabulary.lexicon(), Layout.parse("* . . . . . ."))
  for _ in 0..30 {
    tiles = model.cut(vocabulary.symbols, vocabulary.near_word(edit rng)) else continue
    if not 2 <= tiles.size <= 7 or vocabulary.words.has(tiles) { continue }
    named = tiles.join(if vocabulary.has(tiles.join("")) { "|" } else { "" })
    expect board.judge(laid(0, 0, :across, tiles.join(" "))) fails :not_a_word(named)
    expect not board.lexicon.has(named)
  }
}
