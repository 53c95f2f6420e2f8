// Cuts random words in random alphabets, with both the package and the model.
import random
import wordtiles { Alphabet, Lexicon, Unspellable }
import ./spelling_model as model

fn alphabet_of(symbols: [Text]) -> Alphabet {
  Alphabet.new(symbols.map(symbol => (symbol[..], u16(1))))
}

fn lexicon_of(symbols: [Text], words: [Text]) -> Lexicon {
  Lexicon.new(alphabet_of(symbols), words.map(word => word[..]))
}

test "a word is cut as the model cuts it, and its tiles are the same text" (seed: u64) {
  set_time_limit(120s)
  var rng = random.new(seed)
  symbols = model.random_symbols(edit rng)
  alphabet = alphabet_of(symbols)
  for _ in 0..20 {
    word = model.random_word(edit rng, symbols)
    expected = model.cut(symbols, word)
    letters = alphabet.spell(word) catch Unspellable(reason) {
      expect expected is none and reason.word == word
      continue
    }

    tiles = letters.map(letter => symbols[letter])
    expect expected == tiles
    expect model.is_same_text(tiles.join(""), word.replace("|", ""))
  }
}

// A list's words are cut in pieces, and a piece is only cut the first time that it's seen.
test "a list's words are cut as the model cuts them" (seed: u64) {
  set_time_limit(120s)
  var rng = random.new(seed)
  symbols = model.random_symbols(edit rng)
  var words = List<Text>(), barred = List<Text>()
  for _ in 0..20 {
    word = model.random_word(edit rng, symbols)
    tiles = model.cut(symbols, word) else continue
    words.push(word)
    barred.push(tiles.join("|") + "|")
  }

  // Each word is cut twice. If either went wrong, the graph would lack a word or have another.
  lexicon = lexicon_of(symbols, words + words)
  expect barred.all(word => lexicon.has(word))
  expect lexicon.size_in_bytes() == lexicon_of(symbols, barred + barred).size_in_bytes()
}
