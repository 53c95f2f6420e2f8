// The tiles of a language, and how its words are cut into them.
import unicode

// A symbol's position in its alphabet. Past this module, a tile is only ever this number, so
// nothing there can split it.
pub type Letter = u16

pub const max_letters = 1 << 16

// Reading a position drops this from its start.
const byte_order_mark = "\u{feff}"

pub type AlphabetError = no_tiles | too_many_tiles | bad_symbol(Text) | repeated_symbol(Text)

AlphabetError is Shown {
  fn text(self) -> Text {
    match self {
      :no_tiles => "an alphabet needs at least one tile"
      :too_many_tiles => "an alphabet can have at most {max_letters} tiles"
      :bad_symbol(symbol) if symbol.starts_with(byte_order_mark) => {
        "the symbol '{symbol}' starts with a byte order mark"
      }
      :bad_symbol(symbol) => "the symbol '{symbol}' is empty or a dot, or has a space, ? or |"
      :repeated_symbol(symbol) => "the symbol '{symbol}' is in the alphabet twice"
    }
  }
}

// No tile fits the start of `rest`, which is part of `word`.
pub data Unspellable { word: Text, rest: Text }

Unspellable is Shown {
  fn text(self) -> Text {
    "the word '{@word}' can't be spelled: no tile starts '{@rest}'"
  }
}

pub type Alphabet {
  pub readonly symbols: List<Text>,
  pub readonly points: List<u16>,
  // The keys are decomposed (NFD), so that it doesn't matter how a tone mark was typed.
  letters: Map<Text, Letter>,
  longest_key: Size,
  first_chars: Set<Char>,
}
  claim @points.size == @symbols.size <= max_letters
  claim every key, letter in @letters {
    letter < @symbols.size and key == decomposed(@symbols[letter])
  }
  claim every symbol in @symbols { is_indexed(decomposed(symbol), @letters, @longest_key) }
  claim every c: Char { @first_chars.has(c) == starts_some_tile(c, @symbols) }

// Takes each tile's symbol and its points. Blanks aren't listed, since every game may have them.
pub fn Alphabet.new(tiles: [(Str, u16)]) -> Alphabet fails AlphabetError {
  claim if succeeds {
    result.symbols.size == tiles.size and every letter, (symbol, points) in tiles {
      result.symbols[letter] == symbol and result.points[letter] == points
    }
  }

  if tiles.is_empty() { fail :no_tiles }
  if tiles.size > max_letters { fail :too_many_tiles }

  var letters = Map<Text, Letter>(), longest_key: Size = 0, first_chars = Set<Char>()
  symbols: List<Text> = tiles.map(((symbol, _)) => "{symbol}")
  for index, symbol in symbols {
    invariant every done in symbols[..index] { is_indexed(decomposed(done), letters, longest_key) }
    invariant every c: Char { first_chars.has(c) == starts_some_tile(c, symbols[..index]) }

    if not is_usable(symbol) { fail :bad_symbol(symbol) }
    key = unicode.nfd(symbol)
    if letters.has(key) { fail :repeated_symbol(symbol) }
    longest_key = max(longest_key, key.size)
    first_chars.add(first_char(key) else panic("a usable symbol isn't empty"))
    letters[key] = u16(index)
  }

  Alphabet {
    symbols,
    points: tiles.map(((_, points)) => points),
    letters,
    longest_key,
    first_chars,
  }
}

// What this rules out already has a meaning in a rack, a position or a word.
fn is_usable(symbol: Str) -> Bool {
  not symbol.is_empty()
    and symbol != "."
    and not symbol.starts_with(byte_order_mark)
    and not symbol.char_list().any(c => c.is_space() or c is '?' | '|')
}

// Returns the letter whose whole symbol this is.
pub fn Alphabet.letter(self, symbol: Str) -> Letter? {
  claim match result {
    some(letter) => @is_written(letter, symbol)
    none => every other in @symbols { decomposed(other) != decomposed(symbol) }
  }

  @letters.get(unicode.nfd(symbol))
}

// Cuts a word into tiles from its start, taking the longest that fits each time. No tile reaches
// across a |.
pub fn Alphabet.spell(self, word: Str) -> List<Letter> fails Unspellable {
  // Each letter is a whole tile, the longest that fits, and has all of its marks.
  claim if succeeds { @is_spelling(word.split('|').list(), result) }
  claim if fails {
    any part in word.split('|').list() { @gets_stuck(decomposed(part)) }
  }

  var letters = List<Letter>()
  spec var done = word.split('|').list()[..0]
  for part in word.split('|') {
    invariant @is_spelling(done, letters)

    @cut(unicode.nfd(part), word, edit letters)
    spec done = done + [part]
  }

  letters
}

// Adds the letters of a text that's decomposed and has no bars. It's part of `word`.
fn Alphabet.cut(self, text: Str, word: Str, edit letters: List<Letter>) fails Unspellable {
  spec start = (old letters).size
  claim letters.size >= start and letters[..start] == old letters
  claim if succeeds { @cut_size(text, letters[start..]) == text.size }
  claim if fails { @gets_stuck(text) }

  var rest = text
  while not rest.is_empty() {
    invariant rest.size <= text.size and rest == text.bytes[text.size - rest.size..]
    invariant @cut_size(text, letters[start..]) == text.size - rest.size
    decreases rest.size

    (letter, size) = @first_tile(rest) else fail Unspellable { word, rest: unicode.nfc(rest) }
    letters.push(letter)
    rest = rest[size..]
  }
}

// Returns the tile that the text starts with, and its size in bytes.
fn Alphabet.first_tile(self, text: Str) -> (Letter, Size)? {
  claim if result is some((_, size)) { 0 < size <= text.size }
  claim match result {
    some((letter, size)) => @is_longest_fit(letter, text) and size == @key(letter).size
    none => every letter in 0..@symbols.size { not @fits(letter, text) }
  }

  for size in reverse 1..=min(@longest_key, text.size) {
    invariant every letter in 0..@symbols.size {
      not @fits(letter, text) or @key(letter).size <= size
    }

    if text.is_boundary(size)
        and @letters.get(text[..size]) is some(letter)
        and not @starts_with_bound_mark(text[size..]) {
      return (letter, size)
    }
  }

  none
}

// A mark belongs to the character before it, unless a tile starts with it, as some do in Thai
// games.
fn Alphabet.starts_with_bound_mark(self, text: Str) -> Bool {
  first = first_char(text) else return false
  is_like_mark(first) and not @first_chars.has(first)
}

fn first_char(text: [u8]) -> Char? { text.decode_char(0)?.0 }

// Whether it's a mark, or some other character that a decomposed one can go on with. Those are the
// vowels and final consonants of Korean syllables, and one vowel of Kirat Rai.
fn is_like_mark(c: Char) -> Bool {
  is_mark(c) or c is '\u{1161}'..='\u{1175}' | '\u{11a8}'..='\u{11c2}' | '\u{16d67}'
}

internal fn is_mark(c: Char) -> Bool {
  Int(c) >= 0x300 and unicode.category(c).label.starts_with("M")
}

// Whether the letters are those of each part in turn.
spec fn Alphabet.is_spelling(self, parts: [Str], letters: [Letter]) -> Bool {
  last = parts.last() else return letters.is_empty()
  any at in 0..=letters.size {
    @is_spelling(parts[..parts.size - 1], letters[..at])
      and @cut_size(decomposed(last), letters[at..]) == decomposed(last).size
  }
}

// How much of the text the letters cover. It's none unless each is the longest that fits there.
spec fn Alphabet.cut_size(self, text: [u8], letters: [Letter]) -> Int? {
  claim if result is some(size) { 0 <= size <= text.size }

  // Put together again, the tiles are the text, so no character or mark is lost.
  claim if result is some(size) { @written(letters) == text[..size] }

  last = letters.last() else return 0
  at = try @cut_size(text, letters[..letters.size - 1])
  if @is_longest_fit(last, text[at..]) { at + @key(last).size } else { none }
}

spec fn Alphabet.written(self, letters: [Letter]) -> [u8] {
  letters.flat_map(letter => if letter < @symbols.size { @key(letter) } else { [] })
}

// Whether cutting the text comes to a place where no tile fits.
spec fn Alphabet.gets_stuck(self, text: [u8]) -> Bool {
  any letters: List<Letter> {
    @cut_size(text, letters) is some(at)
      and at < text.size
      and every letter in 0..@symbols.size { not @fits(letter, text[at..]) }
  }
}

spec fn Alphabet.is_longest_fit(self, letter: Int, text: [u8]) -> Bool {
  0 <= letter < @symbols.size and @fits(letter, text) and every other in 0..@symbols.size {
    not @fits(other, text) or @key(other).size <= @key(letter).size
  }
}

// Whether the text starts with the whole tile, and no mark would be left without its letter.
spec fn Alphabet.fits(self, letter: Int, text: [u8]) -> Bool {
  require 0 <= letter < @symbols.size

  key = @key(letter)
  key.is_prefix_of(text)
    and is_utf8(text[key.size..])
    and not (first_char(text[key.size..]) is some(c)
      and is_like_mark(c)
      and not starts_some_tile(c, @symbols))
}

spec fn Alphabet.key(self, letter: Int) -> [u8] {
  require 0 <= letter < @symbols.size

  decomposed(@symbols[letter])
}

internal spec fn Alphabet.is_written(self, letter: Letter, symbol: Str) -> Bool {
  letter < @symbols.size and @key(letter) == decomposed(symbol)
}

spec fn decomposed(text: Str) -> Text { unicode.nfd(text) }

spec fn starts_some_tile(c: Char, symbols: [Text]) -> Bool {
  any symbol in symbols { first_char(decomposed(symbol)) == c }
}

spec fn is_indexed(key: [u8], letters: Map<Text, Letter>, longest_key: Size) -> Bool {
  0 < key.size <= longest_key and is_utf8(key) and letters.has(key)
}
