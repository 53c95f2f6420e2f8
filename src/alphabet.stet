// The tiles of a language, and how its words are cut into them.
import unicode

// A symbol's position in its alphabet. Past this module, a tile is only ever this number, so
// nothing there can split it.
pub type Letter = u16

pub const max_letters = 1 << 16

pub type AlphabetError = no_tiles | too_many_tiles | bad_symbol(Text) | repeated_symbol(Text)

AlphabetError is Shown {
  fn text(self) -> Text {
    match self {
      :no_tiles => "an alphabet needs at least one tile"
      :too_many_tiles => "an alphabet can have at most {max_letters} tiles"
      :bad_symbol(symbol) => "the symbol '{symbol}' is empty or a dot, or has a space, ? or |"
      :repeated_symbol(symbol) => "the symbol '{symbol}' is in the alphabet twice"
    }
  }
}

// No tile fits the start of `rest`, which is part of `word`.
pub data Unspellable { word: Text, rest: Text }

Unspellable is Shown {
  fn text(self) -> Text {
    "the word '{@word}' can't be spelled: no tile starts '{@rest}'"
  }
}

pub type Alphabet {
  pub readonly symbols: List<Text>,
  pub readonly points: List<u16>,
  // The keys are decomposed (NFD), so that it doesn't matter how a tone mark was typed.
  letters: Map<Text, Letter>,
  longest_key: Size,
  first_chars: Set<Char>,
}

// Takes each tile's symbol and its points. Blanks aren't listed, since every game may have them.
pub fn Alphabet.new(tiles: [(Str, u16)]) -> Alphabet fails AlphabetError {
  if tiles.is_empty() { fail :no_tiles }
  if tiles.size > max_letters { fail :too_many_tiles }

  var letters = Map<Text, Letter>(), longest_key: Size = 0, first_chars = Set<Char>()
  for index, (symbol, _) in tiles {
    if not is_usable(symbol) { fail :bad_symbol(symbol) }
    key = unicode.nfd(symbol)
    if letters.has(key) { fail :repeated_symbol(symbol) }
    longest_key = max(longest_key, key.size)
    first_chars.extend(key.char_list()[..1])
    letters[key] = u16(index)
  }

  Alphabet {
    symbols: tiles.map(((symbol, _)) => "{symbol}"),
    points: tiles.map(((_, points)) => points),
    letters,
    longest_key,
    first_chars,
  }
}

// What this rules out already has a meaning in a rack, a position or a word.
fn is_usable(symbol: Str) -> Bool {
  not symbol.is_empty()
    and symbol != "."
    and not symbol.char_list().any(c => c.is_space() or c is '?' | '|')
}

// Returns the letter whose whole symbol this is.
pub fn Alphabet.letter(self, symbol: Str) -> Letter? { @letters.get(unicode.nfd(symbol)) }

// Cuts a word into tiles from its start, taking the longest that fits each time. No tile reaches
// across a |.
pub fn Alphabet.spell(self, word: Str) -> List<Letter> fails Unspellable {
  var letters = List<Letter>()
  for part in word.split('|') {
    decomposed = unicode.nfd(part)
    var rest: Str = decomposed
    while not rest.is_empty() {
      decreases rest.size

      (letter, size) = @first_tile(rest) else fail Unspellable { word, rest: unicode.nfc(rest) }
      letters.push(letter)
      rest = rest[size..]
    }
  }

  letters
}

// Returns the tile that the text starts with, and its size in bytes.
fn Alphabet.first_tile(self, text: Str) -> (Letter, Size)? {
  claim if result is some((_, size)) { 0 < size <= text.size }

  for size in reverse 1..=min(@longest_key, text.size) {
    if text.is_boundary(size)
        and @letters.get(text[..size]) is some(letter)
        and not @starts_with_bound_mark(text[size..]) {
      return (letter, size)
    }
  }

  none
}

// A mark belongs to the character before it, unless a tile starts with it, as some do in Thai
// games.
fn Alphabet.starts_with_bound_mark(self, text: Str) -> Bool {
  (first, _) = text.bytes.decode_char(0) else return false
  is_mark(first) and not @first_chars.has(first)
}

internal fn is_mark(c: Char) -> Bool {
  Int(c) >= 0x300 and unicode.category(c).label.starts_with("M")
}
