// The tiles of a language, and how its words are cut into them.
part proofs/alphabet

import unicode
import ./marks { Rest, decompose, decomposed, is_mark }

// A symbol's position in its alphabet. Once a caller's text has been read, the package works with
// these numbers, so nothing can split a symbol.
pub type Letter = u16

pub const max_letters = 1 << 16

// Reading a position drops this from its start.
const byte_order_mark = "\u{feff}"

pub type AlphabetError = no_tiles | too_many_tiles | bad_symbol(Text) | repeated_symbol(Text)

AlphabetError is Shown {
  fn text(self) -> Text {
    match self {
      :no_tiles => "an alphabet needs at least one tile"
      :too_many_tiles => "an alphabet can have at most {max_letters} tiles"
      :bad_symbol(symbol) if symbol.starts_with(byte_order_mark) => {
        "the symbol '{symbol}' starts with a byte order mark"
      }
      :bad_symbol(symbol) => "the symbol '{symbol}' is empty or a dot, or has a space, ? or |"
      :repeated_symbol(symbol) => "the symbol '{symbol}' is in the alphabet twice"
    }
  }
}

// No tile fits the start of `rest`, which is part of `word`.
pub data Unspellable { word: Text, rest: Text }

Unspellable is Shown {
  fn text(self) -> Text {
    "the word '{@word}' can't be spelled: no tile starts '{@rest}'"
  }
}

pub type Alphabet {
  pub readonly symbols: List<Text>,
  pub readonly points: List<u16>,
  // Each symbol is decomposed (NFD), so that it doesn't matter how a tone mark was typed.
  internal readonly keys: List<List<Char>>,
  letters: Map<List<Char>, Letter>,
  // The letters whose keys end in marks, by what comes before those. Only they can pass a mark.
  by_stem: Map<List<Char>, List<Letter>>,
  longest_key: Size,
  first_chars: Set<Char>,
  // Whether some key ends in a character with this low byte. It saves most lookups that would fail.
  may_end: [Bool; 256],
}
  claim @points.size == @symbols.size <= max_letters and @keys.size == @symbols.size
  claim every letter, key in @keys { key == decomposed(@symbols[letter]) }
  claim every key, letter in @letters { letter < @keys.size and key == @keys[letter] }
  claim every letter, key in @keys {
    0 < key.size <= @longest_key and @letters.get(key) == u16(letter)
  }
  claim every _, letters in @by_stem { letters.all(letter => letter < @keys.size) }
  claim every letter, key in @keys { is_filed(u16(letter), key, @by_stem) }
  claim every key in @keys { key.last() is some(last) and @may_end[low_byte(last)] }
  claim every c: Char { @first_chars.has(c) == starts_some_key(c, @keys) }

// A tile that some spelling of a text starts with. It takes `size` characters, and passes these
// marks, which come before its last one in the decomposed text.
internal data LeadingTile { letter: Letter, size: Size, passed: List<Char> = [] }

// Takes each tile's symbol and its points. Blanks aren't listed, since every game may have them.
pub fn Alphabet.new(tiles: [(Str, u16)]) -> Alphabet fails AlphabetError {
  claim if succeeds {
    result.symbols.size == tiles.size and every letter, (symbol, points) in tiles {
      result.symbols[letter] == symbol and result.points[letter] == points
    }
  }

  if tiles.is_empty() { fail :no_tiles }
  if tiles.size > max_letters { fail :too_many_tiles }

  symbols: List<Text> = tiles.map(((symbol, _)) => "{symbol}")
  keys = symbols.map(symbol => decompose(symbol))
  var letters = Map<List<Char>, Letter>(), by_stem = Map<List<Char>, List<Letter>>()
  var longest_key: Size = 0, first_chars = Set<Char>(), may_end = [false; 256]
  letters.reserve(keys.size)
  for index, key in keys {
    // The index has just the keys so far.
    invariant every c: Char { first_chars.has(c) == starts_some_key(c, keys[..index]) }

    if not is_usable(symbols[index]) { fail :bad_symbol(symbols[index]) }
    if letters.has(key) { fail :repeated_symbol(symbols[index]) }
    longest_key = max(longest_key, key.size)
    first_chars.add(key.first() else panic("a usable symbol isn't empty"))
    may_end[low_byte(key[key.size - 1])] = true
    letters[key] = u16(index)
    stem = marks.stem_of(key)
    if stem.size < key.size { by_stem.get_or_insert(stem, []).push(u16(index)) }
  }

  Alphabet {
    symbols,
    points: tiles.map(((_, points)) => points),
    keys,
    letters,
    by_stem,
    longest_key,
    first_chars,
    may_end,
  }
}

fn low_byte(c: Char) -> u8 { u8(Int(c) % 256) }

// What this rules out already has a meaning in a rack, a position or a word.
fn is_usable(symbol: Str) -> Bool {
  not symbol.is_empty()
    and symbol != "."
    and not symbol.starts_with(byte_order_mark)
    and not symbol.chars.any(c => c.is_space() or c is '?' | '|')
}

// Returns the letter whose whole symbol this is.
pub fn Alphabet.letter(self, symbol: Str) -> Letter? {
  claim match result {
    some(letter) => @is_written(letter, symbol)
    none => every other in @symbols { decomposed(other) != decomposed(symbol) }
  }

  @letters.get(decompose(symbol))
}

// Cuts a word into tiles from its start, taking the longest that fits each time. No tile reaches
// across a |.
pub fn Alphabet.spell(self, word: Str) -> List<Letter> fails Unspellable {
  // Each letter is a whole tile, the best that fits, and no mark is lost.
  claim if succeeds { @is_spelling(word.split('|').list(), result) }
  claim if fails {
    any part in word.split('|').list() { @gets_stuck(decomposed(part)) }
  }

  var letters = List<Letter>()
  letters.reserve(word.size)
  spec var done = word.split('|').list()[..0]
  for part in word.split('|') {
    // The letters so far are those of the parts that are done.
    invariant @is_spelling(done, letters)
    invariant done + _rest.remaining() == word.split('|').list()

    @cut(part, word, edit letters)
    spec done = done + [part]
  }

  letters
}

// Adds the letters of a part of `word` that has no bars.
fn Alphabet.cut(self, part: Str, word: Str, edit letters: List<Letter>) fails Unspellable {
  spec start = (old letters).size
  claim letters.size >= start and letters[..start] == old letters
  claim if succeeds { @is_cut(decomposed(part), letters[start..]) }
  claim if fails { @gets_stuck(decomposed(part)) }

  var rest = Rest.new(part)
  while not rest.chars().is_empty() {
    invariant @left_uncut(decomposed(part), letters[start..]) == some(rest.chars())
    decreases rest.chars().size

    tile = @best_fit(rest.chars())
      else fail Unspellable { word, rest: unicode.nfc(Text.from_chars(rest.chars())) }
    letters.push(tile.letter)
    rest.remove(tile.size, tile.passed)
  }
}

// Returns the longest tile that fits, and of those the one whose marks come first.
fn Alphabet.best_fit(self, text: [Char]) -> LeadingTile? {
  claim match result {
    some(tile) => @is_start(tile, text) and @is_best_fit(tile.letter, text)
    none => every letter in 0..@keys.size { not @fits(letter, text) }
  }

  var best = @longest_plain_fit(text)
  plain_size = best?.size else 0
  candidates = @passing_candidates(text, longer_than: plain_size)
  proof if best is some(plain) { @prefix_is_as_good(plain.letter, text) }
  for at, letter in candidates {
    invariant if best is some(tile) { @is_start(tile, text) and @fits(tile.letter, text) }
    invariant every other in 0..@keys.size {
      if @fits(other, text)
          and (@key(other).size <= plain_size or candidates[..at].has(u16(other))) {
        best is some(tile) and @is_as_good(tile.letter, other, text)
      }
    }

    proof @ranks_in_order(letter, best?.letter else letter, text)
    tile = @start(letter, text) else continue
    prove @fits(letter, text)
      == (tile.passed.size > 0
        and not (is_like_mark(tile.passed[0]) and not starts_some_key(tile.passed[0], @keys)))
    if tile.passed.is_empty() or @starts_with_bound_mark(tile.passed) { continue }
    if best is some(other) and @beats(other.letter, letter, text) { continue }
    best = tile
  }

  best
}

fn Alphabet.beats(self, letter: Letter, other: Letter, text: [Char]) -> Bool {
  claim result == @is_as_good(letter, other, text)

  (key, other_key) = (@keys[letter][..], @keys[other][..])
  key.size > other_key.size
    or (key.size == other_key.size and marks.comes_first(key, other_key, text))
}

// Of the tiles that pass no mark, returns the longest that fits.
fn Alphabet.longest_plain_fit(self, text: [Char]) -> LeadingTile? {
  claim if result is some(tile) {
    @is_start(tile, text) and @key(tile.letter).is_prefix_of(text) and @fits(tile.letter, text)
  }

  claim @has_no_plain_fit(text, longer_than: result?.size else 0)

  proof @prefixes_pass_nothing(text)
  for size in reverse 1..=min(@longest_key, text.size) {
    invariant @has_no_plain_fit(text, longer_than: size)

    if @may_end[low_byte(text[size - 1])]
        and @letters.get(text[..size]) is some(letter)
        and not @starts_with_bound_mark(text[size..]) {
      return LeadingTile { letter, size }
    }
  }

  none
}

// Returns none unless some spelling of the text starts with this tile.
internal fn Alphabet.start(self, letter: Letter, text: [Char]) -> LeadingTile? {
  claim match result {
    some(tile) => tile.letter == letter
      and @is_start(tile, text)
      and (tile.passed.size > 0 or @key(letter).is_prefix_of(text))
    none => marks.left_by(@key(letter), text) is none
  }

  key = @keys[letter]
  LeadingTile { letter, size: key.size, passed: try marks.passed_by(key, text) }
}

// A few letters, among which is every one that some spelling of the text starts with.
internal fn Alphabet.candidates(self, text: [Char]) -> List<Letter> {
  claim every letter in result { letter < @symbols.size }
  claim every letter in 0..@symbols.size {
    marks.left_by(@key(letter), text) is none or result.has(u16(letter))
  }

  var letters = @passing_candidates(text, longer_than: 0)
  for size in 1..min(@longest_key, text.size) + 1 {
    invariant every letter in 0..@keys.size {
      if @passes_marks(letter, text)
          or (@key(letter).is_prefix_of(text) and @key(letter).size < size) {
        letters.has(u16(letter))
      }
    }

    if @letters.get(text[..size]) is some(letter) { letters.push_unique(letter) }
  }

  letters
}

// The letters that the text might start with, once they pass some of its marks.
fn Alphabet.passing_candidates(self, text: [Char], longer_than: Size) -> List<Letter> {
  claim every letter in result { letter < @keys.size and @key(letter).size > longer_than }
  claim every letter in 0..@keys.size {
    if @passes_marks(letter, text) and @key(letter).size > longer_than { result.has(u16(letter)) }
  }

  proof @passing_tiles_are_filed(text)
  var candidates = List<Letter>()
  if @by_stem.is_empty() { return candidates }
  for stem_size in 0..min(@longest_key, text.size) {
    invariant every letter in candidates { letter < @keys.size and @key(letter).size > longer_than }
    invariant every letter in 0..@keys.size {
      if @passes_marks(letter, text)
          and @key(letter).size > longer_than
          and marks.stem_size(@key(letter)) < stem_size {
        candidates.has(u16(letter))
      }
    }

    // Such a tile takes a mark and passes another, and has only marks from its stem to its end.
    if text[max(stem_size, longer_than)..] is [first, second, ..]
        and is_mark(first)
        and is_mark(second)
        and @by_stem.get(text[..stem_size]) is some(letters) {
      candidates.append(letters.filter(letter => @keys[letter].size > longer_than))
    }
  }

  candidates
}

// A mark belongs to the character before it, unless a tile starts with it, as some do in Thai
// games.
fn Alphabet.starts_with_bound_mark(self, text: [Char]) -> Bool {
  first = text.first() else return false
  is_like_mark(first) and not @first_chars.has(first)
}

// Whether it's a mark, or some other character that a decomposed one can go on with. Those are the
// vowels and final consonants of Korean syllables, and one vowel of Kirat Rai.
fn is_like_mark(c: Char) -> Bool {
  is_mark(c) or c is '\u{1161}'..='\u{1175}' | '\u{11a8}'..='\u{11c2}' | '\u{16d67}'
}

// Whether the letters are those of each part in turn.
spec fn Alphabet.is_spelling(self, parts: [Str], letters: [Letter]) -> Bool {
  last = parts.last() else return letters.is_empty()
  any at in 0..=letters.size {
    @is_spelling(parts[..parts.size - 1], letters[..at])
      and @is_cut(decomposed(last), letters[at..])
  }
}

spec fn Alphabet.is_cut(self, text: [Char], letters: [Letter]) -> Bool {
  // Put together again, the tiles are the text, so no mark is lost or moves to another letter.
  claim if result { marks.is_same_text(@written(letters), text) } by {
    @cut_keeps_text(text, letters)
  }

  @left_uncut(text, letters) is some(left) and left.is_empty()
}

// What the letters leave of the text. It's none unless each is the best that fits there.
spec fn Alphabet.left_uncut(self, text: [Char], letters: [Letter]) -> [Char]? {
  last = letters.last() else return text
  rest = try @left_uncut(text, letters[..letters.size - 1])
  if @is_best_fit(last, rest) { marks.left_by(@key(last), rest) } else { none }
}

// Whether the tiles, put together, are some spelling of the text.
internal spec fn Alphabet.makes(self, letters: [Letter], text: [Char]) -> Bool {
  first = letters.first() else return text.is_empty()
  first < @keys.size
    and marks.left_by(@key(first), text) is some(left)
    and @makes(letters[1..], left)
}

spec fn Alphabet.written(self, letters: [Letter]) -> [Char] {
  letters.flat_map(letter => @key(letter))
}

// Whether cutting the text comes to a place where no tile fits.
spec fn Alphabet.gets_stuck(self, text: [Char]) -> Bool {
  opaque
  any letters: List<Letter> {
    @left_uncut(text, letters) is some(rest)
      and not rest.is_empty()
      and every letter in 0..@keys.size { not @fits(letter, rest) }
  }
}

spec fn Alphabet.is_best_fit(self, letter: Int, text: [Char]) -> Bool {
  @fits(letter, text)
    and every other in 0..@keys.size { not @fits(other, text) or @is_as_good(letter, other, text) }
}

// Whether the tile is longer than the other, or as long and its marks come no later.
spec fn Alphabet.is_as_good(self, letter: Int, other: Int, text: [Char]) -> Bool {
  @key(letter).size > @key(other).size
    or (@key(letter).size == @key(other).size
      and marks.is_no_later(@key(letter), @key(other), text))
}

// Whether some spelling of the text starts with the whole tile, and no mark would be left without
// its letter.
spec fn Alphabet.fits(self, letter: Int, text: [Char]) -> Bool {
  0 <= letter < @keys.size
    and marks.left_by(@key(letter), text) is some(left)
    and not (left.first() is some(c) and is_like_mark(c) and not starts_some_key(c, @keys))
}

internal spec fn Alphabet.is_start(self, tile: LeadingTile, text: [Char]) -> Bool {
  tile.letter < @keys.size
    and tile.size == @key(tile.letter).size
    and marks.leaves(@key(tile.letter), text, tile.passed)
}

internal spec fn Alphabet.key(self, letter: Int) -> [Char] {
  if 0 <= letter < @keys.size { @keys[letter] } else { [] }
}

internal spec fn Alphabet.is_written(self, letter: Letter, symbol: Str) -> Bool {
  letter < @symbols.size and @key(letter) == decomposed(symbol)
}

spec fn starts_some_key(c: Char, keys: [List<Char>]) -> Bool {
  any key in keys { key.first() == c }
}

spec fn is_filed(letter: Letter, key: [Char], by_stem: Map<List<Char>, List<Letter>>) -> Bool {
  stem = key[..marks.stem_size(key)]
  stem.size == key.size or (by_stem.get(stem) is some(letters) and letters.has(letter))
}
