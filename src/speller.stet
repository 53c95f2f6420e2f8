// Cuts the words of a long list into tiles, with one lookup for each byte.
//
// A word falls into pieces that can be spelled separately, since no tile or tone mark reaches from
// one to the next. Most pieces are one tile, and a list has few different ones. So a Speller asks
// the alphabet about each piece once, and keeps the answers as the steps of a state machine.
import unicode
import ./alphabet { Alphabet, Letter, Unspellable }

// This bounds the table at 4 MB. A word that would need more states is spelled the plain way.
const max_states = 2048

const max_piece_size = 2

// What a byte does in some state. If it ends a piece, `letters` has that piece's `size` letters.
data Step { letters: [Letter; max_piece_size] = [0, 0], size: u8 = 0, next: u16 = unknown }

// A bar ends a piece whatever is around it, and so does the end of a word.
const word_end: u8 = '|'

// Every step from the unknown state leads back to it.
const unknown: u16 = 0
const start: u16 = 1

pub type Speller {
  alphabet: read Alphabet,
  // Two characters that stand side by side inside some tile.
  joined: Set<(Char, Char)>,
  // For each state, the bytes of the piece so far. They may end partway through a character.
  pending: List<List<u8>> = [[], []],
  states: Map<List<u8>, u16> = Map(),
  steps: List<[Step; 256]> = [[Step {}; 256], [Step {}; 256]],
  letters: List<Letter> = [],
}

pub fn Speller.new(alphabet: Alphabet) -> Speller {
  var joined = Set<(Char, Char)>()
  for symbol in alphabet.symbols {
    chars = unicode.nfd(symbol).char_list()
    for at in 1..chars.size { joined.add((chars[at - 1], chars[at])) }
  }

  Speller { alphabet, joined }
}

// Gives the same answer as `Alphabet.spell`.
pub inline fn Speller.spell(edit self, word: Str) -> edit [Letter] fails Unspellable {
  size = @run(word) else @spell_plainly(word)
  @letters[..size]
}

fn Speller.spell_plainly(edit self, word: Str) -> Size fails Unspellable {
  @learn(word)
  @letters = @alphabet.spell(word)
  @letters.size
}

// Writes the word's letters and returns their number, or returns none if some step isn't known.
inline fn Speller.run(edit self, word: Str) -> Size? {
  @letters.grow_to((word.size + 1) * max_piece_size, 0)
  var state = start, size: Size = 0
  for byte in word.bytes {
    step = @steps[state][byte]
    @letters[size..size + max_piece_size].copy_from(step.letters)
    size += step.size
    state = step.next
  }

  last = @steps[state][word_end]
  @letters[size..size + max_piece_size].copy_from(last.letters)
  if last.next == unknown { none } else { size + last.size }
}

// Adds the word's steps, as far as it can.
fn Speller.learn(edit self, word: Str) {
  var state = start
  for byte in concat([word, [word_end]]) {
    if @steps[state][byte].next == unknown {
      step = @new_step(state, byte) else return
      @steps[state][byte] = step
    }

    state = @steps[state][byte].next
  }
}

fn Speller.new_step(edit self, state: u16, byte: u8) -> Step? {
  if @pending.size == max_states { return none }
  bytes = concat([@pending[state], [byte]])
  piece_size = if byte == word_end { bytes.size - 1 } else { @finished_size(bytes) }
  piece = bytes[..piece_size].utf8() else panic("a piece has whole characters")
  letters = @alphabet.spell(piece) catch Unspellable(_) { return none }
  if letters.size > max_piece_size { return none }

  next = if byte == word_end { start } else { @state_for(bytes[piece_size..]) }
  var step = Step { size: u8(letters.size), next }
  step.letters[..letters.size].copy_from(letters)
  step
}

// If the last character is whole and starts a new piece, returns the size of the piece before it.
// Otherwise it returns 0.
fn Speller.finished_size(self, bytes: [u8]) -> Size {
  var piece = bytes.utf8() else return 0
  latest = piece.next_back() else return 0
  before = unicode.nfd(piece).char_list().last() else return 0
  after = unicode.nfd("{latest}").char_list()[0]
  if alphabet.is_mark(after) or @joined.has((before, after)) { 0 } else { piece.size }
}

fn Speller.state_for(edit self, bytes: [u8]) -> u16 {
  if @states.get(bytes) is some(state) { return state }
  state = u16(@pending.size)
  @states[copy bytes] = state
  @pending.push(copy bytes)
  @steps.push([Step {}; 256])
  state
}
