// Cuts the words of a long list into tiles and writes their digits, with one lookup for each byte.
//
// A word falls into pieces that can be spelled separately, since no tile or tone mark reaches from
// one to the next. Most pieces are one tile, and a list has few different ones. So a Speller asks
// the alphabet about each piece once, and keeps the answers as the steps of a state machine.
import ./alphabet { Alphabet, Unspellable }
import ./codes { Codes }
import ./marks { decompose }

// This bounds the table at 4 MB. A word that would need more states is spelled the plain way.
const max_states = 2048

const max_piece_size = 4

// What a byte does in some state. If it ends a piece, `digits` has that piece's `size` digits.
data Step { digits: [u8; max_piece_size] = [0; max_piece_size], size: u8 = 0, next: u16 = unknown }

// A bar ends a piece whatever is around it, and so does the end of a word.
const word_end: u8 = '|'

// Every step from the unknown state leads back to it.
const unknown: u16 = 0
const start: u16 = 1

pub type Speller {
  alphabet: read Alphabet,
  codes: read Codes,
  // Two characters that stand side by side inside some tile.
  joined: Set<(Char, Char)>,
  // For each state, the bytes of the piece so far. They may end partway through a character.
  pending: List<List<u8>> = [[], []],
  states: Map<List<u8>, u16> = Map(),
  steps: List<[Step; 256]> = [[Step {}; 256], [Step {}; 256]],
}

pub fn Speller.new(alphabet: Alphabet, codes: Codes) -> Speller {
  var joined = Set<(Char, Char)>()
  for key in alphabet.keys {
    for at in 1..key.size { joined.add((key[at - 1], key[at])) }
  }

  Speller { alphabet, codes, joined }
}

// Writes the digits of the letters that `Alphabet.spell` gives, and returns where they end. It
// grows the buffer if it has to, and may overwrite what's after them.
pub inline fn Speller.write(edit self, word: Str, edit buffer: List<u8>, at: Size) -> Size
    fails Unspellable {
  buffer.grow_to(at + (word.size + 1) * max_piece_size, 0)
  @run(word, edit buffer, at) else @write_plainly(word, edit buffer, at)
}

fn Speller.write_plainly(edit self, word: Str, edit buffer: List<u8>, at: Size) -> Size
    fails Unspellable {
  if @pending.size < max_states { @learn(word) }
  digits = @codes.digits(@alphabet.spell(word))
  buffer.grow_to(at + digits.size, 0)
  buffer[at..at + digits.size].copy_from(digits)
  at + digits.size
}

// Returns none if some step isn't known.
inline fn Speller.run(self, word: Str, edit buffer: [u8], at: Size) -> Size? {
  var state = start, end = at
  for byte in word.bytes {
    step = @steps[state][byte]
    buffer[end..end + max_piece_size].copy_from(step.digits)
    end += step.size
    state = step.next
  }

  last = @steps[state][word_end]
  buffer[end..end + max_piece_size].copy_from(last.digits)
  if last.next == unknown { none } else { end + last.size }
}

// Adds the word's steps, as far as it can.
fn Speller.learn(edit self, word: Str) {
  var state = start
  for byte in concat([word, [word_end]]) {
    if @steps[state][byte].next == unknown {
      step = @new_step(state, byte) else return
      @steps[state][byte] = step
    }

    state = @steps[state][byte].next
  }
}

fn Speller.new_step(edit self, state: u16, byte: u8) -> Step? {
  if @pending.size == max_states { return none }
  bytes = concat([@pending[state], [byte]])
  piece_size = if byte == word_end { bytes.size - 1 } else { @finished_size(bytes) }
  piece = bytes[..piece_size].utf8() else panic("a piece has whole characters")
  letters = @alphabet.spell(piece) catch Unspellable(_) { return none }
  digits = @codes.digits(letters)
  if digits.size > max_piece_size { return none }

  next = if byte == word_end { start } else { @state_for(bytes[piece_size..]) }
  var step = Step { size: u8(digits.size), next }
  step.digits[..digits.size].copy_from(digits)
  step
}

// If the last character is whole and starts a new piece, returns the size of the piece before it.
// Otherwise it returns 0.
fn Speller.finished_size(self, bytes: [u8]) -> Size {
  var piece = bytes.utf8() else return 0
  latest = piece.next_back() else return 0
  chars = decompose(piece)
  if chars.is_empty() { return 0 }

  // A tile may pass any of the piece's last marks, which leaves that mark beside the new character.
  ends = chars.last_items(max(chars.size - marks.stem_of(chars).size, 1))
  after = decompose("{latest}")[0]
  if marks.is_mark(after) or ends.any(end => @joined.has((end, after))) { 0 } else { piece.size }
}

fn Speller.state_for(edit self, bytes: [u8]) -> u16 {
  if @states.get(bytes) is some(state) { return state }
  state = u16(@pending.size)
  @states[copy bytes] = state
  @pending.push(copy bytes)
  @steps.push([Step {}; 256])
  state
}
