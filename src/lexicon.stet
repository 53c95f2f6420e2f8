// A language: its alphabet and its words.
part proofs/lexicon

import ./alphabet { Alphabet, Letter, LeadingTile, Unspellable }
import ./codes { Codes }
import ./graph { Graph, Node, TooManyWords }
import ./hooks { Pairs }
import ./marks { Rest, decomposed }
import ./masks
import ./speller { Speller }
import ./word_list { WordList }

// Copies of a lexicon share its memory, so any number of boards can use one.
pub type Lexicon {
  pub readonly alphabet: Frozen<Alphabet>,
  internal readonly codes: Frozen<Codes>,
  internal readonly graph: Frozen<Graph>,
  internal readonly pairs: Frozen<Pairs?>,
}
  claim if @pairs.value is some(pairs) { pairs.pages == @codes.pages and pairs.are_from(@graph) }
  claim @codes.by_letter.size == @alphabet.symbols.size
  claim every letter, code in @codes.by_letter {
    @codes.faces[code] >> 16 == @alphabet.points[letter]
  }

// The words may be in any order, and may repeat. An empty one is ignored.
pub fn Lexicon.new(take alphabet: Alphabet, words: [Str]) -> Lexicon
    fails Unspellable | TooManyWords {
  claim if succeeds { identical(result.alphabet.value, alphabet) }

  codes = Codes.new(alphabet, words)
  graph = Graph.new(spell_all(alphabet, codes, words))
  pairs = Pairs.new(graph, codes.pages)
  Lexicon {
    alphabet: Frozen.of(alphabet),
    codes: Frozen.of(codes),
    graph: Frozen.of(graph),
    pairs: Frozen.of(pairs),
  }
}

fn spell_all(alphabet: Alphabet, codes: Codes, words: [Str]) -> WordList fails Unspellable {
  var speller = Speller.new(alphabet, codes)
  WordList.new(words.size, words.sum(word => word.size), (index, edit digits, at) => {
    speller.write(words[index], edit digits, at)
  })
}

// Whether some listed word reads as this text, whichever tiles it has. A text with a bar is cut as
// a word of the list is, and asks about just those tiles.
pub fn Lexicon.has(self, word: Str) -> Bool {
  claim result
    == if word.has('|') {
      @alphabet.spell(word) returns letters and @lists(letters)
    } else {
      @leads_to_word(@graph.root, decomposed(word))
    }

  if not word.has('|') { return @has_text(word) }
  letters = @alphabet.spell(word) catch Unspellable(_) { return false }
  @graph.has(@codes.digits(letters))
}

// Where some tiles lead in the graph, and what they leave of a text.
data Reading { node: Node, rest: Rest }

// A text can have very many cuts, so this only follows those that some listed word starts with.
fn Lexicon.has_text(self, text: Str) -> Bool {
  claim result == @leads_to_word(@graph.root, decomposed(text))

  var open: List<Reading> = [Reading { node: @graph.root, rest: Rest.new(text) }]
  while open.pop() is some(reading) {
    invariant @leads_to_word(@graph.root, decomposed(text))
      == any other in open { @can_finish(other) }

    proof @leads_by_first_tile(reading.node, reading.rest.chars())
    if reading.rest.chars().is_empty() and reading.node.ends_word() { return true }
    var tiles = @next_tiles(reading.node, reading.rest.chars())

    // The last tile gets the reading itself, so the text is only copied where listed words part.
    last = tiles.pop() else continue
    open.append(tiles.map(tile => @read_on(reading, tile)))
    open.push(@read_on(reading, last))
  }

  false
}

// The tiles that the text starts with, and that some word goes on with from this node.
fn Lexicon.next_tiles(self, node: Node, text: [Char]) -> List<LeadingTile> {
  claim every tile in result { @alphabet.is_start(tile, text) }
  claim every letter in 0..@alphabet.symbols.size {
    if @leads_through(node, u16(letter), text) {
      any tile in result { tile.letter == letter }
    }
  }

  proof @dead_ends_lead_nowhere(node, text)
  var tiles = List<LeadingTile>()
  candidates = @alphabet.candidates(text)
  for letter in candidates {
    if @child(node, letter) != Node {} and @alphabet.start(letter, text) is some(tile) {
      tiles.push(tile)
    }
  }

  tiles
}

fn Lexicon.read_on(self, take reading: Reading, tile: LeadingTile) -> Reading {
  claim if @alphabet.is_start(tile, (old reading).rest.chars()) {
    @can_finish(result)
      == @leads_through((old reading).node, tile.letter, (old reading).rest.chars())
  }

  var rest = take reading.rest
  rest.remove(tile.size, tile.passed)
  Reading { node: @child(reading.node, tile.letter), rest }
}

fn Lexicon.child(self, node: Node, letter: Letter) -> Node {
  @graph.child(node, @codes.by_letter[letter])
}

internal spec data Tiles { letters: List<Letter> }

// Whether some tiles go from the node to the end of a word, and put together are this text.
spec fn Lexicon.leads_to_word(self, node: Node, text: [Char]) -> Bool {
  opaque
  any tiles: Tiles {
    @after(node, tiles.letters).ends_word() and @alphabet.makes(tiles.letters, text)
  }
}

// Whether these letters are a word. This is what the claims about a board mean by "in the list".
internal spec fn Lexicon.lists(self, letters: [Letter]) -> Bool {
  @after(@graph.root, letters).ends_word()
}

internal spec fn Lexicon.after(self, node: Node, letters: [Letter]) -> Node {
  claim result == graph.after_path(@graph.nodes, node, @codes.path_of(letters)) by {
    if letters.last() is some(last) {
      graph.paths_join(
        @graph.nodes,
        node,
        @codes.path_of(letters[..letters.size - 1]),
        masks.path_of(@codes.code_of(last)),
      )
    }
  }

  last = letters.last() else return node
  @graph.after_code(@after(node, letters[..letters.size - 1]), @codes.code_of(last))
}

// How much memory the word graph takes.
pub fn Lexicon.size_in_bytes(self) -> Size { @graph.size_in_bytes() }
