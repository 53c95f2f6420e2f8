// A language: its alphabet and its words.
part proofs/lexicon

import ./alphabet { Alphabet, Letter, Unspellable }
import ./codes { Codes }
import ./graph { Graph, Node, TooManyWords }
import ./hooks { Pairs }
import ./masks
import ./speller { Speller }
import ./word_list { WordList }

// Copies of a lexicon share its memory, so any number of boards can use one.
pub type Lexicon {
  pub readonly alphabet: Frozen<Alphabet>,
  internal readonly codes: Frozen<Codes>,
  internal readonly graph: Frozen<Graph>,
  internal readonly pairs: Frozen<Pairs?>,
}
  claim if @pairs.value is some(pairs) { pairs.pages == @codes.pages and pairs.are_from(@graph) }
  claim @codes.by_letter.size == @alphabet.symbols.size
  claim every letter, code in @codes.by_letter {
    @codes.faces[code] >> 16 == @alphabet.points[letter]
  }

// The words may be in any order, and may repeat. An empty one is ignored.
pub fn Lexicon.new(take alphabet: Alphabet, words: [Str]) -> Lexicon
    fails Unspellable | TooManyWords {
  claim if succeeds { identical(result.alphabet.value, alphabet) }

  codes = Codes.new(alphabet, words)
  graph = Graph.new(spell_all(alphabet, codes, words))
  pairs = Pairs.new(graph, codes.pages)
  Lexicon {
    alphabet: Frozen.of(alphabet),
    codes: Frozen.of(codes),
    graph: Frozen.of(graph),
    pairs: Frozen.of(pairs),
  }
}

fn spell_all(alphabet: Alphabet, codes: Codes, words: [Str]) -> WordList fails Unspellable {
  var speller = Speller.new(alphabet, codes)
  WordList.new(words.size, words.sum(word => word.size), (index, edit digits, at) => {
    speller.write(words[index], edit digits, at)
  })
}

pub fn Lexicon.has(self, word: Str) -> Bool {
  claim result == (@alphabet.spell(word) returns letters and @lists(letters))

  letters = @alphabet.spell(word) catch Unspellable(_) { return false }
  @graph.has(@codes.digits(letters))
}

// Whether these letters are a word. This is what the claims about a board mean by "in the list".
internal spec fn Lexicon.lists(self, letters: [Letter]) -> Bool {
  @after(@graph.root, letters).ends_word()
}

internal spec fn Lexicon.after(self, node: Node, letters: [Letter]) -> Node {
  claim result == graph.after_path(@graph.nodes, node, @codes.path_of(letters)) by {
    if letters.last() is some(last) {
      graph.paths_join(
        @graph.nodes,
        node,
        @codes.path_of(letters[..letters.size - 1]),
        masks.path_of(@codes.code_of(last)),
      )
    }
  }

  last = letters.last() else return node
  @graph.after_code(@after(node, letters[..letters.size - 1]), @codes.code_of(last))
}

// How much memory the word graph takes.
pub fn Lexicon.size_in_bytes(self) -> Size { @graph.size_in_bytes() }
