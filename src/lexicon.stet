// A language: its alphabet and its words.
import ./alphabet { Alphabet, Unspellable }
import ./codes { Codes }
import ./graph { Graph, TooManyWords }
import ./hooks { Pairs }
import ./speller { Speller }
import ./word_list { WordList }

// Copies of a lexicon share its memory, so any number of boards can use one.
pub type Lexicon {
  pub readonly alphabet: Frozen<Alphabet>,
  internal codes: Frozen<Codes>,
  internal graph: Frozen<Graph>,
  internal pairs: Frozen<Pairs?>,
}

// The words may be in any order, and may repeat. An empty one is ignored.
pub fn Lexicon.new(take alphabet: Alphabet, words: [Str]) -> Lexicon
    fails Unspellable | TooManyWords {
  codes = Codes.new(alphabet, words)
  graph = Graph.new(spell_all(alphabet, codes, words))
  pairs = Pairs.new(graph, codes.by_letter, codes.pages)
  Lexicon {
    alphabet: Frozen.of(alphabet),
    codes: Frozen.of(codes),
    graph: Frozen.of(graph),
    pairs: Frozen.of(pairs),
  }
}

fn spell_all(alphabet: Alphabet, codes: Codes, words: [Str]) -> WordList fails Unspellable {
  var speller = Speller.new(alphabet, codes)
  WordList.new(words.size, words.sum(word => word.size), (index, edit digits, at) => {
    speller.write(words[index], edit digits, at)
  })
}

pub fn Lexicon.has(self, word: Str) -> Bool {
  letters = @alphabet.spell(word) catch Unspellable(_) { return false }
  @graph.has(@codes.digits(letters))
}

// How much memory the word graph takes.
pub fn Lexicon.size_in_bytes(self) -> Size { @graph.size_in_bytes() }
