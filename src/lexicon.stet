// A language: its alphabet and its words.
import ./alphabet { Alphabet, Letter, Unspellable }
import ./graph { Graph, TooManyWords }
import ./speller { Speller }

// Copies of a lexicon share its memory, so any number of boards can use one.
pub type Lexicon { pub readonly alphabet: Frozen<Alphabet>, internal graph: Frozen<Graph> }

// The words may be in any order, and may repeat. An empty one is ignored.
pub fn Lexicon.new(take alphabet: Alphabet, words: [Str]) -> Lexicon
    fails Unspellable | TooManyWords {
  var spelled = List<List<Letter>>(), speller = Speller.new(alphabet)
  for word in words {
    letters = speller.spell(word)
    if not letters.is_empty() { spelled.push(copy letters) }
  }

  Lexicon { alphabet: Frozen.of(alphabet), graph: Frozen.of(Graph.new(spelled)) }
}

pub fn Lexicon.has(self, word: Str) -> Bool {
  letters = @alphabet.spell(word) catch Unspellable(_) { return false }
  @graph.has(letters)
}

// How much memory the word graph takes.
pub fn Lexicon.size_in_bytes(self) -> Size { @graph.size_in_bytes() }
