import random
import ./alphabet { Alphabet, Letter }
import ./codes { Codes }

fn graph_of(words: [List<u8>]) -> Graph {
  Graph.new(WordList.new(words.size, 0, (index, edit buffer, _) => {
    if index == 0 { buffer.clear() }
    buffer.extend(words[index])
    buffer.size
  }))
}

// A 0 sorts as the end of a word does, until the two are compared in full.
const samples: [u8; 4] = [0, 1, 16, 31]

type Sample = Int where 0 <= it < 4
type ShortWord = List<Sample> where it.size <= 4

test "a graph has exactly the words that it was given" (picks: List<ShortWord>) {
  // With the longer beginnings, words differ only after the digits that are sorted first.
  beginning = List.filled(each(0, 6, 15), u8(5))
  words = picks.map(word => beginning + word.map(sample => samples[sample]))
  graph = graph_of(words)
  expect not graph.has([])

  // Any wrong word would have to leave a right one somewhere, so this tries each way to do that.
  for word in words {
    expect graph.has(word) == (word.size > 0)
    for size in 0..=word.size {
      for digit in samples {
        var other = copy word[..size]
        other.push(digit)
        expect graph.has(other) == words.has(other)
        other.extend(word[min(size + 1, word.size)..])
        expect graph.has(other) == words.has(other)
      }
    }
  }
}

test "an empty list has no words" {
  graph = graph_of([])
  expect not graph.has([]) and not graph.has([0])
}

test "words share their endings" {
  words = List.filled_by(1000, n => [u8(n / 100), u8(n / 10 % 10), u8(n % 10)].list())

  // That's three sets of ten children, and the dead ends.
  expect graph_of(words).size_in_bytes() == (3 * 10 + 1 + padding) * 8
}

test "a node can have every letter of a page" {
  symbols = List.filled_by(130, n => "<{n}>")
  codes = Codes.new(Alphabet.new(symbols.map(symbol => (symbol[..], u16(1)))), [])
  graph = graph_of(List.filled_by(130, n => codes.digits([u16(n), u16(n)])))
  for n in 0..130 {
    after_first = graph.child(graph.root, codes.by_letter[n])
    expect graph.child(after_first, codes.by_letter[n]).ends_word()
    expect not graph.child(after_first, codes.by_letter[(n + 1) % 130]).ends_word()
  }
}

// Every path to a word's end, in order.
fn Graph.words_after(self, node: Node, path: [u8]) -> List<List<u8>> {
  var words = List<List<u8>>()
  if node.ends_word() { words.push(copy path) }
  for digit in 0..masks.page_size {
    if not masks.has(node.digits, digit) { continue }

    // allow(may-not-terminate): each call's path is longer, and no word is endless.
    words.append(@words_after(@step(node, digit), concat([path, [u8(digit)]])))
  }

  words
}

test "a graph of long words that are nearly alike has no others" (seed: u64) {
  var rng = random.new(seed)
  first = List.filled_by(rng.between(1, 256), _ => u8(rng.below(masks.page_size)))
  var words: List<List<u8>> = [first]
  for _ in 0..40 {
    var word = copy words[rng.below(words.size)]
    word[rng.below(word.size)] = u8(rng.below(masks.page_size))
    if rng.chance(0.2) { word.truncate(rng.between(1, word.size)) }
    words.push(word)
  }

  graph = graph_of(words)
  expect graph.words_after(graph.root, []) == Set.of(words).keys().sorted()
}

test "children are shared only if they're all alike, however crowded the table is" {
  children = List.filled_by(masks.page_size, n => Node { digits: u32(n), link: 1 })
  var other = copy children[..]
  edit changed = other[each(0..masks.page_size)]
  changed = each(Node { ..changed, link: 0 }, Node { ..changed, digits: 99 })

  // With one slot, every hash leads to the first children.
  var nodes: List<Node> = [Node {}], slots: List<u32> = [0]
  first = pack(edit nodes, edit slots, children)
  expect nodes[pack(edit nodes, edit slots, other)..] == other[..]
  expect pack(edit nodes, edit slots, children) == first
}
