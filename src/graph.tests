// These sit at the edges of pages, and several have the same bit on different pages.
const samples: [Letter; 6] = [0, 63, 64, 127, 128, 65535]

type Sample = Int where 0 <= it < 6
type ShortWord = List<Sample> where it.size <= 4

test "a graph has exactly the words that it was given" (picks: List<ShortWord>) {
  words = picks.map(word => word.map(sample => samples[sample]))
  graph = Graph.new(words)
  expect graph.has([]) == words.any(word => word.is_empty())

  // Any wrong word would have to leave a right one somewhere, so this tries each way to do that.
  for word in words {
    expect graph.has(word)
    for size in 0..=word.size {
      for letter in samples {
        var other = copy word[..size]
        other.push(letter)
        expect graph.has(other) == words.has(other)
        other.extend(word[min(size + 1, word.size)..])
        expect graph.has(other) == words.has(other)
      }
    }
  }
}

test "an empty list has no words" {
  graph = Graph.new([])
  expect not graph.has([]) and not graph.has([0])
}

test "words share their endings" {
  var words = List<List<Letter>>()
  for n in 0..1000 { words.push([u16(n / 100), u16(n / 10 % 10), u16(n % 10)]) }

  // That's three nodes with ten edges each, and one with none.
  expect Graph.new(words).size_in_bytes() == 3 * (10 + 10 * 4) + 10
}

test "a node can have every letter of a page" {
  graph = Graph.new(List.filled_by(130, n => [u16(n), u16(n)]))
  for n in 0..130 {
    expect graph.has([u16(n), u16(n)]) and not graph.has([u16(n), u16(n + 1)])
  }
}
