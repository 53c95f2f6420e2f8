// Beginnings of words, which are extended a whole batch at a time. That's faster than recursion,
// since each step is a tight loop whose reads of the graph don't wait for each other.
import ./alphabet { Letter }
import ./codes { Codes }
import ./graph { Graph, Node }
import ./masks { Code }
import ./rack { Hand, Rack }
import ./rules { max_rack_size }

// The letters that a play has drawn, and then zeros.
pub type Letters = [Letter; max_rack_size]

// `letter` is the latest that was drawn, and `parent` is the index of the prefix before that draw.
// Neither means anything until the hand has drawn a tile.
pub data Prefix { hand: Hand, node: Node, parent: u32 = 0, letter: Letter = 0 }

// The letters of one page that can follow a prefix.
data Opening { prefix: Size, page: Size, node: Node, letters: u32 }

// A batch is all the prefixes from some index on.
pub type Prefixes {
  graph: read Graph,
  codes: read Codes,
  rack: read Rack,
  pub readonly all: List<Prefix> = [],
  openings: List<Opening> = [],
}

pub fn Prefixes.new(graph: Graph, codes: Codes, rack: Rack) -> Prefixes {
  Prefixes { graph, codes, rack }
}

pub fn Prefixes.add(edit self, prefix: Prefix) { @all.push(prefix) }

pub fn Prefixes.truncate(edit self, size: Size) { @all.truncate(size) }

// Adds each way to extend the batch by a tile from the rack, and returns that new batch. `allowed`
// has a mask for each page.
pub simd fn Prefixes.draw(edit self, batch: Size, allowed: [u32]) -> Size {
  next_batch = @all.size

  // Whether a prefix can go on is too hard to predict, so every opening is written, and only the
  // count depends on it.
  var count = 0
  for index in batch..next_batch {
    playable = @all[index].hand.playable()
    for page in 0..@codes.pages {
      node = @graph.turn_to(@all[index].node, page)
      letters = node.digits & ~masks.escapes(page, @codes.pages) & allowed[page] & playable
      opening = Opening { prefix: index, page, node, letters }
      if count == @openings.size { @openings.push(opening) }
      @openings[count] = opening
      count += Int(opening.letters != 0)
    }
  }

  for at in 0..count {
    Opening { prefix, page, node, letters } = @openings[at]
    before = @all[prefix].hand
    var left = letters
    while masks.pop_lowest(edit left) is some(bit) {
      hand = @rack.draw(before, page, bit) else continue
      letter = @codes.letters[masks.code_at(page, bit)]
      @add(Prefix { hand, node: @graph.step(node, bit), parent: u32(prefix), letter })
    }
  }

  next_batch
}

// Extends the batch in place by a tile on the board, and drops the prefixes that it doesn't suit.
pub simd fn Prefixes.follow(edit self, batch: Size, code: Code) {
  var kept = batch
  for index in batch..@all.size {
    node = @graph.child(@all[index].node, code)
    if node == Node {} { continue }
    @all[kept] = Prefix { ..@all[index], node }
    kept += 1
  }

  @all.truncate(kept)
}

pub fn Prefixes.letters(self, index: Size) -> Letters {
  var letters: Letters = [0; max_rack_size], at: Int = index
  for position in reverse 0..Int(@all[index].hand.drawn) {
    letters[position] = @all[at].letter
    at = @all[at].parent
  }

  letters
}
