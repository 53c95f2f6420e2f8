// Beginnings of words, which are extended a whole batch at a time. That's faster than recursion,
// since each step is a tight loop whose reads of the graph don't wait for each other.
import ./alphabet { Letter }
import ./graph { Block, Graph, Node }
import ./masks
import ./rack { Hand, Rack }
import ./rules { max_rack_size }

// The letters that a play has drawn, and then zeros.
pub type Letters = [Letter; max_rack_size]

// `letter` is the latest that was drawn, and `parent` is the index of the prefix before that draw.
// Neither means anything until the hand has drawn a tile.
pub data Prefix { hand: Hand, node: Node, parent: u32 = 0, letter: Letter = 0 }

// The letters of one block that can follow a prefix.
data Opening { prefix: Size, block: Block, letters: u64 }

// A batch is all the prefixes from some index on.
pub type Prefixes {
  graph: read Graph,
  rack: read Rack,
  pub readonly all: List<Prefix> = [],
  openings: List<Opening> = [],
}

pub fn Prefixes.new(graph: Graph, rack: Rack) -> Prefixes { Prefixes { graph, rack } }

pub fn Prefixes.add(edit self, prefix: Prefix) {
  @graph.prefetch(prefix.node)
  @all.push(prefix)
}

pub fn Prefixes.truncate(edit self, size: Size) { @all.truncate(size) }

// Adds each way to extend the batch by a tile from the rack, and returns that new batch. `allowed`
// has a mask for each page.
pub simd fn Prefixes.draw(edit self, batch: Size, allowed: [u64]) -> Size {
  next_batch = @all.size

  // Whether a prefix can go on is too hard to predict, so every opening is written, and only the
  // count depends on it.
  var count = 0
  for index in batch..next_batch {
    playable = @all[index].hand.playable()
    var next = some(@graph.first_block(@all[index].node))
    while next is some(block) {
      opening = Opening {
        prefix: index,
        block,
        letters: block.letters & allowed[block.page()] & playable,
      }

      if count == @openings.size { @openings.push(opening) }
      @openings[count] = opening
      count += Int(opening.letters != 0)
      next = @graph.next_block(block)
    }
  }

  for at in 0..count {
    Opening { prefix, block, letters } = @openings[at]
    before = @all[prefix].hand
    var left = letters
    while masks.pop_lowest(edit left) is some(bit) {
      hand = @rack.draw(before, block.page(), bit) else continue
      letter = masks.letter_at(block.page(), bit)
      @add(Prefix { hand, node: @graph.child_at(block, bit), parent: u32(prefix), letter })
    }
  }

  next_batch
}

// Extends the batch in place by a tile on the board, and drops the prefixes that it doesn't suit.
pub simd fn Prefixes.follow(edit self, batch: Size, letter: Letter) {
  var kept = batch
  for index in batch..@all.size {
    node = @graph.child(@all[index].node, letter) else continue
    @graph.prefetch(node)
    @all[kept] = Prefix { ..@all[index], node }
    kept += 1
  }

  @all.truncate(kept)
}

pub fn Prefixes.letters(self, index: Size) -> Letters {
  var letters: Letters = [0; max_rack_size], at: Int = index
  for position in reverse 0..Int(@all[index].hand.drawn) {
    letters[position] = @all[at].letter
    at = @all[at].parent
  }

  letters
}
