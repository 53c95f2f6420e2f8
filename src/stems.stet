// Every beginning of a word that a rack can spell by itself.
import ./alphabet { Letter }
import ./graph { Graph, Node }
import ./masks
import ./rack { Hand, Rack }
import ./rules { max_rack_size }

// `letter` is the stem's last, and `parent` is the index of the stem without it, if there is one.
pub data Stem { hand: Hand, node: Node, letter: Letter, parent: Size? }

// The stems are in order of size, so those that fit before an anchor come first.
pub type Stems { pub readonly all: List<Stem> = [] }

pub fn Stems.grow(graph: Graph, rack: Rack, max_size: Int) -> Stems {
  var stems = Stems {}, index: Size = 0
  stems.add_children(graph, rack, graph.root, rack.full, none)
  while stems.all.get(index) is some(stem) and Int(stem.hand.drawn) < max_size {
    stems.add_children(graph, rack, stem.node, stem.hand, index)
    index += 1
  }

  stems
}

fn Stems.add_children(edit self, graph: Graph, rack: Rack, node: Node, hand: Hand, parent: Size?) {
  var next = some(graph.first_block(node))
  while next is some(block) {
    var candidates = block.letters & hand.playable()
    while masks.pop_lowest(edit candidates) is some(bit) {
      rest = rack.draw(hand, block.page(), bit) else continue
      letter = masks.letter_at(block.page(), bit)
      @all.push(Stem { hand: rest, node: graph.child_at(block, bit), letter, parent })
    }

    next = graph.next_block(block)
  }
}

// How many stems have at most this many tiles.
pub fn Stems.count_up_to(self, size: Int) -> Size {
  @all.partition_point(stem => Int(stem.hand.drawn) <= size)
}

// Writes a stem's letters at the start of `letters`.
pub fn Stems.spell(self, index: Size, edit letters: [Letter; max_rack_size]) {
  var next = some(index)
  while next is some(at) {
    letters[@all[at].hand.drawn - 1] = @all[at].letter
    next = @all[at].parent
  }
}
