// Every beginning of a word that a rack can spell by itself. Those are the same at every anchor, so
// they're spelled once, and indexed by what an anchor knows.
import ./alphabet { Letter }
import ./graph { Block, Graph, Node }
import ./masks
import ./rack { Hand, Rack }
import ./rules { max_rack_size }

// The letters that a play has drawn so far, and then zeros.
pub type Letters = [Letter; max_rack_size]

pub data Stem { hand: Hand, node: Node, letters: Letters }

// A stem that can be followed by `letter`, which leads to `node`.
pub data Lead { stem: u32, node: Node, letter: Letter, size: u8 }

// A stem that's a whole word, and has a certain letter with so many tiles before and after it.
pub data Hook { stem: u32, before: u8, after: u8 }

// Both indexes have a list for each bit of a mask, so a large alphabet's letters share them.
pub type Stems {
  pub readonly all: List<Stem>,
  // Each list has the shortest stems first.
  pub readonly leads: List<List<Lead>>,
  // Each list is in order of `before`.
  pub readonly hooks: List<List<Hook>>,
}

// Leads are kept only for `lead_letters`, which has a mask for each page.
pub fn Stems.grow(graph: Graph, rack: Rack, max_size: Int, lead_letters: [u64]) -> Stems {
  var stems = Stems {
    all: [Stem { hand: rack.full, node: graph.root, letters: [0; max_rack_size] }],
    leads: List.filled(masks.page_size, List<Lead>()),
    hooks: List.filled(masks.page_size, List<Hook>()),
  }

  var words = List<u32>(), index: u32 = 0
  while Int(index) < stems.all.size {
    stem = stems.all[index]
    if stem.hand.drawn >= 2 and graph.ends_word(stem.node) { words.push(index) }
    var next = some(graph.first_block(stem.node))
    while next is some(block) {
      if stem.hand.drawn > 0 {
        stems.add_leads(graph, block, index, lead_letters[block.page()])
      }

      if Int(stem.hand.drawn) < max_size { stems.add_children(graph, block, rack, stem) }
      next = graph.next_block(block)
    }

    index += 1
  }

  stems.add_hooks(words)
  stems
}

inline fn Stems.add_children(edit self, graph: Graph, block: Block, rack: Rack, parent: Stem) {
  var candidates = block.letters & parent.hand.playable()
  while masks.pop_lowest(edit candidates) is some(bit) {
    hand = rack.draw(parent.hand, block.page(), bit) else continue
    node = graph.child_at(block, bit)
    graph.prefetch(node)
    @all.push(Stem { hand, node, letters: parent.letters })
    @all[@all.size - 1].letters[parent.hand.drawn] = masks.letter_at(block.page(), bit)
  }
}

inline fn Stems.add_leads(edit self, graph: Graph, block: Block, stem: u32, wanted: u64) {
  var candidates = block.letters & wanted
  size = @all[stem].hand.drawn
  while masks.pop_lowest(edit candidates) is some(bit) {
    letter = masks.letter_at(block.page(), bit)
    @leads[bit].push(Lead { stem, node: graph.child_at(block, bit), letter, size })
  }
}

// The words have to be in order of size.
fn Stems.add_hooks(edit self, words: [u32]) {
  for before in 0..max_rack_size {
    too_short = words.partition_point(stem => Int(@all[stem].hand.drawn) <= before)
    for stem in words[too_short..] {
      letter = @all[stem].letters[before]
      after = @all[stem].hand.drawn - u8(before) - 1
      @hooks[masks.bit_of(letter)].push(Hook { stem, before: u8(before), after })
    }
  }
}
