// Finds the letters that make a word with the tiles on either side of a square.
import cpu/simd
import ./graph { Graph, Node }
import ./masks { Code }
import ./rows

// The words of two letters, as two sets for each letter. Most crossing words start out as one tile,
// so this answers most questions.
pub type Pairs { pages: Size, before: List<u32>, after: List<u32> }

// The tables grow with the square of the alphabet, and this keeps them to 16 kB.
const max_pages = 8

// Returns none for a large alphabet.
pub fn Pairs.new(graph: Graph, codes: [Code], pages: Size) -> Pairs? {
  if pages > max_pages { return none }
  empty = List.filled(pages * masks.page_size * pages, u32(0))
  var pairs = Pairs { pages, before: empty, after: empty }
  for first in codes {
    node = graph.child(graph.root, first)
    if node.digits == 0 { continue }
    for second in codes {
      if not graph.child(node, second).ends_word() { continue }
      masks.add(edit pairs.before.chunk(second, pages), first)
      masks.add(edit pairs.after.chunk(first, pages), second)
    }
  }

  pairs
}

// One page of the set of letters that make a word with one tile.
pub fn Pairs.beside(self, tile: Code, is_before_tile: Bool, page: Size) -> u32 {
  (if is_before_tile { @before } else { @after })[Int(tile) * @pages + page]
}

// The children of one node, which all take each further step together.
pub type Candidates {
  parent_digits: u32,
  // Has a bit for each child, in order, that some word still goes through.
  alive: u32,
  // Where each of them has got to.
  digits: [u32; masks.page_size],
  links: [u32; masks.page_size],
}

pub inline fn Candidates.new(graph: Graph, parent: Node, wanted: u32) -> Candidates {
  children = graph.nodes[parent.first_child()..][..masks.page_size]
  var candidates = Candidates {
    parent_digits: parent.digits,
    alive: u32(simd.extract_bits(wanted, parent.digits)),
    digits: [0; masks.page_size],
    links: [0; masks.page_size],
  }

  for at in 0..masks.page_size {
    (candidates.digits[at], candidates.links[at]) = (children[at].digits, children[at].link)
  }

  candidates
}

pub fn Candidates.is_empty(self) -> Bool { @alive == 0 }

pub inline fn Candidates.step(edit self, graph: Graph, digit: masks.Digit) {
  bit = masks.only(digit)
  @alive &= rows.where_true_in_two(at => (@digits[at] & bit) != 0)
  for at in 0..masks.page_size {
    @links[at] = (@links[at] >> 1) + u32((@digits[at] & (bit - 1)).count_ones())
  }

  var left = @alive
  while masks.pop_lowest(edit left) is some(at) {
    node = graph.nodes[@links[at]]
    (@digits[at], @links[at]) = (node.digits, node.link)
  }
}

// The parent's digits that have led to the end of a word.
pub inline fn Candidates.words(self) -> u32 {
  ends = @alive & rows.where_true_in_two(at => (@links[at] & 1) != 0)
  u32(simd.deposit_bits(ends, @parent_digits))
}
