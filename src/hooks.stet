// Finds the letters that make a word with the tiles on either side of a square.
part proofs/hooks

import ./graph { Graph, Node, after_digit, after_path }
import ./masks { Code, set_in }
import ./rows

// The words of two letters, as two sets for each letter. Most crossing words start out as one tile,
// so this answers most questions.
pub type Pairs { pub readonly pages: Size, before: List<u32>, after: List<u32> }
  claim 1 <= @pages <= max_pages
  claim @before.size == @after.size == @pages * masks.page_size * @pages

// The tables grow with the square of the alphabet, and this keeps them to 16 kB.
const max_pages = 8

// Returns none for a large alphabet.
pub fn Pairs.new(graph: Graph, pages: Size) -> Pairs? {
  require pages >= 1

  claim if result is some(pairs) { pairs.pages == pages and pairs.are_from(graph) }

  if pages > max_pages { return none }
  (start, end) = (u32(pages - 1), u32(pages * masks.page_size))
  var before = List.filled(end * pages, u32(0)), after = List.filled(end * pages, u32(0))
  for first in start..end {
    invariant before.size == after.size == end * pages
    invariant are_pairs_below(graph, pages, before, after, first, 0)

    node = graph.child(graph.root, first)
    if node.digits == 0 {
      proof skips_first(graph, pages, before, after, first)
      continue
    }

    for second in start..end {
      invariant before.size == after.size == end * pages
      invariant are_pairs_below(graph, pages, before, after, first, second)

      if not graph.child(node, second).ends_word() { continue }
      add_to_table(edit before, pages, second, first)
      add_to_table(edit after, pages, first, second)
    }
  }

  Pairs { pages, before, after }
}

inline fn add_to_table(edit table: [u32], pages: Size, tile: Code, added: Code) {
  proved require 1 <= pages <= max_pages and table.size == pages * masks.page_size * pages
  proved require masks.is_letter(tile, pages) and masks.is_letter(added, pages)

  claim masks.is_with(set_in(old table, pages, tile), added, set_in(table, pages, tile))
  claim every other in 0..pages * masks.page_size {
    other == tile or set_in(table, pages, other) == set_in(old table, pages, other)
  }

  masks.add_to_small(edit table.chunk(tile, pages), added)
}

pub spec fn Pairs.are_from(self, graph: Graph) -> Bool {
  opaque
  every tile: Code {
    if masks.is_letter(tile, @pages) {
      are_hooks(@set_beside(tile, true), graph, graph.root, masks.path_of(tile))
        and are_hooks(@set_beside(tile, false), graph, graph.after_code(graph.root, tile), [])
    }
  }
}

pub spec fn Pairs.set_beside(self, tile: Code, is_before_tile: Bool) -> [u32] {
  set_in(if is_before_tile { @before } else { @after }, @pages, tile)
}

// One page of the set of letters that make a word with one tile.
pub fn Pairs.beside(self, tile: Code, is_before_tile: Bool, page: Size) -> u32 {
  claim if page < @pages { result == @set_beside(tile, is_before_tile)[page] }

  (if is_before_tile { @before } else { @after })[Int(tile) * @pages + page]
}

// Whether a set has just the letters that lead from a node, by the rest of a path, to a word's end.
pub spec fn are_hooks(set: [u32], graph: Graph, node: Node, rest: [u8]) -> Bool {
  masks.has_right_escapes(set) and every code: Code {
    if masks.is_letter(code, set.size) {
      masks.holds(set, code) == is_hook(code, graph, node, rest)
    }
  }
}

pub spec fn is_hook(code: Code, graph: Graph, node: Node, rest: [u8]) -> Bool {
  after_path(graph.nodes, graph.after_code(node, code), rest).ends_word()
}

// Whether a mask is one page of such a set, given the set's later pages.
pub spec fn is_page_of_hooks(
  mask: u32,
  page: Int,
  set: [u32],
  graph: Graph,
  node: Node,
  rest: [u8],
) -> Bool {
  0 <= page < set.size <= 4096 and every digit in 0..masks.page_size {
    code = page * masks.page_size + digit
    masks.has(mask, digit)
      == if code < set.size - 1 {
        set[code + 1] != 0
      } else {
        is_hook(u32(code), graph, node, rest)
      }
  }
}

// The children of one node, which all take each further step together. Each has its digit's lane.
pub type Candidates {
  // Has a bit for each child that some word still goes through.
  alive: u32,
  // Where each of them has got to.
  digits: [u32; masks.page_size],
  links: [u32; masks.page_size],
}

pub spec fn Candidates.node(self, at: masks.Digit) -> Node {
  if masks.has(@alive, at) { Node { digits: @digits[at], link: @links[at] } } else { Node {} }
}

pub inline fn Candidates.new(graph: Graph, parent: Node, wanted: u32) -> Candidates {
  claim every at in 0..masks.page_size {
    result.node(at)
      == if masks.has(wanted, at) { after_digit(graph.nodes, parent, at) } else { Node {} }
  }

  children = graph.nodes[parent.first_child()..][..masks.page_size]
  var digits = [u32(0); masks.page_size], links = [u32(0); masks.page_size]
  for at in 0..masks.page_size {
    (digits[at], links[at]) = (children[at].digits, children[at].link)
  }

  var candidates = Candidates { alive: wanted & parent.digits, digits, links }
  for at in 0..masks.page_size {
    rank = u32(masks.rank(parent.digits, at)) % masks.page_size
    (candidates.digits[at], candidates.links[at]) = (digits[rank], links[rank])
  }

  candidates
}

pub fn Candidates.is_empty(self) -> Bool { @alive == 0 }

// Takes the steps for a letter.
pub inline fn Candidates.pass(edit self, graph: Graph, code: Code) {
  claim every at in 0..masks.page_size { @node(at) == graph.after_code((old self).node(at), code) }

  masks.each_digit(code, digit => @step(graph, digit))
}

inline fn Candidates.step(edit self, graph: Graph, digit: masks.Digit) {
  claim every at in 0..masks.page_size {
    @node(at) == after_digit(graph.nodes, (old self).node(at), digit)
  }

  bit = masks.only(digit)
  @alive &= rows.where_true_in_two(at => (@digits[at] & bit) != 0)
  for at in 0..masks.page_size {
    @links[at] = (@links[at] >> 1) + u32((@digits[at] & (bit - 1)).count_ones())
  }

  spec indexes = @links
  var left = @alive
  while masks.pop_lowest(edit left) is some(at) {
    invariant every child in 0..masks.page_size {
      if masks.has(left, child) {
        masks.has(@alive, child) and @links[child] == indexes[child]
      } else {
        not masks.has(@alive, child) or graph.nodes.get(indexes[child]) == @node(child)
      }
    }

    node = graph.nodes[@links[at]]
    (@digits[at], @links[at]) = (node.digits, node.link)
  }
}

// The parent's digits that have led to the end of a word.
pub inline fn Candidates.words(self) -> u32 {
  claim every at in 0..masks.page_size { masks.has(result, at) == @node(at).ends_word() }

  @alive & rows.where_true_in_two(at => (@links[at] & 1) != 0)
}
