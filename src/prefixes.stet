// Beginnings of words, which are extended through the graph a whole batch at a time.
//
// A prefix is a node, a hand and a trail, which is the codes of the tiles that it has drawn. Each
// of those is kept in its own column, so that one vector holds it for 16 prefixes.
//
// A step has three parts. `follow` or `draw` works out where the new prefixes' nodes are, `fetch`
// reads those from the graph, and `sift` drops the prefixes that can't go on. Other batches are
// worked on between the last two, so a read that misses the cache holds little up.
//
// This file has the stack and `fetch`. In prefixes/, the other three have a file each, columns.stet
// has the helpers that they write with, and terms.stet has the words that their claims use. To read
// a file without its proofs, run `stet doc FILE --code`.
part prefixes/columns, prefixes/draw, prefixes/follow, prefixes/sift, prefixes/terms
part proofs/drawing, proofs/prefixes

import cpu/filters
import cpu/simd512
import ./graph { Graph, Node, after_digit }
import ./masks { Code, Digit }
import ./rack { Drawn, Rack, Slots, TileCount }
import ./rows { Row, lanes }
import ./rules { max_rack_size }

// Prefixes that have drawn the same number of tiles. Dead ends fill up its last row.
pub data Batch { start: Size, end: Size, drawn: TileCount }

// A code has at least the five bits of a digit, and they all fit in a u32.
type Shift = Int where 0 <= it <= 27

// Where a drawn tile's code is in a trail.
data Field { column: Drawn = 0, shift: Shift = 0 }

// A stack of batches.
pub type Prefixes {
  graph: [Node],
  rack: read Rack,
  code_mask: u32,
  fields: [Field; max_rack_size],
  // The columns are all as long as each other, and are in use up to `size`. A node is first an
  // index in `links`, then an item of `nodes`, and once it's sifted, the two halves of that.
  nodes: List<Node>,
  digits: List<u32>,
  links: List<u32>,
  hands: List<u32>,
  // A trail takes as many columns as its codes need, which for most prefixes is one.
  trails: List<List<u32>>,
  pub readonly size: Size = 0,
}
  claim @graph.first() == Node {} and @size % lanes == 0
  claim @nodes.size == @digits.size == @links.size == @hands.size
  claim every column in @trails { column.size == @digits.size }
  claim @code_mask >= 31 and (@code_mask & (@code_mask +% 1)) == 0 and @code_mask < 1 << 20
  claim are_apart(@fields, @rack.size, @code_mask.count_ones())
  claim every field in @fields { field.column < @trails.size }

// The columns grow by this much more than they have to.
const growth = 1024

pub fn Prefixes.new(graph: Graph, rack: Rack, pages: Size) -> Prefixes {
  require 1 <= pages <= 4096

  claim result.is_for(graph.nodes, pages, rack.size) and result.size == 0

  code_size = (pages * masks.page_size - 1).bit_width()
  per_column = 32 / code_size
  var fields = [Field {}; max_rack_size]
  prove 5 <= code_size <= 17
  for drawn in 0..rack.size {
    invariant are_apart(fields, drawn, code_size)
    invariant every tile in 0..drawn {
      fields[tile].column == tile / per_column
        and fields[tile].shift == tile % per_column * code_size
    }

    invariant every field in fields { field.column < max(rack.size.ceil_div(per_column), 1) }

    fields[drawn] = Field { column: drawn / per_column, shift: drawn % per_column * code_size }
  }

  // Each blank makes about five times as many prefixes. Room that isn't used costs next to nothing.
  expected = min(graph.nodes.size, 10_000 * 5.pow(min(rack.blanks.count_ones(), 2)))
  Prefixes {
    graph: graph.nodes,
    rack,
    code_mask: (u32(1) << code_size) - 1,
    fields,
    nodes: new_column(Node {}, expected),
    digits: new_column(u32(0), expected),
    links: new_column(u32(0), expected),
    hands: new_column(u32(0), expected),
    trails: List.filled_by(
      max(rack.size.ceil_div(per_column), 1),
      _ => new_column(u32(0), expected),
    ),
  }
}

fn new_column<T: Plain>(zero: T, expected: Size) -> List<T> {
  claim result.size == growth

  var column = List<T>()
  column.reserve_exact(expected + growth)
  column.grow_to(growth, zero)
  column
}

// Returns a batch of one prefix, which has drawn nothing.
pub inline fn Prefixes.start(edit self, node: Node) -> Batch {
  claim @has_added(old self, result) and result.drawn == 0 and are_distinct(@fetched(result))
  claim every entry in @fetched(result) { entry is not some(prefix) or prefix.node == node }

  start = @size
  @make_room(start)
  @nodes[start..start + lanes].fill(Node {})
  (@nodes[start], @hands[start], @size) = (node, @rack.full_hand(), start + lanes)
  Batch { start, end: @size, drawn: 0 }
}

pub fn Prefixes.truncate(edit self, size: Size) {
  proved require size % lanes == 0

  claim @size == size and @keeps(old self, 0, size)

  @size = size
}

// Makes room for prefixes up to `end`, and for one more row, since a step always writes a whole
// one.
inline fn Prefixes.make_room(edit self, end: Int) {
  claim @has_grown(old self)

  if end > @digits.size - lanes { @grow(end + lanes) }
}

fn Prefixes.grow(edit self, needed: Size) {
  claim @has_grown(old self)

  capacity = needed + growth
  @nodes.grow_to(capacity, Node {})
  @digits.grow_to(capacity, 0)
  @links.grow_to(capacity, 0)
  @hands.grow_to(capacity, 0)
  for edit column in @trails { column.grow_to(capacity, 0) }
}

// The index of the child that comes after those with the `lower` digits.
inline fn child_index(digits: u32, link: u32, lower: u32) -> u32 {
  Node { link }.first_child() + u32((digits & lower).count_ones())
}

// Reads the nodes of the new prefixes up to `end`, and makes a batch of them.
pub inline fn Prefixes.fetch(edit self, end: Size, drawn: TileCount) -> Batch {
  proved require @size <= end and drawn <= @rack.size

  claim @has_added(old self, result) and result.drawn == drawn
  claim is_padded((old self).unfetched(Batch { start: old @size, end, drawn }), @fetched(result))

  // The graph's first node is a dead end, so links of 0 fill up the last row.
  start = @size
  rows.store(edit @links, end, [0; lanes])
  var at: Int = start
  while at < end {
    invariant start <= at <= end.round_up(lanes) and at % lanes == 0
    invariant every other in 0..start { @node_at(other) == (old self).node_at(other) }
    invariant every done in start..at { @node_at(done) == @unfetched_node(done) }

    indexes = @links[at..at + lanes]
    edit nodes = @nodes[at..at + lanes]

    // The compiler doesn't unroll this by itself.
    for lane in 0..lanes by 4 {
      nodes[lane] = @graph[indexes[lane]]
      nodes[lane + 1] = @graph[indexes[lane + 1]]
      nodes[lane + 2] = @graph[indexes[lane + 2]]
      nodes[lane + 3] = @graph[indexes[lane + 3]]
    }

    at += lanes
  }

  @size = end.round_up(lanes)

  Batch { start, end: @size, drawn }
}

pub inline fn Prefixes.hands_at(self, at: Size) -> Row {
  claim every lane in 0..lanes { result[lane] == @hand_at(at + lane) }

  rows.load(@hands, at)
}

// The code of one of the tiles that each of a row of prefixes drew. A lane that isn't in use has a
// leftover, which is still a code of some page.
pub inline fn Prefixes.codes_at(self, at: Size, tile: Drawn) -> Row {
  claim every lane in 0..lanes { result[lane] == @code_at(at + lane, tile) }

  field = @fields[tile]
  trails = rows.load(@trails[field.column], at)
  rows.of(lane => (trails[lane] >> field.shift) & @code_mask)
}
