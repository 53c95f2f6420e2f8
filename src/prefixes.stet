// Beginnings of words, which are extended through the graph a whole batch at a time.
//
// A prefix is a node, a hand and a trail, which is the codes of the tiles that it has drawn. Each
// of those is kept in its own column, so that one vector holds it for 16 prefixes.
//
// A step has three parts. `follow` or `draw` works out where the new prefixes' nodes are, `fetch`
// reads those from the graph, and `sift` drops the prefixes that can't go on. Other batches are
// worked on between the last two, so a read that misses the cache holds little up.
import cpu/filters
import cpu/simd512
import ./graph { Graph, Node }
import ./masks { Digit }
import ./rack { Drawn, Rack, Slots, TileCount }
import ./rows { Row, lanes }
import ./rules { max_rack_size }

// Prefixes that have drawn the same number of tiles. Dead ends fill up its last row.
pub data Batch { start: Size, end: Size, drawn: TileCount }

// What may come next on one page: the digits that a new tile can be, and those of the board's.
pub data Outlook { page: Size, allowed: u32, tiles: u32 }

pub data Sifted {
  batch: Batch,
  // Every digit that leads out of any of the nodes.
  digits: u32,
  // The prefixes that are whole words are copied to the top of the stack, from its size up to here.
  // They last until the next batch is made.
  words_end: Size,
}

// A code has at least the five bits of a digit, and they all fit in a u32.
type Shift = Int where 0 <= it <= 27

// Where a drawn tile's code is in a trail.
data Field { column: Drawn = 0, shift: Shift = 0 }

// A stack of batches.
pub type Prefixes {
  graph: [Node],
  rack: read Rack,
  code_mask: u32,
  fields: [Field; max_rack_size],
  // The columns are all as long as each other, and are in use up to `size`. A node is first an
  // index in `links`, then an item of `nodes`, and once it's sifted, the two halves of that.
  nodes: List<Node>,
  digits: List<u32>,
  links: List<u32>,
  hands: List<u32>,
  // A trail takes as many columns as its codes need, which for most prefixes is one.
  trails: List<List<u32>>,
  pub readonly size: Size = 0,
}

// The columns grow by this much more than they have to.
const growth = 1024

pub fn Prefixes.new(graph: Graph, rack: Rack, pages: Size) -> Prefixes {
  code_size = (pages * masks.page_size - 1).bit_width()
  per_column = 32 / code_size
  var fields = [Field {}; max_rack_size]
  for drawn in 0..rack.size {
    fields[drawn] = Field { column: drawn / per_column, shift: drawn % per_column * code_size }
  }

  // Each blank makes about five times as many prefixes. Room that isn't used costs next to nothing.
  expected = min(graph.nodes.size, 10_000 * 5.pow(min(rack.blanks.count_ones(), 2)))
  Prefixes {
    graph: graph.nodes,
    rack,
    code_mask: (u32(1) << code_size) - 1,
    fields,
    nodes: new_column(Node {}, expected),
    digits: new_column(u32(0), expected),
    links: new_column(u32(0), expected),
    hands: new_column(u32(0), expected),
    trails: List.filled_by(
      max(rack.size.ceil_div(per_column), 1),
      _ => new_column(u32(0), expected),
    ),
  }
}

fn new_column<T: Plain>(zero: T, expected: Size) -> List<T> {
  var column = List<T>()
  column.reserve_exact(expected + growth)
  column.grow_to(growth, zero)
  column
}

// Returns a batch of one prefix, which has drawn nothing.
pub inline fn Prefixes.start(edit self, node: Node) -> Batch {
  start = @size
  @make_room(start)
  @nodes[start..start + lanes].fill(Node {})
  (@nodes[start], @hands[start], @size) = (node, @rack.full_hand(), start + lanes)
  Batch { start, end: @size, drawn: 0 }
}

pub fn Prefixes.truncate(edit self, size: Size) { @size = size }

// Makes room for prefixes up to `end`, and for one more row.
inline fn Prefixes.make_room(edit self, end: Int) {
  if end > @digits.size - lanes { @grow(end + lanes) }
}

fn Prefixes.grow(edit self, needed: Size) {
  capacity = needed + growth
  @nodes.grow_to(capacity, Node {})
  @digits.grow_to(capacity, 0)
  @links.grow_to(capacity, 0)
  @hands.grow_to(capacity, 0)
  for edit column in @trails { column.grow_to(capacity, 0) }
}

// Passes the last column that's in use, and those before it. The usual case gets its own copy of
// the work, with no loop over earlier columns.
inline fn with_trails(
  edit trails: [List<u32>],
  last: Drawn,
  size: Size,
  work: fn(edit [u32], edit [List<u32>]),
) {
  if last == 0 {
    work(edit trails[0][..size], edit trails[..0])
  } else {
    work(edit trails[last][..size], edit trails[..last])
  }
}

inline fn Prefixes.last_trail(self, drawn: TileCount) -> Drawn { @fields[max(drawn - 1, 0)].column }

// Writes the chosen lanes one after another, and spoils the rest of a row.
inline fn put(edit column: [u32], at: Int, row: Row, chosen: u16) {
  _ = filters.append_selected_u32(row, chosen, edit column, at)
}

inline fn copy_row(edit column: [u32], from: Int, to: Int, chosen: u16) {
  put(edit column, to, rows.load(column, from), chosen)
}

// The index of the child that comes after those with the `lower` digits.
inline fn child_index(digits: u32, link: u32, lower: u32) -> u32 {
  Node { link }.first_child() + u32((digits & lower).count_ones())
}

// Makes a batch of the sifted prefixes that go on with a digit, which isn't drawn from the rack.
pub simd fn Prefixes.follow(edit self, batch: Batch, digit: Digit) -> Batch {
  simd512.enable()
  @make_room(@size + batch.end - batch.start)
  (bit, lower) = (masks.only(digit), masks.below(digit))
  (all_digits, last) = (@digits[..], @last_trail(batch.drawn))
  edit links = @links[..all_digits.size]
  edit hands = @hands[..all_digits.size]
  var end: Int = @size
  with_trails(edit @trails, last, all_digits.size, (edit trails, edit earlier) => {
    for at in batch.start..batch.end by lanes {
      digits = rows.load(all_digits, at)
      parents = rows.load(links, at)
      chosen = rows.where_true(lane => (digits[lane] & bit) != 0)
      put(edit links, end, rows.of(lane => child_index(digits[lane], parents[lane], lower)), chosen)
      copy_row(edit hands, at, end, chosen)
      copy_row(edit trails, at, end, chosen)
      for edit column in earlier { copy_row(edit column, at, end, chosen) }
      end += chosen.count_ones()
    }
  })

  @fetch(end, batch.drawn)
}

// The most prefixes that one row can lead to.
const most_per_row = lanes * (max_rack_size + masks.page_size)

// Adds each way to extend the sifted prefixes by a tile from the rack, as one of a page's `allowed`
// letters. The new ones go from `from` up to the result, and aren't a batch until they're fetched.
pub simd fn Prefixes.draw(edit self, batch: Batch, page: Size, allowed: u32, from: Size) -> Size {
  simd512.enable()
  drawn: Drawn = batch.drawn
  Field { column: last, shift } = @fields[drawn]
  page_code = masks.code_at(page, 0) << shift
  (tiles, lettered, blanks) = (@rack.page(page), allowed & @rack.letters[page], @rack.blanks)
  var end: Int = from, at: Int = batch.start
  while at < batch.end {
    @make_room(end + most_per_row)
    digits = @digits[..]
    edit links = @links[..digits.size]
    edit hands = @hands[..digits.size]
    with_trails(edit @trails, last, digits.size, (edit trails, edit earlier) => {
      while at < batch.end and end <= digits.size - lanes - most_per_row {
        old_trails = rows.load(trails, at)
        parents = Parents {
          at,
          digits: rows.load(digits, at),
          links: rows.load(links, at),
          hands: rows.load(hands, at),
          trails: rows.of(lane => (old_trails[lane] & masks.below(shift)) | page_code),
          shift,
        }

        end = parents.draw_lettered(
          tiles,
          lettered,
          end,
          edit links,
          edit hands,
          edit trails,
          edit earlier,
        )
        end = parents.draw_blanks(
          blanks,
          drawn,
          allowed,
          end,
          edit links,
          edit hands,
          edit trails,
          edit earlier,
        )
        at += lanes
      }
    })
  }

  end
}

// The row of prefixes from `at` on. Each trail already has the next code's page, and lacks only its
// digit, which goes at `shift`.
data Parents { at: Int, digits: Row, links: Row, hands: Row, trails: Row, shift: Shift }

// Tries each letter on the whole row.
inline fn Parents.draw_lettered(
  self,
  tiles: rack.Page,
  letters: u32,
  from: Int,
  edit links: [u32],
  edit hands: [u32],
  edit trails: [u32],
  edit earlier: [List<u32>],
) -> Int {
  var end = from, left = letters
  while masks.pop_lowest(edit left) is some(digit) {
    (bit, slots, shifted) = (masks.only(digit), tiles.slots_with(digit), u32(digit) << @shift)
    chosen = rows.where_true(lane => ((@digits[lane] & bit) != 0) & rack.holds(@hands[lane], slots))
    children = rows.of(lane => child_index(@digits[lane], @links[lane], bit - 1))
    put(edit links, end, children, chosen)
    put(edit hands, end, rows.of(lane => rack.draw(@hands[lane], slots)), chosen)
    put(edit trails, end, rows.of(lane => @trails[lane] | shifted), chosen)
    for edit column in earlier { copy_row(edit column, @at, end, chosen) }
    end += chosen.count_ones()
  }

  end
}

// Takes one prefix at a time, and tries its blank as a whole row of letters.
inline fn Parents.draw_blanks(
  self,
  blanks: Slots,
  drawn: Drawn,
  allowed: u32,
  from: Int,
  edit links: [u32],
  edit hands: [u32],
  edit trails: [u32],
  edit earlier: [List<u32>],
) -> Int {
  var holders =
    rows.where_true(lane => ((@digits[lane] & allowed) != 0) & rack.holds(@hands[lane], blanks))
  if holders == 0 { return from }
  new_hands = rows.of(lane => rack.draw_blank(@hands[lane], blanks, drawn))
  var end = from
  while rows.pop_lowest(edit holders) is some(holder) {
    (digits, link, trail) = (@digits[holder], @links[holder], @trails[holder])
    for half in 0..2 {
      first = half * lanes
      chosen = u16(((digits & allowed) >> first) & 0xffff)
      children = rows.of(lane => child_index(digits, link, masks.below(first + lane)))
      put(edit links, end, children, chosen)
      rows.store(edit hands, end, [new_hands[holder]; lanes])
      put(edit trails, end, rows.of(lane => trail | (u32(first + lane) << @shift)), chosen)
      for edit column in earlier { rows.store(edit column, end, [column[@at + holder]; lanes]) }
      end += chosen.count_ones()
    }
  }

  end
}

// Makes a batch of the new prefixes up to `end`.
pub inline fn Prefixes.fetch(edit self, end: Size, drawn: TileCount) -> Batch {
  start = @size
  rows.store(edit @links, end, [0; lanes])
  for at in start..end by lanes {
    indexes = @links[at..at + lanes]
    edit nodes = @nodes[at..at + lanes]

    // The compiler doesn't unroll this by itself.
    for lane in 0..lanes by 4 {
      nodes[lane] = @graph[indexes[lane]]
      nodes[lane + 1] = @graph[indexes[lane + 1]]
      nodes[lane + 2] = @graph[indexes[lane + 2]]
      nodes[lane + 3] = @graph[indexes[lane + 3]]
    }
  }

  @size = end.round_up(lanes)
  Batch { start, end: @size, drawn }
}

// Keeps the prefixes that can go on, and picks out the words. About half of the prefixes have just
// come to a dead end, and this is the cheapest place to drop them.
pub simd fn Prefixes.sift(edit self, batch: Batch, outlook: Outlook) -> Sifted {
  require batch.start < batch.end

  simd512.enable()
  @make_room(@size + batch.end - batch.start)
  (tiles, blanks, last) = (@rack.page(outlook.page), @rack.blanks, @last_trail(batch.drawn))
  size = @nodes.size
  all_nodes = @nodes[..]
  edit all_digits = @digits[..size]
  edit all_links = @links[..size]
  edit all_hands = @hands[..size]
  var end: Int = batch.start, words_end: Int = @size, seen: Row = [0; lanes]
  with_trails(edit @trails, last, size, (edit all_trails, edit earlier) => {
    for at in batch.start..batch.end by lanes {
      nodes = all_nodes[at..at + lanes]
      digits = rows.of(lane => nodes[lane].digits)
      links = rows.of(lane => nodes[lane].link)
      hands = rows.load(all_hands, at)
      trails = rows.load(all_trails, at)

      words = rows.where_true(lane => Node { link: links[lane] }.ends_word())
      put(edit all_hands, words_end, hands, words)
      put(edit all_trails, words_end, trails, words)
      for edit column in earlier { copy_row(edit column, at, words_end, words) }
      words_end += words.count_ones()

      held = tiles.held(hands)
      playable =
        rows.of(lane => if rack.holds(hands[lane], blanks) { masks.every_code } else { held[lane] })
      next = rows.of(lane => digits[lane] & ((playable[lane] & outlook.allowed) | outlook.tiles))
      kept = rows.where_true(lane => next[lane] != 0)
      put(edit all_digits, end, digits, kept)
      put(edit all_links, end, links, kept)
      put(edit all_hands, end, hands, kept)
      put(edit all_trails, end, trails, kept)
      for edit column in earlier { copy_row(edit column, at, end, kept) }
      end += kept.count_ones()
      seen = rows.of(lane => seen[lane] | next[lane])
    }
  })

  // The rest of the last row has to be dead ends, and the next batch may start right after it.
  last_row = min(end.round_down(lanes), batch.end - lanes)
  (row, used) = (rows.load(all_digits, last_row), u32(end - last_row))
  padded = rows.of(lane => if u32(lane) < used { row[lane] } else { 0 })
  rows.store(edit all_digits, last_row, padded)

  var digits: u32 = 0
  for lane in 0..lanes { digits |= seen[lane] }
  Sifted { batch: Batch { ..batch, end: end.round_up(lanes) }, digits, words_end }
}

pub inline fn Prefixes.hands_at(self, at: Size) -> Row { rows.load(@hands, at) }

// The code of one of the tiles that each of a row of prefixes drew. A lane that isn't in use has a
// leftover, which is still a code of some page.
pub inline fn Prefixes.codes_at(self, at: Size, tile: Drawn) -> Row {
  field = @fields[tile]
  trails = rows.load(@trails[field.column], at)
  rows.of(lane => (trails[lane] >> field.shift) & @code_mask)
}
