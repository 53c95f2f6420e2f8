// Beginnings of words, which are extended through the graph a whole batch at a time.
//
// A prefix is a node, a hand and a trail, which is the codes of the tiles that it has drawn. Each
// of those is kept in its own column, so that one vector holds it for 16 prefixes.
//
// A step has three parts. `follow` or `draw` works out where the new prefixes' nodes are, `fetch`
// reads those from the graph, and `sift` drops the prefixes that can't go on. Other batches are
// worked on between the last two, so a read that misses the cache holds little up.
part proofs/drawing, proofs/prefixes

import cpu/filters
import cpu/simd512
import ./graph { Graph, Node, after_digit }
import ./masks { Code, Digit }
import ./rack { Drawn, Rack, Slots, TileCount }
import ./rows { Row, lanes }
import ./rules { max_rack_size }

// Prefixes that have drawn the same number of tiles. Dead ends fill up its last row.
pub data Batch { start: Size, end: Size, drawn: TileCount }

pub spec fn Batch.is_apart_from(self, other: Batch) -> Bool {
  @end <= other.start or other.end <= @start
}

pub spec fn Batch.is_in_or_above(self, other: Batch, floor: Int) -> Bool {
  (other.start <= @start and @end <= other.end) or @start >= floor
}

// What may come next on one page: the digits that a new tile can be, and those of the board's.
pub data Outlook { page: Size, allowed: u32, tiles: u32 }

pub data Sifted {
  batch: Batch,
  // Every digit that leads out of any of the nodes.
  digits: u32,
  // The prefixes that are whole words are copied to the top of the stack, from its size up to here.
  // They last until the next batch is made.
  words_end: Size,
}

// A code has at least the five bits of a digit, and they all fit in a u32.
type Shift = Int where 0 <= it <= 27

// Where a drawn tile's code is in a trail.
data Field { column: Drawn = 0, shift: Shift = 0 }

// A stack of batches.
pub type Prefixes {
  graph: [Node],
  rack: read Rack,
  code_mask: u32,
  fields: [Field; max_rack_size],
  // The columns are all as long as each other, and are in use up to `size`. A node is first an
  // index in `links`, then an item of `nodes`, and once it's sifted, the two halves of that.
  nodes: List<Node>,
  digits: List<u32>,
  links: List<u32>,
  hands: List<u32>,
  // A trail takes as many columns as its codes need, which for most prefixes is one.
  trails: List<List<u32>>,
  pub readonly size: Size = 0,
}
  claim @graph.first() == Node {} and @size % lanes == 0
  claim @nodes.size == @digits.size == @links.size == @hands.size
  claim every column in @trails { column.size == @digits.size }
  claim @code_mask >= 31 and (@code_mask & (@code_mask +% 1)) == 0 and @code_mask < 1 << 20
  claim are_apart(@fields, @rack.size, @code_mask.count_ones())
  claim every field in @fields { field.column < @trails.size }

// The claims see a batch as a list of these, with none for each dead end. A prefix is clean if its
// hand marks no blank that it has yet to draw.
pub spec data Prefix { node: Node, draws: List<Draw>, is_clean: Bool }

pub spec data Draw { code: Code, is_blank: Bool }

pub spec fn Prefixes.fetched(self, batch: Batch) -> [Prefix?] {
  range_list(batch.start, batch.end).map(at => @prefix_at(at, batch.drawn, @node_at(at)))
}

pub spec fn Prefixes.sifted(self, batch: Batch) -> [Prefix?] {
  range_list(batch.start, batch.end).map(at => @prefix_at(at, batch.drawn, @sifted_node(at)))
}

pub spec fn Prefixes.unfetched(self, batch: Batch) -> [Prefix?] {
  range_list(batch.start, batch.end).map(at => @prefix_at(at, batch.drawn, @unfetched_node(at)))
}

pub spec fn Prefixes.draws_at(self, at: Int, drawn: TileCount) -> [Draw] {
  range_list(0, drawn).map(tile => Draw {
    code: @code_at(at, tile),
    is_blank: (item(@hands, at) & rack.blank_bit(tile)) != 0,
  })
}

pub spec fn Prefixes.word_draws(self, start: Int, end: Int, drawn: TileCount) -> [List<Draw>] {
  range_list(start, end).map(at => @draws_at(at, drawn))
}

// Whether no two prefixes have drawn the same tiles.
pub spec fn are_distinct(prefixes: [Prefix?]) -> Bool {
  opaque
  every later, entry in prefixes {
    if entry is some(prefix) {
      prefix.is_clean and every index in 0..later {
        prefixes[index] is not some(other) or other.draws != prefix.draws
      }
    }
  }
}

pub spec fn Prefixes.has(self, batch: Batch) -> Bool {
  batch.start % lanes == 0
    and batch.end % lanes == 0
    and batch.start <= batch.end <= @size
    and batch.drawn <= @rack.size
}

pub spec fn Prefixes.is_for(self, nodes: [Node], pages: Int, tile_count: Int) -> Bool {
  identical(@graph, nodes)
    and pages * masks.page_size - 1 <= @code_mask
    and @rack.size == tile_count
}

pub spec fn Prefixes.graph_nodes(self) -> [Node] { @graph }

// Whether the stack has only grown, apart from changes from `start` up to `end`.
pub spec fn Prefixes.changes_only(self, earlier: Prefixes, start: Int, end: Int) -> Bool {
  @is_like(earlier)
    and @size >= earlier.size
    and every at in 0..earlier.size { start <= at < end or @is_same_at(earlier, at) }
}

// Whether the columns are as they were, from `start` up to `end`.
pub spec fn Prefixes.keeps(self, earlier: Prefixes, start: Int, end: Int) -> Bool {
  @is_like(earlier) and every at in start..end { @is_same_at(earlier, at) }
}

// The columns grow by this much more than they have to.
const growth = 1024

pub fn Prefixes.new(graph: Graph, rack: Rack, pages: Size) -> Prefixes {
  require 1 <= pages <= 4096

  claim result.is_for(graph.nodes, pages, rack.size) and result.size == 0

  code_size = (pages * masks.page_size - 1).bit_width()
  per_column = 32 / code_size
  var fields = [Field {}; max_rack_size]
  prove 5 <= code_size <= 17
  for drawn in 0..rack.size {
    invariant are_apart(fields, drawn, code_size)
    invariant every tile in 0..drawn {
      fields[tile].column == tile / per_column
        and fields[tile].shift == tile % per_column * code_size
    }

    invariant every field in fields { field.column < max(rack.size.ceil_div(per_column), 1) }

    fields[drawn] = Field { column: drawn / per_column, shift: drawn % per_column * code_size }
  }

  // Each blank makes about five times as many prefixes. Room that isn't used costs next to nothing.
  expected = min(graph.nodes.size, 10_000 * 5.pow(min(rack.blanks.count_ones(), 2)))
  Prefixes {
    graph: graph.nodes,
    rack,
    code_mask: (u32(1) << code_size) - 1,
    fields,
    nodes: new_column(Node {}, expected),
    digits: new_column(u32(0), expected),
    links: new_column(u32(0), expected),
    hands: new_column(u32(0), expected),
    trails: List.filled_by(
      max(rack.size.ceil_div(per_column), 1),
      _ => new_column(u32(0), expected),
    ),
  }
}

fn new_column<T: Plain>(zero: T, expected: Size) -> List<T> {
  claim result.size == growth

  var column = List<T>()
  column.reserve_exact(expected + growth)
  column.grow_to(growth, zero)
  column
}

// Returns a batch of one prefix, which has drawn nothing.
pub inline fn Prefixes.start(edit self, node: Node) -> Batch {
  claim @has_added(old self, result) and result.drawn == 0 and are_distinct(@fetched(result))
  claim every entry in @fetched(result) { entry is not some(prefix) or prefix.node == node }

  start = @size
  @make_room(start)
  @nodes[start..start + lanes].fill(Node {})
  (@nodes[start], @hands[start], @size) = (node, @rack.full_hand(), start + lanes)
  Batch { start, end: @size, drawn: 0 }
}

// Whether the only change was to add this batch.
pub spec fn Prefixes.has_added(self, earlier: Prefixes, batch: Batch) -> Bool {
  @keeps(earlier, 0, earlier.size) and @has(batch) and batch.start == earlier.size
}

pub fn Prefixes.truncate(edit self, size: Size) {
  proved require size % lanes == 0

  claim @size == size and @keeps(old self, 0, size)

  @size = size
}

// Makes room for prefixes up to `end`, and for one more row.
inline fn Prefixes.make_room(edit self, end: Int) {
  claim @has_grown(old self)

  if end > @digits.size - lanes { @grow(end + lanes) }
}

fn Prefixes.grow(edit self, needed: Size) {
  claim @has_grown(old self)

  capacity = needed + growth
  @nodes.grow_to(capacity, Node {})
  @digits.grow_to(capacity, 0)
  @links.grow_to(capacity, 0)
  @hands.grow_to(capacity, 0)
  for edit column in @trails { column.grow_to(capacity, 0) }
}

// Passes the last column that's in use, and those before it. The usual case gets its own copy of
// the work, with no loop over earlier columns.
inline fn with_trails(
  edit trails: [List<u32>],
  last: Drawn,
  size: Size,
  work: fn(edit [u32], edit [List<u32>]),
) {
  if last == 0 {
    work(edit trails[0][..size], edit trails[..0])
  } else {
    work(edit trails[last][..size], edit trails[..last])
  }
}

inline fn Prefixes.last_trail(self, drawn: TileCount) -> Drawn { @fields[max(drawn - 1, 0)].column }

// Writes the chosen lanes one after another, and spoils the rest of a row.
inline fn put(edit column: [u32], at: Int, row: Row, chosen: u16) {
  claim every index, lane in rows.lanes_in(chosen) { item(column, at + index) == row[lane] }
  claim every other: Int {
    at <= other < at + lanes or item(column, other) == item(old column, other)
  }

  _ = filters.append_selected_u32(row, chosen, edit column, at)
}

// Writes the chosen lanes of new hands and trails. Their earlier columns are those of the row
// `from`.
inline fn put_records(
  edit hands: [u32],
  edit trails: [u32],
  edit earlier: [List<u32>],
  from: Int,
  to: Int,
  new_hands: Row,
  new_trails: Row,
  chosen: u16,
) {
  spec was = columns(old hands, old trails, old earlier)
  claim columns(hands, trails, earlier).differ_in_row(was, to)
  claim every index, lane in rows.lanes_in(chosen) {
    columns(hands, trails, earlier).record(to + index)
      == Record { ..was.record(from + lane), hand: new_hands[lane], last: new_trails[lane] }
  }

  put(edit hands, to, new_hands, chosen)
  put(edit trails, to, new_trails, chosen)
  for at, edit column in earlier {
    invariant every done in 0..at {
      earlier[done].size == was.earlier[done].size
        and (every other: Int {
          to <= other < to + lanes or item(earlier[done], other) == item(was.earlier[done], other)
        })
        and every index, lane in rows.lanes_in(chosen) {
          item(earlier[done], to + index) == item(was.earlier[done], from + lane)
        }
    }

    put(edit column, to, rows.load(column, from), chosen)
  }
}

// The same, for new trails that all come from the one prefix at `from`.
inline fn put_copies(
  edit hands: [u32],
  edit trails: [u32],
  edit earlier: [List<u32>],
  from: Int,
  to: Int,
  new_hand: u32,
  new_trails: Row,
  chosen: u16,
) {
  spec was = columns(old hands, old trails, old earlier)
  claim columns(hands, trails, earlier).differ_in_row(was, to)
  claim every index, lane in rows.lanes_in(chosen) {
    columns(hands, trails, earlier).record(to + index)
      == Record { ..was.record(from), hand: new_hand, last: new_trails[lane] }
  }

  rows.store(edit hands, to, [new_hand; lanes])
  put(edit trails, to, new_trails, chosen)
  for at, edit column in earlier {
    invariant every done in 0..at {
      earlier[done].size == was.earlier[done].size and every other: Int {
        item(earlier[done], other)
          == item(was.earlier[done], if to <= other < to + lanes { from } else { other })
      }
    }

    rows.store(edit column, to, [column[from]; lanes])
  }
}

// The index of the child that comes after those with the `lower` digits.
inline fn child_index(digits: u32, link: u32, lower: u32) -> u32 {
  Node { link }.first_child() + u32((digits & lower).count_ones())
}

// Makes a batch of the sifted prefixes that go on with a digit, which isn't drawn from the rack.
pub simd fn Prefixes.follow(edit self, batch: Batch, digit: Digit) -> Batch {
  proved require @has(batch)

  spec parents = (old self).sifted(batch)
  claim @has_added(old self, result) and result.drawn == batch.drawn
  claim are_followed(parents, digit, @fetched(result), @graph)

  simd512.enable()
  @make_room(@size + batch.end - batch.start)
  spec grown = self
  (bit, lower) = (masks.only(digit), masks.below(digit))
  (all_digits, last) = (@digits[..], @last_trail(batch.drawn))
  edit links = @links[..all_digits.size]
  edit hands = @hands[..all_digits.size]
  var end: Int = @size
  spec var sources = range_list(0, 0)
  with_trails(edit @trails, last, all_digits.size, (edit trails, edit earlier) => {
    var at: Int = batch.start
    while at < batch.end {
      invariant batch.start <= at <= batch.end
        and at % lanes == 0
        and end <= grown.size + at - batch.start
      invariant end == grown.size + sources.size and are_ascending(sources, batch.start, at)
      invariant grown.has_followed(last, digit, sources, links, columns(hands, trails, earlier))

      spec was = columns(hands, trails, earlier)
      digits = rows.load(all_digits, at)
      parent_links = rows.load(links, at)
      chosen = rows.where_true(lane => (digits[lane] & bit) != 0)
      put(
        edit links,
        end,
        rows.of(lane => child_index(digits[lane], parent_links[lane], lower)),
        chosen,
      )
      put_records(
        edit hands,
        edit trails,
        edit earlier,
        at,
        end,
        rows.load(hands, at),
        rows.load(trails, at),
        chosen,
      )
      prove every index, lane in rows.lanes_in(chosen) {
        grown.is_step(at + lane, digit, item(links, end + index))
          and columns(hands, trails, earlier).record(end + index) == was.record(at + lane)
      } by {
        unfold was.record(at + lane)
      }

      end += chosen.count_ones()
      spec sources = sources + chosen_from(at, chosen)
      at += lanes
    }
  })

  proof grown.follows(self, batch, digit, sources)
  spec written = self
  followed = @fetch(end, batch.drawn)
  proof {
    grown.keeps_batch(old self, batch)
    written.keeps_in_turn(grown, old self, 0, grown.size)
    @keeps_in_turn(written, old self, 0, grown.size)
    pads_followed(
      parents,
      digit,
      written.unfetched(Batch { ..batch, start: grown.size, end }),
      @fetched(followed),
      @graph,
    )
  }

  followed
}

// Whether the children are some of the parents, each taken one step further.
pub spec fn are_followed(
  parents: [Prefix?],
  digit: Digit,
  children: [Prefix?],
  nodes: [Node],
) -> Bool {
  (not are_distinct(parents) or are_distinct(children)) and every entry in children {
    if entry is some(child) {
      any other in parents {
        other is some(parent)
          and child.draws == parent.draws
          and child.node == after_digit(nodes, parent.node, digit)
      }
    }
  }
}

// Whether the second list is the first, and then some dead ends.
pub spec fn is_padded(prefixes: [Prefix?], padded: [Prefix?]) -> Bool {
  prefixes.size <= padded.size and every index, entry in padded {
    if index < prefixes.size { entry == prefixes[index] } else { entry is none }
  }
}

// The most prefixes that one row can lead to.
const most_per_row = lanes * (max_rack_size + masks.page_size)

// Adds each way to extend the sifted prefixes by a tile from the rack, as one of a page's `allowed`
// letters. The new ones go from `from` up to the result, and aren't a batch until they're fetched.
pub simd fn Prefixes.draw(edit self, batch: Batch, page: Size, allowed: u32, from: Size) -> Size {
  require batch.drawn < @rack.size
  proved require @has(batch) and @size <= from
  proved require page * masks.page_size <= @code_mask

  claim @size == old @size and from <= result and @keeps(old self, 0, from)
  claim are_drawn(
    (old self).sifted(batch),
    page,
    allowed,
    @unfetched(Batch { start: from, end: result, drawn: batch.drawn + 1 }),
    @graph,
  )

  simd512.enable()
  drawn: Drawn = batch.drawn
  Field { column: last, shift } = @fields[drawn]
  page_code = masks.code_at(page, 0) << shift
  (tiles, lettered, blanks) = (@rack.page(page), allowed & @rack.letters[page], @rack.blanks)
  var end: Int = from, at: Int = batch.start
  drawing: ProofOnly<Drawing> = proof_only(
    Drawing {
      digits: @digits,
      links: @links,
      columns: @columns(last),
      batch,
      allowed,
      page_code,
      shift,
      from,
    }
  )
  var origins: ProofOnly<List<Origin>> = proof_only([])
  while at < batch.end {
    invariant batch.start <= at <= batch.end and at % lanes == 0 and @size == old @size
    invariant drawing.has_made(origins, row_order(at), end, @links, @columns(last))

    spec before = self
    @make_room(end + most_per_row)
    proof drawing.survives_growth(old self, before, self, last, origins, row_order(at), end)
    digits = @digits[..]
    edit links = @links[..digits.size]
    edit hands = @hands[..digits.size]
    with_trails(edit @trails, last, digits.size, (edit trails, edit earlier) => {
      while at < batch.end and end <= digits.size - lanes - most_per_row {
        invariant batch.start <= at <= batch.end and at % lanes == 0
        invariant drawing.has_made(
          origins,
          row_order(at),
          end,
          links,
          columns(hands, trails, earlier),
        )

        old_trails = rows.load(trails, at)
        parents = Parents {
          at,
          digits: rows.load(digits, at),
          links: rows.load(links, at),
          hands: rows.load(hands, at),
          trails: rows.of(lane => (old_trails[lane] & masks.below(shift)) | page_code),
          shift,
          drawing,
        }

        prove every lane in 0..lanes {
          drawing.columns.record(at + lane).hand == parents.hands[lane]
            and drawing.columns.record(at + lane).last == old_trails[lane]
        } by {
          unfold columns(hands, trails, earlier).record(at + lane)
        }

        end = parents.draw_lettered(
          tiles,
          lettered,
          end,
          edit links,
          edit hands,
          edit trails,
          edit earlier,
          edit origins,
        )
        end = parents.draw_blanks(
          blanks,
          drawn,
          allowed,
          end,
          edit links,
          edit hands,
          edit trails,
          edit earlier,
          edit origins,
        )
        at += lanes
      }
    })
  }

  last_end: Size = end
  proof drawing.draws(old self, self, page, origins, row_order(at), last_end)
  last_end
}

// Whether the children are some of the parents, each with one more tile from a page.
pub spec fn are_drawn(
  parents: [Prefix?],
  page: Int,
  allowed: u32,
  children: [Prefix?],
  nodes: [Node],
) -> Bool {
  (not are_distinct(parents) or are_distinct(children)) and every entry in children {
    if entry is some(child) {
      child.draws.last() is some(new)
        and masks.page_of(new.code) == page
        and masks.has(allowed, masks.digit_of(new.code))
        and any other in parents {
          other is some(parent)
            and child.draws == parent.draws + [new]
            and child.node == after_digit(nodes, parent.node, masks.digit_of(new.code))
        }
    }
  }
}

// The row of prefixes from `at` on. Each trail already has the next code's page, and lacks only its
// digit, which goes at `shift`.
data Parents {
  at: Int,
  digits: Row,
  links: Row,
  hands: Row,
  trails: Row,
  shift: Shift,
  drawing: ProofOnly<Drawing>,
}

// Tries each letter on the whole row.
inline fn Parents.draw_lettered(
  self,
  tiles: rack.Page,
  letters: u32,
  from: Int,
  edit links: [u32],
  edit hands: [u32],
  edit trails: [u32],
  edit earlier: [List<u32>],
  edit origins: ProofOnly<List<Origin>>,
) -> Int {
  proved require @are_loaded() and (letters & ~@drawing.allowed) == 0
  proved require @drawing.has_made(
    origins,
    row_order(@at),
    from,
    links,
    columns(hands, trails, earlier),
  )

  claim columns(hands, trails, earlier).is_shaped_like(columns(old hands, old trails, old earlier))
  claim @drawing.has_made(
    origins,
    blanks_order(@at),
    result,
    links,
    columns(hands, trails, earlier),
  )

  var end = from, left = letters
  spec var next = 0
  while masks.pop_lowest(edit left) is some(digit) {
    invariant columns(hands, trails, earlier)
      .is_shaped_like(columns(old hands, old trails, old earlier))
    invariant 0 <= next <= masks.page_size and every other in 0..masks.page_size {
      not masks.has(left, other) or (other >= next and masks.has(@drawing.allowed, other))
    }

    invariant @drawing.has_made(
      origins,
      row_order(@at) + lanes * next,
      end,
      links,
      columns(hands, trails, earlier),
    )

    spec old_links = links
    spec was = columns(hands, trails, earlier)
    (bit, slots, shifted) = (masks.only(digit), tiles.slots_with(digit), u32(digit) << @shift)
    chosen = rows.where_true(lane => ((@digits[lane] & bit) != 0) & rack.holds(@hands[lane], slots))
    children = rows.of(lane => child_index(@digits[lane], @links[lane], bit - 1))
    new_hands = rows.of(lane => rack.draw(@hands[lane], slots))
    new_trails = rows.of(lane => @trails[lane] | shifted)
    put(edit links, end, children, chosen)
    put_records(edit hands, edit trails, edit earlier, @at, end, new_hands, new_trails, chosen)

    spec added =
      rows.lanes_in(chosen).map(lane => Origin { parent: @at + lane, digit, is_blank: false })
    proof {
      prove every index, origin in added {
        @drawing.is_child(
          origin,
          item(links, end + index),
          columns(hands, trails, earlier).record(end + index),
        )
      } by {
        lane = rows.lanes_in(chosen)[index]
        prove was.record(@at + lane) == @drawing.columns.record(@at + lane)
        unfold @drawing.is_child(
          origin,
          item(links, end + index),
          columns(hands, trails, earlier).record(end + index),
        )
      }

      @drawing.adds(
        origins,
        row_order(@at) + lanes * next,
        end,
        old_links,
        was,
        added,
        row_order(@at) + lanes * (digit + 1),
        links,
        columns(hands, trails, earlier),
      )
    }

    origins = proof_only(origins + added)
    spec next = digit + 1
    end += chosen.count_ones()
  }

  end
}

// Takes one prefix at a time, and tries its blank as a whole row of letters.
inline fn Parents.draw_blanks(
  self,
  blanks: Slots,
  drawn: Drawn,
  allowed: u32,
  from: Int,
  edit links: [u32],
  edit hands: [u32],
  edit trails: [u32],
  edit earlier: [List<u32>],
  edit origins: ProofOnly<List<Origin>>,
) -> Int {
  proved require @are_loaded() and allowed == @drawing.allowed and drawn == @drawing.batch.drawn
  proved require @drawing.has_made(
    origins,
    blanks_order(@at),
    from,
    links,
    columns(hands, trails, earlier),
  )

  claim columns(hands, trails, earlier).is_shaped_like(columns(old hands, old trails, old earlier))
  claim @drawing.has_made(
    origins,
    row_order(@at + lanes),
    result,
    links,
    columns(hands, trails, earlier),
  )

  var holders =
    rows.where_true(lane => ((@digits[lane] & allowed) != 0) & rack.holds(@hands[lane], blanks))
  if holders == 0 { return from }
  new_hands = rows.of(lane => rack.draw_blank(@hands[lane], blanks, drawn))
  var end = from
  spec var next = 0
  while rows.pop_lowest(edit holders) is some(holder) {
    invariant 0 <= next <= lanes and every lane in 0..next { not rows.has(holders, lane) }
    invariant @drawing.has_made(
      origins,
      blanks_order(@at) + masks.page_size * next,
      end,
      links,
      columns(hands, trails, earlier),
    )

    for half in 0..2 {
      end = @draw_blank(
        holder,
        new_hands[holder],
        half * lanes,
        allowed,
        end,
        edit links,
        edit hands,
        edit trails,
        edit earlier,
        edit origins,
      )
    }

    spec next = holder + 1
  }

  end
}

// Tries one prefix's blank as each of the 16 digits from `first` on.
inline fn Parents.draw_blank(
  self,
  holder: rows.Lane,
  new_hand: u32,
  first: Digit,
  allowed: u32,
  end: Int,
  edit links: [u32],
  edit hands: [u32],
  edit trails: [u32],
  edit earlier: [List<u32>],
  edit origins: ProofOnly<List<Origin>>,
) -> Int {
  spec order = blanks_order(@at) + masks.page_size * holder + first
  spec was = columns(old hands, old trails, old earlier)
  proved require @are_loaded() and allowed == @drawing.allowed and (first == 0 or first == lanes)
  proved require has_drawn(@hands[holder], new_hand, @drawing.batch.drawn, true)
  proved require @drawing.has_made(origins, order, end, links, was)

  claim columns(hands, trails, earlier).is_shaped_like(was)
  claim @drawing.has_made(origins, order + lanes, result, links, columns(hands, trails, earlier))

  (digits, link, trail) = (@digits[holder], @links[holder], @trails[holder])
  chosen = u16(((digits & allowed) >> first) & 0xffff)
  children = rows.of(lane => child_index(digits, link, masks.below(first + lane)))
  new_trails = rows.of(lane => trail | (u32(first + lane) << @shift))
  put(edit links, end, children, chosen)
  put_copies(edit hands, edit trails, edit earlier, @at + holder, end, new_hand, new_trails, chosen)

  spec added = rows.lanes_in(chosen)
    .map(lane => Origin { parent: @at + holder, digit: first + lane, is_blank: true })
  proof {
    prove was.record(@at + holder) == @drawing.columns.record(@at + holder)
    prove every index, origin in added {
      @drawing.is_child(
        origin,
        item(links, end + index),
        columns(hands, trails, earlier).record(end + index),
      )
    } by {
      lane = rows.lanes_in(chosen)[index]
      prove masks.has(digits, first + lane) and masks.has(allowed, first + lane)
      unfold @drawing.is_child(
        origin,
        item(links, end + index),
        columns(hands, trails, earlier).record(end + index),
      )
    }
  }

  origins = proof_only(origins + added)
  end + chosen.count_ones()
}

// Makes a batch of the new prefixes up to `end`.
pub inline fn Prefixes.fetch(edit self, end: Size, drawn: TileCount) -> Batch {
  proved require @size <= end and drawn <= @rack.size

  claim @has_added(old self, result) and result.drawn == drawn
  claim is_padded((old self).unfetched(Batch { start: old @size, end, drawn }), @fetched(result))

  start = @size
  rows.store(edit @links, end, [0; lanes])
  var at: Int = start
  while at < end {
    invariant start <= at <= end.round_up(lanes) and at % lanes == 0
    invariant every other in 0..start { @node_at(other) == (old self).node_at(other) }
    invariant every done in start..at { @node_at(done) == @unfetched_node(done) }

    indexes = @links[at..at + lanes]
    edit nodes = @nodes[at..at + lanes]

    // The compiler doesn't unroll this by itself.
    for lane in 0..lanes by 4 {
      nodes[lane] = @graph[indexes[lane]]
      nodes[lane + 1] = @graph[indexes[lane + 1]]
      nodes[lane + 2] = @graph[indexes[lane + 2]]
      nodes[lane + 3] = @graph[indexes[lane + 3]]
    }

    at += lanes
  }

  @size = end.round_up(lanes)

  Batch { start, end: @size, drawn }
}

// Keeps the prefixes that can go on, and picks out the words. About half of the prefixes have just
// come to a dead end, and this is the cheapest place to drop them.
pub simd fn Prefixes.sift(edit self, batch: Batch, outlook: Outlook) -> Sifted {
  require batch.start < batch.end
  proved require @has(batch)

  spec parents = (old self).fetched(batch)
  claim @size == old @size
    and @keeps(old self, 0, batch.start)
    and @keeps(old self, batch.end, @size)
  claim @has(result.batch)
    and result.batch == Batch { ..batch, end: result.batch.end }
    and result.batch.end <= batch.end
  claim are_kept(parents, @sifted(result.batch))
  claim result.words_end >= @size and are_words(parents, @words(result.words_end, batch.drawn))

  simd512.enable()
  @make_room(@size + batch.end - batch.start)
  spec grown = self
  (tiles, blanks, last) = (@rack.page(outlook.page), @rack.blanks, @last_trail(batch.drawn))
  size = @nodes.size
  all_nodes = @nodes[..]
  edit all_digits = @digits[..size]
  edit all_links = @links[..size]
  edit all_hands = @hands[..size]
  var end: Int = batch.start, words_end: Int = @size, seen: Row = [0; lanes]
  spec var kept_sources = range_list(0, 0)
  spec var word_sources = range_list(0, 0)
  with_trails(edit @trails, last, size, (edit all_trails, edit earlier) => {
    var at: Int = batch.start
    while at < batch.end {
      spec now = columns(all_hands, all_trails, earlier)

      invariant batch.start <= end <= at <= batch.end and at % lanes == 0
      invariant end == batch.start + kept_sources.size
        and are_ascending(kept_sources, batch.start, at)
      invariant words_end == grown.size + word_sources.size
        and are_ascending(word_sources, batch.start, at)
      invariant word_sources.size <= at - batch.start
      invariant grown.is_untouched(last, batch.start, at, all_digits, all_links, now)
      invariant grown.has_kept(last, batch.start, kept_sources, all_digits, all_links, now)
      invariant grown.has_words(last, word_sources, now)

      spec was = columns(all_hands, all_trails, earlier)
      nodes = all_nodes[at..at + lanes]
      digits = rows.of(lane => nodes[lane].digits)
      links = rows.of(lane => nodes[lane].link)
      hands = rows.load(all_hands, at)
      trails = rows.load(all_trails, at)
      prove every lane in 0..lanes {
        was.record(at + lane) == grown.columns(last).record(at + lane)
          and was.record(at + lane).hand == hands[lane]
          and was.record(at + lane).last == trails[lane]
      } by {
        unfold was.record(at + lane)
      }

      words = rows.where_true(lane => Node { link: links[lane] }.ends_word())
      put_records(
        edit all_hands,
        edit all_trails,
        edit earlier,
        at,
        words_end,
        hands,
        trails,
        words,
      )
      words_end += words.count_ones()
      spec word_sources = word_sources + chosen_from(at, words)
      prove grown.has_words(last, word_sources, columns(all_hands, all_trails, earlier))

      held = tiles.held(hands)
      playable =
        rows.of(lane => if rack.holds(hands[lane], blanks) { masks.every_code } else { held[lane] })
      next = rows.of(lane => digits[lane] & ((playable[lane] & outlook.allowed) | outlook.tiles))
      kept = rows.where_true(lane => next[lane] != 0)
      put(edit all_digits, end, digits, kept)
      put(edit all_links, end, links, kept)
      put_records(edit all_hands, edit all_trails, edit earlier, at, end, hands, trails, kept)
      prove every index, lane in rows.lanes_in(kept) {
        columns(all_hands, all_trails, earlier).record(end + index)
            == grown.columns(last).record(at + lane)
          and Node { digits: item(all_digits, end + index), link: item(all_links, end + index) }
            == grown.node_at(at + lane)
      }

      end += kept.count_ones()
      spec kept_sources = kept_sources + chosen_from(at, kept)
      seen = rows.of(lane => seen[lane] | next[lane])
      at += lanes
    }
  })

  // The rest of the last row has to be dead ends, and the next batch may start right after it.
  last_row = min(end.round_down(lanes), batch.end - lanes)
  (row, used) = (rows.load(all_digits, last_row), u32(end - last_row))
  padded = rows.of(lane => if u32(lane) < used { row[lane] } else { 0 })
  rows.store(edit all_digits, last_row, padded)

  var digits: u32 = 0
  for lane in 0..lanes { digits |= seen[lane] }
  sifted = Sifted { batch: Batch { ..batch, end: end.round_up(lanes) }, digits, words_end }
  proof {
    grown.sifts(self, batch, kept_sources)
    grown.picks_words(self, batch, word_sources, sifted.words_end)
    grown.keeps_batch(old self, batch)
    @keeps_in_turn(grown, old self, 0, batch.start)
    @keeps_in_turn(grown, old self, batch.end, @size)
  }

  sifted
}

pub spec fn are_kept(parents: [Prefix?], kept: [Prefix?]) -> Bool {
  (not are_distinct(parents) or are_distinct(kept))
    and every entry in kept { entry is none or parents.has(entry) }
}

// The words that were just sifted out. They have no nodes of their own.
pub spec fn Prefixes.words(self, end: Size, drawn: TileCount) -> [Prefix?] {
  range_list(@size, end).map(at => @prefix_at(at, drawn, Node { link: 1 }))
}

pub spec fn are_words(parents: [Prefix?], words: [Prefix?]) -> Bool {
  (not are_distinct(parents) or are_distinct(words)) and every entry in words {
    entry is some(word) and any other in parents {
      other is some(parent) and parent.draws == word.draws and parent.node.ends_word()
    }
  }
}

pub inline fn Prefixes.hands_at(self, at: Size) -> Row {
  claim every lane in 0..lanes { result[lane] == @hand_at(at + lane) }

  rows.load(@hands, at)
}

pub spec fn Prefixes.hand_at(self, at: Int) -> u32 { item(@hands, at) }

// The code of one of the tiles that each of a row of prefixes drew. A lane that isn't in use has a
// leftover, which is still a code of some page.
pub inline fn Prefixes.codes_at(self, at: Size, tile: Drawn) -> Row {
  claim every lane in 0..lanes { result[lane] == @code_at(at + lane, tile) }

  field = @fields[tile]
  trails = rows.load(@trails[field.column], at)
  rows.of(lane => (trails[lane] >> field.shift) & @code_mask)
}
