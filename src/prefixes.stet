// Beginnings of words, which are extended through the graph a whole batch at a time.
//
// A prefix is a node, a hand and a trail, which is the codes of the tiles that it has drawn. Each
// of those is kept in its own column, so that one vector holds it for 16 prefixes. A trail takes as
// many columns as it needs.
import hint
import cpu/filters
import cpu/simd512
import ./graph { Graph, Node }
import ./masks { Code, Digit }
import ./rack { Drawn, Rack }
import ./rows { Row, lanes }
import ./rules

const digits_column = 0

// While a batch is being made, this has the index of each node, and the digits aren't filled in.
const links_column = 1
const hands_column = 2
const first_trail_column = 3

// Prefixes that have drawn the same number of tiles. Dead ends fill up its last row.
pub data Batch {
  start: Size,
  end: Size,
  drawn: Size,
  // Every digit that leads out of any of the nodes.
  digits: u32,
}

pub fn Batch.is_empty(self) -> Bool { @start == @end }

// Where a drawn tile's code is in a trail.
data Field { column: Size = 0, shift: Digit = 0 }

// A stack of batches.
pub type Prefixes {
  nodes: [Node],
  rack: read Rack,
  code_mask: u32,
  fields: [Field; rules.max_rack_size],
  // The columns, one after another. Each has room for `capacity` prefixes.
  items: List<u32>,
  columns: Size,
  capacity: Size,
  pub readonly size: Size = 0,
}

const first_capacity = 2000

pub fn Prefixes.new(graph: Graph, rack: Rack, pages: Size) -> Prefixes {
  code_size = (pages * masks.page_size - 1).bit_width()
  per_column = 32 / code_size
  var fields = [Field {}; rules.max_rack_size]
  for drawn in 0..rack.size {
    fields[drawn] = Field { column: drawn / per_column, shift: drawn % per_column * code_size }
  }

  columns = first_trail_column + rack.size.ceil_div(per_column)
  Prefixes {
    nodes: graph.nodes,
    rack,
    code_mask: (u32(1) << code_size) - 1,
    fields,
    items: List.filled(columns * first_capacity, u32(0)),
    columns,
    capacity: first_capacity,
  }
}

// Returns a batch with just the empty prefix.
pub fn Prefixes.start(edit self, root: Node) -> Batch {
  require @size == 0

  @items[@place(digits_column, 0)] = root.digits
  @items[@place(links_column, 0)] = root.link
  @items[@place(hands_column, 0)] = @rack.full_hand()
  @size = lanes
  Batch { start: 0, end: lanes, drawn: 0, digits: root.digits }
}

pub fn Prefixes.truncate(edit self, size: Size) { @size = size }

inline fn Prefixes.place(self, column: Size, at: Int) -> Int { column * @capacity + at }

inline fn Prefixes.row(self, column: Size, at: Int) -> Row { rows.load(@items, @place(column, at)) }

// Writes the chosen lanes one after another, and spoils the rest of a row.
inline fn Prefixes.put(edit self, column: Size, at: Int, row: Row, chosen: u16) {
  _ = filters.append_selected_u32(row, chosen, edit @items, @place(column, at))
}

// How many columns are in use once so many tiles have been drawn.
inline fn Prefixes.columns_for(self, drawn: Size) -> Size {
  if drawn == 0 { first_trail_column } else { first_trail_column + @fields[drawn - 1].column + 1 }
}

// Makes room for prefixes up to `end`, and for one more row.
inline fn Prefixes.make_room(edit self, end: Int) {
  if end + lanes > @capacity { @grow(end + lanes) }
}

fn Prefixes.grow(edit self, needed: Size) {
  hint.no_inline()
  capacity = max(needed, @capacity * 2).round_up(lanes)
  var items = List<u32>()
  items.reserve_exact(@columns * capacity)
  for column in @items.chunks(@capacity) {
    items.extend(column)
    items.grow_by(capacity - @capacity, 0)
  }

  (@items, @capacity) = (items, capacity)
}

// The index of each node's child for a digit, in the lanes that have one.
inline fn children(digits: Row, links: Row, digit: Digit) -> Row {
  rows.of(lane => (links[lane] >> 1) + u32(masks.rank(digits[lane], digit)))
}

// Makes a batch of the prefixes that go on with a digit, which isn't drawn from the rack.
pub simd fn Prefixes.follow(edit self, batch: Batch, digit: Digit) -> Batch {
  simd512.enable()
  @make_room(@size + batch.end - batch.start)
  columns = @columns_for(batch.drawn)
  var end: Int = @size
  for at in batch.start..batch.end by lanes {
    digits = @row(digits_column, at)
    chosen = rows.where_true(lane => masks.has(digits[lane], digit))
    @put(links_column, end, children(digits, @row(links_column, at), digit), chosen)
    for column in hands_column..columns { @put(column, end, @row(column, at), chosen) }
    end += chosen.count_ones()
  }

  @finish(end, batch.drawn)
}

// Adds each way to extend a batch by a tile from the rack, as one of a page's `allowed` letters.
// The new prefixes go from `from` up to the result, and aren't a batch until they're finished.
pub simd fn Prefixes.draw(edit self, batch: Batch, page: Size, allowed: u32, from: Size) -> Size {
  simd512.enable()
  field = @fields[batch.drawn]
  last_column = first_trail_column + field.column
  first_code = masks.code_at(page, 0)
  letters = allowed & @rack.letters[page]
  var end: Int = from
  for at in batch.start..batch.end by lanes {
    @make_room(end + lanes * (rules.max_rack_size + masks.page_size))
    digits = @row(digits_column, at)
    links = @row(links_column, at)
    hands = @row(hands_column, at)
    old_trails = @row(last_column, at)
    trails = rows.of(lane => old_trails[lane] & masks.below(field.shift))

    // A lettered tile is tried on the whole row.
    var left = letters
    while masks.pop_lowest(edit left) is some(digit) {
      code = first_code | u32(digit)
      slots = @rack.slots_with(code)
      chosen =
        rows.where_true(lane => masks.has(digits[lane], digit) & rack.holds(hands[lane], slots))
      @put(links_column, end, children(digits, links, digit), chosen)
      @put(hands_column, end, rows.of(lane => rack.draw(hands[lane], slots)), chosen)
      for column in first_trail_column..last_column { @put(column, end, @row(column, at), chosen) }
      shifted = code << field.shift
      @put(last_column, end, rows.of(lane => trails[lane] | shifted), chosen)
      end += chosen.count_ones()
    }

    // A blank is tried on one prefix, as a whole row of letters.
    var holders: u32 = rows.where_true(lane => {
      ((digits[lane] & allowed) != 0) & rack.holds(hands[lane], @rack.blanks)
    })

    while masks.pop_lowest(edit holders) is some(holder) {
      node = Node {
        digits: @items[@place(digits_column, at + holder)],
        link: @items[@place(links_column, at + holder)],
      }

      hand = @rack.draw_blank(@items[@place(hands_column, at + holder)], batch.drawn)
      trail = @items[@place(last_column, at + holder)] & masks.below(field.shift)
      for half in 0..2 {
        chosen = u16(((node.digits & allowed) >> (half * lanes)) & 0xffff)
        @put(
          links_column,
          end,
          rows.of(lane => node.first_child() + u32(masks.rank(node.digits, half * lanes + lane))),
          chosen,
        )
        @put(hands_column, end, [hand; lanes], 0xffff)
        for column in first_trail_column..last_column {
          @put(column, end, [@items[@place(column, at + holder)]; lanes], 0xffff)
        }

        @put(
          last_column,
          end,
          rows.of(lane => trail | ((first_code | u32(half * lanes + lane)) << field.shift)),
          chosen,
        )
        end += chosen.count_ones()
      }
    }
  }

  end
}

// Makes a batch of the new prefixes up to `end`, by reading their nodes from the graph. No read
// waits for another, and nothing needs them until the batch's turn comes.
pub simd fn Prefixes.finish(edit self, end: Size, drawn: Size) -> Batch {
  simd512.enable()
  start = @size
  @put(digits_column, end, [0; lanes], 0xffff)
  @put(links_column, end, [0; lanes], 0xffff)
  var digits: u32 = 0
  for at in start..end {
    node = @nodes[@items[@place(links_column, at)]]
    @items[@place(digits_column, at)] = node.digits
    @items[@place(links_column, at)] = node.link
    digits |= node.digits
  }

  @size = end.round_up(lanes)
  Batch { start, end: @size, drawn, digits }
}

// Copies the hands and trails of the prefixes that are whole words to the top of the stack, where
// they last until the next batch is made. Returns where they end.
pub simd fn Prefixes.pick_words(edit self, batch: Batch) -> Size {
  simd512.enable()
  @make_room(@size + batch.end - batch.start)
  columns = @columns_for(batch.drawn)
  var end: Int = @size
  for at in batch.start..batch.end by lanes {
    links = @row(links_column, at)
    chosen = rows.where_true(lane => Node { link: links[lane] }.ends_word())
    for column in hands_column..columns { @put(column, end, @row(column, at), chosen) }
    end += chosen.count_ones()
  }

  end
}

pub inline fn Prefixes.hands(self, at: Size) -> Row { @row(hands_column, at) }

// The code of one of the tiles that each of a row of prefixes drew.
pub inline fn Prefixes.codes(self, at: Size, tile: Drawn) -> Row {
  field = @fields[tile]
  trails = @row(first_trail_column + field.column, at)
  rows.of(lane => (trails[lane] >> field.shift) & @code_mask)
}
