// What the columns hold, and why each step keeps the prefixes true and distinct.
part of prefixes

spec fn item(column: [u32], at: Int) -> u32 { column.get(at) else 0 }

// What a prefix has drawn, as the columns hold it. `last` is its trail's last column.
spec data Record { hand: u32, last: u32, earlier: List<u32> }

spec data Columns { hands: List<u32>, last: List<u32>, earlier: List<List<u32>> }

spec fn columns(hands: [u32], last: [u32], earlier: [List<u32>]) -> Columns {
  Columns { hands, last, earlier }
}

spec fn Columns.record(self, at: Int) -> Record {
  opaque
  Record {
    hand: item(@hands, at),
    last: item(@last, at),
    earlier: @earlier.map(column => item(column, at)),
  }
}

spec fn Columns.is_shaped_like(self, other: Columns) -> Bool {
  @hands.size == other.hands.size
    and @last.size == other.last.size
    and @earlier.size == other.earlier.size
    and every index, column in @earlier { column.size == other.earlier[index].size }
}

// Whether only one row differs from the other columns.
spec fn Columns.differ_in_row(self, other: Columns, start: Int) -> Bool {
  @is_shaped_like(other) and every at: Int {
    start <= at < start + lanes or @record(at) == other.record(at)
  }
}

spec fn Prefixes.columns(self, last: Int) -> Columns {
  require 0 <= last < @trails.size

  Columns { hands: @hands, last: @trails[last], earlier: @trails[..last] }
}

// Whether the two differ only in their columns and their size.
spec fn Prefixes.is_like(self, other: Prefixes) -> Bool {
  identical(@graph, other.graph)
    and identical(@rack, other.rack)
    and @code_mask == other.code_mask
    and @fields == other.fields
    and @trails.size == other.trails.size
}

spec fn Prefixes.is_same_at(self, other: Prefixes, at: Int) -> Bool {
  opaque

  claim if @trails.size == other.trails.size { result == (@slot(at) == other.slot(at)) } by {
    unfold @slot(at)
    unfold other.slot(at)
    prove every index in 0..@trails.size {
      @slot(at).trail[index] == item(@trails[index], at)
        and other.slot(at).trail[index] == item(other.trails[index], at)
    }
  }

  @node_at(at) == other.node_at(at)
    and item(@digits, at) == item(other.digits, at)
    and item(@links, at) == item(other.links, at)
    and item(@hands, at) == item(other.hands, at)
    and every index in 0..min(@trails.size, other.trails.size) {
      item(@trails[index], at) == item(other.trails[index], at)
    }
}

// All that the columns have at one index.
spec data Slot { node: Node, digits: u32, link: u32, hand: u32, trail: List<u32> }

spec fn Prefixes.slot(self, at: Int) -> Slot {
  opaque
  Slot {
    node: @node_at(at),
    digits: item(@digits, at),
    link: item(@links, at),
    hand: item(@hands, at),
    trail: @trails.map(column => item(column, at)),
  }
}

spec fn Prefixes.node_at(self, at: Int) -> Node { @nodes.get(at) else Node {} }

spec fn Prefixes.prefix_at(self, at: Int, drawn: TileCount, node: Node) -> Prefix? {
  if node == Node {} { return none }
  Prefix { node, draws: @draws_at(at, drawn), is_clean: is_clean(item(@hands, at), drawn) }
}

spec fn Prefixes.sifted_node(self, at: Int) -> Node {
  if item(@digits, at) == 0 {
    Node {}
  } else {
    Node { digits: item(@digits, at), link: item(@links, at) }
  }
}

spec fn Prefixes.unfetched_node(self, at: Int) -> Node { @graph.get(item(@links, at)) else Node {} }

// Whether no later draw is marked as a blank.
spec fn is_clean(hand: u32, drawn: TileCount) -> Bool { rack.drawn_blanks(hand) < 1 << drawn }

// The fields that are in use don't overlap, and come in order.
spec fn are_apart(fields: [Field; max_rack_size], count: TileCount, code_size: Int) -> Bool {
  every later in 0..count {
    fields[later].shift + code_size <= 32 and every tile in 0..later {
      fields[tile].column < fields[later].column
        or (fields[tile].column == fields[later].column
          and fields[tile].shift + code_size <= fields[later].shift)
    }
  }
}

// Equal records are the same draws.
proof fn Prefixes.reads_same(self, at: Int, other: Prefixes, other_at: Int, drawn: TileCount) {
  require @is_like(other) and drawn <= @rack.size

  spec last = @last_trail(drawn)

  require @columns(last).record(at) == other.columns(last).record(other_at)

  claim @draws_at(at, drawn) == other.draws_at(other_at, drawn)
    and item(@hands, at) == item(other.hands, other_at)

  prove every index in 0..last + 1 {
    item(@trails[index], at) == item(other.trails[index], other_at)
  }
}

proof fn Prefixes.is_same_by_record(self, other: Prefixes, at: Int, last: Int) {
  require @is_like(other) and 0 <= last < @trails.size
  require @columns(last).record(at) == other.columns(last).record(at)
  require every index in last + 1..@trails.size {
    item(@trails[index], at) == item(other.trails[index], at)
  }

  require @node_at(at) == other.node_at(at)
    and item(@digits, at) == item(other.digits, at)
    and item(@links, at) == item(other.links, at)

  claim @is_same_at(other, at)
}

// A batch is the same if its part of the columns is.
pub proof fn Prefixes.keeps_batch(self, other: Prefixes, batch: Batch) {
  require @keeps(other, batch.start, batch.end) and batch.drawn <= @rack.size

  claim @fetched(batch) == other.fetched(batch) and @sifted(batch) == other.sifted(batch)
  claim @unfetched(batch) == other.unfetched(batch)

  prove every at in batch.start..batch.end {
    @draws_at(at, batch.drawn) == other.draws_at(at, batch.drawn)
      and item(@hands, at) == item(other.hands, at)
      and @node_at(at) == other.node_at(at)
      and @sifted_node(at) == other.sifted_node(at)
      and @unfetched_node(at) == other.unfetched_node(at)
  }
}

pub proof fn Prefixes.keeps_in_turn(self, middle: Prefixes, first: Prefixes, start: Int, end: Int) {
  require @keeps(middle, start, end) and middle.keeps(first, start, end)

  claim @keeps(first, start, end)
}

// Whether each of these is a different index from `start` up to `end`.
spec fn are_ascending(sources: [Int], start: Int, end: Int) -> Bool {
  every later, source in sources {
    start <= source < end and every index in 0..later { sources[index] < source }
  }
}

spec fn chosen_from(at: Int, chosen: u16) -> [Int] { rows.lanes_in(chosen).map(lane => at + lane) }

// Prefixes that come from different parents, and draw nothing, are distinct.
proof fn stay_distinct(parents: [Prefix?], children: [Prefix?], sources: [Int], start: Int) {
  require are_ascending(sources, start, start + parents.size)
  require every index, entry in children {
    if entry is some(child) {
      index < sources.size
        and parents[sources[index] - start] is some(parent)
        and child.draws == parent.draws
        and child.is_clean == parent.is_clean
    }
  }

  claim if are_distinct(parents) { are_distinct(children) }
}

// A column reads as zeros past its end, so growing changes nothing that a claim can see.
spec fn Prefixes.has_grown(self, earlier: Prefixes) -> Bool {
  @is_like(earlier) and @size == earlier.size and every at: Int { @is_same_at(earlier, at) }
}

// Whether the new links and columns have this stack's own prefixes, and then a child of each
// source.
spec fn Prefixes.has_followed(
  self,
  last: Int,
  digit: Digit,
  sources: [Int],
  links: [u32],
  now: Columns,
) -> Bool {
  0 <= last < @trails.size
    and now.is_shaped_like(@columns(last))
    and (every at in 0..@size {
      item(links, at) == item(@links, at) and now.record(at) == @columns(last).record(at)
    })
    and every index, source in sources {
      @is_step(source, digit, item(links, @size + index))
        and now.record(@size + index) == @columns(last).record(source)
    }
}

// Whether a sifted prefix has this digit, and the link is to that child.
spec fn Prefixes.is_step(self, at: Int, digit: Digit, link: u32) -> Bool {
  node = Node { digits: item(@digits, at), link: item(@links, at) }
  masks.has(node.digits, digit) and link == node.first_child() + masks.rank(node.digits, digit)
}

spec fn Prefixes.has_same_rest(self, other: Prefixes, last: Int) -> Bool {
  @is_like(other)
    and @size == other.size
    and @nodes == other.nodes
    and every index in max(last + 1, 0)..@trails.size { @trails[index] == other.trails[index] }
}

proof fn Prefixes.follows(self, now: Prefixes, batch: Batch, digit: Digit, sources: [Int]) {
  spec last = @last_trail(batch.drawn)

  require @has(batch) and now.has_same_rest(self, last) and now.digits == @digits
  require are_ascending(sources, batch.start, batch.end) and @size + sources.size <= 1 << 56
  require @has_followed(last, digit, sources, now.links, now.columns(last))

  spec children = now.unfetched(Batch { ..batch, start: @size, end: @size + sources.size })
  claim now.keeps(self, 0, @size) and are_followed(@sifted(batch), digit, children, @graph)

  prove every at in 0..@size { now.is_same_at(self, at) } by {
    now.is_same_by_record(self, at, last)
  }

  prove every index, entry in children {
    if entry is some(child) {
      @sifted(batch)[sources[index] - batch.start] is some(parent)
        and child.draws == parent.draws
        and child.is_clean == parent.is_clean
        and child.node == after_digit(@graph, parent.node, digit)
    }
  } by {
    now.reads_same(@size + index, self, sources[index], batch.drawn)
  }

  stay_distinct(@sifted(batch), children, sources, batch.start)
}

pub proof fn pads_distinct(prefixes: [Prefix?], padded: [Prefix?]) {
  require is_padded(prefixes, padded)

  claim if are_distinct(prefixes) { are_distinct(padded) }
}

proof fn pads_followed(
  parents: [Prefix?],
  digit: Digit,
  children: [Prefix?],
  padded: [Prefix?],
  nodes: [Node],
) {
  require are_followed(parents, digit, children, nodes) and is_padded(children, padded)

  claim are_followed(parents, digit, padded, nodes)
}

// Whether the new columns have this stack's own prefixes, except from `start` up to `end`.
spec fn Prefixes.is_untouched(
  self,
  last: Int,
  start: Int,
  end: Int,
  digits: [u32],
  links: [u32],
  now: Columns,
) -> Bool {
  0 <= last < @trails.size and now.is_shaped_like(@columns(last)) and every at in 0..@size {
    start <= at < end
      or (item(digits, at) == item(@digits, at)
        and item(links, at) == item(@links, at)
        and now.record(at) == @columns(last).record(at))
  }
}

spec fn Prefixes.has_kept(
  self,
  last: Int,
  start: Int,
  sources: [Int],
  digits: [u32],
  links: [u32],
  now: Columns,
) -> Bool {
  0 <= last < @trails.size and every index, source in sources {
    Node { digits: item(digits, start + index), link: item(links, start + index) }
        == @node_at(source)
      and now.record(start + index) == @columns(last).record(source)
  }
}

spec fn Prefixes.has_words(self, last: Int, sources: [Int], now: Columns) -> Bool {
  0 <= last < @trails.size and every index, source in sources {
    @node_at(source).ends_word() and now.record(@size + index) == @columns(last).record(source)
  }
}

proof fn Prefixes.sifts(self, now: Prefixes, batch: Batch, sources: [Int]) {
  spec last = @last_trail(batch.drawn)
  spec end = batch.start + sources.size

  require @has(batch) and now.has_same_rest(self, last)
  require are_ascending(sources, batch.start, batch.end) and end <= batch.end
  require @is_untouched(last, batch.start, batch.end, now.digits, now.links, now.columns(last))
  require @has_kept(last, batch.start, sources, now.digits, now.links, now.columns(last))
  require every at in end..end.round_up(lanes) { item(now.digits, at) == 0 }

  spec kept = now.sifted(Batch { ..batch, end: end.round_up(lanes) })
  claim now.keeps(self, 0, batch.start) and now.keeps(self, batch.end, @size)
  claim are_kept(@fetched(batch), kept)

  prove every at in 0..@size {
    if at < batch.start or at >= batch.end { now.is_same_at(self, at) }
  } by {
    now.is_same_by_record(self, at, last)
  }

  prove every index, entry in kept {
    if entry is not none {
      index < sources.size and @fetched(batch)[sources[index] - batch.start] == entry
    }
  } by {
    now.reads_same(batch.start + index, self, sources[index], batch.drawn)
  }

  stay_distinct(@fetched(batch), kept, sources, batch.start)
}

proof fn Prefixes.picks_words(self, now: Prefixes, batch: Batch, sources: [Int], end: Size) {
  spec last = @last_trail(batch.drawn)

  require @has(batch) and now.has_same_rest(self, last) and end == @size + sources.size
  require are_ascending(sources, batch.start, batch.end)
    and @has_words(last, sources, now.columns(last))

  spec words = now.words(end, batch.drawn)
  claim are_words(@fetched(batch), words)

  prove every index, entry in words {
    entry is some(word)
      and @fetched(batch)[sources[index] - batch.start] is some(parent)
      and word.draws == parent.draws
      and word.is_clean == parent.is_clean
      and parent.node.ends_word()
  } by {
    now.reads_same(@size + index, self, sources[index], batch.drawn)
  }

  stay_distinct(@fetched(batch), words, sources, batch.start)
}
