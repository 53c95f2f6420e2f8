// Why `Prefixes.draw` makes only true prefixes, and none twice.
part of prefixes

// One call of `draw`, and the columns as it found them.
spec data Drawing {
  digits: List<u32>,
  links: List<u32>,
  columns: Columns,
  batch: Batch,
  allowed: u32,
  page_code: u32,
  shift: Shift,
  from: Size,
}

// Where a new prefix came from.
spec data Origin { parent: Int, digit: Int, is_blank: Bool }

// New prefixes are made in this order, so no origin comes up twice.
spec fn Origin.order(self) -> Int {
  lane = @parent % lanes
  if @is_blank {
    blanks_order(@parent - lane) + masks.page_size * lane + @digit
  } else {
    row_order(@parent - lane) + lanes * @digit + lane
  }
}

spec fn row_order(at: Int) -> Int { at * 2 * masks.page_size }

spec fn blanks_order(at: Int) -> Int { row_order(at) + lanes * masks.page_size }

spec fn has_drawn(hand: u32, new_hand: u32, drawn: TileCount, is_blank: Bool) -> Bool {
  drawn < max_rack_size
    and rack.drawn_blanks(new_hand) == (rack.drawn_blanks(hand) | (u16(is_blank) << drawn))
}

spec fn Drawing.is_child(self, origin: Origin, link: u32, record: Record) -> Bool {
  opaque
  (parent, digit) = (@columns.record(origin.parent), origin.digit)
  node = Node { digits: item(@digits, origin.parent), link: item(@links, origin.parent) }
  @batch.start <= origin.parent < @batch.end
    and 0 <= digit < masks.page_size
    and masks.has(node.digits, digit)
    and masks.has(@allowed, digit)
    and link == node.first_child() + masks.rank(node.digits, digit)
    and has_drawn(parent.hand, record.hand, @batch.drawn, origin.is_blank)
    and record.last
      == (((parent.last & masks.below(@shift)) | @page_code) | (u32(digit) <<% @shift))
    and record.earlier == parent.earlier
}

// Whether the columns have what they had, and then a child of each origin up to `end`.
spec fn Drawing.has_made(
  self,
  origins: [Origin],
  bound: Int,
  end: Int,
  links: [u32],
  now: Columns,
) -> Bool {
  end == @from + origins.size
    and (every at in 0..@from {
      item(links, at) == item(@links, at) and now.record(at) == @columns.record(at)
    })
    and (every index, origin in origins {
      0 <= origin.digit < masks.page_size
        and @is_child(origin, item(links, @from + index), now.record(@from + index))
    })
    and every later, origin in origins {
      origin.order() < bound and every index in 0..later { origins[index].order() < origin.order() }
    }
}

spec fn Parents.are_loaded(self) -> Bool {
  batch = @drawing.batch
  batch.start <= @at
    and @at + lanes <= batch.end <= @drawing.from
    and @at % lanes == 0
    and batch.drawn < max_rack_size
    and @shift == @drawing.shift
    and every lane in 0..lanes {
      record = @drawing.columns.record(@at + lane)
      @digits[lane] == item(@drawing.digits, @at + lane)
        and @links[lane] == item(@drawing.links, @at + lane)
        and @hands[lane] == record.hand
        and @trails[lane] == ((record.last & masks.below(@shift)) | @drawing.page_code)
    }
}

spec fn Parents.blank_order(self, holder: Int, digit: Int) -> Int {
  blanks_order(@at) + masks.page_size * holder + digit
}

spec fn Parents.letter_origins(self, digit: Digit, chosen: u16) -> [Origin] {
  rows.lanes_in(chosen).map(lane => Origin { parent: @at + lane, digit, is_blank: false })
}

spec fn Parents.blank_origins(self, holder: rows.Lane, first: Digit, chosen: u16) -> [Origin] {
  rows.lanes_in(chosen)
    .map(lane => Origin { parent: @at + holder, digit: first + lane, is_blank: true })
}

// Whether a link and a record are those of a lane's prefix, once it has drawn this digit.
spec fn Parents.leads_to(
  self,
  lane: rows.Lane,
  digit: Digit,
  is_blank: Bool,
  link: u32,
  record: Record,
) -> Bool {
  masks.has(@digits[lane], digit)
    and masks.has(@drawing.allowed, digit)
    and link == Node { link: @links[lane] }.first_child() + masks.rank(@digits[lane], digit)
    and has_drawn(@hands[lane], record.hand, @drawing.batch.drawn, is_blank)
    and record.last == (@trails[lane] | (u32(digit) <<% @shift))
    and record.earlier == @drawing.columns.record(@at + lane).earlier
}

// One pass of `draw_lettered`'s loop.
proof fn Parents.adds_letter(
  self,
  origins: [Origin],
  next: Int,
  end: Int,
  old_links: [u32],
  was: Columns,
  digit: Digit,
  chosen: u16,
  links: [u32],
  now: Columns,
) {
  spec bound = row_order(@at) + lanes * next

  require @are_loaded() and 0 <= next <= digit
  require @drawing.has_made(origins, bound, end, old_links, was)
  require every at in 0..end {
    item(links, at) == item(old_links, at) and now.record(at) == was.record(at)
  }

  require every index, lane in rows.lanes_in(chosen) {
    @leads_to(lane, digit, false, item(links, end + index), now.record(end + index))
  }

  spec added = @letter_origins(digit, chosen)
  spec new_bound = row_order(@at) + lanes * (digit + 1)
  claim @drawing.has_made(origins + added, new_bound, end + added.size, links, now)

  prove every index, origin in added {
    @drawing.is_child(origin, item(links, end + index), now.record(end + index))
  }
}

// What `draw_blank` writes are children of its prefix.
proof fn Parents.makes_blanks(
  self,
  holder: rows.Lane,
  first: Digit,
  chosen: u16,
  end: Int,
  links: [u32],
  now: Columns,
) {
  require @are_loaded() and first <= lanes
  require every index, lane in rows.lanes_in(chosen) {
    @leads_to(holder, first + lane, true, item(links, end + index), now.record(end + index))
  }

  claim every index, origin in @blank_origins(holder, first, chosen) {
    @drawing.is_child(origin, item(links, end + index), now.record(end + index))
  }
}

// Whether only the links, the hands and the trails up to `last` differ.
spec fn Prefixes.is_same_but_for(self, other: Prefixes, last: Int) -> Bool {
  @is_like(other) and every at: Int {
    @node_at(at) == other.node_at(at)
      and item(@digits, at) == item(other.digits, at)
      and every index in max(last + 1, 0)..@trails.size {
        item(@trails[index], at) == item(other.trails[index], at)
      }
  }
}

proof fn Drawing.survives_growth(
  self,
  first: Prefixes,
  before: Prefixes,
  now: Prefixes,
  last: Int,
  origins: [Origin],
  bound: Int,
  end: Int,
) {
  require 0 <= last < before.trails.size
    and now.has_grown(before)
    and before.is_same_but_for(first, last)
  require @has_made(origins, bound, end, before.links, before.columns(last))
    and end <= Int.max_value()

  claim now.is_same_but_for(first, last)
    and @has_made(origins, bound, end, now.links, now.columns(last))

  prove every at: Int {
    now.columns(last).record(at) == before.columns(last).record(at)
      and item(now.links, at) == item(before.links, at)
      and now.node_at(at) == before.node_at(at)
      and item(now.digits, at) == item(before.digits, at)
      and every index in 0..now.trails.size {
        item(now.trails[index], at) == item(before.trails[index], at)
      }
  } by {
    prove now.is_same_at(before, at)
  }
}

proof fn clears_lower(trail: u32, code: u32, shift: Shift) {
  claim (((trail & masks.below(shift)) | (code <<% shift)) & masks.below(shift))
    == (trail & masks.below(shift))
}

proof fn reads_lower(a: u32, b: u32, mask: u32, shift: Shift, lower: Shift) {
  claim if (a & masks.below(shift)) == (b & masks.below(shift))
      and (mask & (mask +% 1)) == 0
      and lower + mask.count_ones() <= shift {
    ((a >> lower) & mask) == ((b >> lower) & mask)
  } by {
    prove (mask & ~(masks.below(shift) >> lower)) == 0 by { cases lower }
    prove ((a >> lower) & (masks.below(shift) >> lower)) == ((a & masks.below(shift)) >> lower)
  }
}

// A code that's put in a field can be read back, and leaves the lower fields alone.
proof fn fills_field(trail: u32, mask: u32, shift: Shift, page: u32, digit: Digit, lower: Shift) {
  require mask >= 31
    and (mask & (mask +% 1)) == 0
    and mask < 1 << 20
    and shift + mask.count_ones() <= 32
  require page <= mask and page % 32 == 0

  spec filled = ((trail & masks.below(shift)) | (page <<% shift)) | (u32(digit) <<% shift)
  claim ((filled >> shift) & mask) == page + digit by { cases shift }
  claim if lower + mask.count_ones() <= shift {
    ((filled >> lower) & mask) == ((trail >> lower) & mask)
  } by {
    clears_lower(trail, page | u32(digit), shift)
    reads_lower(trail, filled, mask, shift, lower)
  }
}

spec fn Drawing.is_of(self, first: Prefixes, page: Size) -> Bool {
  first.has(@batch)
    and @batch.drawn < first.rack.size
    and first.size <= @from
    and page * masks.page_size <= first.code_mask
    and @digits == first.digits
    and @links == first.links
    and @columns == first.columns(first.fields[@batch.drawn].column)
    and @shift == first.fields[@batch.drawn].shift
    and @page_code == (u32(page * masks.page_size) <<% @shift)
}

proof fn Drawing.reads_child(
  self,
  first: Prefixes,
  now: Prefixes,
  page: Size,
  origin: Origin,
  at: Int,
) {
  require @is_of(first, page) and now.is_like(first)

  spec drawn = @batch.drawn
  spec last = first.fields[drawn].column

  require @is_child(origin, item(now.links, at), now.columns(last).record(at))
  require 0 <= origin.digit < masks.page_size

  spec draw = Draw {
    code: u32(page * masks.page_size + origin.digit),
    is_blank: origin.is_blank or (first.hand_at(origin.parent) & rack.blank_bit(drawn)) != 0,
  }

  claim @batch.start <= origin.parent < @batch.end and masks.has(@allowed, origin.digit)
  claim first.sifted_node(origin.parent) != Node {}
  claim now.unfetched_node(at)
    == after_digit(first.graph, first.sifted_node(origin.parent), origin.digit)
  claim now.draws_at(at, drawn + 1) == first.draws_at(origin.parent, drawn) + [draw]
  claim if is_clean(first.hand_at(origin.parent), drawn) {
    is_clean(now.hand_at(at), drawn + 1) and draw.is_blank == origin.is_blank
  }

  (record, parent) = (now.columns(last).record(at), first.columns(last).record(origin.parent))
  unfold @is_child(origin, item(now.links, at), record)
  unfold now.columns(last).record(at)
  unfold first.columns(last).record(origin.parent)
  prove every index in 0..last { item(now.trails[index], at) == record.earlier[index] }
  prove every index in 0..last {
    item(now.trails[index], at) == item(first.trails[index], origin.parent)
  }

  fills_field(parent.last, first.code_mask, @shift, u32(page * masks.page_size), origin.digit, 0)
  prove now.code_at(at, drawn) == draw.code
  prove every tile in 0..drawn { now.code_at(at, tile) == first.code_at(origin.parent, tile) } by {
    fills_field(
      parent.last,
      first.code_mask,
      @shift,
      u32(page * masks.page_size),
      origin.digit,
      first.fields[tile].shift,
    )
  }

  marks_blank(parent.hand, record.hand, drawn, origin.is_blank)
}

proof fn marks_blank(hand: u32, new_hand: u32, drawn: Drawn, is_blank: Bool) {
  require has_drawn(hand, new_hand, drawn, is_blank)

  claim every tile in 0..max_rack_size {
    ((new_hand & rack.blank_bit(tile)) != 0)
      == ((hand & rack.blank_bit(tile)) != 0 or (tile == drawn and is_blank))
  }

  claim if is_clean(hand, drawn) {
    is_clean(new_hand, drawn + 1) and (hand & rack.blank_bit(drawn)) == 0
  }
}

proof fn Drawing.draws(
  self,
  first: Prefixes,
  now: Prefixes,
  page: Size,
  origins: [Origin],
  bound: Int,
  end: Size,
) {
  require @is_of(first, page)

  spec last = first.fields[@batch.drawn].column

  require now.is_same_but_for(first, last)
    and @has_made(origins, bound, end, now.links, now.columns(last))

  spec parents = first.sifted(@batch)
  spec children = now.unfetched(Batch { start: @from, end, drawn: @batch.drawn + 1 })
  claim now.keeps(first, 0, @from) and are_drawn(parents, page, @allowed, children, first.graph)

  prove every at in 0..@from { now.is_same_at(first, at) } by {
    now.is_same_by_record(first, at, last)
  }

  prove every index, entry in children {
    if entry is some(child) {
      descends(parents, @batch.start, origins[index], child, page, @allowed, first.graph)
    }
  } by {
    @reads_child(first, now, page, origins[index], @from + index)
  }

  drawn_are_distinct(parents, @batch.start, origins, children, page, @allowed, first.graph)
}

spec fn descends(
  parents: [Prefix?],
  start: Int,
  origin: Origin,
  child: Prefix,
  page: Int,
  allowed: u32,
  nodes: [Node],
) -> Bool {
  parents.get(origin.parent - start) is some(some(parent))
    and child.draws.last() is some(new)
    and child.draws == parent.draws + [new]
    and new.code == page * masks.page_size + origin.digit
    and 0 <= origin.digit < masks.page_size
    and masks.has(allowed, origin.digit)
    and child.node == after_digit(nodes, parent.node, origin.digit)
    and (not parent.is_clean or (child.is_clean and new.is_blank == origin.is_blank))
}

proof fn drawn_are_distinct(
  parents: [Prefix?],
  start: Int,
  origins: [Origin],
  children: [Prefix?],
  page: Int,
  allowed: u32,
  nodes: [Node],
) {
  require origins.size == children.size
  require every later, origin in origins {
    every index in 0..later { origins[index].order() < origin.order() }
  }

  require every index, entry in children {
    if entry is some(child) {
      descends(parents, start, origins[index], child, page, allowed, nodes)
    }
  }

  claim if are_distinct(parents) { are_distinct(children) }

  if not are_distinct(parents) { return }
}
