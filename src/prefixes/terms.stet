// The terms that the steps' claims use, and that a search's proof builds on. Nothing here runs. The
// lemmas, and the terms that only this module's proof needs, are in src/proofs/.
part of prefixes

// The claims see a batch as a list of these, with none for each dead end. A prefix is clean if its
// hand marks no blank that it has yet to draw.
pub spec data Prefix { node: Node, draws: List<Draw>, is_clean: Bool }

pub spec data Draw { code: Code, is_blank: Bool }

// A batch after each part of a step, which each keep its nodes in other columns.
pub spec fn Prefixes.fetched(self, batch: Batch) -> [Prefix?] {
  range_list(batch.start, batch.end).map(at => @prefix_at(at, batch.drawn, @node_at(at)))
}

pub spec fn Prefixes.sifted(self, batch: Batch) -> [Prefix?] {
  range_list(batch.start, batch.end).map(at => @prefix_at(at, batch.drawn, @sifted_node(at)))
}

pub spec fn Prefixes.unfetched(self, batch: Batch) -> [Prefix?] {
  range_list(batch.start, batch.end).map(at => @prefix_at(at, batch.drawn, @unfetched_node(at)))
}

// The words that were just sifted out. They have no nodes of their own.
pub spec fn Prefixes.words(self, end: Size, drawn: TileCount) -> [Prefix?] {
  range_list(@size, end).map(at => @prefix_at(at, drawn, Node { link: 1 }))
}

pub spec fn Prefixes.draws_at(self, at: Int, drawn: TileCount) -> [Draw] {
  range_list(0, drawn).map(tile => Draw {
    code: @code_at(at, tile),
    is_blank: (item(@hands, at) & rack.blank_bit(tile)) != 0,
  })
}

pub spec fn Prefixes.word_draws(self, start: Int, end: Int, drawn: TileCount) -> [List<Draw>] {
  range_list(start, end).map(at => @draws_at(at, drawn))
}

pub spec fn Prefixes.hand_at(self, at: Int) -> u32 { item(@hands, at) }

pub spec fn Prefixes.code_at(self, at: Int, tile: Drawn) -> Code {
  field = @fields[tile]
  (item(@trails.get(field.column) else [], at) >> field.shift) & @code_mask
}

// Whether no two prefixes have drawn the same tiles.
pub spec fn are_distinct(prefixes: [Prefix?]) -> Bool {
  opaque
  every later, entry in prefixes {
    if entry is some(prefix) {
      prefix.is_clean and every index in 0..later {
        prefixes[index] is not some(other) or other.draws != prefix.draws
      }
    }
  }
}

// Whether the children are some of the parents, each taken one step further.
pub spec fn are_followed(
  parents: [Prefix?],
  digit: Digit,
  children: [Prefix?],
  nodes: [Node],
) -> Bool {
  (not are_distinct(parents) or are_distinct(children)) and every entry in children {
    if entry is some(child) {
      any other in parents {
        other is some(parent)
          and child.draws == parent.draws
          and child.node == after_digit(nodes, parent.node, digit)
      }
    }
  }
}

// Whether the children are some of the parents, each with one more tile from a page.
pub spec fn are_drawn(
  parents: [Prefix?],
  page: Int,
  allowed: u32,
  children: [Prefix?],
  nodes: [Node],
) -> Bool {
  (not are_distinct(parents) or are_distinct(children)) and every entry in children {
    if entry is some(child) {
      child.draws.last() is some(new)
        and masks.page_of(new.code) == page
        and masks.has(allowed, masks.digit_of(new.code))
        and any other in parents {
          other is some(parent)
            and child.draws == parent.draws + [new]
            and child.node == after_digit(nodes, parent.node, masks.digit_of(new.code))
        }
    }
  }
}

// Whether the second list is the first, and then some dead ends.
pub spec fn is_padded(prefixes: [Prefix?], padded: [Prefix?]) -> Bool {
  prefixes.size <= padded.size and every index, entry in padded {
    if index < prefixes.size { entry == prefixes[index] } else { entry is none }
  }
}

// Whether the kept prefixes are some of the parents.
pub spec fn are_kept(parents: [Prefix?], kept: [Prefix?]) -> Bool {
  (not are_distinct(parents) or are_distinct(kept))
    and every entry in kept { entry is none or parents.has(entry) }
}

// Whether the words are some of the parents that end one.
pub spec fn are_words(parents: [Prefix?], words: [Prefix?]) -> Bool {
  (not are_distinct(parents) or are_distinct(words)) and every entry in words {
    entry is some(word) and any other in parents {
      other is some(parent) and parent.draws == word.draws and parent.node.ends_word()
    }
  }
}

pub spec fn Batch.is_apart_from(self, other: Batch) -> Bool {
  @end <= other.start or other.end <= @start
}

pub spec fn Batch.is_in_or_above(self, other: Batch, floor: Int) -> Bool {
  (other.start <= @start and @end <= other.end) or @start >= floor
}

pub spec fn Prefixes.has(self, batch: Batch) -> Bool {
  batch.start % lanes == 0
    and batch.end % lanes == 0
    and batch.start <= batch.end <= @size
    and batch.drawn <= @rack.size
}

pub spec fn Prefixes.is_for(self, nodes: [Node], pages: Int, tile_count: Int) -> Bool {
  identical(@graph, nodes)
    and pages * masks.page_size - 1 <= @code_mask
    and @rack.size == tile_count
}

pub spec fn Prefixes.graph_nodes(self) -> [Node] { @graph }

// Whether the stack has only grown, apart from changes from `start` up to `end`.
pub spec fn Prefixes.changes_only(self, earlier: Prefixes, start: Int, end: Int) -> Bool {
  @is_like(earlier)
    and @size >= earlier.size
    and every at in 0..earlier.size { start <= at < end or @is_same_at(earlier, at) }
}

// Whether the columns are as they were, from `start` up to `end`.
pub spec fn Prefixes.keeps(self, earlier: Prefixes, start: Int, end: Int) -> Bool {
  @is_like(earlier) and every at in start..end { @is_same_at(earlier, at) }
}

// Whether the only change was to add this batch.
pub spec fn Prefixes.has_added(self, earlier: Prefixes, batch: Batch) -> Bool {
  @keeps(earlier, 0, earlier.size) and @has(batch) and batch.start == earlier.size
}
