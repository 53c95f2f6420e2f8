// Why the shapes that come of one shape are true. `parents` is that shape's prefixes.
part of board

// Whether a track has an empty square next, and has already been moved past it.
spec fn Board.is_opened(self, track: Track, shape: Shape, parents: [Prefix?]) -> Bool {
  opaque
  drawn = shape.prefixes.drawn
  track.length == shape.length + 1
    and @are_on(parents, track.start, shape.length, none)
    and (not @is_valid() or not is_taken(@tiles(), track.start + shape.length))
    and drawn < max_rack_size
    and every distances: [u8; max_rack_size] {
      if has_distance(shape, distances) { @is_track(track, drawn + 1, distances) }
    }
}

// Whether these are the shape's distances, and one more for a tile on its next square.
spec fn has_distance(shape: Shape, distances: [u8; max_rack_size]) -> Bool {
  every tile in 0..max_rack_size {
    distances[tile]
      == if tile == shape.prefixes.drawn { shape.length } else { shape.distances[tile] }
  }
}

proof fn Board.opens(
  self,
  track: Track,
  opened: Track,
  shape: Shape,
  parents: [Prefix?],
  grounds: [Ground],
) {
  spec cell = track.start + shape.length
  spec drawn = shape.prefixes.drawn

  require @is_track_of(track, shape, parents) and shape.next_digit is none and drawn < max_rack_size
  require @are_grounds(grounds) and cell < grounds.size and grounds[cell].is_open
  require opened.start == track.start
    and opened.min_drawn == track.min_drawn
    and opened.passed_points == track.passed_points
  require opened.length == shape.length + 1
  require opened.special == (track.special | ((u16(1) << drawn) * u16(grounds[cell].is_special)))

  claim @is_opened(opened, shape, parents)
}

spec fn Search.opened(self, first_open: Int) -> [Track] {
  @tracks_between(first_open, @tracks.size)
}

// Whether these tracks are sorted into those from `first_open` on, the blocked and the endings.
spec fn Search.has_sorted(
  self,
  tracks: [Track],
  first_open: Int,
  shape: Shape,
  parents: [Prefix?],
) -> Bool {
  (every track in @opened(first_open) { @board.is_opened(track, shape, parents) })
    and (every track in @blocked.items() { @board.is_track_of(track, shape, parents) })
    and (every track in @endings.items() {
      @board.is_track_of(track, shape, parents) and @board.is_ending(track, shape)
    })
    and (not @board.is_valid() or every start: Int {
      starting_at(@opened(first_open), start) + starting_at(@blocked.items(), start)
          <= starting_at(tracks, start)
        and starting_at(@endings.items(), start) <= starting_at(tracks, start)
    })
}

// Whether a track has a tile with this code next, and has already been moved past it.
spec fn Board.has_met(self, track: Track, code: Code, shape: Shape, parents: [Prefix?]) -> Bool {
  opaque
  track.length == shape.length + 1
    and @are_on(parents, track.start, shape.length, none)
    and @is_track(track, shape.prefixes.drawn, shape.distances)
    and @tiles().get(track.start + shape.length) is some(some(tile))
    and tile.code == code
}

proof fn Board.meets(
  self,
  track: Track,
  met: Track,
  tile: BoardTile,
  shape: Shape,
  parents: [Prefix?],
) {
  require @is_track_of(track, shape, parents) and shape.next_digit is none
  require @tiles().get(track.start + shape.length) == some(some(tile))
  require met.start == track.start
    and met.min_drawn == track.min_drawn
    and met.special == track.special
  require met.length == shape.length + 1 and met.passed_points == track.passed_points + tile.points

  claim @has_met(met, tile.code, shape, parents)
}

// Whether a link is to none, or to one of the first `count` meetings that has this code.
spec fn is_link(meetings: [Meeting], link: Int, count: Int, code: Int) -> Bool {
  link == 0 or (1 <= link <= min(count, meetings.size) and meetings[link - 1].code == code)
}

spec fn Board.are_meetings(
  self,
  meetings: [Meeting],
  latest_by_code: [u32],
  shape: Shape,
  parents: [Prefix?],
) -> Bool {
  (every index, meeting in meetings {
    @has_met(meeting.track, meeting.code, shape, parents)
      and is_link(meetings, meeting.earlier, index, meeting.code)
  }) and every code, latest in latest_by_code { is_link(meetings, latest, meetings.size, code) }
}

// How many of the meetings are of a track with this start, and have a code from `low` up to `high`.
spec fn times_met(meetings: [Meeting], start: Int, low: Int, high: Int) -> Int {
  meetings.count(meeting => meeting.track.start == start and low <= meeting.code < high)
}

const code_limit = 1 << 32

proof fn meets_more(meetings: [Meeting], low: Int, code: Int, high: Int) {
  require 0 <= low <= code < high

  claim every start: Int {
    times_met(meetings, start, 0, low) + times_met(meetings, start, code, code + 1)
      <= times_met(meetings, start, 0, high)
  }
}

spec fn Board.on_page(self, node: Node, page: Size) -> Node {
  if page == 0 or page > code_limit { node } else { @lexicon.graph.after_code(node, u32(page - 1)) }
}

// Whether these are some of the parents, each turned to a page.
spec fn Board.are_turned(self, parents: [Prefix?], prefixes: [Prefix?], page: Size) -> Bool {
  opaque
  are_distinct(prefixes) and every entry in prefixes {
    if entry is some(prefix) {
      any other in parents {
        other is some(parent)
          and parent.draws == prefix.draws
          and prefix.node == @on_page(parent.node, page)
      }
    }
  }
}

spec fn Search.is_sheet(
  self,
  sheet: Sheet,
  is_sifted: Bool,
  shape: Shape,
  parents: [Prefix?],
  floor: Int,
) -> Bool {
  batch = sheet.prefixes
  @prefixes.has(batch)
    and batch.drawn == shape.prefixes.drawn
    and batch.is_in_or_above(shape.prefixes, floor)
    and sheet.page < @board.pages
    and @board.are_turned(
      parents,
      if is_sifted { @prefixes.sifted(batch) } else { @prefixes.fetched(batch) },
      sheet.page,
    )
    and every digit in 0..masks.page_size {
      not masks.has(sheet.allowed, digit)
        or @board.lexicon.codes.is_in_use(sheet.page * masks.page_size + digit)
    }
}

// Whether the sheets are in order, and the first `sifted` of them have been sifted.
spec fn Search.has_sheets(self, sifted: Int, shape: Shape, parents: [Prefix?], floor: Int) -> Bool {
  shape.prefixes.end <= floor <= @prefixes.size
    and (every index, sheet in @sheets { @is_sheet(sheet, index < sifted, shape, parents, floor) })
    and every later, sheet in @sheets {
      every index in 0..later {
        @sheets[index].page < sheet.page and @sheets[index].prefixes.end <= sheet.prefixes.start
      }
    }
}

// The sheets whose prefixes weren't touched are as they were.
proof fn Search.keeps_sheets(
  self,
  earlier: Search,
  start: Int,
  end: Int,
  sifted: Int,
  shape: Shape,
  parents: [Prefix?],
  floor: Int,
) {
  require earlier.has_sheets(sifted, shape, parents, floor) and identical(@board, earlier.board)
  require @prefixes.changes_only(earlier.prefixes, start, end)

  claim every index, sheet in earlier.sheets {
    if start >= end or sheet.prefixes.end <= start or sheet.prefixes.start >= end {
      @is_sheet(sheet, index < sifted, shape, parents, floor)
    }
  } by {
    @prefixes.keeps_batch(earlier.prefixes, sheet.prefixes)
  }
}

proof fn Board.turns_to_first_page(self, parents: [Prefix?]) {
  require are_distinct(parents)

  claim @are_turned(parents, parents, 0)
}

proof fn Board.keeps_turned(
  self,
  parents: [Prefix?],
  prefixes: [Prefix?],
  kept: [Prefix?],
  page: Size,
) {
  require @are_turned(parents, prefixes, page) and are_kept(prefixes, kept)

  claim @are_turned(parents, kept, page)
}

proof fn Board.steps_on_page(self, page: Size, digit: masks.Digit) {
  require page < 4096

  claim every node: Node {
    after_digit(@lexicon.graph.nodes, @on_page(node, page), digit)
      == @lexicon.graph.after_code(node, u32(page * masks.page_size + digit))
  }
}

proof fn Board.turns_page(
  self,
  parents: [Prefix?],
  prefixes: [Prefix?],
  page: Size,
  digit: masks.Digit,
  turned: [Prefix?],
) {
  require page < 4096
    and @are_turned(parents, prefixes, page)
    and are_followed(prefixes, digit, turned, @lexicon.graph.nodes)

  claim @are_turned(parents, turned, page * masks.page_size + digit + 1)
}

// The words that were sifted from the first page are words on each of the tracks.
proof fn Board.finds_words(
  self,
  parents: [Prefix?],
  prefixes: [Prefix?],
  found: [Prefix?],
  words: [List<Draw>],
  tracks: [Track],
  shape: Shape,
) {
  require @are_turned(parents, prefixes, 0)
    and are_words(prefixes, found)
    and shape.next_digit is none
  require words.size == found.size and every index, word in words {
    word.size == shape.prefixes.drawn and found[index] is some(prefix) and prefix.draws == word
  }

  require every track in tracks { @is_track_of(track, shape, parents) }

  claim are_different(words)
    and every track in tracks { @are_words_on(track, shape.prefixes.drawn, words) }
}

// Whether each child is a parent with one more tile, whose code is below the limit.
spec fn Board.are_children(self, parents: [Prefix?], children: [Prefix?], limit: Int) -> Bool {
  opaque
  are_distinct(children) and every entry in children {
    if entry is some(child) {
      child.draws.last() is some(new)
        and new.code < limit
        and @lexicon.codes.is_in_use(new.code)
        and any other in parents {
          other is some(parent)
            and child.draws == parent.draws + [new]
            and child.node == @lexicon.graph.after_code(parent.node, new.code)
        }
    }
  }
}

proof fn Board.draws_from_sheet(
  self,
  parents: [Prefix?],
  earlier: [Prefix?],
  limit: Int,
  prefixes: [Prefix?],
  sheet: Sheet,
  new: [Prefix?],
) {
  require sheet.page < 4096
    and limit <= sheet.page * masks.page_size
    and @are_children(parents, earlier, limit)
  require @are_turned(parents, prefixes, sheet.page)
    and are_drawn(prefixes, sheet.page, sheet.allowed, new, @lexicon.graph.nodes)
  require every digit in 0..masks.page_size {
    not masks.has(sheet.allowed, digit)
      or @lexicon.codes.is_in_use(sheet.page * masks.page_size + digit)
  }

  spec new_limit = (sheet.page + 1) * masks.page_size
  claim @are_children(parents, earlier + new, new_limit)
}

proof fn Board.makes_drawn_shape(
  self,
  shape: Shape,
  parents: [Prefix?],
  children: [Prefix?],
  limit: Int,
  padded: [Prefix?],
  tracks: [Track],
  longer: Shape,
) {
  require @are_children(parents, children, limit) and is_padded(children, padded)
  require every track in tracks { @is_opened(track, shape, parents) }
  require longer.length == shape.length + 1 and longer.prefixes.drawn == shape.prefixes.drawn + 1
  require longer.next_digit is none and has_distance(shape, longer.distances)

  claim @is_shape(longer, tracks, padded)
}

proof fn Board.makes_passed_shape(
  self,
  shape: Shape,
  parents: [Prefix?],
  prefixes: [Prefix?],
  page: Size,
  digit: masks.Digit,
  tracks: [Track],
  longer: Shape,
) {
  require page < 4096 and @are_turned(parents, prefixes, page)
  require every track in tracks {
    @has_met(track, u32(page * masks.page_size + digit), shape, parents)
  }

  require longer.length == shape.length + 1 and longer.prefixes.drawn == shape.prefixes.drawn
  require longer.next_digit == digit and longer.distances == shape.distances

  claim @is_shape(longer, tracks, prefixes)

  @steps_on_page(page, digit)
}

// Whether the shapes from `first` on came of this one, and leave its sheets alone.
spec fn Search.has_children(self, first: Int, floor: Floor, shape: Shape) -> Bool {
  @has_shapes(first, floor) and every index in first..@shapes.size {
    child = @shapes[index]
    child.prefixes.is_in_or_above(shape.prefixes, floor.prefix)
      and (child.next_digit is not none
        or every sheet in @sheets { sheet.prefixes.end <= child.prefixes.start })
  }
}

// Whether only shapes were added, with longer tracks that came from the meetings below this code.
spec fn Search.has_passed(self, earlier: Search, shape: Shape, limit: Int) -> Bool {
  identical(self, Search { ..earlier, shapes: @shapes, tracks: @tracks })
    and @builds_on(earlier, 0, 0)
    and earlier.shapes.size <= @shapes.size
    and @shapes[..earlier.shapes.size] == earlier.shapes
    and (every track in @opened(earlier.tracks.size) { track.length == shape.length + 1 })
    and every start: Int {
      starting_at(@opened(earlier.tracks.size), start) <= times_met(@meetings, start, 0, limit)
    }
}

spec fn Search.can_pass(
  self,
  shape: Shape,
  parents: [Prefix?],
  first_child: Int,
  floor: Floor,
) -> Bool {
  @is_set_up()
    and @has_sheets(@sheets.size, shape, parents, floor.prefix)
    and @has_children(first_child, floor, shape)
    and @board.are_meetings(@meetings, @latest_by_code, shape, parents)
}

spec fn Search.has_endings(self, shape: Shape, parents: [Prefix?]) -> Bool {
  every track in @endings.items() {
    @board.is_track_of(track, shape, parents) and @board.is_ending(track, shape)
  }
}

spec fn Search.is_turning(self, earlier: Search) -> Bool {
  identical(self, Search { ..earlier, sheets: @sheets, prefixes: @prefixes, listing: @listing })
}

spec fn Search.has_turned(self, earlier: Search, shape: Shape) -> Bool {
  @is_turning(earlier) and @builds_on(earlier, shape.prefixes.start, shape.prefixes.end)
}

spec fn Search.has_added_sheets(self, earlier: Search) -> Bool {
  @is_turning(earlier)
    and @builds_on(earlier, 0, 0)
    and identical(@listing, earlier.listing)
    and earlier.sheets.size <= @sheets.size
    and @sheets[..earlier.sheets.size] == earlier.sheets
}

// Whether the only new plays are good ones of the shape's length, at most one for each ending.
spec fn Board.has_listed_once(
  self,
  earlier: [Play],
  plays: [Play],
  endings: [Track],
  length: Int,
) -> Bool {
  not @is_valid()
    or ((not @are_listable(earlier) or @are_listable(plays)) and every target: Target {
      @times_listed(plays, target)
        <= @times_listed(earlier, target)
          + if target.length == length { starting_at(endings, target.start) } else { 0 }
    })
}

spec fn Search.has_listed_once(self, earlier: Search, shape: Shape) -> Bool {
  @board.has_listed_once(earlier.listing.plays, @listing.plays, @endings.items(), shape.length)
}

// The new prefixes that haven't been fetched yet.
spec fn Search.drawn_up_to(self, end: Size, drawn: TileCount) -> [Prefix?] {
  @prefixes.unfetched(Batch { start: @prefixes.size, end, drawn: min(drawn + 1, max_rack_size) })
}

// Each of a shape's tracks gives at most one play of its length, and goes on to at most one shape.
proof fn Board.spends_shape(
  self,
  shape: Shape,
  parents: [Prefix?],
  tracks: [Track],
  opened: [Track],
  passed: [Track],
  blocked: [Track],
  endings: [Track],
  earlier: [Play],
  plays: [Play],
) {
  require every track in tracks { track.length == shape.length }
  require every track in opened { @is_opened(track, shape, parents) }
  require every track in passed { track.length == shape.length + 1 }
  require every start: Int { starting_at(passed, start) <= starting_at(blocked, start) }
  require not @is_valid() or every start: Int {
    starting_at(opened, start) + starting_at(blocked, start) <= starting_at(tracks, start)
      and starting_at(endings, start) <= starting_at(tracks, start)
  }

  require @has_listed_once(earlier, plays, endings, shape.length)

  claim @has_spent(earlier, tracks, plays, opened + passed)

  // The opened tracks have been moved on, so every track that's left is one longer.
  prove every track in opened { track.length == shape.length + 1 }

  prove every target: Target {
    if @is_valid() {
      @times_listed(plays, target) + leading_to(opened + passed, target)
        <= @times_listed(earlier, target) + leading_to(tracks, target)
    }
  } by {
    all_of_length(tracks, shape.length, target)
    all_of_length(opened, shape.length + 1, target)
    all_of_length(passed, shape.length + 1, target)
  }
}
