// What's true of a search's stacks between its steps.
//
// A shape's prefixes are distinct, and each is at the node that its tracks' letters lead to. A
// track only ever goes on to one longer shape, so each place on the board is tried once for each
// length.
part of board

// Where the tracks and the prefixes of some shapes begin on their stacks.
spec data Floor { track: Int, prefix: Int }

// Whether the step, if there's one to take, leads each prefix to where the track has come.
spec fn Board.are_on(
  self,
  prefixes: [Prefix?],
  start: Int,
  length: Int,
  next_digit: masks.Digit?,
) -> Bool {
  opaque
  not @is_valid() or every entry in prefixes {
    if entry is some(prefix) {
      node = if next_digit is some(digit) {
        after_digit(@lexicon.graph.nodes, prefix.node, digit)
      } else {
        prefix.node
      }

      @are_letters(prefix.draws) and node == @node_along(start, length, prefix.draws)
    }
  }
}

spec fn Board.is_track_of(self, track: Track, shape: Shape, prefixes: [Prefix?]) -> Bool {
  track.length == shape.length
    and @is_track(track, shape.prefixes.drawn, shape.distances)
    and @are_on(prefixes, track.start, shape.length, shape.next_digit)
}

spec fn Search.prefixes_of(self, shape: Shape) -> [Prefix?] {
  if shape.next_digit is none {
    @prefixes.fetched(shape.prefixes)
  } else {
    @prefixes.sifted(shape.prefixes)
  }
}

spec fn Search.has_shape(self, shape: Shape) -> Bool {
  @prefixes.has(shape.prefixes)
    and shape.first_track <= shape.end_track <= @tracks.size
    and @board.is_shape(
      shape,
      @tracks.items()[shape.first_track..shape.end_track],
      @prefixes_of(shape),
    )
}

spec fn Board.is_shape(self, shape: Shape, tracks: [Track], prefixes: [Prefix?]) -> Bool {
  opaque
  are_distinct(prefixes) and every track in tracks { @is_track_of(track, shape, prefixes) }
}

// Sifting spoils a batch, so only shapes that still have a step to take may share one.
spec fn Shape.is_before(self, later: Shape) -> Bool {
  @end_track <= later.first_track
    and ((@next_digit is not none and later.next_digit is not none)
      or @prefixes.is_apart_from(later.prefixes))
}

spec fn Shape.is_above(self, floor: Floor) -> Bool {
  @first_track >= floor.track and (@next_digit is not none or @prefixes.start >= floor.prefix)
}

// Whether the shapes from `first` on are ready to be extended.
spec fn Search.has_shapes(self, first: Int, floor: Floor) -> Bool {
  0 <= first <= @shapes.size
    and 0 <= floor.track <= @tracks.size
    and 0 <= floor.prefix <= @prefixes.size
    and (every index in first..@shapes.size {
      @has_shape(@shapes[index]) and @shapes[index].is_above(floor)
    })
    and every later in first..@shapes.size {
      every index in first..later { @shapes[index].is_before(@shapes[later]) }
    }
}

spec fn Search.is_set_up(self) -> Bool {
  identical(@listing.board, @board)
    and @board.are_grounds(@grounds)
    and 1 <= @board.pages <= 4096
    and @prefixes.is_for(@board.lexicon.graph.nodes, @board.pages, @rack.size)
}

spec fn Search.has_no_meetings(self) -> Bool {
  @meetings.is_empty() and every latest in @latest_by_code { latest == 0 }
}

// Whether the stacks have only grown, apart from the prefixes from `start` up to `end`.
spec fn Search.builds_on(self, earlier: Search, start: Int, end: Int) -> Bool {
  @is_set_up()
    and identical(@board, earlier.board)
    and identical(@rack, earlier.rack)
    and @prefixes.changes_only(earlier.prefixes, start, end)
    and earlier.tracks.size <= @tracks.size
    and identical(@tracks.items()[..earlier.tracks.size], earlier.tracks.items())
}

// How many of the tracks could still give a play.
spec fn leading_to(tracks: [Track], target: Target) -> Int {
  tracks.count(track => track.start == target.start and track.length <= target.length)
}

spec fn Search.tracks_between(self, first: Int, end: Int) -> [Track] {
  if 0 <= first <= end <= @tracks.size { @tracks.items()[first..end] } else { [] }
}

// Whether every new play is a good one, and has used up one of the earlier tracks that led to it.
spec fn Board.has_spent(
  self,
  earlier: [Play],
  earlier_tracks: [Track],
  plays: [Play],
  tracks: [Track],
) -> Bool {
  not @is_valid()
    or ((not @are_listable(earlier) or @are_listable(plays)) and every target: Target {
      @times_listed(plays, target) + leading_to(tracks, target)
        <= @times_listed(earlier, target) + leading_to(earlier_tracks, target)
    })
}

proof fn all_of_length(tracks: [Track], length: Int, target: Target) {
  require every track in tracks { track.length == length }

  claim leading_to(tracks, target)
    == if length <= target.length { starting_at(tracks, target.start) } else { 0 }
}

proof fn splits_tracks(tracks: [Track], first: Int, middle: Int, end: Int) {
  require 0 <= first <= middle <= end <= tracks.size

  claim every target: Target {
    leading_to(tracks[first..end], target)
      == leading_to(tracks[first..middle], target) + leading_to(tracks[middle..end], target)
  }
}

proof fn Search.keeps_shape(self, earlier: Search, shape: Shape) {
  require earlier.has_shape(shape) and identical(@board, earlier.board)
  require shape.prefixes.end <= @prefixes.size
    and @prefixes.keeps(earlier.prefixes, shape.prefixes.start, shape.prefixes.end)
  require shape.end_track <= @tracks.size
    and identical(@tracks.items()[..shape.end_track], earlier.tracks.items()[..shape.end_track])

  claim @has_shape(shape)

  @prefixes.keeps_batch(earlier.prefixes, shape.prefixes)
}

// The shapes whose prefixes weren't touched are still ready.
proof fn Search.keeps_shapes(self, earlier: Search, first: Int, start: Int, end: Int) {
  require @builds_on(earlier, start, end) and 0 <= first
  require every index in first..earlier.shapes.size {
    shape = earlier.shapes[index]
    earlier.has_shape(shape)
      and (start >= end or shape.prefixes.end <= start or shape.prefixes.start >= end)
  }

  claim every index in first..earlier.shapes.size { @has_shape(earlier.shapes[index]) } by {
    @keeps_shape(earlier, earlier.shapes[index])
  }
}

proof fn Search.adds_shape(self, earlier: Search, first: Int, floor: Floor, shape: Shape) {
  require earlier.has_shapes(first, floor) and @builds_on(earlier, 0, 0)
  require @shapes == earlier.shapes + [shape] and @has_shape(shape) and shape.is_above(floor)
  require every index in first..earlier.shapes.size { earlier.shapes[index].is_before(shape) }

  claim @has_shapes(first, floor)

  @keeps_shapes(earlier, first, 0, 0)
}

// Whether the only change was to extend this shape.
spec fn Search.has_extended(self, earlier: Search, shape: Shape) -> Bool {
  @builds_on(earlier, shape.prefixes.start, shape.prefixes.end)
    and @has_no_meetings()
    and earlier.shapes.size <= @shapes.size
    and @shapes[..earlier.shapes.size] == earlier.shapes
    and @has_shapes(earlier.shapes.size, Floor {
      track: earlier.tracks.size,
      prefix: earlier.prefixes.size,
    })
    and (every index in earlier.shapes.size..@shapes.size {
      @shapes[index].prefixes.is_in_or_above(shape.prefixes, earlier.prefixes.size)
    })
    and @board.has_spent(
      earlier.listing.plays,
      earlier.tracks_between(shape.first_track, shape.end_track),
      @listing.plays,
      @tracks_between(earlier.tracks.size, @tracks.size),
    )
}

// Partway through `extend_all`. The shapes from `first` on are left, with the tracks from `used`
// on.
spec fn Search.is_midway(
  self,
  entry: Search,
  floor: Floor,
  first: Int,
  used: Int,
  next: Int,
) -> Bool {
  end = entry.shapes.size
  @builds_on(entry, floor.prefix, entry.prefixes.size)
    and @has_no_meetings()
    and 0 <= floor.track <= used <= entry.tracks.size
    and 0 <= floor.prefix <= entry.prefixes.size
    and 0 <= first <= next <= end <= @shapes.size
    and @shapes[next..end] == entry.shapes[next..]
    and @has_shapes(first, Floor { ..floor, track: used })
    and (every index in first..end { @shapes[index].end_track == entry.shapes[index].end_track })
    and (every index in first..next { @shapes[index].next_digit is none })
    and (every index in end..@shapes.size {
      @shapes[index].is_above(Floor { track: entry.tracks.size, prefix: entry.prefixes.size })
    })
    and @board.has_spent(
      entry.listing.plays,
      entry.tracks_between(floor.track, entry.tracks.size),
      @listing.plays,
      @tracks_between(used, @tracks.size),
    )
}

proof fn Search.extends_next(
  self,
  before: Search,
  entry: Search,
  floor: Floor,
  index: Int,
  used: Int,
  next: Int,
) {
  require before.is_midway(entry, floor, index, used, next) and index < next

  spec shape = before.shapes[index]

  require @has_extended(before, shape) and shape.end_track <= entry.tracks.size

  claim @is_midway(entry, floor, index + 1, shape.end_track, next)

  prove every later in index + 1..before.shapes.size { shape.is_before(before.shapes[later]) }
  @keeps_shapes(before, index + 1, shape.prefixes.start, shape.prefixes.end)
  prove @has_shapes(index + 1, Floor { ..floor, track: shape.end_track })
  prove @builds_on(entry, floor.prefix, entry.prefixes.size)
  (tracks, old_size) = (@tracks.items(), before.tracks.size)
  splits_tracks(tracks, used, shape.first_track, old_size)
  splits_tracks(tracks, shape.first_track, shape.end_track, old_size)
  splits_tracks(tracks, shape.end_track, old_size, tracks.size)
  prove identical(before.tracks_between(used, old_size), tracks[used..old_size])
  prove identical(
    before.tracks_between(shape.first_track, shape.end_track),
    tracks[shape.first_track..shape.end_track],
  )
}

// Whether all the shapes from `first` on were extended, and the stacks are as high as they were.
spec fn Search.has_finished(self, entry: Search, first: Int, floor: Floor) -> Bool {
  @builds_on(entry, floor.prefix, entry.prefixes.size)
    and @has_no_meetings()
    and 0 <= first <= @shapes.size
    and @shapes.size == entry.shapes.size
    and @shapes[..first] == entry.shapes[..first]
    and @board.has_spent(
      entry.listing.plays,
      entry.tracks_between(floor.track, entry.tracks.size),
      @listing.plays,
      [],
    )
}

proof fn Search.drops_children(
  self,
  done: Search,
  before: Search,
  entry: Search,
  floor: Floor,
  used: Int,
  next: Int,
) {
  spec end = entry.shapes.size

  require before.is_midway(entry, floor, next, used, next) and entry.has_shapes(next, floor)
  require done.has_finished(before, end, Floor {
    track: entry.tracks.size,
    prefix: entry.prefixes.size,
  })

  require @shapes == done.shapes[..end]
    and identical(@tracks.items(), done.tracks.items()[..entry.tracks.size])
  require @prefixes.size == entry.prefixes.size
    and @prefixes.keeps(done.prefixes, 0, entry.prefixes.size)
  require identical(self, Search { ..done, shapes: @shapes, tracks: @tracks, prefixes: @prefixes })

  claim @is_midway(entry, floor, next, used, next)

  prove identical(@tracks.items(), entry.tracks.items())
  prove every index in next..end { @has_shape(@shapes[index]) } by {
    prove @shapes[index] == entry.shapes[index] and before.shapes[index] == entry.shapes[index]
    @keeps_shape(before, @shapes[index])
  }

  splits_tracks(before.tracks.items(), used, entry.tracks.size, before.tracks.size)
  prove identical(
    before.tracks.items()[used..entry.tracks.size],
    @tracks_between(used, @tracks.size),
  )
}

proof fn Search.takes_step(
  self,
  before: Search,
  entry: Search,
  floor: Floor,
  first: Int,
  used: Int,
  next: Int,
) {
  require before.is_midway(entry, floor, first, used, next) and next < entry.shapes.size

  spec shape = before.shapes[next]

  require identical(self, Search { ..before, shapes: @shapes, prefixes: @prefixes })
    and @shapes.size == before.shapes.size

  spec stepped = Shape { ..shape, prefixes: @shapes[next].prefixes, next_digit: none }

  require @shapes == before.shapes.with_item_at(next, stepped)
  require @prefixes.has_added(before.prefixes, stepped.prefixes)
    and stepped.prefixes.drawn == shape.prefixes.drawn
  require shape.next_digit is some(digit)
    and are_followed(
      before.prefixes.sifted(shape.prefixes),
      digit,
      @prefixes.fetched(stepped.prefixes),
      before.prefixes.graph_nodes(),
    )

  claim @is_midway(entry, floor, first, used, next + 1)

  @keeps_shapes(before, first, 0, 0)
  tracks = @tracks.items()[shape.first_track..shape.end_track]
  (parents, children) = (before.prefixes_of(shape), @prefixes_of(stepped))
  unfold @board.is_shape(shape, tracks, parents)
  prove every track in tracks { @board.are_on(children, track.start, shape.length, none) }

  prove @has_shape(stepped)
  prove @has_shapes(first, Floor { ..floor, track: used })
}

// Distinct plays follow from each being listed at most once.
proof fn Board.lists_once(self, plays: [Play]) {
  require every target: Target { @times_listed(plays, target) <= 1 }

  claim every later in 0..plays.size {
    every index in 0..later { @laid(plays[index]) != @laid(plays[later]) }
  } by {
    target = @target_of(@laid(plays[later]))
    prove @times_listed(plays[..later], target) >= Int(@target_of(@laid(plays[index])) == target)
  }
}

// The tiles at the start of a track are passed all at once.
proof fn Board.passes_run(self, start: Int, length: Int) {
  require @is_well_formed()
    and 1 <= start <= @tiles().size
    and 0 <= length <= tiles_after(@tiles(), start - 1).size
  decreases length

  claim gaps(@tiles(), start, length) == []
    and every cell in start..start + length { @layout.is_square(cell) }

  after_is_run(@tiles(), start - 1)
  if length > 0 { @passes_run(start, length - 1) }
}

proof fn Board.starts_after_run(
  self,
  track: Track,
  passed: Track,
  shape: Shape,
  prefixes: [Prefix?],
) {
  spec run = tiles_after(@tiles(), track.start - 1)

  require @is_new_track(track) and are_distinct(prefixes)
  require shape.prefixes.drawn == 0 and shape.next_digit is none and shape.length == run.size
  require passed.start == track.start
    and passed.min_drawn == track.min_drawn
    and passed.special == track.special
  require passed.length == run.size and passed.passed_points == points_of(run)
  require not @is_valid() or every entry in prefixes {
    if entry is some(prefix) {
      prefix.draws == [] and prefix.node == @lexicon.after(@lexicon.graph.root, letters_of(run))
    }
  }

  claim @is_shape(shape, [passed], prefixes)

  if not @is_valid() { return }
  @passes_run(track.start, run.size)
  @walks_track(track.start, run.size, [])
  prove @node_along(track.start, run.size, [])
    == @lexicon.after(@lexicon.graph.root, letters_of(run))
}

spec fn Search.has_started(self, earlier: Search) -> Bool {
  @is_set_up()
    and @has_shapes(0, Floor { track: 0, prefix: 0 })
    and identical(self, Search { ..earlier, shapes: @shapes, tracks: @tracks, prefixes: @prefixes })
}

spec fn has_two_tiles(grounds: [Ground], start: Int) -> Bool {
  (grounds.get(start)?.is_taken else false) and (grounds.get(start + 1)?.is_taken else false)
}

// How many of the tracks have this start, if it has a word or hasn't, as asked.
spec fn starting_with(tracks: [Track], start: Int, grounds: [Ground], has_word: Bool) -> Int {
  if has_two_tiles(grounds, start) == has_word { starting_at(tracks, start) } else { 0 }
}

proof fn Board.makes_empty_shape(self, shape: Shape, tracks: [Track], prefixes: [Prefix?]) {
  require shape.prefixes.drawn == 0
    and shape.next_digit is none
    and shape.length == 0
    and shape.distances == [0; max_rack_size]
  require are_distinct(prefixes) and every track in tracks { @is_new_track(track) }
  require every entry in prefixes {
    if entry is some(prefix) { prefix.draws == [] and prefix.node == @lexicon.graph.root }
  }

  claim @is_shape(shape, tracks, prefixes)
}
