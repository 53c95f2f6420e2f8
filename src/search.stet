// Lists every legal play, by extending words along the tracks that anchors.stet finds.
//
// Many tracks begin alike, as with two empty squares and then an E. Those share a shape, and a
// shape's prefixes are spelled only once, with the letters that any of its tracks allows. Each step
// along the tracks sorts them into longer shapes: one for an empty square, and one for each letter
// that's on the board. Where a prefix is a word, listing.stet tries it on each track's own masks.
//
// A ProofOnly parameter or field is only for the proof, which proofs/search.stet outlines. It costs
// nothing, and `stet doc src/search.stet --code` prints this file without its proofs.
part of board

// Lists every legal play for a rack, such as "A CH T ?", in no particular order.
pub fn Board.plays(self, rack: Str) -> List<Play> fails RackError {
  // Each play is legal, so it forms only listed words. It has the right score, and no other play
  // puts the same tiles on the same squares.
  claim if succeeds and @is_valid() {
    every play in result { @is_listable(play) }
  }

  claim if succeeds and @is_valid() {
    every later in 0..result.size {
      every index in 0..later { @laid(result[index]) != @laid(result[later]) }
    }
  }

  @plays_for(parse_rack(rack, @lexicon.alphabet, @rules.rack_size))
}

// The same, for a rack that has been read.
internal fn Board.plays_for(self, held: [Tile]) -> List<Play> {
  claim if @is_valid() {
    every play in result { @is_listable(play) }
  }

  claim if @is_valid() {
    every later in 0..result.size {
      every index in 0..later { @laid(result[index]) != @laid(result[later]) }
    }
  }

  packed = Rack.new(held, @lexicon.codes)
  Survey { grounds, tracks } = @survey(packed)
  var search = Search {
    board: self,
    rack: packed,
    grounds,
    prefixes: Prefixes.new(@lexicon.graph, packed, @pages),
    listing: Listing { board: self },
    tiles_ahead: List.filled(@pages, u32(0)),
    latest_by_code: List.filled(@pages * masks.page_size, u32(0)),
  }

  search.start(tracks.items())
  spec started = search.tracks.items()
  search.extend_all(0, proof_only(Floor { track: 0, prefix: 0 }))
  prove every target: Target {
    leading_to(started, target) <= starting_at(started, target.start)
  }

  proof if @is_valid() { @lists_once(search.listing.plays) }
  take search.listing.plays
}

// Tracks whose first `length` squares have the same letters and gaps, and the prefixes that fit.
data Shape {
  prefixes: Batch,
  // If the last square has a tile, the prefixes don't take that step until the shape's turn is
  // near.
  next_digit: masks.Digit? = none,
  first_track: Size,
  end_track: Size,
  length: Size = 0,
  // How far along the tracks each new tile is.
  distances: [u8; max_rack_size] = [0; max_rack_size],
}

// A shape's prefixes, turned to one page. They can go on with the `allowed` letters on an empty
// square, or with the board's `tiles`.
data Sheet { page: Size, prefixes: Batch, allowed: u32 = 0, tiles: u32 = 0 }

// A track that has come to a tile. `earlier` is the one before it that came to the same letter.
data Meeting { track: Track, code: Code, earlier: u32 }

type Search {
  board: read Board,
  rack: read Rack,
  grounds: List<Ground>,
  // These three are stacks, which grow and shrink together.
  shapes: List<Shape> = [],
  tracks: Stack<Track> = Stack.new(Track {}),
  prefixes: Prefixes,
  listing: Listing,
  // The rest are about the shape that's being extended. Meetings count from 1, and 0 is none.
  sheets: List<Sheet> = [],
  endings: Stack<Track> = Stack.new(Track {}),
  blocked: Stack<Track> = Stack.new(Track {}),
  meetings: List<Meeting> = [],
  tiles_ahead: List<u32>,
  latest_by_code: List<u32>,
}

// A track that starts with several tiles seldom looks like another, so it gets its own shape, which
// has passed them all. The rest share the empty shape.
fn Search.start(edit self, tracks: [Track]) {
  proved require @is_set_up() and @shapes.is_empty() and @tracks.size == 0
  proved require every track in tracks { @board.is_new_track(track) }

  claim @has_started(old self)
  claim every start: Int {
    starting_at(@tracks.items(), start) <= starting_at(tracks, start)
  }

  root = @board.lexicon.graph.root
  @tracks.make_room(tracks.size)
  for index, track in tracks {
    invariant every start: Int {
      starting_at(@tracks.items(), start) == starting_with(tracks[..index], start, @grounds, false)
    }

    @tracks.push_if(track, not @starts_with_word(track))
  }

  shape = Shape { prefixes: @prefixes.start(root), first_track: 0, end_track: @tracks.size }
  proof @board.makes_empty_shape(shape, @tracks.items(), @prefixes_of(shape))
  @shapes.push(shape)

  for index, track in tracks {
    invariant every start: Int {
      starting_at(@tracks.items(), start)
        <= starting_with(tracks, start, @grounds, false)
          + starting_with(tracks[..index], start, @grounds, true)
    }

    if @starts_with_word(track) { @start_after_word(track) }
  }
}

inline fn Search.start_after_word(edit self, track: Track) {
  proved require @has_started(self) and @board.is_new_track(track)

  claim @has_started(old self)
  claim every start: Int {
    starting_at(@tracks.items(), start)
      <= starting_at((old @tracks).items(), start) + Int(start == track.start)
  }

  node = @board.follow(@board.lexicon.graph.root, track.start)
  if node.digits == 0 { return }
  run = @board.run_beside(Int(track.start) - 1, 1)
  passed = Track { ..track, passed_points: run.points, length: proof_only(run.size) }
  @tracks.push_if(passed, true)
  shape = Shape {
    prefixes: @prefixes.start(node),
    first_track: @tracks.size - 1,
    end_track: @tracks.size,
    length: run.size,
  }

  @shapes.push(shape)
  proof {
    @board.starts_after_run(track, passed, shape, @prefixes_of(shape))
    @adds_shape(old self, 0, Floor { track: 0, prefix: 0 }, shape)
  }
}

fn Search.starts_with_word(self, track: Track) -> Bool {
  claim result == has_two_tiles(@grounds, track.start)

  @grounds[track.start].is_taken & @grounds[track.start + 1].is_taken
}

// Shapes wait their turn until there are so many new prefixes, which gives their nodes time to come
// from memory, and yet keeps the stack small enough for the cache.
const max_waiting = 500

// Extends the shapes from `first` on, and all that come of them.
simd fn Search.extend_all(edit self, first: Size, floor: ProofOnly<Floor>) {
  proved require @is_set_up() and @has_no_meetings() and @has_shapes(first, floor)

  claim @has_finished(old self, first, floor)

  simd512.enable()
  (end, track_count, prefix_count) = (@shapes.size, @tracks.size, @prefixes.size)
  var next = first
  spec var used = floor.track
  while next < end {
    invariant @is_midway(old self, floor, next, used, next)
      and first <= next
      and @shapes[..first] == (old @shapes)[..first]
    invariant @shapes.size == end and @tracks.size == track_count and @prefixes.size == prefix_count

    group = next
    while next < end and @prefixes.size - prefix_count < max_waiting {
      invariant @is_midway(old self, floor, group, used, next)
        and @shapes[..first] == (old @shapes)[..first]

      spec before = self
      if @shapes[next].next_digit is some(digit) {
        @shapes[next].prefixes = @prefixes.follow(@shapes[next].prefixes, digit)
        @shapes[next].next_digit = none
        proof @takes_step(before, old self, floor, group, used, next)
      }

      next += 1
    }

    for index in group..next {
      invariant @is_midway(old self, floor, index, used, next)
        and @shapes[..first] == (old @shapes)[..first]

      spec before = self
      @extend(copy @shapes[index])
      proof @extends_next(before, old self, floor, index, used, next)
      spec used = before.shapes[index].end_track
    }

    spec before = self

    // allow(may-not-terminate): each call's shapes are longer, and a line has at most 256 squares.
    if @shapes.size > end {
      @extend_all(end, proof_only(Floor { track: track_count, prefix: prefix_count }))
    }

    spec done = self
    @shapes.truncate(end)
    @tracks.truncate(track_count)
    @prefixes.truncate(prefix_count)
    proof @drops_children(done, before, old self, floor, used, next)
  }
}

// Lists the shape's words, and adds the shapes that are one square longer.
inline fn Search.extend(edit self, shape: Shape) {
  proved require @is_set_up()
    and @has_no_meetings()
    and @has_shape(shape)
    and shape.next_digit is none

  claim @has_extended(old self, shape)

  first_open = @tracks.size
  parents: ProofOnly<List<Prefix?>> = proof_only(@prefixes_of(shape))
  floor: ProofOnly<Floor> = proof_only(Floor { track: first_open, prefix: @prefixes.size })
  first_child: ProofOnly<Size> = proof_only(@shapes.size)
  spec tracks = @tracks_between(shape.first_track, shape.end_track)
  @sort_tracks(shape, parents)
  spec sorted = self
  @meet_tiles(shape, parents)
  @open_sheets(shape, first_open, parents)
  @draw(shape, first_open, parents, floor)
  spec drawn = self
  if not @meetings.is_empty() { @pass_tiles(shape, parents, first_child, floor) }
  proof {
    (opened, passed) = (sorted.opened(first_open), @opened(drawn.tracks.size))
    prove identical(@opened(first_open), opened + passed)

    @board.spends_shape(
      shape,
      parents,
      tracks,
      opened,
      passed,
      sorted.blocked.items(),
      sorted.endings.items(),
      old @listing.plays,
      @listing.plays,
    )
  }
}

// Sorts the tracks by their next square. Those where a tile can go are added to `tracks`, those
// with a tile there are `blocked`, and `endings` has those where a word could end now.
inline fn Search.sort_tracks(edit self, shape: Shape, parents: ProofOnly<List<Prefix?>>) {
  spec tracks = (old self).tracks_between(shape.first_track, shape.end_track)
  spec first_open = (old @tracks).size
  proved require @is_set_up()
    and shape.first_track <= shape.end_track <= @tracks.size
    and shape.next_digit is none
  proved require every track in tracks { @board.is_track_of(track, shape, parents) }

  claim identical(self, Search {
    ..old self,
    tracks: @tracks,
    blocked: @blocked,
    endings: @endings,
  })

  claim @builds_on(old self, 0, 0) and @has_sorted(tracks, first_open, shape, parents)

  count = shape.end_track - shape.first_track
  drawn = shape.prefixes.drawn
  next_bit: u16 = if drawn < @rack.size { u16(1) << drawn } else { 0 }
  @endings.truncate(0)
  @blocked.truncate(0)
  @endings.make_room(count)
  @blocked.make_room(count)
  @tracks.make_room(count)
  for index in shape.first_track..shape.end_track {
    invariant @has_sorted(tracks[..index - shape.first_track], first_open, shape, parents)

    spec before = self
    track = @tracks.items()[index]
    ground = @grounds[Int(track.start) + shape.length]
    special = track.special | (next_bit * u16(ground.is_special))
    opened = Track { ..track, special, length: proof_only(shape.length + 1) }
    is_open = ground.is_open & (next_bit != 0)
    is_ending = (not ground.is_taken) & (drawn >= track.min_drawn) & (shape.length >= 2)
    @tracks.push_if(opened, is_open)
    @blocked.push_if(track, ground.is_taken)
    @endings.push_if(track, is_ending)
    proof {
      done = index - shape.first_track
      prove identical(tracks[..done + 1], tracks[..done] + [track])
      if is_open { @board.opens(track, opened, shape, parents, @grounds) }
      prove not @board.is_valid() or @board.is_ground(ground, track.start + shape.length)

      prove identical(
        @opened(first_open),
        if is_open { before.opened(first_open) + [opened] } else { before.opened(first_open) },
      )
    }
  }
}

// Groups the tracks that have come to a tile by its letter.
inline fn Search.meet_tiles(edit self, shape: Shape, parents: ProofOnly<List<Prefix?>>) {
  proved require @has_no_meetings() and shape.next_digit is none
  proved require every track in @blocked.items() { @board.is_track_of(track, shape, parents) }

  claim identical(self, Search {
    ..old self,
    meetings: @meetings,
    latest_by_code: @latest_by_code,
    tiles_ahead: @tiles_ahead,
  })

  claim @board.are_meetings(@meetings, @latest_by_code, shape, parents)
  claim every start: Int {
    times_met(@meetings, start, 0, code_limit) == starting_at(@blocked.items(), start)
  }

  for index, track in @blocked.items() {
    invariant every start: Int {
      times_met(@meetings, start, 0, code_limit) == starting_at(@blocked.items()[..index], start)
    }

    tile = @board.tile_at(Int(track.start) + shape.length) else panic("the cell is taken")
    met = Track {
      ..track,
      passed_points: track.passed_points + tile.points,
      length: proof_only(shape.length + 1),
    }

    proof @board.meets(track, met, tile, shape, parents)
    @meetings.push(Meeting { track: met, code: tile.code, earlier: @latest_by_code[tile.code] })
    @latest_by_code[tile.code] = u32(@meetings.size)
    masks.add(edit @tiles_ahead, tile.code)
  }
}

// Lists the shape's words, and follows the escapes to each page that has a letter which could come
// next.
inline fn Search.open_sheets(
  edit self,
  shape: Shape,
  first_open: Size,
  parents: ProofOnly<List<Prefix?>>,
) {
  proved require @is_set_up() and @prefixes.has(shape.prefixes) and shape.next_digit is none
  proved require parents == @prefixes_of(shape)
    and are_distinct(parents)
    and @has_endings(shape, parents)

  claim @has_turned(old self, shape)
    and @has_sheets(@sheets.size, shape, parents, (old @prefixes).size)
  claim @has_listed_once(old self, shape)

  floor: ProofOnly<Size> = proof_only(@prefixes.size)
  @sheets.clear()
  @sheets.push(Sheet { page: 0, prefixes: shape.prefixes })
  proof @board.turns_to_first_page(parents)
  var index: Size = 0
  while index < @sheets.size {
    invariant index <= @sheets.size
      and @has_turned(old self, shape)
      and @has_sheets(index, shape, parents, floor)
    invariant @sheets.size > 0 and @sheets[0].page == 0
    invariant @sheets[@sheets.size - 1].page
      <= if index == 0 { 0 } else { (@sheets[index - 1].page + 1) * masks.page_size }
    invariant if index == 0 {
      identical(@listing, old @listing)
    } else {
      @has_listed_once(old self, shape)
    }

    escapes = @sift_sheet(index, shape, first_open, parents, floor)
    @turn_pages(index, escapes, shape, parents, floor)
    index += 1
  }
}

// Returns the escapes that some prefix can go on with.
inline fn Search.sift_sheet(
  edit self,
  index: Size,
  shape: Shape,
  first_open: Size,
  parents: ProofOnly<List<Prefix?>>,
  floor: ProofOnly<Size>,
) -> u32 {
  proved require @is_set_up() and index < @sheets.size and @has_sheets(index, shape, parents, floor)
  proved require shape.next_digit is none and @has_endings(shape, parents)

  spec sheet = old @sheets[index]
  claim @builds_on(old self, sheet.prefixes.start, sheet.prefixes.end) and @is_turning(old self)
  claim @has_sheets(index + 1, shape, parents, floor)
  claim @sheets.size == (old @sheets).size
    and every at, other in @sheets { other.page == old @sheets[at].page }
  claim if sheet.page == 0 {
    @has_listed_once(old self, shape)
  } else {
    identical(@listing, old @listing)
  }

  claim every digit in 0..masks.page_size {
    not masks.has(result, digit) or sheet.page * masks.page_size + digit < @board.pages - 1
  }

  Sheet { page, prefixes, .. } = @sheets[index]
  pages = @board.pages
  var allowed: u32 = 0
  for track in @tracks.items()[first_open..] {
    allowed |= @board.allowed.items[(Int(track.start) + shape.length) * pages + page]
  }

  spec fetched = @prefixes.fetched(prefixes)
  sifted = @prefixes.sift(prefixes, Outlook { page, allowed, tiles: @tiles_ahead[page] })
  if (sifted.words_end > @prefixes.size) & (@endings.size > 0) & (page == 0) {
    spec words = @prefixes.word_draws(@prefixes.size, sifted.words_end, prefixes.drawn)
    proof @board.finds_words(
      parents,
      fetched,
      @prefixes.words(sifted.words_end, prefixes.drawn),
      words,
      @endings.items(),
      shape,
    )
    @listing.add(@prefixes, sifted.words_end, shape, @endings.items())
  }

  letters = sifted.digits & @board.lexicon.codes.letters_on(page)
  @sheets[index] = Sheet {
    page,
    prefixes: sifted.batch,
    allowed: allowed & letters,
    tiles: @tiles_ahead[page] & letters,
  }

  proof {
    @board.keeps_turned(parents, fetched, @prefixes.sifted(sifted.batch), page)
    @keeps_sheets(old self, prefixes.start, prefixes.end, index, shape, parents, floor)
  }

  sifted.digits & masks.escapes(page, pages)
}

// Adds a sheet for each of a sifted sheet's escapes.
inline fn Search.turn_pages(
  edit self,
  index: Size,
  escapes: u32,
  shape: Shape,
  parents: ProofOnly<List<Prefix?>>,
  floor: ProofOnly<Size>,
) {
  spec first_code = old @sheets[index].page * masks.page_size
  proved require @is_set_up()
    and index < @sheets.size
    and @has_sheets(index + 1, shape, parents, floor)
  proved require @sheets[@sheets.size - 1].page <= first_code
  proved require every digit in 0..masks.page_size {
    not masks.has(escapes, digit) or first_code + digit < @board.pages - 1
  }

  claim @has_added_sheets(old self) and @has_sheets(index + 1, shape, parents, floor)
  claim @sheets[@sheets.size - 1].page <= first_code + masks.page_size

  Sheet { page, prefixes, .. } = @sheets[index]
  var wanted = escapes
  spec var next = 0
  while masks.pop_lowest(edit wanted) is some(digit) {
    invariant @has_added_sheets(old self) and @has_sheets(index + 1, shape, parents, floor)
    invariant 0 <= next <= masks.page_size and @sheets[@sheets.size - 1].page <= first_code + next
    invariant every other in 0..masks.page_size {
      not masks.has(wanted, other) or (other >= next and masks.has(escapes, other))
    }

    spec before = self
    sheet = Sheet {
      page: masks.page_after(masks.code_at(page, digit)),
      prefixes: @prefixes.follow(prefixes, digit),
    }

    @sheets.push(sheet)
    proof {
      @board.turns_page(
        parents,
        before.prefixes.sifted(prefixes),
        page,
        digit,
        @prefixes.fetched(sheet.prefixes),
      )
      @keeps_sheets(before, 0, 0, index + 1, shape, parents, floor)
    }

    spec next = digit + 1
  }
}

// Adds the shape that has a new tile next.
inline fn Search.draw(
  edit self,
  shape: Shape,
  first_open: Size,
  parents: ProofOnly<List<Prefix?>>,
  floor: ProofOnly<Floor>,
) {
  proved require @is_set_up() and @has_sheets(@sheets.size, shape, parents, floor.prefix)
  proved require floor.track == first_open <= @tracks.size
    and every track in @opened(first_open) { @board.is_opened(track, shape, parents) }

  claim identical(self, Search { ..old self, shapes: @shapes, prefixes: @prefixes })
    and @builds_on(old self, 0, 0)
  claim (old @shapes).size <= @shapes.size and @shapes[..(old @shapes).size] == old @shapes
  claim @has_sheets(@sheets.size, shape, parents, floor.prefix)
    and @has_children((old @shapes).size, floor, shape)

  drawn = shape.prefixes.drawn
  start = @prefixes.size
  var end = start
  spec var limit = 0
  for index, sheet in @sheets {
    invariant @prefixes.size == start <= end and @prefixes.changes_only(old @prefixes, 0, 0)
    invariant (end == start or drawn < @rack.size)
      and every later in index..@sheets.size { limit <= @sheets[later].page * masks.page_size }
    invariant @board.are_children(parents, @drawn_up_to(end, drawn), limit)

    if sheet.allowed == 0 { continue }
    spec (before, from) = (self, end)
    proof @keeps_sheets(old self, 0, 0, @sheets.size, shape, parents, floor.prefix)
    end = @prefixes.draw(sheet.prefixes, sheet.page, sheet.allowed, end)
    proof {
      new = @prefixes.unfetched(Batch { start: from, end, drawn: drawn + 1 })
      @prefixes.keeps_batch(before.prefixes, Batch { start, end: from, drawn: drawn + 1 })
      prove @drawn_up_to(end, drawn) == before.drawn_up_to(from, drawn) + new
      @board.draws_from_sheet(
        parents,
        before.drawn_up_to(from, drawn),
        limit,
        before.prefixes.sifted(sheet.prefixes),
        sheet,
        new,
      )
    }

    spec limit = (sheet.page + 1) * masks.page_size
  }

  proof @keeps_sheets(old self, 0, 0, @sheets.size, shape, parents, floor.prefix)
  if end == start { return }
  var distances = shape.distances
  distances[drawn] = u8(shape.length)

  spec children = @drawn_up_to(end, drawn)
  longer = Shape {
    prefixes: @prefixes.fetch(end, drawn + 1),
    first_track: first_open,
    end_track: @tracks.size,
    length: shape.length + 1,
    distances,
  }

  @shapes.push(longer)
  proof {
    @keeps_sheets(old self, 0, 0, @sheets.size, shape, parents, floor.prefix)
    @board.makes_drawn_shape(
      shape,
      parents,
      children,
      limit,
      @prefixes_of(longer),
      @opened(first_open),
      longer,
    )
  }
}

// Adds a shape for each of the board's letters that some prefix can go on with.
inline fn Search.pass_tiles(
  edit self,
  shape: Shape,
  parents: ProofOnly<List<Prefix?>>,
  first_child: ProofOnly<Size>,
  floor: ProofOnly<Floor>,
) {
  proved require @can_pass(shape, parents, first_child, floor)

  claim @builds_on(old self, 0, 0) and @has_no_meetings() and identical(@listing, old @listing)
  claim (old @shapes).size <= @shapes.size and @shapes[..(old @shapes).size] == old @shapes
  claim @has_children(first_child, floor, shape)
  claim every track in @opened((old @tracks).size) { track.length == shape.length + 1 }
  claim every start: Int {
    starting_at(@opened((old @tracks).size), start)
      <= times_met(old @meetings, start, 0, code_limit)
  }

  @tracks.make_room(@meetings.size)
  proof @keeps_shapes(old self, first_child, 0, 0)
  spec var limit = 0
  for index in 0..@sheets.size {
    invariant @has_passed(old self, shape, limit)
      and @has_children(first_child, floor, shape)
      and 0 <= limit < code_limit - 1
    invariant every later in index..@sheets.size { limit <= @sheets[later].page * masks.page_size }

    sheet = @sheets[index]
    var letters = sheet.tiles
    while masks.pop_lowest(edit letters) is some(digit) {
      invariant @has_passed(old self, shape, limit) and @has_children(first_child, floor, shape)
      invariant 0 <= limit <= (sheet.page + 1) * masks.page_size
      invariant every other in 0..masks.page_size {
        not masks.has(letters, other) or limit <= sheet.page * masks.page_size + other
      }

      spec before = self
      spec code = sheet.page * masks.page_size + digit
      @pass_tile(shape, sheet, digit, parents, first_child, floor)
      proof meets_more(@meetings, limit, code, code + 1)
      prove identical(
        @opened((old @tracks).size),
        before.opened((old @tracks).size) + @opened(before.tracks.size),
      )
      spec limit = code + 1
    }
  }

  spec passed = self
  for index, meeting in @meetings {
    invariant every code, latest in @latest_by_code {
      latest == 0 or (latest > index and latest == passed.latest_by_code[code])
    }

    @latest_by_code[meeting.code] = 0
  }

  @tiles_ahead.fill(0)
  @meetings.clear()
}

// Adds the shape for one letter, with every track that has come to it.
inline fn Search.pass_tile(
  edit self,
  shape: Shape,
  sheet: Sheet,
  digit: masks.Digit,
  parents: ProofOnly<List<Prefix?>>,
  first_child: ProofOnly<Size>,
  floor: ProofOnly<Floor>,
) {
  spec code = sheet.page * masks.page_size + digit
  proved require @can_pass(shape, parents, first_child, floor) and @sheets.has(sheet)

  claim @has_passed(old self, shape, code + 1) and @has_children(first_child, floor, shape)
  claim every start: Int {
    starting_at(@opened((old @tracks).size), start) <= times_met(@meetings, start, code, code + 1)
  }

  first_track = @tracks.size
  var next = @latest_by_code[masks.code_at(sheet.page, digit)]
  spec var done = @meetings.size
  while next != 0 {
    invariant first_track <= @tracks.size
      and identical(@tracks.items()[..first_track], (old @tracks).items())
    invariant 0 <= done <= @meetings.size and is_link(@meetings, next, done, code)
    invariant every track in @opened(first_track) {
      track.length == shape.length + 1 and @board.has_met(track, u32(code), shape, parents)
    }

    invariant every start: Int {
      starting_at(@opened(first_track), start)
        <= times_met(@meetings[done..], start, code, code + 1)
    }

    spec before = self
    meeting = @meetings[next - 1]
    @tracks.push_if(meeting.track, true)
    proof {
      unfold @board.has_met(meeting.track, meeting.code, shape, parents)
      prove identical(@opened(first_track), before.opened(first_track) + [meeting.track])
      prove identical(@meetings[next - 1..], [meeting] + @meetings[next..done] + @meetings[done..])
    }

    spec done = next - 1
    next = meeting.earlier
  }

  longer = Shape {
    prefixes: sheet.prefixes,
    next_digit: digit,
    first_track,
    end_track: @tracks.size,
    length: shape.length + 1,
    distances: shape.distances,
  }

  @shapes.push(longer)
  proof {
    prove identical(@meetings[..], @meetings[..done] + @meetings[done..])
    meets_more(@meetings, 0, code, code + 1)
    @board.makes_passed_shape(
      shape,
      parents,
      @prefixes_of(longer),
      sheet.page,
      digit,
      @opened(first_track),
      longer,
    )
    @adds_shape(old self, first_child, floor, longer)
  }
}
