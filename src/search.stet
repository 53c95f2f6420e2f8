// Lists every legal play, by extending words along the tracks that anchors.stet finds.
//
// Many tracks begin alike, as with two empty squares and then an E. Those share a shape, and a
// shape's prefixes are spelled only once, with the letters that any of its tracks allows. Each step
// along the tracks sorts them into longer shapes: one for an empty square, and one for each letter
// that's on the board. Where a prefix is a word, listing.stet tries it on each track's own masks.
part of board

// Lists every legal play for a rack, such as "A CH T ?", in no particular order.
pub fn Board.plays(self, rack: Str) -> List<Play> fails RackError {
  packed = Rack.parse(rack, @lexicon.alphabet, @lexicon.codes, @rules.rack_size)
  Survey { grounds, tracks } = @survey(packed)
  var search = Search {
    board: self,
    rack: packed,
    grounds,
    prefixes: Prefixes.new(@lexicon.graph, packed, @pages),
    listing: Listing { board: self },
    tiles_ahead: List.filled(@pages, u32(0)),
    latest_by_code: List.filled(@pages * masks.page_size, u32(0)),
  }

  search.start(tracks.items())
  search.extend_all(0)
  take search.listing.plays
}

// Tracks whose first `length` squares have the same letters and gaps, and the prefixes that fit.
data Shape {
  prefixes: Batch,
  // If the last square has a tile, the prefixes don't take that step until the shape's turn is
  // near.
  next_digit: masks.Digit? = none,
  first_track: Size,
  end_track: Size,
  length: Size = 0,
  // How far along the tracks each new tile is.
  distances: [u8; max_rack_size] = [0; max_rack_size],
}

// A shape's prefixes, turned to one page. They can go on with the `allowed` letters on an empty
// square, or with the board's `tiles`.
data Sheet { page: Size, prefixes: Batch, allowed: u32 = 0, tiles: u32 = 0 }

// A track that has come to a tile. `earlier` is the one before it that came to the same letter.
data Meeting { track: Track, code: Code, earlier: u32 }

type Search {
  board: read Board,
  rack: read Rack,
  grounds: List<Ground>,
  // These three are stacks, which grow and shrink together.
  shapes: List<Shape> = [],
  tracks: Stack<Track> = Stack.new(Track {}),
  prefixes: Prefixes,
  listing: Listing,
  // The rest are about the shape that's being extended. Meetings count from 1, and 0 is none.
  sheets: List<Sheet> = [],
  endings: Stack<Track> = Stack.new(Track {}),
  blocked: Stack<Track> = Stack.new(Track {}),
  meetings: List<Meeting> = [],
  tiles_ahead: List<u32>,
  latest_by_code: List<u32>,
}

// A track that starts with several tiles seldom looks like another, so it gets its own shape, which
// has passed them all. The rest share the empty shape.
fn Search.start(edit self, tracks: [Track]) {
  root = @board.lexicon.graph.root
  @tracks.make_room(tracks.size)
  for track in tracks { @tracks.push_if(track, not @starts_with_word(track)) }
  @shapes.push(Shape { prefixes: @prefixes.start(root), first_track: 0, end_track: @tracks.size })

  for track in tracks {
    if not @starts_with_word(track) { continue }
    node = @board.follow(root, track.start)
    if node.digits == 0 { continue }
    run = @board.run_beside(Int(track.start) - 1, 1)
    @tracks.push_if(Track { ..track, passed_points: run.points }, true)
    @shapes.push(Shape {
      prefixes: @prefixes.start(node),
      first_track: @tracks.size - 1,
      end_track: @tracks.size,
      length: run.size,
    })
  }
}

fn Search.starts_with_word(self, track: Track) -> Bool {
  @grounds[track.start].is_taken & @grounds[track.start + 1].is_taken
}

// Shapes wait their turn until there are so many new prefixes, which gives their nodes time to come
// from memory, and yet keeps the stack small enough for the cache.
const max_waiting = 500

// Extends the shapes from `first` on, and all that come of them.
simd fn Search.extend_all(edit self, first: Size) {
  simd512.enable()
  (end, track_count, prefix_count) = (@shapes.size, @tracks.size, @prefixes.size)
  var next = first
  while next < end {
    group = next
    while next < end and @prefixes.size - prefix_count < max_waiting {
      if @shapes[next].next_digit is some(digit) {
        @shapes[next].prefixes = @prefixes.follow(@shapes[next].prefixes, digit)
      }

      next += 1
    }

    for index in group..next { @extend(copy @shapes[index]) }

    // allow(may-not-terminate): each call's shapes are longer, and a line has at most 256 squares.
    if @shapes.size > end { @extend_all(end) }
    @shapes.truncate(end)
    @tracks.truncate(track_count)
    @prefixes.truncate(prefix_count)
  }
}

// Lists the shape's words, and adds the shapes that are one square longer.
inline fn Search.extend(edit self, shape: Shape) {
  first_open = @tracks.size
  @sort_tracks(shape)
  @meet_tiles(shape)
  @open_sheets(shape, first_open)
  @draw(shape, first_open)
  if not @meetings.is_empty() { @pass_tiles(shape) }
}

// Sorts the tracks by their next square. Those where a tile can go are added to `tracks`, those
// with a tile there are `blocked`, and `endings` has those where a word could end now.
inline fn Search.sort_tracks(edit self, shape: Shape) {
  count = shape.end_track - shape.first_track
  drawn = shape.prefixes.drawn
  next_bit: u16 = if drawn < @rack.size { u16(1) << drawn } else { 0 }
  @endings.truncate(0)
  @blocked.truncate(0)
  @endings.make_room(count)
  @blocked.make_room(count)
  @tracks.make_room(count)
  for index in shape.first_track..shape.end_track {
    track = @tracks.items()[index]
    ground = @grounds[Int(track.start) + shape.length]
    special = track.special | (next_bit * u16(ground.is_special))
    @tracks.push_if(Track { ..track, special }, ground.is_open & (next_bit != 0))
    @blocked.push_if(track, ground.is_taken)
    @endings.push_if(
      track,
      (not ground.is_taken) & (drawn >= track.min_drawn) & (shape.length >= 2),
    )
  }
}

// Groups the tracks that have come to a tile by its letter.
inline fn Search.meet_tiles(edit self, shape: Shape) {
  for track in @blocked.items() {
    tile = @board.tile_at(Int(track.start) + shape.length) else panic("the cell is taken")
    @meetings.push(Meeting {
      track: Track { ..track, passed_points: track.passed_points + tile.points },
      code: tile.code,
      earlier: @latest_by_code[tile.code],
    })

    @latest_by_code[tile.code] = u32(@meetings.size)
    masks.add(edit @tiles_ahead, tile.code)
  }
}

// Lists the shape's words, and follows the escapes to each page that has a letter which could come
// next.
inline fn Search.open_sheets(edit self, shape: Shape, first_open: Size) {
  pages = @board.pages
  @sheets.clear()
  @sheets.push(Sheet { page: 0, prefixes: shape.prefixes })
  var index = 0
  while index < @sheets.size {
    Sheet { page, prefixes, .. } = @sheets[index]
    var allowed: u32 = 0
    for track in @tracks.items()[first_open..] {
      allowed |= @board.allowed.items[(Int(track.start) + shape.length) * pages + page]
    }

    sifted = @prefixes.sift(prefixes, Outlook { page, allowed, tiles: @tiles_ahead[page] })
    if (sifted.words_end > @prefixes.size) & (@endings.size > 0) {
      @listing.add(@prefixes, sifted.words_end, shape, @endings.items())
    }

    escapes = masks.escapes(page, pages)
    letters = sifted.digits & ~escapes
    @sheets[index] = Sheet {
      page,
      prefixes: sifted.batch,
      allowed: allowed & letters,
      tiles: @tiles_ahead[page] & letters,
    }

    var wanted = sifted.digits & escapes
    while masks.pop_lowest(edit wanted) is some(digit) {
      @sheets.push(Sheet {
        page: masks.page_after(masks.code_at(page, digit)),
        prefixes: @prefixes.follow(sifted.batch, digit),
      })
    }

    index += 1
  }
}

// Adds the shape that has a new tile next.
inline fn Search.draw(edit self, shape: Shape, first_open: Size) {
  var end = @prefixes.size
  for sheet in @sheets {
    if sheet.allowed != 0 {
      end = @prefixes.draw(sheet.prefixes, sheet.page, sheet.allowed, end)
    }
  }

  if end == @prefixes.size { return }
  drawn = shape.prefixes.drawn
  var distances = shape.distances
  distance = u8(shape.length)
  for tile in 0..max_rack_size {
    distances[tile] = if tile == drawn { distance } else { distances[tile] }
  }

  @shapes.push(Shape {
    prefixes: @prefixes.fetch(end, drawn + 1),
    first_track: first_open,
    end_track: @tracks.size,
    length: shape.length + 1,
    distances,
  })
}

// Adds a shape for each of the board's letters that some prefix can go on with.
inline fn Search.pass_tiles(edit self, shape: Shape) {
  @tracks.make_room(@meetings.size)
  for sheet in @sheets {
    var letters = sheet.tiles
    while masks.pop_lowest(edit letters) is some(digit) {
      first_track = @tracks.size
      var next = @latest_by_code[masks.code_at(sheet.page, digit)]
      while next != 0 {
        @tracks.push_if(@meetings[next - 1].track, true)
        next = @meetings[next - 1].earlier
      }

      @shapes.push(Shape {
        prefixes: sheet.prefixes,
        next_digit: digit,
        first_track,
        end_track: @tracks.size,
        length: shape.length + 1,
        distances: shape.distances,
      })
    }
  }

  for meeting in @meetings { @latest_by_code[meeting.code] = 0 }
  @tiles_ahead.fill(0)
  @meetings.clear()
}
