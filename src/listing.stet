// Turns the words that a search finds into scored plays. It takes a row of words at a time, and
// tries them all on one track at once.
part of board

// One of the new tiles, in each of a row of words.
data TileRow { codes: Row = [0; lanes], points: [u16; lanes] = [0; lanes] }

type Listing {
  board: read Board,
  plays: List<Play> = [],
  // The rest are about the current row of words.
  tiles: [TileRow; max_rack_size] = [TileRow {}; max_rack_size],
  letters: [[u64; lanes]; max_rack_size / 4] = [[0; lanes]; max_rack_size / 4],
  hands: Row = [0; lanes],
}

// Adds a play for each word that was just sifted out, on each of the tracks that allows it.
simd fn Listing.add(edit self, prefixes: Prefixes, end: Size, shape: Shape, tracks: [Track]) {
  simd512.enable()
  for at in prefixes.size..end by lanes {
    words = u16((u32(1) << min(end - at, lanes)) - 1)
    points = @read_words(prefixes, at, shape.prefixes.drawn)
    for track in tracks { @try_track(shape, track, words, points) }
  }
}

// Returns the total of each word's new tiles.
inline fn Listing.read_words(edit self, prefixes: Prefixes, at: Size, drawn: TileCount) -> Row {
  hands = prefixes.hands_at(at)
  @hands = hands
  @letters = [[0; lanes]; max_rack_size / 4]
  var total: Row = [0; lanes]
  for tile in 0..drawn {
    codes = prefixes.codes_at(at, tile)
    faces = rows.look_up(@board.lexicon.codes.faces, codes)
    blank_bit = rack.blank_bit(tile)
    points = rows.of(lane => if (hands[lane] & blank_bit) != 0 { 0 } else { faces[lane] >> 16 })
    total = rows.of(lane => total[lane] + points[lane])
    @tiles[tile].codes = codes
    for lane in 0..lanes { @tiles[tile].points[lane] = u16(points[lane]) }
    shift = tile % 4 * 16
    for lane in 0..lanes {
      @letters[tile / 4][lane] |= u64(faces[lane] & 0xffff) << shift
    }
  }

  total
}

// Only the new tiles' squares are looked at for bonuses, and a plain square has nothing to add.
inline fn Listing.try_track(edit self, shape: Shape, track: Track, words: u16, new_points: Row) {
  var fitting = words, main_factor = 1, fixed_score = @board.rules.bonus_for(shape.prefixes.drawn)
  var main_points = new_points, crossing_scores = [u64(0); lanes]
  var special = track.special
  while rows.pop_lowest(edit special) is some(tile) {
    cell = Int(track.start) + shape.distances[tile]
    fitting &= @board.allows_each(cell, @tiles[tile].codes)

    bonus = @board.layout.sites[cell].bonus
    crossing = @board.cells.items[cell].crossing_points
    main_factor = bonus.times_word_factor(main_factor)
    fixed_score += Int(crossing else 0) * bonus.word
    extra_factor = bonus.letter - 1
    crossing_factor = u16(bonus.letter) * u16(bonus.word * u8(crossing is not none))
    points = rows.of(lane => @tiles[tile].points[lane])
    main_points = rows.of(lane => main_points[lane] + points[lane] * u32(extra_factor))
    for lane in 0..lanes {
      crossing_scores[lane] += u64(points[lane] * u32(crossing_factor))
    }
  }

  if fitting == 0 { return }
  fixed_score += Int(track.passed_points) * main_factor
  site = @board.layout.sites[track.start]
  direction = @board.layout.direction_of(track.start)
  size = u8(shape.prefixes.drawn)
  var offsets = shape.distances
  for tile in 0..max_rack_size {
    offsets[tile] += if u8(tile) < size { site.offset } else { 0 }
  }

  while rows.pop_lowest(edit fitting) is some(lane) {
    @plays.push(Play {
      score: Int(main_points[lane]) * main_factor + Int(crossing_scores[lane]) + fixed_score,
      direction,
      line: site.line,
      size,
      offsets,
      letters: [@letters[0][lane], @letters[1][lane], @letters[2][lane], @letters[3][lane]],
      blanks: rack.drawn_blanks(@hands[lane]),
    })
  }
}
