// Turns the words that a search finds into scored plays. It takes a row of words at a time, and
// tries them all on one track at once.
part of board

import arrays

// One of the new tiles, in each of a row of words.
data TileRow {
  pages: Row = [0; lanes],
  // Has the bit for the letter's digit.
  bits: Row = [0; lanes],
  points: [u16; lanes] = [0; lanes],
}

type Listing {
  board: read Board,
  plays: List<Play> = [],
  // The rest are about the current row of words.
  tiles: [TileRow; max_rack_size] = [TileRow {}; max_rack_size],
  letters: [[u64; lanes]; max_rack_size / 4] = [[0; lanes]; max_rack_size / 4],
  hands: Row = [0; lanes],
}

// Adds a play for each of the shape's words, on each of the tracks that allows it.
simd fn Listing.add(edit self, edit prefixes: Prefixes, shape: Shape, tracks: [Track]) {
  simd512.enable()
  end = prefixes.pick_words(shape.prefixes)
  for at in prefixes.size..end by lanes {
    words = u16((u32(1) << min(end - at, lanes)) - 1)
    @read_words(prefixes, at, words, shape.prefixes.drawn)
    for track in tracks {
      fitting = words & @fitting(shape, track)
      if fitting != 0 { @add_plays(shape, track, fitting) }
    }
  }
}

inline fn Listing.read_words(edit self, prefixes: Prefixes, at: Size, words: u16, drawn: Size) {
  hands = prefixes.hands(at)
  @hands = hands
  @letters = [[0; lanes]; max_rack_size / 4]
  for tile in 0..drawn {
    drawn_codes = prefixes.codes(at, tile)
    codes = rows.of(lane => if ((words >> lane) & 1) != 0 { drawn_codes[lane] } else { 0 })
    faces = look_up(@board.lexicon.codes.faces, codes)
    @tiles[tile].pages = rows.of(lane => codes[lane] >> 5)
    @tiles[tile].bits = rows.of(lane => u32(1) << (codes[lane] & 31))
    blank_bit = u32(1) << (max_rack_size + tile)
    for lane in 0..lanes {
      @tiles[tile].points[lane] = if (hands[lane] & blank_bit) != 0 {
        0
      } else {
        u16(faces[lane] >> 16)
      }
    }

    shift = tile % 4 * 16
    for lane in 0..lanes {
      @letters[tile / 4][lane] |= u64(faces[lane] & 0xffff) << shift
    }
  }
}

inline fn look_up(table: [u32], indexes: Row) -> Row {
  if table.size > 16 * lanes { return rows.of(lane => table[indexes[lane]]) }
  var found: Row = [0; lanes]
  for part in 0..table.size / lanes {
    items = rows.load(table, part * lanes)
    picked = rows.of(lane => items[indexes[lane] % lanes])
    wanted = u32(part)
    found =
      rows.of(lane => if indexes[lane] / lanes == wanted { picked[lane] } else { found[lane] })
  }

  found
}

// The words whose new tiles are all allowed by the track's masks.
inline fn Listing.fitting(self, shape: Shape, track: Track) -> u16 {
  pages = @board.pages
  var fitting: u16 = 0xffff
  for tile in 0..shape.prefixes.drawn {
    first_mask = (Int(track.start) + shape.distances[tile]) * pages
    allowed = if pages <= lanes {
      by_page = rows.load(@board.allowed.items, first_mask)
      rows.of(lane => by_page[@tiles[tile].pages[lane] % lanes])
    } else {
      rows.of(lane => @board.allowed.items[first_mask + @tiles[tile].pages[lane]])
    }

    fitting &= rows.where_true(lane => (allowed[lane] & @tiles[tile].bits[lane]) != 0)
  }

  fitting
}

// Only the new tiles' squares are looked at for bonuses.
inline fn Listing.add_plays(edit self, shape: Shape, track: Track, words: u16) {
  drawn = shape.prefixes.drawn
  var main_points: Row = [track.passed_points; lanes], main_factor = 1
  var crossing_scores = [0; lanes], fixed_score = @board.rules.bonus_for(drawn)
  for tile in 0..drawn {
    cell = Int(track.start) + shape.distances[tile]
    bonus = @board.layout.sites[cell].bonus
    crossing = @board.cells.items[cell].crossing_points
    crossing_factor = bonus.word * u8(crossing is not none)
    main_factor *= bonus.word
    fixed_score += Int(crossing else 0) * bonus.word
    points = rows.of(lane => u32(@tiles[tile].points[lane]) * u32(bonus.letter))
    for lane in 0..lanes { main_points[lane] += points[lane] }
    for lane in 0..lanes {
      crossing_scores[lane] += Int(points[lane]) * Int(crossing_factor)
    }
  }

  site = @board.layout.sites[track.start]
  direction = @board.layout.direction_of(track.start)
  size = u8(drawn)
  var offsets = shape.distances
  for tile in 0..max_rack_size {
    offsets[tile] += if u8(tile) < size { site.offset } else { 0 }
  }

  var left: u32 = words
  while masks.pop_lowest(edit left) is some(lane) {
    @plays.push(Play {
      score: Int(main_points[lane]) * main_factor + crossing_scores[lane] + fixed_score,
      direction,
      line: site.line,
      size,
      offsets,
      letters: arrays.map(@letters, four => four[lane]),
      blanks: rack.drawn_blanks(@hands[lane]),
    })
  }
}
