// Turns the words that a search finds into scored plays. It takes a row of words at a time, and
// tries them all on one track at once.
part of board

// One of the new tiles, in each of a row of words.
data TileRow { codes: Row = [0; lanes], points: [u16; lanes] = [0; lanes] }

type Listing {
  board: read Board,
  plays: List<Play> = [],
  // The rest are about the current row of words.
  tiles: [TileRow; max_rack_size] = [TileRow {}; max_rack_size],
  letters: [[u64; lanes]; max_rack_size / 4] = [[0; lanes]; max_rack_size / 4],
  hands: Row = [0; lanes],
}

// Adds a play for each word that was just sifted out, on each of the tracks that allows it.
simd fn Listing.add(edit self, prefixes: Prefixes, end: Size, shape: Shape, tracks: [Track]) {
  spec words = prefixes.word_draws(prefixes.size, end, shape.prefixes.drawn)
  spec board = (old self).board
  proved require prefixes.size <= end and are_different(words)
  proved require every track in tracks {
    board.is_ending(track, shape) and board.are_words_on(track, shape.prefixes.drawn, words)
  }

  proved require tracks.size > 0

  claim identical(@board, board)
    and board.has_listed(old @plays, @plays, tracks, shape.length, words)

  simd512.enable()
  var at = prefixes.size
  while at < end {
    invariant board.has_listed(
      old @plays,
      @plays,
      tracks,
      shape.length,
      words[..min(at, end) - prefixes.size],
    )

    count = min(end - at, lanes)
    row: ProofOnly<List<List<Draw>>> =
      proof_only(prefixes.word_draws(at, at + count, shape.prefixes.drawn))
    prove row == words[at - prefixes.size..at - prefixes.size + count]
    prove board.are_words_on(tracks[0], shape.prefixes.drawn, row)
    points = @read_words(prefixes, at, shape.prefixes.drawn)
    spec (before, loaded) = (@plays, self)
    for index, track in tracks {
      invariant @has_same_row(loaded)
        and board.has_listed(before, @plays, tracks[..index], shape.length, row)

      proof loaded.keeps_words(self, row, points)
      @try_track(shape, track, count, points, row)
    }

    proof board.lists_more_words(
      old @plays,
      before,
      @plays,
      tracks,
      shape.length,
      words,
      at - prefixes.size,
      at - prefixes.size + count,
    )
    at += lanes
  }
}

// Returns the total of each word's new tiles.
inline fn Listing.read_words(edit self, prefixes: Prefixes, at: Size, drawn: TileCount) -> Row {
  claim identical(@board, old @board) and @plays == old @plays
  claim every lane in 0..lanes {
    word = prefixes.draws_at(at + lane, drawn)
    not @board.are_letters(word) or @has_word(lane, word, result[lane])
  }

  @hands = prefixes.hands_at(at)
  @letters = [[0; lanes]; max_rack_size / 4]
  var total: Row = [0; lanes]
  for tile in 0..drawn {
    invariant identical(@board, old @board) and @plays == old @plays
    invariant every lane in 0..lanes {
      @hands[lane] == prefixes.hand_at(at + lane) and @has_no_letters_from(lane, tile)
    }

    invariant every lane in 0..lanes {
      word = prefixes.draws_at(at + lane, tile)
      not @board.are_letters(word) or @has_word(lane, word, total[lane])
    }

    spec (before, earlier_total) = (self, total)
    codes = prefixes.codes_at(at, tile)
    points = @read_tile(tile, codes)
    total = rows.of(lane => total[lane] + points[lane])
    prove every lane in 0..lanes {
      word = prefixes.draws_at(at + lane, tile + 1)
      not @board.are_letters(word) or @has_word(lane, word, total[lane])
    } by {
      earlier = prefixes.draws_at(at + lane, tile)
      draw = Draw { code: codes[lane], is_blank: (@hands[lane] & rack.blank_bit(tile)) != 0 }
      prove prefixes.draws_at(at + lane, tile + 1) == earlier + [draw]
      unfold before.has_word(lane, earlier, earlier_total[lane])
      unfold @has_word(lane, earlier + [draw], total[lane])
    }
  }

  total
}

// Notes one more tile of each word, and returns its points.
inline fn Listing.read_tile(edit self, tile: Drawn, codes: Row) -> Row {
  proved require every lane in 0..lanes { @has_no_letters_from(lane, tile) }

  claim identical(self, Listing { ..old self, tiles: @tiles, letters: @letters })
  claim every other in 0..tile { @tiles[other] == old @tiles[other] }
  claim every lane in 0..lanes {
    @has_no_letters_from(lane, tile + 1) and every other in 0..tile {
      letter_in(@letters[other / 4][lane], other) == letter_in(old @letters[other / 4][lane], other)
    }
  }

  claim @tiles[tile].codes == codes and every lane in 0..lanes {
    draw = Draw { code: codes[lane], is_blank: (@hands[lane] & rack.blank_bit(tile)) != 0 }
    not @board.lexicon.codes.is_in_use(draw.code)
      or (result[lane] == @board.value_of(draw)
        and @tiles[tile].points[lane] == result[lane]
        and letter_in(@letters[tile / 4][lane], tile) == @board.lexicon.codes.letter_of(draw.code))
  }

  faces = rows.look_up(@board.lexicon.codes.faces, codes)
  (hands, blank_bit) = (@hands, rack.blank_bit(tile))
  points = rows.of(lane => if (hands[lane] & blank_bit) != 0 { 0 } else { faces[lane] >> 16 })
  var short_points = [u16(0); lanes], letters = @letters[tile / 4]
  for lane in 0..lanes { short_points[lane] = u16(points[lane]) }
  shift = tile % 4 * 16
  for lane in 0..lanes { letters[lane] |= u64(faces[lane] & 0xffff) << shift }

  @tiles[tile] = TileRow { codes, points: short_points }
  @letters[tile / 4] = letters
  prove every lane in 0..lanes {
    every other in 0..max_rack_size {
      letter_in(@letters[other / 4][lane], other)
        == if other == tile {
          faces[lane] & 0xffff
        } else {
          letter_in(old @letters[other / 4][lane], other)
        }
    }
  } by {
    if other / 4 == tile / 4 {
      adds_letter(old @letters[tile / 4][lane], faces[lane] & 0xffff, tile, other)
    }
  }

  points
}

// The parts of the scores of a row of words on one track.
data Tally {
  // Has a bit for each word that the crossing words allow.
  fitting: u16,
  main_points: Row,
  main_factor: Int = 1,
  // What the new tiles score in the crossing words, and what the board's do.
  crossing_scores: [u64; lanes] = [0; lanes],
  crossed_points: Int = 0,
}

// Tries the first `count` words of the row. Only the new tiles' squares are looked at for bonuses,
// and a plain square has nothing to add.
inline fn Listing.try_track(
  edit self,
  shape: Shape,
  track: Track,
  count: TileCount,
  new_points: Row,
  words: ProofOnly<List<List<Draw>>>,
) {
  proved require @can_try(shape, track, words, new_points)
    and are_different(words)
    and count == words.size

  claim @has_same_row(old self)
    and @board.has_listed(old @plays, @plays, [track], shape.length, words)

  tally = @tally(shape, track, count, new_points, words)
  if tally.fitting == 0 { return }
  fixed_score = Int(track.passed_points) * tally.main_factor
    + tally.crossed_points
    + @board.rules.bonus_for(shape.prefixes.drawn)
  site = @board.layout.sites[track.start]
  direction = @board.layout.direction_of(track.start)
  size = u8(shape.prefixes.drawn)
  var offsets = shape.distances
  for tile in 0..max_rack_size {
    offsets[tile] += if u8(tile) < size { site.offset } else { 0 }
  }

  var fitting = tally.fitting
  spec var next = 0
  while rows.pop_lowest(edit fitting) is some(lane) {
    invariant every other in 0..lanes {
      not rows.has(fitting, other) or (other >= next and rows.has(tally.fitting, other))
    }

    invariant @board.has_listed(old @plays, @plays, [track], shape.length, words[..next])

    play = Play {
      score: Int(tally.main_points[lane]) * tally.main_factor
        + Int(tally.crossing_scores[lane])
        + fixed_score,
      direction,
      line: site.line,
      size,
      offsets,
      letters: [@letters[0][lane], @letters[1][lane], @letters[2][lane], @letters[3][lane]],
      blanks: rack.drawn_blanks(@hands[lane]),
    }

    proof if @board.is_valid() {
      (old self).makes_play(shape, track, words, new_points, tally, lane, play)
    }

    proof @board.lists_lane(old @plays, @plays, play, track, words, next, lane)
    @plays.push(play)
    spec next = lane + 1
  }
}

inline fn Listing.tally(
  self,
  shape: Shape,
  track: Track,
  count: TileCount,
  new_points: Row,
  words: ProofOnly<List<List<Draw>>>,
) -> Tally {
  proved require @can_try(shape, track, words, new_points) and count == words.size

  claim @board.is_tallied(track, words, shape.prefixes.drawn, result)

  var tally = Tally { fitting: u16((u32(1) << count) - 1), main_points: new_points }
  var special = track.special
  proof @starts_tally(shape, track, words, new_points, tally)
  spec var done = 0
  while rows.pop_lowest(edit special) is some(tile) {
    invariant every other in 0..max_rack_size {
      rows.has(special, other) == (other >= done and rows.has(track.special, other))
    }

    // The squares of the tiles before `done` have been counted in full, whether special or plain.
    invariant @board.is_tallied(track, words, done, tally)

    spec earlier = tally
    proof @skips_plain(shape, track, words, new_points, tally, done, tile)
    @add_square(edit tally, Int(track.start) + shape.distances[tile], tile)
    proof @tallies_tile(shape, track, words, new_points, tile, earlier, tally)
    spec done = tile + 1
  }

  proof if @board.is_valid() {
    @skips_plain(shape, track, words, new_points, tally, done, shape.prefixes.drawn)
  }

  tally
}

inline fn Listing.add_square(self, edit tally: Tally, cell: Size, tile: Drawn) {
  claim @has_added_square(cell, tile, old tally, tally)

  tally.fitting &= @board.allows_each(cell, @tiles[tile].codes)
  bonus = @board.layout.sites[cell].bonus
  crossing = @board.cells.items[cell].crossing_points
  tally.main_factor = bonus.times_word_factor(tally.main_factor)
  tally.crossed_points += Int(crossing else 0) * bonus.word
  extra_factor = bonus.letter - 1
  crossing_factor = u16(bonus.letter) * u16(bonus.word * u8(crossing is not none))
  points = rows.of(lane => @tiles[tile].points[lane])
  tally.main_points = rows.of(lane => tally.main_points[lane] + points[lane] * u32(extra_factor))
  for lane in 0..lanes {
    tally.crossing_scores[lane] += u64(points[lane] * u32(crossing_factor))
  }
}
