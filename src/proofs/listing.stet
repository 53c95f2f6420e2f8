// Why the plays that a Listing adds are legal, rightly scored and distinct.
part of board

// What tells one play from another: where its word is, and its new tiles.
spec data Target { start: Int, length: Int, draws: List<Draw> }

spec fn Board.target_of(self, laid: [Laid]) -> Target {
  opaque
  Target {
    start: empty_before(@tiles(), laid.first()?.cell else 0) + 1,
    length: word_of(@tiles(), laid).size,
    draws: laid.map(new => Draw {
      code: @lexicon.codes.code_of(new.letter),
      is_blank: new.is_blank,
    }),
  }
}

spec fn Board.times_listed(self, plays: [Play], target: Target) -> Int {
  plays.count(play => @target_of(@laid(play)) == target)
}

spec fn Board.are_listable(self, plays: [Play]) -> Bool {
  every play in plays { @is_listable(play) }
}

// Whether the only new plays are good ones for these words on these tracks, and none was added
// twice.
spec fn Board.has_listed(
  self,
  earlier: [Play],
  plays: [Play],
  tracks: [Track],
  length: Int,
  words: [List<Draw>],
) -> Bool {
  not @is_valid()
    or ((not @are_listable(earlier) or @are_listable(plays)) and every target: Target {
      @times_listed(plays, target)
        <= @times_listed(earlier, target)
          + if target.length == length and words.has(target.draws) {
            starting_at(tracks, target.start)
          } else {
            0
          }
    })
}

spec fn are_different(words: [List<Draw>]) -> Bool {
  every later, word in words {
    every index in 0..later { words[index] != word }
  }
}

proof fn Board.lists_more_words(
  self,
  first: [Play],
  middle: [Play],
  last: [Play],
  tracks: [Track],
  length: Int,
  words: [List<Draw>],
  split: Int,
  end: Int,
) {
  require 0 <= split <= end <= words.size and are_different(words)
  require @has_listed(first, middle, tracks, length, words[..split])
  require @has_listed(middle, last, tracks, length, words[split..end])

  claim @has_listed(first, last, tracks, length, words[..end])
}

proof fn Board.lists_lane(
  self,
  first: [Play],
  plays: [Play],
  play: Play,
  track: Track,
  words: [List<Draw>],
  next: Int,
  lane: Int,
) {
  require 0 <= next <= lane < words.size and are_different(words)
  require @has_listed(first, plays, [track], track.length, words[..next])
  require not @is_valid()
    or (@is_listable(play)
      and @target_of(@laid(play))
        == Target { start: track.start, length: track.length, draws: words[lane] })

  claim @has_listed(first, plays + [play], [track], track.length, words[..lane + 1])

  prove not words[..next].has(words[lane]) and words[..lane + 1].has(words[lane])
}

// The node that a track's first squares lead to, with these draws on the empty ones.
spec fn Board.node_along(self, start: Int, length: Int, draws: [Draw]) -> Node {
  decreases max(length, 0)

  words = @lexicon.graph
  if length <= 0 { return words.root }
  if @tiles().get(start + length - 1) is some(some(tile)) {
    return words.after_code(@node_along(start, length - 1, draws), tile.code)
  }

  last = draws.last() else return Node {}
  words.after_code(@node_along(start, length - 1, draws[..draws.size - 1]), last.code)
}

spec fn Board.are_letters(self, draws: [Draw]) -> Bool {
  every draw in draws { @lexicon.codes.is_in_use(draw.code) }
}

// Whether a word can end where the track has come to.
spec fn Board.is_ending(self, track: Track, shape: Shape) -> Bool {
  track.length == shape.length
    and shape.length >= 2
    and shape.prefixes.drawn >= track.min_drawn
    and @is_track(track, shape.prefixes.drawn, shape.distances)
    and (not @is_valid() or not is_taken(@tiles(), track.start + track.length))
}

spec fn Board.are_words_on(self, track: Track, drawn: Int, words: [List<Draw>]) -> Bool {
  not @is_valid() or every word in words {
    word.size == drawn
      and @are_letters(word)
      and @node_along(track.start, track.length, word).ends_word()
  }
}

spec fn Board.laid_on(self, cells: [Int], draws: [Draw]) -> [Laid] {
  claim result.size == cells.size

  range_list(0, cells.size).map(tile => {
    draw = draws.get(tile) else Draw { code: 0, is_blank: false }
    Laid { cell: cells[tile], letter: @lexicon.codes.letter_of(draw.code), is_blank: draw.is_blank }
  })
}

spec fn Board.laid_along(self, track: Track, draws: [Draw]) -> [Laid] {
  @laid_on(gaps(@tiles(), track.start, track.length), draws)
}

// Going along a track square by square comes to the same as going from one new tile to the next.
proof fn Board.walks_track(self, start: Int, length: Int, draws: [Draw]) {
  require @is_well_formed() and 1 <= start and 0 <= length and start + length <= @tiles().size
  require draws.size == gaps(@tiles(), start, length).size and @are_letters(draws)
  decreases length

  spec tiles = @tiles()
  spec laid = @laid_on(gaps(tiles, start, length), draws)
  spec (lead, rest) = (tiles_after(tiles, start - 1), tiles_after(tiles, start + length - 1))
  spec word = letters_of(lead) + word_from(tiles, laid)
  claim @lexicon.after(@node_along(start, length, draws), letters_of(rest))
    == @lexicon.after(@lexicon.graph.root, word)
  claim word.size == length + rest.size
  claim points_of(lead) + laid.sum(new => points_of(tiles_after(tiles, new.cell)))
    == points_passed(tiles, start, length) + points_of(rest)
  claim is_unbroken(tiles, laid) and every new in laid { start <= new.cell < start + length }
  claim laid.size == 0 or laid[0].cell == empty_after(tiles, start - 1)
  claim empty_after(tiles, laid.last()?.cell else start - 1)
    == empty_after(tiles, start + length - 1)

  if length == 0 { return }
  cell = start + length - 1
  if is_taken(tiles, cell) {
    @walks_track(start, length - 1, draws)
    @passes_tile(cell)
    return
  }

  earlier = draws[..draws.size - 1]
  @walks_track(start, length - 1, earlier)
  (before, new) = (@laid_on(gaps(tiles, start, length - 1), earlier), laid[laid.size - 1])
  prove laid == before + [new]
  prove new.cell == cell and @lexicon.codes.code_of(new.letter) == draws[draws.size - 1].code
  so_far = letters_of(lead) + word_from(tiles, before)
  prove word == so_far + [new.letter] + letters_of(rest)
  prove tiles_after(tiles, cell - 1) == []
  prove @node_along(start, length, draws)
    == @lexicon.after(@lexicon.graph.root, so_far + [new.letter])
  @lexicon.passes_both(@lexicon.graph.root, so_far + [new.letter], letters_of(rest))
}

proof fn after_is_before(tiles: [BoardTile?], start: Int, cell: Int) {
  require 1 <= start <= cell <= empty_after(tiles, start - 1)
    and cell <= tiles.size
    and tiles[start - 1] is none
  decreases cell - start

  claim tiles_before(tiles, cell) + tiles_after(tiles, cell - 1) == tiles_after(tiles, start - 1)
  claim tiles_before(tiles, cell).size == cell - start

  if cell > start { after_is_before(tiles, start, cell - 1) }
}

proof fn Board.reaches_anchor(self, start: Int, length: Int) {
  require 0 <= length and every cell in start..start + length { @layout.is_square(cell) }
  decreases length

  spec empty = gaps(@tiles(), start, length)
  claim (any cell in empty { @is_anchor(cell) })
    or @tiles_to_anchor(start) == min(empty.size + @tiles_to_anchor(start + length), out_of_reach)

  if length > 0 { @reaches_anchor(start, length - 1) }
}

// A word on a track is one of the list's, in an unbroken line that's connected.
proof fn Board.lays_word(self, track: Track, shape: Shape, draws: [Draw]) {
  require @is_valid()
    and @is_ending(track, shape)
    and @are_words_on(track, shape.prefixes.drawn, [draws])

  spec laid = @laid_along(track, draws)
  claim laid.size == shape.prefixes.drawn and @layout.is_square(track.start)
  claim @has_room_for(laid) and @is_word(laid) and @old_points(laid) == track.passed_points
  claim any new in laid { @is_anchor(new.cell) }
  claim laid.size >= 2 or not @counts_as_across(laid[0].cell)
  claim @target_of(laid) == Target { start: track.start, length: track.length, draws }
  claim every tile, new in laid {
    new.cell == track.start + shape.distances[tile] and @layout.is_in_line(track.start, new.cell)
  }

  unfold @is_track(track, shape.prefixes.drawn, shape.distances)
  @layout.twins_pair_up(track.start)
  prove @layout.is_square(track.start + track.length - 1)
  prove [draws][0] == draws
  @walks_track(track.start, track.length, draws)
  prove laid.size >= 1
  after_is_before(@tiles(), track.start, laid[0].cell)
  prove tiles_before(@tiles(), laid[0].cell) == tiles_after(@tiles(), track.start - 1)
  prove tiles_after(@tiles(), track.start + track.length - 1) == []
  prove every new in laid { @layout.is_in_line(track.start, new.cell) } by {
    @layout.stays_in_line(track.start, new.cell)
  }

  @reaches_anchor(track.start, track.length)
  prove every tile, cell in gaps(@tiles(), track.start, track.length) { laid[tile].cell == cell }
  unfold @target_of(laid)
  prove @target_of(laid).draws == draws
}

// The parts of a score, when the squares of the first `done` new tiles have been looked at.
spec fn Board.is_tally(
  self,
  laid: [Laid],
  done: Int,
  points: Int,
  factor: Int,
  crossing_scores: Int,
  fits: Bool,
) -> Bool {
  opaque
  0 <= done <= laid.size
    and points
      == laid[..done].sum(new => @new_points(new)) + laid[done..].sum(new => @face_value(new))
    and factor == @word_factor(laid[..done])
    and crossing_scores == laid[..done].sum(new => @crossing_score(new))
    and (not fits or every new in laid[..done] { @crosses_well(new) })
}

proof fn Board.tallies_tile(
  self,
  laid: [Laid],
  done: Int,
  points: Int,
  factor: Int,
  crossing_scores: Int,
  fits: Bool,
) {
  require @is_up_to_date() and @has_room_for(laid) and 0 <= done < laid.size
  require @is_tally(laid, done, points, factor, crossing_scores, fits)

  spec new = laid[done]
  spec bonus = @bonus_at(new.cell)
  spec value = @face_value(new)
  claim every still_fits: Bool {
    if not still_fits or (fits and @crosses_well(new)) {
      @is_tally(
        laid,
        done + 1,
        points + value * (bonus.letter - 1),
        min(factor * bonus.word, Int.max_value()),
        crossing_scores + match @cells.items[new.cell].crossing_points {
          some(crossing) => (value * bonus.letter + crossing) * bonus.word
          none => 0
        },
        still_fits,
      )
    }
  }

  claim 0 <= factor <= Int.max_value()

  @scores_crossing(new)
}

// A plain square has nothing to add.
proof fn Board.skips_plain(
  self,
  laid: [Laid],
  done: Int,
  next: Int,
  points: Int,
  factor: Int,
  crossing_scores: Int,
  fits: Bool,
) {
  require @is_up_to_date() and @has_room_for(laid) and 0 <= done <= next <= laid.size
  require @is_tally(laid, done, points, factor, crossing_scores, fits)
  require every tile in done..next { not @is_special(laid[tile].cell) }
  decreases next - done

  claim @is_tally(laid, next, points, factor, crossing_scores, fits)

  if done == next { return }
  @crossing_points_are_right(laid[done].cell)
  @skips_plain(laid, done + 1, next, points, factor, crossing_scores, fits)
}

// Whether a lane of the current row has this word.
spec fn Listing.has_word(self, lane: rows.Lane, word: [Draw], total: Int) -> Bool {
  opaque
  word.size <= max_rack_size
    and total == word.sum(draw => @board.value_of(draw))
    and every tile, draw in word {
      @tiles[tile].codes[lane] == draw.code
        and @tiles[tile].points[lane] == @board.value_of(draw)
        and letter_in(@letters[tile / 4][lane], tile) == @board.lexicon.codes.letter_of(draw.code)
        and ((@hands[lane] & rack.blank_bit(tile)) != 0) == draw.is_blank
    }
}

spec fn letter_in(letters: u64, tile: Drawn) -> Int { (letters >> (tile % 4 * 16)) & 0xffff }

spec fn Board.value_of(self, draw: Draw) -> Int {
  if draw.is_blank { 0 } else { (@lexicon.codes.faces.get(draw.code) else 0) >> 16 }
}

spec fn Listing.has_words(self, words: [List<Draw>], totals: Row) -> Bool {
  words.size <= lanes
    and (not @board.is_valid() or every lane, word in words { @has_word(lane, word, totals[lane]) })
}

spec fn Listing.has_same_row(self, other: Listing) -> Bool {
  identical(self, Listing { ..other, plays: @plays })
}

spec fn Board.is_tallied(self, track: Track, words: [List<Draw>], done: Int, tally: Tally) -> Bool {
  words.size <= lanes
    and (every lane in words.size..lanes { not rows.has(tally.fitting, lane) })
    and (not @is_valid() or every lane, word in words {
      @is_tally(
        @laid_along(track, word),
        done,
        tally.main_points[lane],
        tally.main_factor,
        tally.crossing_scores[lane] + tally.crossed_points,
        rows.has(tally.fitting, lane),
      )
    })
}

spec fn Listing.can_try(
  self,
  shape: Shape,
  track: Track,
  words: [List<Draw>],
  totals: Row,
) -> Bool {
  @board.is_ending(track, shape)
    and @board.are_words_on(track, shape.prefixes.drawn, words)
    and @has_words(words, totals)
}

proof fn Listing.reads_lane(
  self,
  shape: Shape,
  track: Track,
  words: [List<Draw>],
  totals: Row,
  lane: Int,
) {
  require @can_try(shape, track, words, totals) and @board.is_valid() and 0 <= lane < words.size

  spec laid = @board.laid_along(track, words[lane])
  claim @board.has_room_for(laid) and laid.size == shape.prefixes.drawn
  claim @board.is_tally(laid, 0, totals[lane], 1, 0, true)
  claim every tile, new in laid {
    new.cell == track.start + shape.distances[tile]
      and rows.has(track.special, tile) == @board.is_special(new.cell)
      and @board.lexicon.codes.by_letter.get(new.letter) == @tiles[tile].codes[lane]
      and @tiles[tile].points[lane] == @board.face_value(new)
      and letter_in(@letters[tile / 4][lane], tile) == new.letter
      and ((@hands[lane] & rack.blank_bit(tile)) != 0) == new.is_blank
  }

  claim every tile in laid.size..max_rack_size { not rows.has(track.special, tile) }

  word = words[lane]
  @board.lays_word(track, shape, word)
  unfold @board.is_track(track, shape.prefixes.drawn, shape.distances)
  unfold @has_word(lane, word, totals[lane])
  prove every tile, new in laid {
    @board.lexicon.codes.by_letter.get(new.letter) == word[tile].code
      and @board.face_value(new) == @board.value_of(word[tile])
  }

  prove laid.map(new => @board.face_value(new)) == word.map(draw => @board.value_of(draw))
  prove laid.sum(new => @board.face_value(new)) == word.sum(draw => @board.value_of(draw))
  unfold @board.is_tally(laid, 0, totals[lane], 1, 0, true)
}

proof fn Listing.skips_plain(
  self,
  shape: Shape,
  track: Track,
  words: [List<Draw>],
  totals: Row,
  tally: Tally,
  done: Int,
  next: Int,
) {
  require @can_try(shape, track, words, totals) and @board.is_tallied(track, words, done, tally)
  require 0 <= done <= next <= max_rack_size
    and every tile in done..next { not rows.has(track.special, tile) }
  require not @board.is_valid() or next <= shape.prefixes.drawn

  claim @board.is_tallied(track, words, next, tally)

  if not @board.is_valid() { return }
  prove every lane, word in words {
    @board.is_tally(
      @board.laid_along(track, word),
      next,
      tally.main_points[lane],
      tally.main_factor,
      tally.crossing_scores[lane] + tally.crossed_points,
      rows.has(tally.fitting, lane),
    )
  } by {
    @reads_lane(shape, track, words, totals, lane)
    @board.skips_plain(
      @board.laid_along(track, word),
      done,
      next,
      tally.main_points[lane],
      tally.main_factor,
      tally.crossing_scores[lane] + tally.crossed_points,
      rows.has(tally.fitting, lane),
    )
  }
}

// Whether the second tally is the first with one more square looked at.
spec fn Listing.has_added_square(
  self,
  cell: Int,
  tile: Drawn,
  earlier: Tally,
  tally: Tally,
) -> Bool {
  bonus = @board.bonus_at(cell)
  crossing = @board.cells.items.get(cell)?.crossing_points
  (earlier.main_factor < 0
      or tally.main_factor == min(earlier.main_factor * bonus.word, Int.max_value()))
    and tally.crossed_points == earlier.crossed_points + (crossing else 0) * bonus.word
    and every lane in 0..lanes {
      (code, points) = (@tiles[tile].codes[lane], @tiles[tile].points[lane])
      tally.main_points[lane] == earlier.main_points[lane] + points * (bonus.letter - 1)
        and tally.crossing_scores[lane]
          == earlier.crossing_scores[lane]
            + (if crossing is none { 0 } else { points * bonus.letter * bonus.word })
        and (not rows.has(tally.fitting, lane)
          or (rows.has(earlier.fitting, lane)
            and (masks.page_of(code) >= @board.pages or masks.holds(@board.masks_of(cell), code))))
    }
}

proof fn Listing.tallies_tile(
  self,
  shape: Shape,
  track: Track,
  words: [List<Draw>],
  totals: Row,
  tile: Drawn,
  earlier: Tally,
  tally: Tally,
) {
  require @can_try(shape, track, words, totals) and @board.is_tallied(track, words, tile, earlier)
  require not @board.is_valid() or tile < shape.prefixes.drawn
  require @has_added_square(track.start + shape.distances[tile], tile, earlier, tally)

  claim @board.is_tallied(track, words, tile + 1, tally)

  if not @board.is_valid() { return }
  prove every lane, word in words {
    @board.is_tally(
      @board.laid_along(track, word),
      tile + 1,
      tally.main_points[lane],
      tally.main_factor,
      tally.crossing_scores[lane] + tally.crossed_points,
      rows.has(tally.fitting, lane),
    )
  } by {
    @reads_lane(shape, track, words, totals, lane)
    laid = @board.laid_along(track, word)
    new = laid[tile]
    @board.masks_are_right(new.cell, new.letter)
    prove @board.crosses_well(new) == @board.crosses_well(Laid { ..new, is_blank: false })
    prove not rows.has(tally.fitting, lane)
      or (rows.has(earlier.fitting, lane) and @board.crosses_well(new))
    @board.tallies_tile(
      laid,
      tile,
      earlier.main_points[lane],
      earlier.main_factor,
      earlier.crossing_scores[lane] + earlier.crossed_points,
      rows.has(earlier.fitting, lane),
    )
    bonus = @board.bonus_at(new.cell)
    prove tally.crossing_scores[lane] + tally.crossed_points
      == earlier.crossing_scores[lane]
        + earlier.crossed_points
        + match @board.cells.items[new.cell].crossing_points {
          some(crossing) => (@board.face_value(new) * bonus.letter + crossing) * bonus.word
          none => 0
        }
  }
}

// Whether a play is the one that a lane's word and tally make.
spec fn Listing.is_play_of(
  self,
  shape: Shape,
  track: Track,
  tally: Tally,
  lane: rows.Lane,
  play: Play,
) -> Bool {
  site = @board.layout.sites.get(track.start) else return false
  play.score
      == (tally.main_points[lane] + track.passed_points) * tally.main_factor
        + tally.crossing_scores[lane]
        + tally.crossed_points
        + (if play.size == @board.rules.rack_size { @board.rules.full_rack_bonus } else { 0 })
    and play.direction == @board.layout.direction_of(track.start)
    and play.line == site.line
    and play.size == shape.prefixes.drawn
    and play.blanks == rack.drawn_blanks(@hands[lane])
    and (every group in 0..max_rack_size / 4 { play.letters[group] == @letters[group][lane] })
    and every tile in 0..shape.prefixes.drawn {
      play.offsets[tile] == shape.distances[tile] + site.offset
    }
}

proof fn Listing.makes_play(
  self,
  shape: Shape,
  track: Track,
  words: [List<Draw>],
  totals: Row,
  tally: Tally,
  lane: rows.Lane,
  play: Play,
) {
  require @board.is_valid()
    and @can_try(shape, track, words, totals)
    and rows.has(tally.fitting, lane)
  require @board.is_tallied(track, words, shape.prefixes.drawn, tally)
    and @is_play_of(shape, track, tally, lane, play)

  claim @board.is_listable(play)
  claim lane < words.size
    and @board.target_of(@board.laid(play))
      == Target { start: track.start, length: track.length, draws: words[lane] }

  board = @board
  laid = board.laid_along(track, words[lane])
  @reads_lane(shape, track, words, totals, lane)
  board.lays_word(track, shape, words[lane])
  board.layout.locates(track.start)
  prove every tile in 0..laid.size {
    play.is_blank(tile) == ((@hands[lane] & rack.blank_bit(tile)) != 0)
  }

  prove every tile in 0..laid.size {
    play.letter(tile) == letter_in(@letters[tile / 4][lane], tile)
  }

  prove every tile, new in laid { board.laid(play)[tile] == new }
  prove board.laid(play) == laid
  prove every tile, new in laid {
    play.square(tile) == board.layout.square_on(new.cell) and board.layout.has(play.square(tile))
  } by {
    board.layout.locates(new.cell)
  }

  prove every new in laid { not board.is_anchor(new.cell) or board.is_connected(play) } by {
    unfold board.is_anchor(new.cell)
  }

  unfold board.is_tally(
    laid,
    laid.size,
    tally.main_points[lane],
    tally.main_factor,
    tally.crossing_scores[lane] + tally.crossed_points,
    true,
  )
  prove laid[..laid.size] == laid
  prove board.forms_only_words(laid)
  prove play.score == board.score_of(laid)
  unfold board.is_listable(play)
}

spec fn Listing.has_no_letters_from(self, lane: rows.Lane, first: TileCount) -> Bool {
  every tile in first..max_rack_size { letter_in(@letters[tile / 4][lane], tile) == 0 }
}

proof fn Listing.keeps_words(self, later: Listing, words: [List<Draw>], totals: Row) {
  require @has_words(words, totals) and later.has_same_row(self)

  claim later.has_words(words, totals)
}

proof fn Listing.starts_tally(
  self,
  shape: Shape,
  track: Track,
  words: [List<Draw>],
  totals: Row,
  tally: Tally,
) {
  require @can_try(shape, track, words, totals)
  require tally == Tally { fitting: u16((1 << words.size) - 1), main_points: totals }

  claim @board.is_tallied(track, words, 0, tally)
  claim not @board.is_valid()
    or every tile in shape.prefixes.drawn..max_rack_size { not rows.has(track.special, tile) }

  if not @board.is_valid() { return }
  prove every lane, word in words {
    @board.is_tally(@board.laid_along(track, word), 0, totals[lane], 1, 0, true)
  } by {
    @reads_lane(shape, track, words, totals, lane)
  }
}

proof fn adds_letter(letters: u64, letter: u32, tile: Drawn, other: Drawn) {
  require letter <= 0xffff and letter_in(letters, tile) == 0 and other / 4 == tile / 4

  claim letter_in(letters | (u64(letter) <<% (tile % 4 * 16)), other)
      == if other == tile { letter } else { letter_in(letters, other) } by {
    cases tile, other
  }
}
