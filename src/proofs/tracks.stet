// What a search knows of its tracks, and why a word on one is a legal play.
part of board

// Whether a new tile on this cell has a bonus or a crossing word.
spec fn Board.is_special(self, cell: Int) -> Bool {
  @bonus_at(cell) != layout.Bonus {} or @cells.items.get(cell)?.crossing_points is not none
}

spec fn is_taken(tiles: [BoardTile?], cell: Int) -> Bool { tiles.get(cell) is some(some(_)) }

spec fn Board.is_ground(self, ground: Ground, cell: Int) -> Bool {
  ground.is_taken == is_taken(@tiles(), cell)
    and (not ground.is_open
      or (@layout.is_square(cell)
        and not ground.is_taken
        and ground.is_special == @is_special(cell)))
}

spec fn Board.are_grounds(self, grounds: [Ground]) -> Bool {
  opaque
  not @is_valid()
    or (grounds.size == @layout.sites.size
      and every cell, ground in grounds { @is_ground(ground, cell) })
}

// Whether a play that has a tile on this cell is connected.
spec fn Board.is_anchor(self, cell: Int) -> Bool {
  opaque
  if not @layout.is_square(cell) { return false }
  if @is_empty() { return @layout.square_on(cell) == @layout.start }
  has_neighbor(@tiles(), cell) or has_neighbor(@tiles(), @layout.twin(cell))
}

// How many new tiles it takes to reach an anchor from this cell.
spec fn Board.tiles_to_anchor(self, cell: Int) -> Int {
  decreases max(@layout.sites.size - cell, 0)
  claim 1 <= result <= out_of_reach

  if not @layout.is_square(cell) { return out_of_reach }
  if is_taken(@tiles(), cell) { return @tiles_to_anchor(cell + 1) }
  if @is_anchor(cell) { 1 } else { min(@tiles_to_anchor(cell + 1) + 1, out_of_reach) }
}

// Whether so many tiles from this cell on are connected, and aren't a play that counts as across.
spec fn Board.is_enough(self, start: Int, count: Int) -> Bool {
  count >= @tiles_to_anchor(start)
    and (count >= 2 or not @counts_as_across(empty_after(@tiles(), start - 1)))
}

spec fn Board.counts_as_across(self, cell: Int) -> Bool {
  @layout.is_square(cell)
    and @layout.direction_of(cell) is :down
    and has_neighbor(@tiles(), @layout.twin(cell))
}

// The empty cells among so many from `start` on.
spec fn gaps(tiles: [BoardTile?], start: Int, length: Int) -> [Int] {
  decreases max(length, 0)

  if length <= 0 { return [] }
  cell = start + length - 1
  if is_taken(tiles, cell) {
    gaps(tiles, start, length - 1)
  } else {
    gaps(tiles, start, length - 1) + [cell]
  }
}

spec fn points_passed(tiles: [BoardTile?], start: Int, length: Int) -> Int {
  decreases max(length, 0)

  if length <= 0 { return 0 }
  points_passed(tiles, start, length - 1)
    + if tiles.get(start + length - 1) is some(some(tile)) { tile.points } else { 0 }
}

// Whether the track's fields are right, once it has come so far and has these new tiles.
spec fn Board.is_track(
  self,
  track: Track,
  drawn: TileCount,
  distances: [u8; max_rack_size],
) -> Bool {
  opaque
  if not @is_valid() { return true }
  (start, empty) = (Int(track.start), gaps(@tiles(), track.start, track.length))
  track.length >= 0
    and @layout.is_square(start)
    and not is_taken(@tiles(), start - 1)
    and @is_enough(start, track.min_drawn)
    and (every cell in start..start + track.length { @layout.is_square(cell) })
    and track.passed_points == points_passed(@tiles(), start, track.length)
    and empty.size == drawn
    and (every tile, cell in empty { cell == start + distances[tile] })
    and every tile in 0..max_rack_size {
      rows.has(track.special, tile) == (tile < drawn and @is_special(empty[tile]))
    }
}

// Whether it's a track that hasn't passed anything yet.
spec fn Board.is_new_track(self, track: Track) -> Bool {
  track.length == 0 and @is_track(track, 0, [0; max_rack_size])
}

spec fn starting_at(tracks: [Track], start: Int) -> Int {
  tracks.count(track => track.start == start)
}

spec fn Board.has_surveyed(self, survey: Survey, end: Int) -> Bool {
  (every track in survey.tracks.items() { @is_new_track(track) })
    and (every start: Int {
      starting_at(survey.tracks.items(), start) <= Int(start < end)
    })
    and survey.grounds.size == @layout.sites.size
    and (not @is_valid() or every cell, ground in survey.grounds {
      if cell < end { @is_ground(ground, cell) } else { ground == Ground {} }
    })
}

// Whether these are the cells of a row or a column.
spec fn Board.is_line(self, line: Line) -> Bool {
  0 < line.first <= line.end < @layout.sites.size
    and not @layout.is_square(line.first - 1)
    and not @layout.is_square(line.end)
    and (every cell in line.first..line.end {
      @layout.is_square(cell) and @layout.direction_of(cell) == line.direction
    })
    and (line.opening == 0
      or (@is_empty()
        and @layout.is_square(line.opening)
        and @layout.square_on(line.opening) == @layout.start))
}

// Whether the grounds are right for a line and the border at each end.
spec fn Board.has_grounds_for(self, grounds: [Ground], line: Line) -> Bool {
  every cell in line.first - 1..line.end + 1 {
    grounds.get(cell) is some(ground)
      and if line.first <= cell < line.end {
        @is_right_ground(ground, cell)
      } else {
        not @is_valid() or not ground.is_taken
      }
  }
}

spec fn Board.is_right_ground(self, ground: Ground, cell: Int) -> Bool {
  not @is_valid()
    or (@is_ground(ground, cell)
      and (not ground.is_open
        or ground.is_crossed == has_neighbor(@tiles(), @layout.sites.get(cell)?.twin else 0)))
}

proof fn Board.allows_nothing(self, cell: Int) {
  require @is_up_to_date() and is_taken(@tiles(), cell)

  claim every mask in @masks_of(cell) { mask == 0 }
}

proof fn Board.finds_anchor(self, cell: Int) {
  require @is_valid() and @layout.is_square(cell)

  claim if is_taken(@tiles(), cell - 1)
      or is_taken(@tiles(), cell + 1)
      or has_neighbor(@tiles(), @layout.twin(cell)) {
    @is_anchor(cell)
  }

  claim if @is_empty() and @layout.square_on(cell) == @layout.start { @is_anchor(cell) }
}
