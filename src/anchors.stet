// Finds where a rack's words could start.
//
// An anchor is an empty square that touches a tile, or the start square of an empty board. Each
// anchor gives a track for each square where a word could start that has it as its first anchor.
part of board

// A place where a word may start.
data Track {
  start: u32 = 0,
  // The points of the board's tiles that it has passed.
  passed_points: u32 = 0,
  // How many tiles a play has to put on it.
  min_drawn: u8 = 0,
  // Has a bit for each new tile whose square has a bonus or a crossing word.
  special: u16 = 0,
}

// What a cell is to a search. It's open if it's empty and allows some tile of the rack's, and
// special if it has a bonus or a crossing word.
data Ground {
  is_open: Bool = false,
  is_taken: Bool = false,
  is_crossed: Bool = false,
  is_special: Bool = false,
}

// Every track, and a ground for each cell of the lines that have any.
data Survey { grounds: List<Ground>, tracks: Stack<Track> }

fn Board.survey(self, rack: Rack) -> Survey {
  letters = List.filled_by(@pages, page => rack.playable(page) & ~masks.escapes(page, @pages))
  grounds = List.filled(@layout.cell_count(), Ground {})
  var survey = Survey { grounds, tracks: Stack.new(Track {}) }
  for direction in Direction.all {
    opening = if @is_empty() { @layout.cell_of(@layout.start, direction) } else { 0 }
    for number in 0..@layout.line_count(direction) {
      first = @layout.cell_of(Square.along(direction, number, 0), direction)
      line = Line { direction, first, end: first + @layout.line_count(direction.other()), opening }
      if not @may_have_anchor(line) { continue }
      for cell in line.first..line.end { survey.grounds[cell] = @ground_at(cell, letters) }
      survey.add_tracks(line, rack.size)
    }
  }

  survey
}

// `opening` is the start square's cell on an empty board, and otherwise a border cell.
data Line { direction: Direction, first: Size, end: Size, opening: Size }

fn Board.may_have_anchor(self, line: Line) -> Bool {
  line.first <= line.opening < line.end or @cells.items[line.first..line.end].any(cell => {
    (cell.tile is not none) | (cell.crossing_points is not none)
  })
}

// `letters` is the set that the rack can play, without its escapes.
inline fn Board.ground_at(self, cell: Size, letters: [u32]) -> Ground {
  var playable: u32 = 0
  for page, mask in @allowed.items.chunk(cell, letters.size) { playable |= mask & letters[page] }
  is_crossed = @has_crossing(cell)
  bonus = @layout.sites[cell].bonus
  Ground {
    is_open: playable != 0,
    is_taken: @tile_at(cell) is not none,
    is_crossed,
    is_special: is_crossed | (bonus.letter > 1) | (bonus.word > 1),
  }
}

const out_of_reach = max_rack_size + 1

// Goes backward along a line, counting the tiles that a word needs to reach the next anchor.
inline fn Survey.add_tracks(edit self, line: Line, tile_count: TileCount) {
  @tracks.make_room(line.end - line.first)
  var to_anchor = out_of_reach, min_drawn = out_of_reach
  for cell in reverse line.first..line.end {
    ground = @grounds[cell]
    follows_tile = @grounds[cell - 1].is_taken
    is_anchor =
      ground.is_crossed | follows_tile | @grounds[cell + 1].is_taken | (cell == line.opening)
    to_anchor = if is_anchor { 1 } else { min(to_anchor + 1, out_of_reach) }
    to_anchor = if ground.is_open { to_anchor } else { out_of_reach }

    // A single tile that forms a word each way counts as going across.
    needed = to_anchor + Int(ground.is_crossed & (line.direction is :down))
    min_drawn = if ground.is_taken { min_drawn } else { needed }
    track = Track { start: u32(cell), min_drawn: u8(min_drawn) }
    @tracks.push_if(track, (min_drawn <= tile_count) & (not follows_tile))
  }
}
