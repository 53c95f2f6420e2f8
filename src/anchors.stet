// Finds where a rack's words could start.
//
// An anchor is an empty square that touches a tile, or the start square of an empty board. Each
// anchor gives a track for each square where a word could start that has it as its first anchor.
part of board

// A place where a word may start.
data Track {
  start: u32 = 0,
  // The points of the board's tiles that it has passed.
  passed_points: u32 = 0,
  // How many tiles a play has to put on it.
  min_drawn: u8 = 0,
  // Has a bit for each new tile whose square has a bonus or a crossing word.
  special: u16 = 0,
  // How many squares it has passed.
  length: ProofOnly<Int> = proof_only(0),
}

// What a cell is to a search. It's open if it's empty and allows some tile of the rack's, and
// special if it has a bonus or a crossing word.
data Ground {
  is_open: Bool = false,
  is_taken: Bool = false,
  is_crossed: Bool = false,
  is_special: Bool = false,
}

// Every track, and a ground for each cell of the lines that have any.
data Survey { grounds: List<Ground>, tracks: Stack<Track> }

fn Board.survey(self, rack: Rack) -> Survey {
  claim @are_grounds(result.grounds)
  claim every track in result.tracks.items() { @is_new_track(track) }
  claim every start: Int { starting_at(result.tracks.items(), start) <= 1 }

  letters = List.filled_by(@pages, page => rack.playable(page) & ~masks.escapes(page, @pages))
  grounds = List.filled(@layout.cell_count(), Ground {})
  var survey = Survey { grounds, tracks: Stack.new(Track {}) }
  proof if @is_valid() { @is_real(0) }
  @survey_lines(:across, letters, rack.size, edit survey)
  @survey_lines(:down, letters, rack.size, edit survey)
  survey
}

inline fn Board.survey_lines(
  self,
  direction: Direction,
  letters: [u32],
  tile_count: TileCount,
  edit survey: Survey,
) {
  proved require letters.size == @pages and @has_surveyed(survey, @layout.line_start(direction, 0))

  claim @has_surveyed(survey, @layout.line_start(direction, @layout.line_count(direction)))

  opening = if @is_empty() { @layout.cell_of(@layout.start, direction) } else { 0 }
  for number in 0..@layout.line_count(direction) {
    invariant @has_surveyed(survey, @layout.line_start(direction, number))

    proof @layout.has_line(direction, number)
    first = @layout.cell_of(Square.along(direction, number, 0), direction)
    line = Line { direction, first, end: first + @layout.line_count(direction.other()), opening }
    @survey_line(line, letters, tile_count, edit survey)
  }
}

inline fn Board.survey_line(
  self,
  line: Line,
  letters: [u32],
  tile_count: TileCount,
  edit survey: Survey,
) {
  proved require letters.size == @pages and @is_line(line) and @has_surveyed(survey, line.first)

  claim @has_surveyed(survey, line.end + 1)

  proof if @is_valid() { @is_real(line.end) }
  if not @may_have_anchor(line) { return }
  for cell in line.first..line.end { survey.grounds[cell] = @ground_at(cell, letters) }

  @add_tracks(line, tile_count, survey.grounds, edit survey.tracks)
}

// `opening` is the start square's cell on an empty board, and otherwise a border cell.
data Line { direction: Direction, first: Size, end: Size, opening: Size }

fn Board.may_have_anchor(self, line: Line) -> Bool {
  claim result or every cell in line.first..line.end { not is_taken(@tiles(), cell) }

  line.first <= line.opening < line.end or @cells.items[line.first..line.end].any(cell => {
    (cell.tile is not none) | (cell.crossing_points is not none)
  })
}

// `letters` is the set that the rack can play, without its escapes.
inline fn Board.ground_at(self, cell: Size, letters: [u32]) -> Ground {
  proved require letters.size == @pages and @layout.is_square(cell)

  claim @is_right_ground(result, cell)

  var playable: u32 = 0
  for page, mask in @allowed.items.chunk(cell, letters.size) {
    invariant playable == 0 or any done in 0..page { @masks_of(cell)[done] != 0 }

    playable |= mask & letters[page]
  }

  proof if @is_valid() {
    if is_taken(@tiles(), cell) { @allows_nothing(cell) } else { @crossing_points_are_right(cell) }
  }

  is_crossed = @has_crossing(cell)
  bonus = @layout.sites[cell].bonus
  Ground {
    is_open: playable != 0,
    is_taken: @tile_at(cell) is not none,
    is_crossed,
    is_special: is_crossed | (bonus.letter > 1) | (bonus.word > 1),
  }
}

const out_of_reach = max_rack_size + 1

// Goes backward along a line, counting the tiles that a word needs to reach the next anchor.
inline fn Board.add_tracks(
  self,
  line: Line,
  tile_count: TileCount,
  grounds: [Ground],
  edit tracks: Stack<Track>,
) {
  proved require @is_line(line) and @has_grounds_for(grounds, line)
  proved require every track in tracks.items() { @is_new_track(track) }

  claim every track in tracks.items() { @is_new_track(track) }
  claim every start: Int {
    starting_at(tracks.items(), start)
      <= starting_at((old tracks).items(), start) + Int(line.first <= start < line.end)
  }

  tracks.make_room(line.end - line.first)
  var to_anchor = out_of_reach, min_drawn = out_of_reach
  for cell in reverse line.first..line.end {
    invariant every start: Int {
      starting_at(tracks.items(), start)
        <= starting_at((old tracks).items(), start) + Int(cell <= start < line.end)
    }

    invariant if @is_valid() {
      to_anchor >= @tiles_to_anchor(cell) and @is_enough(cell, min_drawn)
    }

    proof if @is_valid() { @finds_anchor(cell) }
    ground = grounds[cell]
    follows_tile = grounds[cell - 1].is_taken
    is_anchor =
      ground.is_crossed | follows_tile | grounds[cell + 1].is_taken | (cell == line.opening)
    to_anchor = if is_anchor { 1 } else { min(to_anchor + 1, out_of_reach) }
    to_anchor = if ground.is_open { to_anchor } else { out_of_reach }

    // A single tile that forms a word each way counts as going across.
    needed = to_anchor + Int(ground.is_crossed & (line.direction is :down))
    min_drawn = if ground.is_taken { min_drawn } else { needed }
    track = Track { start: u32(cell), min_drawn: u8(min_drawn) }
    prove if @is_valid() {
      to_anchor >= @tiles_to_anchor(cell) and @is_enough(cell, min_drawn)
    }

    prove follows_tile or @is_new_track(track)
    tracks.push_if(track, (min_drawn <= tile_count) & (not follows_tile))
  }
}
