// Finds where a rack's words could start.
//
// An anchor is an empty square that touches a tile, or the start square of an empty board. Each
// anchor gives a track for each square where a word could start that has it as its first anchor.
part of board

// A place where a word may start.
data Track {
  start: u32 = 0,
  // The points of the board's tiles that it has passed.
  passed_points: u32 = 0,
  // How many tiles a play has to put on it.
  min_drawn: u8 = 0,
  // Has a bit for each new tile whose square has a bonus or a crossing word.
  special: u16 = 0,
}

// What a cell is to a search. It's open if it's empty and allows some tile of the rack's, and
// special if it has a bonus or a crossing word.
data Ground { is_open: Bool, is_taken: Bool, is_crossed: Bool, is_special: Bool }

// A ground for each cell, and every track.
data Survey { grounds: List<Ground>, tracks: Stack<Track> }

fn Board.survey(self, rack: Rack) -> Survey {
  var survey = Survey { grounds: @grounds(rack), tracks: Stack.new(Track {}) }
  survey.tracks.make_room(survey.grounds.size)
  for direction in Direction.all { survey.add_tracks(self, direction, rack.size) }
  survey
}

fn Board.grounds(self, rack: Rack) -> List<Ground> {
  letters = List.filled_by(@pages, page => rack.playable(page) & ~masks.escapes(page, @pages))
  List.filled_by(@layout.cell_count(), cell => {
    var playable: u32 = 0
    for page, mask in @allowed.items.chunk(cell, letters.size) { playable |= mask & letters[page] }

    is_crossed = @has_crossing(cell)
    bonus = @layout.sites[cell].bonus
    Ground {
      is_open: playable != 0,
      is_taken: @tile_at(cell) is not none,
      is_crossed,
      is_special: is_crossed | (bonus.letter > 1) | (bonus.word > 1),
    }
  })
}

const out_of_reach = max_rack_size + 1

// Goes backward along every line, counting the tiles that a word needs to reach the next anchor.
inline fn Survey.add_tracks(edit self, board: Board, direction: Direction, tile_count: TileCount) {
  layout = board.layout.value
  opening = if board.is_empty() { layout.cell_of(layout.start, direction) } else { 0 }
  end = if direction is :across { layout.first_cell(:down) } else { layout.cell_count() }
  var to_anchor = out_of_reach, min_drawn = out_of_reach
  for cell in reverse layout.first_cell(direction)..end - 1 {
    ground = @grounds[cell]
    follows_tile = @grounds[cell - 1].is_taken
    is_crossed = ground.is_crossed
    is_anchor = is_crossed | follows_tile | @grounds[cell + 1].is_taken | (cell == opening)
    to_anchor = if is_anchor { 1 } else { min(to_anchor + 1, out_of_reach) }
    to_anchor = if ground.is_open { to_anchor } else { out_of_reach }

    // A single tile that forms a word each way counts as going across.
    needed = to_anchor + Int(is_crossed & (direction is :down))
    min_drawn = if ground.is_taken { min_drawn } else { needed }
    track = Track { start: u32(cell), min_drawn: u8(min_drawn) }
    @tracks.push_if(track, (min_drawn <= tile_count) & (not follows_tile))
  }
}
