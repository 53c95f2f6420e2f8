// Lists every legal play, by extending words from anchor squares.
//
// An anchor is an empty square that touches a tile, or the start square of an empty board. Every
// play covers an anchor, and is found only from the first one that it covers. So the part of its
// word before that anchor is either tiles that are already there, or new tiles on squares that
// touch nothing. The second kind depends only on the rack, so those are spelled once, as stems, and
// all the anchors share them.
part of board

// Lists every legal play for a rack, such as "A CH T ?", in no particular order.
pub fn Board.plays(self, rack: Str) -> List<Play> fails RackError {
  packed = Rack.parse(rack, @lexicon.alphabet, @rules.rack_size)
  stems = Stems.grow(@lexicon.graph, packed, max(@layout.rows, @layout.columns))
  opening_cell = if @is_empty() { some(@layout.cell_of(@layout.start)) } else { none }

  var search = Search { board: self, graph: @lexicon.graph, rack: packed, stems }
  for direction in Direction.all {
    search.direction = direction
    search.step = @layout.step(direction)
    for line in 0..@layout.line_count(direction) { search.scan_line(line, opening_cell) }
  }

  take search.plays
}

type Search {
  board: read Board,
  graph: read Graph,
  rack: read Rack,
  stems: read Stems,
  direction: Direction = :across,
  step: Int = 1,
  line: u8 = 0,
  // The play so far: how far along the line its first new tile is, and the letters that it drew.
  first_offset: Int = 0,
  letters: [Letter; max_rack_size] = [0; max_rack_size],
  plays: List<Play> = [],
}

fn Search.scan_line(edit self, line: Int, opening_cell: Int?) {
  @line = u8(line)
  first_cell = @board.layout.cell_of(Square.along(@direction, line, 0))

  // How many squares in a row, just before this one, are empty and aren't anchors.
  var room = 0
  for offset in 0..@board.layout.line_count(@direction.other()) {
    cell = first_cell + offset * @step
    if @board.touches_tile(cell) or cell == opening_cell {
      if @board.cells.items[cell - @step].tile is none {
        @start_with_stems(cell, offset, room)
      } else {
        @start_with_board_tiles(cell, offset)
      }

      room = 0
    } else if @board.cells.items[cell].tile is none {
      room += 1
    }
  }
}

fn Search.start_with_board_tiles(edit self, anchor: Int, offset: Int) {
  before = @board.run_beside(anchor, -@step)
  node = @board.follow(@graph.root, anchor - before.size * @step, @step) else return
  @first_offset = offset
  @place(anchor, node, @rack.full, before.points)
}

// Tries each stem that fits, with its last tile on the anchor.
fn Search.start_with_stems(edit self, anchor: Int, offset: Int, room: Int) {
  for index in 0..@stems.count_up_to(room + 1) {
    stem = @stems.all[index]
    if @board.allows(anchor, @direction, stem.letter) {
      @stems.spell(index, edit @letters)
      @first_offset = offset + 1 - stem.hand.drawn
      @extend(anchor + @step, stem.node, stem.hand, 0)
    }
  }
}

// Tries each tile that the word so far, the crossing word and the hand all allow on an empty cell.
fn Search.place(edit self, cell: Int, node: Node, hand: Hand, passed_points: Int) {
  var next = some(@graph.first_block(node))
  while next is some(block) {
    page = block.page()
    allowed = @board.allowed.items[@board.mask_index(cell, @direction, page)]
    var candidates = block.letters & allowed & hand.playable()
    while masks.pop_lowest(edit candidates) is some(bit) {
      rest = @rack.draw(hand, page, bit) else continue
      @letters[hand.drawn] = masks.letter_at(page, bit)
      @extend(cell + @step, @graph.child_at(block, bit), rest, passed_points)
    }

    next = @graph.next_block(block)
  }
}

// Goes on from the cell after a new tile, through any tiles that are there already.
fn Search.extend(edit self, from_cell: Int, from_node: Node, hand: Hand, passed_points: Int) {
  var cell = from_cell, node = from_node, points = passed_points
  while @board.cells.items[cell].tile is some(tile) {
    node = @graph.child(node, tile.letter) else return
    points += tile.points
    cell += @step
  }

  if @graph.ends_word(node) { @record(hand, points) }
  @place(cell, node, hand, points)
}

fn Search.record(edit self, hand: Hand, passed_points: Int) {
  var play = Play {
    direction: @direction,
    line: @line,
    size: hand.drawn,
    blanks: hand.drawn_blanks,
  }

  var offset = @first_offset
  var cell = @board.layout.cell_of(Square.along(@direction, @line, offset))
  if hand.drawn == 1 and not @owns_single_tile(cell) { return }

  for index in 0..Int(hand.drawn) {
    while @board.cells.items[cell].tile is not none {
      cell += @step
      offset += 1
    }

    play.offsets[index] = u8(offset)
    play.letters[index] = @letters[index]
    cell += @step
    offset += 1
  }

  @add_with_blanks(play, 0, hand.blanks, passed_points)
}

// The searches in both directions can find a single tile, and it mustn't be the whole word.
fn Search.owns_single_tile(self, cell: Int) -> Bool {
  @board.touches_tile(cell) and @board.single_tile_direction(cell) == @direction
}

// Adds the play, and each other way to use blanks among its tiles from `first` on. The search used
// a blank only once a letter had run out, so in that part a letter's blanks follow its real tiles.
fn Search.add_with_blanks(edit self, play: Play, first: Int, spare: u8, passed_points: Int) {
  @plays.push(Play { ..play, score: @board.score(play, passed_points) })
  for index in first..Int(play.size) {
    if play.is_blank(index) { continue }

    // A blank here frees a real tile. If the letter had run out, that takes over from a blank.
    blanks = play.blanks | (u16(1) << index)
    if play.next_blank_for_letter(index) is some(later) {
      swapped = Play { ..play, blanks: blanks ^ (u16(1) << later) }
      @add_with_blanks(swapped, index + 1, spare, passed_points)
    } else if spare > 0 {
      @add_with_blanks(Play { ..play, blanks }, index + 1, spare - 1, passed_points)
    }
  }
}

fn Play.next_blank_for_letter(self, index: Int) -> Int? {
  for later in index + 1..Int(@size) {
    if @is_blank(later) and @letters[later] == @letters[index] { return later }
  }

  none
}
