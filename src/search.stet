// Lists every legal play, by extending words from anchor squares.
//
// An anchor is an empty square that touches a tile, or the start square of an empty board. A play's
// main word is of just one of three kinds, and each kind has one anchor that it's found from:
//
// - It starts with tiles that are on the board. Its anchor is just after them.
// - It starts with new tiles, and runs into a tile on the board. Its anchor is just before that
//   tile.
// - It has only new tiles. Its anchor is the first one that it covers.
part of board

// Lists every legal play for a rack, such as "A CH T ?", in no particular order.
pub fn Board.plays(self, rack: Str) -> List<Play> fails RackError {
  packed = Rack.parse(rack, @lexicon.alphabet, @lexicon.codes, @rules.rack_size)
  graph = @lexicon.graph.value
  var prefixes = Prefixes.new(graph, @lexicon.codes, packed)
  prefixes.add(Prefix { hand: packed.full, node: graph.root })
  max_size = min(@rules.rack_size, max(@layout.rows, @layout.columns))
  stems = Stems.grow(edit prefixes, graph, @lexicon.codes, max_size, @letters_in_play())
  opening = if @is_empty() { some(@layout.start) } else { none }

  var search = Search { board: self, graph, full_hand: packed.full, stems, prefixes, opening }
  for direction in Direction.all {
    for line in 0..@layout.line_count(direction) { search.scan_line(direction, line) }
  }

  take search.plays
}

// Returns a mask for each page.
fn Board.letters_in_play(self) -> List<u32> {
  var letters = List.filled(@pages, u32(0))
  for cell in @cells.items {
    tile = cell.tile else continue
    letters[masks.page_of(tile.code)] |= masks.only(masks.digit_of(tile.code))
  }

  letters
}

type Search {
  board: read Board,
  graph: read Graph,
  full_hand: Hand,
  stems: read Stems,
  // Holds the stems, and after them what has grown from the current anchor.
  prefixes: Prefixes,
  opening: Square?,
  // The line that's being searched. An offset is a distance along it.
  direction: Direction = :across,
  line: u8 = 0,
  first_cell: Int = 0,
  // For the play that's being recorded.
  worths: Worths = [0; max_rack_size],
  plays: List<Play> = [],
}

fn Search.cell_at(self, offset: Int) -> Int { @first_cell + offset }

fn Search.tile_at(self, offset: Int) -> Tile? { @board.cells.items[@cell_at(offset)].tile }

fn Search.scan_line(edit self, direction: Direction, line: Int) {
  @direction = direction
  @line = u8(line)
  @first_cell = @board.layout.cell_of(Square.along(direction, line, 0), direction)

  for offset in 0..@board.layout.line_count(direction.other()) {
    if not @is_anchor(offset) { continue }
    if @tile_at(offset - 1) is not none {
      @start_with_board_tiles(offset)
    } else if @tile_at(offset + 1) is some(tile) {
      @start_with_leads(offset, tile)
    } else {
      @place_whole_words(offset)
    }
  }
}

fn Search.is_anchor(self, offset: Int) -> Bool {
  @board.touches_tile(@cell_at(offset)) or Square.along(@direction, @line, offset) == @opening
}

// The squares from an anchor on, in one direction, that a word of new tiles could end on.
data Room {
  size: Int = 0,
  // Has a bit for each of those squares that has a crossing word. The anchor's is the lowest.
  crossed: u32 = 0,
}

// The sign is 1 to look ahead, and -1 to look back. A square that has a tile beyond it doesn't
// count, since that tile would be part of the word.
fn Search.room(self, anchor: Int, sign: Int) -> Room {
  var room = Room {}
  for distance in 0..@board.rules.rack_size {
    offset = anchor + sign * distance
    if @board.allowed_bits(@cell_at(offset)) == 0 or @tile_at(offset + sign) is not none { break }

    room.size += 1
    room.crossed |= u32(@board.has_crossing(@cell_at(offset))) << distance
  }

  room
}

inline fn Search.allows(self, offset: Int, letter: Letter) -> Bool {
  @board.allows(@cell_at(offset), @board.lexicon.codes.by_letter[letter])
}

fn Search.start_with_board_tiles(edit self, anchor: Int) {
  cell = @cell_at(anchor)
  before = @board.run_beside(cell, -1)
  node = @board.follow(@graph.root, cell - before.size)
  batch = @prefixes.all.size
  @prefixes.add(Prefix { hand: @full_hand, node })
  @extend(batch, anchor, before.points)
}

// Tries each stem that ends on the anchor, and can go on with the tile after it.
fn Search.start_with_leads(edit self, anchor: Int, tile: Tile) {
  room = @room(anchor, -1)
  batch = @prefixes.all.size
  for lead in @stems.leads[masks.digit_of(tile.code)] {
    if Int(lead.size) > room.size { break }
    if lead.letter == tile.letter
        and @suits_stem(lead.stem, anchor, room.crossed & masks.below(lead.size)) {
      @prefixes.add(Prefix { ..@prefixes.all[lead.stem], node: lead.node })
    }
  }

  @extend(batch, anchor + 2, tile.points)
}

// Whether the crossing words allow a stem that ends on the anchor.
inline fn Search.suits_stem(self, stem: Size, anchor: Int, crossed: u32) -> Bool {
  var at: Int = stem
  for distance in 0..crossed.bit_width() {
    if not @allows(anchor - distance, @prefixes.all[at].letter) { return false }
    at = @prefixes.all[at].parent
  }

  true
}

// Tries each word of the rack's own that has a letter which the anchor allows.
fn Search.place_whole_words(edit self, anchor: Int) {
  ahead = @room(anchor, 1)
  behind = @room(anchor, -1)

  // A word that reached back to an earlier anchor has been found from there.
  max_before = min(behind.size - 1, (behind.crossed >> 1).trailing_zeros())

  var bits = @board.allowed_bits(@cell_at(anchor))
  while masks.pop_lowest(edit bits) is some(bit) {
    for hook in @stems.hooks[bit] {
      if Int(hook.before) > max_before { break }
      if Int(hook.after) < ahead.size and @suits_hook(hook, anchor, ahead.crossed) {
        word = @stems.words[hook.word]
        @record(word.hand, word.letters, anchor + hook.after, 0)
      }
    }
  }
}

// Whether the crossing words allow a word, with this letter of it on the anchor.
inline fn Search.suits_hook(self, hook: Hook, anchor: Int, crossed: u32) -> Bool {
  var left = crossed & masks.below(hook.after + 1)
  while masks.pop_lowest(edit left) is some(distance) {
    if not @allows(anchor + distance, @stems.words[hook.word].letters[hook.before + distance]) {
      return false
    }
  }

  true
}

// Takes a batch of prefixes along the line until none is left, which is at the border at the
// latest. `from_points` is the total of the board's tiles in them so far.
fn Search.extend(edit self, first_batch: Size, from_offset: Int, from_points: Int) {
  var batch = first_batch, passed_points = from_points
  for offset in from_offset..=@board.layout.line_count(@direction.other()) {
    if batch == @prefixes.all.size { break }
    if @tile_at(offset) is some(tile) {
      @prefixes.follow(batch, tile.code)
      passed_points += tile.points
      continue
    }

    for index in batch..@prefixes.all.size {
      prefix = @prefixes.all[index]
      if prefix.node.ends_word() and prefix.hand.drawn > 0 {
        @record(prefix.hand, @prefixes.letters(index), offset - 1, passed_points)
      }
    }

    batch = @prefixes.draw(batch, @board.masks_at(@cell_at(offset)))
  }

  @prefixes.truncate(first_batch)
}

// Adds the plays that put these letters on the last empty squares up to `word_end`.
fn Search.record(edit self, hand: Hand, letters: Letters, word_end: Int, passed_points: Int) {
  var play = Play {
    direction: @direction,
    line: @line,
    size: hand.drawn,
    letters,
    blanks: hand.drawn_blanks,
  }

  var offset = word_end
  for index in reverse 0..Int(hand.drawn) {
    while @tile_at(offset) is not none { offset -= 1 }
    play.offsets[index] = u8(offset)
    offset -= 1
  }

  // The searches in both directions can find the same single tile.
  if hand.drawn == 1 and @board.single_tile_direction(play.square(0)) != @direction { return }

  play.score = @board.score(play, passed_points, edit @worths)
  @plays.push(play)
  if @full_hand.blanks > 0 { @add_other_blanks(@plays.size - 1, 0, hand.blanks) }
}

// Adds each other way to use blanks in a listed play, among its tiles from `first` on. The search
// drew a blank only once a letter had run out, so in that part a letter's blanks follow its real
// tiles.
fn Search.add_other_blanks(edit self, listed: Size, first: Int, spare: u8) {
  play = @plays[listed]
  var candidates = masks.below(play.size) & ~masks.below(first) & ~u32(play.blanks)
  while masks.pop_lowest(edit candidates) is some(index) {
    var blanks = play.blanks | (u16(1) << index), score = play.score - @worths[index], left = spare

    // A blank here frees a real tile. If the letter had run out, that takes over from a blank.
    if play.next_blank_for_letter(index) is some(later) {
      blanks ^= u16(1) << later
      score += @worths[later]
    } else if spare > 0 {
      left -= 1
    } else {
      continue
    }

    @plays.push(Play { ..play, blanks, score })

    // allow(may-not-terminate): each call starts at a later tile, and a play has at most 16.
    if left > 0 or (blanks >> index) > 1 { @add_other_blanks(@plays.size - 1, index + 1, left) }
  }
}

inline fn Play.next_blank_for_letter(self, index: Int) -> Int? {
  var blanks = u32(@blanks) & ~masks.below(index)
  while masks.pop_lowest(edit blanks) is some(later) {
    if @letters[later] == @letters[index] { return later }
  }

  none
}
