// What a play is, which words it forms, and what it scores.
part of board

// A play is 64 bytes and owns no memory, so listing thousands of them allocates only the list. It
// means something only on the board that it came from: see `placements` and `words`.
pub type Play {
  pub readonly score: Int = 0,
  // A single tile counts as going across if it forms a word across, and otherwise as going down.
  pub readonly direction: Direction,
  // The row of a play across, or the column of a play down.
  line: u8,
  // How many tiles it places.
  size: u8 = 0,
  // The new tiles, in reading order. Entries past `size` are 0, so that equal plays compare equal.
  offsets: [u8; max_rack_size] = [0; max_rack_size],
  // There are four letters in each of these, starting from its lowest bits.
  letters: [u64; max_rack_size / 4] = [0; max_rack_size / 4],
  // Has a bit for each new tile that's a blank.
  blanks: u16 = 0,
}
  claim @size <= max_rack_size

pub Play is Equal

pub fn Play.tile_count(self) -> Int { @size }

// A single tile that forms a word each way is one play, whichever way it was listed.
fn Play.is_same_as(self, other: Play) -> Bool {
  if @size != 1 { return self == other }
  @square(0) == other.square(0)
    and Play { ..self, direction: other.direction, line: other.line, offsets: other.offsets }
      == other
}

fn Play.square(self, index: Drawn) -> Square { Square.along(@direction, @line, @offsets[index]) }

fn Play.letter(self, index: Drawn) -> Letter {
  u16((@letters[index / 4] >> (index % 4 * 16)) & 0xffff)
}

fn Play.is_blank(self, index: Drawn) -> Bool { ((@blanks >> index) & 1) != 0 }

// The tiles that a player needs for it, in reading order.
internal fn Play.needs(self) -> List<rack_tiles.Tile> {
  claim result == @needed()

  List.filled_by(@size, index => rack_tiles.laid_as(@letter(index), @is_blank(index)))
}

internal spec fn Play.needed(self) -> [rack_tiles.Tile] {
  range_list(0, @size).map(index => {
    if @is_blank(index) { rack_tiles.blank } else { rack_tiles.Tile(@letter(index)) }
  })
}

inline fn Play.set_tile(edit self, index: Drawn, offset: u8, letter: Letter, is_blank: Bool) {
  proved require @letter(index) == 0 and not @is_blank(index)

  claim @direction == old @direction and @line == old @line and @size == old @size
  claim @offsets[index] == offset and @letter(index) == letter and @is_blank(index) == is_blank
  claim every other in 0..max_rack_size {
    other == index
      or (@offsets[other] == old @offsets[other]
        and @letter(other) == (old self).letter(other)
        and @is_blank(other) == (old self).is_blank(other))
  }

  @offsets[index] = offset
  @letters[index / 4] |= u64(letter) << (index % 4 * 16)
  @blanks |= u16(is_blank) << index
}

// The cell, in the play's own line, of one of its new tiles.
fn Board.cell_of(self, play: Play, index: Drawn) -> Int {
  claim @layout.has(play.square(index))
  claim @layout.is_square(result) and @layout.direction_of(result) == play.direction
  claim if index < play.size { result == @laid(play)[index].cell }

  @layout.cell_of(play.square(index), play.direction)
}

// The tiles that the play takes from the rack, in reading order.
pub fn Board.placements(self, play: Play) -> List<Placement> {
  claim result.size == play.size and every index, placed in result {
    placed.square == play.square(index)
      and placed.is_blank == @laid(play)[index].is_blank
      and placed.symbol == @symbol_of(@laid(play)[index].letter)
  }

  List.filled_by(play.size, index => Placement {
    square: play.square(index),
    symbol: @symbol_of(play.letter(index)),
    is_blank: play.is_blank(index),
  })
}

// The word along the play's line, and then each word that crosses it. It's refused unless the play
// can be made now, or is the one that a take-back would undo.
pub fn Board.words(self, play: Play) -> List<Text> fails IllegalPlay {
  claim if @is_valid() and @accepts(play) {
    succeeds and @are_words_of(@laid(play), play.size, result)
  }

  claim if @is_valid() and succeeds { @accepts(play) or @is_latest(play) }

  // Wherever the play came from, each word is in the list.
  claim if succeeds {
    every word in result { @is_listed(word) }
  }

  if not @is_latest(play) { @confirm(play) }

  // A single tile's word may have had more tiles where it came from.
  @words_formed(play) catch :one_tile_word { fail :from_another_position }
}

// The same, for a play that has been judged or made here. It looks each word up.
internal fn Board.words_formed(self, play: Play) -> List<Text> fails IllegalPlay {
  spec laid = @laid(play)
  spec is_playable = @is_valid() and @has_room_for(laid)
  claim if is_playable { succeeds == @forms_only_words(laid) }
  claim if is_playable and succeeds { @are_words_of(laid, play.size, result) }
  claim if succeeds {
    every word in result { @is_listed(word) }
  }

  var words: List<Text> = [@listed_text(play, @main_word(play))]
  for index in 0..Int(play.size) {
    if @crossing_word(play, index) is some(word) { words.push(@listed_text(play, word)) }
  }

  words
}

// Whether these are the main word, and those that cross so many of its new tiles.
spec fn Board.are_words_of(self, laid: [Laid], count: Int, words: [Text]) -> Bool {
  last = words.last() else return false
  if not 0 < count <= laid.size {
    return words.size == 1 and last == @written(word_of(@tiles(), laid))
  }

  crossing = laid[count - 1].crossing(@layout)
  if not has_neighbor(@tiles(), crossing.cell) { return @are_words_of(laid, count - 1, words) }
  last == @written(word_of(@tiles(), [crossing]))
    and @are_words_of(laid, count - 1, words[..words.size - 1])
}

spec fn Board.is_listed(self, word: [u8]) -> Bool {
  any tiles: lexicon.Tiles {
    @lexicon.lists(tiles.letters) and word == @written(tiles.letters)
  }
}

spec fn Board.written(self, letters: [Letter]) -> [u8] {
  symbols = @lexicon.alphabet.symbols
  letters.flat_map(letter => if letter < symbols.size { symbols[letter].bytes } else { [] })
}

// What's left to read of one of the words that a play forms. That starts on `cell`, and has the new
// tiles from `first` up to `end`. Their offsets count from `origin`.
data FormedWord { origin: Int, cell: Int, first: TileCount, end: TileCount }

// The letters that are left. It's none unless the new tiles are in line with `cell` and unbroken.
spec fn FormedWord.letters(self, tiles: [Tile?], play: Play) -> [Letter]? {
  opaque
  laid = play.laid_from(@origin, min(@first, @end), @end)
  if not is_unbroken(tiles, laid) { return none }
  if laid.size > 0 and laid[0].cell != empty_after(tiles, @cell - 1) { return none }
  letters_of(tiles_after(tiles, @cell - 1)) + word_from(tiles, laid)
}

// The letters that `next_letter` gives, on any board and whether or not the play has been made.
spec fn FormedWord.reading(self, tiles: [Tile?], play: Play) -> [Letter] {
  decreases max(@end - @first, 0) + max(tiles.size - @cell, 0)

  if @cell == Int.max_value() { return [] }
  next = FormedWord { ..self, cell: @cell + 1 }
  if @first < @end and @cell == @origin + play.offsets[@first] {
    return [play.letter(@first)] + FormedWord { ..next, first: @first + 1 }.reading(tiles, play)
  }

  some(some(tile)) = tiles.get(@cell) else return []
  [tile.letter] + next.reading(tiles, play)
}

fn Board.main_word(self, play: Play) -> FormedWord {
  claim if @has_room_for(@laid(play)) {
    result.letters(@tiles(), play) == some(word_of(@tiles(), @laid(play)))
  }

  @word_through(play, @cell_of(play, 0), 0, play.size)
}

inline fn Board.crossing_word(self, play: Play, index: Drawn) -> FormedWord? {
  proved require index < play.size

  spec crossing = @laid(play)[index].crossing(@layout)
  claim (result is not none) == has_neighbor(@tiles(), crossing.cell)
  claim if result is some(word) and @is_well_formed() and @has_room_for(@laid(play)) {
    word.letters(@tiles(), play) == some(word_of(@tiles(), [crossing]))
  }

  cell = @layout.twin(@cell_of(play, index))
  proof if @is_well_formed() { @mirrors(@laid(play)[index].cell) }
  if @tile_at(cell - 1) is none and @tile_at(cell + 1) is none { return none }
  @word_through(play, cell, index, index + 1)
}

// The first of the new tiles is on `cell`.
inline fn Board.word_through(
  self,
  play: Play,
  cell: Int,
  first: Drawn,
  end: TileCount,
) -> FormedWord {
  spec laid = play.laid_from(cell - play.offsets[first], min(first, end), end)
  claim if first < end and is_unbroken(@tiles(), laid) {
    result.letters(@tiles(), play) == some(word_of(@tiles(), laid))
  }

  proof if 0 <= cell < @tiles().size { before_is_run(@tiles(), cell) }
  word = FormedWord {
    origin: cell - play.offsets[first],
    cell: @next_empty(cell, -1) + 1,
    first,
    end,
  }

  word
}

// Reads a word as it is once the play is made, whether or not it has been.
inline fn Board.next_letter(self, play: Play, edit word: FormedWord) -> Letter? {
  claim if (old word).letters(@tiles(), play) is some(letters) {
    result == letters.first()
      and (result is none or word.letters(@tiles(), play) == some(letters[1..]))
  }

  spec left = (old word).reading(@tiles(), play)
  claim result == left.first() and (result is none or word.reading(@tiles(), play) == left[1..])

  proof word.reads_on(@tiles(), play)
  cell = word.cell
  word.cell += 1
  if word.first < word.end and cell == word.origin + play.offsets[word.first] {
    word.first += 1
    return play.letter(word.first - 1)
  }

  @tile_at(cell)?.letter
}

fn Board.listed_text(self, play: Play, word: FormedWord) -> Text fails IllegalPlay {
  claim if succeeds { @is_listed(result) }
  claim if word.letters(@tiles(), play) is some(letters) {
    succeeds == (letters.size >= 2 and @lexicon.lists(letters))
      and if succeeds { result == @written(letters) }
  }

  @check_word(play, word)
  @text_of(play, word)
}

fn Board.text_of(self, play: Play, word: FormedWord) -> Text {
  claim if word.letters(@tiles(), play) is some(letters) { result == @written(letters) }
  claim result == @written(word.reading(@tiles(), play))

  var text = "", rest = word
  while @next_letter(play, edit rest) is some(letter) {
    invariant text.bytes + @written(rest.reading(@tiles(), play))
      == @written(word.reading(@tiles(), play))
    invariant if word.letters(@tiles(), play) is some(all) {
      rest.letters(@tiles(), play) is some(left) and text.bytes + @written(left) == @written(all)
    }

    text.add(@symbol_of(letter))
  }

  text
}

// Scores a play that hasn't been made yet. Only the new tiles' squares are looked at for bonuses.
fn Board.score(self, play: Play) -> Int {
  spec laid = @laid(play)
  proved require @has_room_for(laid)

  claim if @is_up_to_date() { result == @score_of(laid) }

  var main_points: Int = @run_beside(@cell_of(play, 0), -1).points
  var main_factor = 1, crossing_scores = 0
  for index in 0..Int(play.size) {
    invariant main_factor == @word_factor(laid[..index])
    invariant main_points
      == points_of(tiles_before(@tiles(), laid[0].cell))
        + laid[..index].sum(new => points_of(tiles_after(@tiles(), new.cell)))
        + laid[..index].sum(new => @new_points(new))
    invariant if @is_up_to_date() {
      crossing_scores == laid[..index].sum(new => @crossing_score(new))
    }

    proof if @is_up_to_date() { @scores_crossing(laid[index]) }
    cell = @cell_of(play, index)
    bonus = @layout.sites[cell].bonus
    points: Int = @tile_of(play.letter(index), play.is_blank(index)).points * bonus.letter
    main_points += points + @run_beside(cell, 1).points
    main_factor = bonus.times_word_factor(main_factor)
    if @cells.items[cell].crossing_points is some(crossing) {
      crossing_scores += (points + crossing) * bonus.word
    }
  }

  main_points * main_factor + crossing_scores + @rules.bonus_for(play.size)
}
