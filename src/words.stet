// Reads the words that a play forms, whether or not they're in the list. judging.stet looks them
// up, and the `words` that callers use is in kept_plays.stet.
part of board

// What's left to read of one of the words that a play forms. That starts on `cell`, and has the new
// tiles from `first` up to `end`. Their offsets count from `origin`.
data FormedWord { origin: Int, cell: Int, first: TileCount, end: TileCount }

// Visits the word along the play's line, and then each word that crosses it.
inline fn Board.each_word<E>(self, play: Play, visit: fn(FormedWord) fails E) fails E {
  visit(@main_word(play))
  for index in 0..Int(play.size) {
    if @crossing_word(play, index) is some(word) { visit(word) }
  }
}

internal fn Board.read_words(self, play: Play) -> List<Text> {
  proved require @reads_as_listed(play)

  spec laid = @laid(play)
  claim if @is_valid() and @has_room_for(laid) { @are_words_of(laid, play.size, result) }
  claim every word in result { @is_listed(word) }

  var words = List<Text>()
  @each_word(play, word => words.push(@text_of(play, word)))
  words
}

fn Board.main_word(self, play: Play) -> FormedWord {
  claim if @has_room_for(@laid(play)) {
    result.letters(@tiles(), play) == some(word_of(@tiles(), @laid(play)))
  }

  @word_through(play, @cell_of(play, 0), 0, play.size)
}

inline fn Board.crossing_word(self, play: Play, index: Drawn) -> FormedWord? {
  proved require index < play.size

  spec crossing = @laid(play)[index].crossing(@layout)
  claim (result is not none) == has_neighbor(@tiles(), crossing.cell)
  claim if result is some(word) and @is_well_formed() and @has_room_for(@laid(play)) {
    word.letters(@tiles(), play) == some(word_of(@tiles(), [crossing]))
  }

  cell = @layout.twin(@cell_of(play, index))
  proof if @is_well_formed() { @mirrors(@laid(play)[index].cell) }
  if @tile_at(cell - 1) is none and @tile_at(cell + 1) is none { return none }
  @word_through(play, cell, index, index + 1)
}

// The first of the new tiles is on `cell`.
inline fn Board.word_through(
  self,
  play: Play,
  cell: Int,
  first: Drawn,
  end: TileCount,
) -> FormedWord {
  spec laid = play.laid_from(cell - play.offsets[first], min(first, end), end)
  claim if first < end and is_unbroken(@tiles(), laid) {
    result.letters(@tiles(), play) == some(word_of(@tiles(), laid))
  }

  proof if 0 <= cell < @tiles().size { before_is_run(@tiles(), cell) }
  word = FormedWord {
    origin: cell - play.offsets[first],
    cell: @next_empty(cell, -1) + 1,
    first,
    end,
  }

  word
}

// Reads a word as it is once the play is made, whether or not it has been.
inline fn Board.next_letter(self, play: Play, edit word: FormedWord) -> Letter? {
  claim if (old word).letters(@tiles(), play) is some(letters) {
    result == letters.first()
      and (result is none or word.letters(@tiles(), play) == some(letters[1..]))
  }

  spec left = (old word).reading(@tiles(), play)
  claim result == left.first() and (result is none or word.reading(@tiles(), play) == left[1..])

  proof word.reads_on(@tiles(), play)
  cell = word.cell
  word.cell += 1
  if word.first < word.end and cell == word.origin + play.offsets[word.first] {
    word.first += 1
    return play.letter(word.first - 1)
  }

  @tile_at(cell)?.letter
}

fn Board.text_of(self, play: Play, word: FormedWord) -> Text {
  claim if word.letters(@tiles(), play) is some(letters) { result == @written(letters) }
  claim result == @written(word.reading(@tiles(), play))

  var text = "", rest = word
  while @next_letter(play, edit rest) is some(letter) {
    invariant text.bytes + @written(rest.reading(@tiles(), play))
      == @written(word.reading(@tiles(), play))
    invariant if word.letters(@tiles(), play) is some(all) {
      rest.letters(@tiles(), play) is some(left) and text.bytes + @written(left) == @written(all)
    }

    text.add(@symbol_of(letter))
  }

  text
}

// Whether these are the main word, and those that cross so many of its new tiles.
spec fn Board.are_words_of(self, laid: [Laid], count: Int, words: [Text]) -> Bool {
  last = words.last() else return false
  if not 0 < count <= laid.size {
    return words.size == 1 and last == @written(word_of(@tiles(), laid))
  }

  crossing = laid[count - 1].crossing(@layout)
  if not has_neighbor(@tiles(), crossing.cell) { return @are_words_of(laid, count - 1, words) }
  last == @written(word_of(@tiles(), [crossing]))
    and @are_words_of(laid, count - 1, words[..words.size - 1])
}

spec fn Board.is_listed(self, word: [u8]) -> Bool {
  any tiles: lexicon.Tiles {
    @lexicon.lists(tiles.letters) and word == @written(tiles.letters)
  }
}

// Whether the lexicon has each word as it reads here. Unlike `forms_only_words`, this means
// something on any board, and after the play has been made.
internal spec fn Board.reads_as_listed(self, play: Play) -> Bool {
  @lexicon.lists(@main_word(play).reading(@tiles(), play)) and every index in 0..Int(play.size) {
    @crossing_word(play, index) is not some(word) or @lexicon.lists(word.reading(@tiles(), play))
  }
}

spec fn Board.written(self, letters: [Letter]) -> [u8] {
  symbols = @lexicon.alphabet.symbols
  letters.flat_map(letter => if letter < symbols.size { symbols[letter].bytes } else { [] })
}

// The letters that are left. It's none unless the new tiles are in line with `cell` and unbroken.
spec fn FormedWord.letters(self, tiles: [BoardTile?], play: Play) -> [Letter]? {
  opaque
  laid = play.laid_from(@origin, min(@first, @end), @end)
  if not is_unbroken(tiles, laid) { return none }
  if laid.size > 0 and laid[0].cell != empty_after(tiles, @cell - 1) { return none }
  letters_of(tiles_after(tiles, @cell - 1)) + word_from(tiles, laid)
}

// The letters that `next_letter` gives, on any board and whether or not the play has been made.
spec fn FormedWord.reading(self, tiles: [BoardTile?], play: Play) -> [Letter] {
  decreases max(@end - @first, 0) + max(tiles.size - @cell, 0)

  if @cell == Int.max_value() { return [] }
  next = FormedWord { ..self, cell: @cell + 1 }
  if @first < @end and @cell == @origin + play.offsets[@first] {
    return [play.letter(@first)] + FormedWord { ..next, first: @first + 1 }.reading(tiles, play)
  }

  some(some(tile)) = tiles.get(@cell) else return []
  [tile.letter] + next.reading(tiles, play)
}
