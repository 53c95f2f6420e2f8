// A plain search, for word lists that are too large for the model in tests/. It spells every prefix
// from every square, and leaves the rest to `judge`. It has no anchors, masks, graph or batches.
import wordtiles { Alphabet, Board, Direction, Placement, Square }
import ./words { moved }

// A symbol's position in the alphabet.
type Letter = u16

// Every prefix of every word, starting with the empty one.
pub type Prefixes { all: List<Prefix> }

// `longer` has each letter that can follow, and the index of the prefix that it makes.
data Prefix { is_word: Bool = false, longer: Map<Letter, Size> = Map() }

pub fn Prefixes.new(alphabet: Alphabet, words: [Text]) -> Prefixes {
  var all: List<Prefix> = [Prefix {}]
  for word in words {
    var index: Size = 0
    for letter in alphabet.spell(word) {
      index = all[index].longer.get_or_insert(letter, all.size)
      if index == all.size { all.push(Prefix {}) }
    }

    all[index].is_word = true
  }

  Prefixes { all }
}

pub fn plays(board: Board, prefixes: Prefixes, rack: Str) -> Set<List<Placement>> {
  (alphabet, layout) = (board.lexicon.alphabet, board.layout)
  var search = Search {
    board,
    prefixes,
    letters: List.filled_by(layout.rows, row => List.filled_by(layout.columns, column => {
      alphabet.letter(try board.at(Square { row, column })?.symbol)
    })),
    rack_size: rack.words().count(),
    held: List.filled(alphabet.symbols.size, 0),
    blanks: rack.count("?"),
  }

  for letter in rack.words().filter_map(symbol => alphabet.letter(symbol)) {
    search.held[letter] += 1
  }

  for direction in Direction.all {
    for row in 0..layout.rows {
      for column in 0..layout.columns {
        start = Square { row, column }
        if search.may_connect(start, direction) { search.extend(0, start, direction) }
      }
    }
  }

  take search.found
}

data NewTile { square: Square, letter: Letter, is_blank: Bool }

type Search {
  board: read Board,
  prefixes: read Prefixes,
  // The board's, by row and column.
  letters: List<List<Letter?>>,
  rack_size: Size,
  // How many of each letter, and how many blanks, are left on the rack.
  held: List<Int>,
  blanks: Int,
  laid: List<NewTile> = [],
  found: Set<List<Placement>> = Set(),
}

fn Search.letter_at(self, square: Square) -> Letter? {
  if @board.layout.has(square) { @letters[square.row][square.column] } else { none }
}

// Whether a tile or the start square is in reach. This only saves time on a large board.
fn Search.may_connect(self, start: Square, direction: Direction) -> Bool {
  for steps in 0..=@rack_size {
    for aside in -1..=1 {
      square = moved(moved(start, direction, steps), direction.other(), aside)
      if square == @board.layout.start or @letter_at(square) is not none { return true }
    }
  }

  false
}

fn Search.extend(edit self, index: Size, square: Square, direction: Direction) {
  prefix = @prefixes.all[index]
  if @letter_at(square) is some(letter) {
    longer = prefix.longer.get(letter) else return

    // allow(may-not-terminate): each call has a longer prefix of some word.
    return @extend(longer, moved(square, direction, 1), direction)
  }

  if prefix.is_word { @keep_if_legal() }
  if not @board.layout.has(square) { return }
  for letter, longer in prefix.longer {
    if @held[letter] > 0 {
      @held[letter] -= 1
      @lay(NewTile { square, letter, is_blank: false }, longer, direction)
      @held[letter] += 1
    }

    if @blanks > 0 {
      @blanks -= 1
      @lay(NewTile { square, letter, is_blank: true }, longer, direction)
      @blanks += 1
    }
  }
}

fn Search.lay(edit self, tile: NewTile, longer: Size, direction: Direction) {
  @laid.push(tile)
  @extend(longer, moved(tile.square, direction, 1), direction)
  @laid.pop()
}

fn Search.keep_if_legal(edit self) {
  placements = @laid.map(tile => Placement {
    square: tile.square,
    symbol: @board.lexicon.alphabet.symbols[tile.letter],
    is_blank: tile.is_blank,
  })

  _ = @board.judge(placements) catch _ { return }
  @found.add(placements)
}
