// A plain search, for word lists that are too large for the model in tests/. It spells every prefix
// from every square, and leaves the rest to `judge`. It has no anchors, masks, graph or batches.
import wordtiles { Board, Direction, Placement, Play, Square }
import ./words { moved }

// The symbols that can follow each prefix, which is written with a | after each tile.
pub type Prefixes { next: Map<Text, List<Text>>, words: Set<Text> }

pub fn Prefixes.new(words: [List<Text>]) -> Prefixes {
  var prefixes = Prefixes { next: Map(), words: Set() }
  for word in words {
    var prefix = ""
    for symbol in word {
      longer = "{prefix}{symbol}|"
      if not prefixes.next.has(longer) {
        prefixes.next[longer] = []
        prefixes.next.get_or_insert(prefix, []).push(symbol)
      }

      prefix = longer
    }

    prefixes.words.add(prefix)
  }

  prefixes
}

pub fn plays(board: Board, prefixes: Prefixes, rack: Str) -> Set<List<Placement>> {
  var search = Search { board, prefixes, rack: rack.words().map(symbol => "{symbol}") }
  for direction in Direction.all {
    for row in 0..board.layout.rows {
      for column in 0..board.layout.columns {
        start = Square { row, column }
        if search.may_connect(start, direction) { search.extend("", start, direction) }
      }
    }
  }

  take search.found
}

type Search {
  board: read Board,
  prefixes: read Prefixes,
  rack: List<Text>,
  laid: List<Placement> = [],
  found: Set<List<Placement>> = Set(),
}

// Whether a tile or the start square is in reach. This only saves time on a large board.
fn Search.may_connect(self, start: Square, direction: Direction) -> Bool {
  for steps in 0..=@rack.size {
    for aside in -1..=1 {
      square = moved(moved(start, direction, steps), direction.other(), aside)
      if square == @board.layout.start or @board.at(square) is not none { return true }
    }
  }

  false
}

fn Search.extend(edit self, prefix: Str, square: Square, direction: Direction) {
  next_square = moved(square, direction, 1)
  following = @prefixes.next.get(prefix) else return
  if @board.at(square) is some(placed) {
    // allow(may-not-terminate): each call has a longer prefix of some word.
    return @extend("{prefix}{placed.symbol}|", next_square, direction)
  }

  if @prefixes.words.has(prefix) and @is_legal() { @found.add(@laid) }
  if not @board.layout.has(square) { return }
  for at in 0..@rack.size {
    if @rack.find(@rack[at]) != at { continue }
    tile = @rack.remove(at)
    is_blank = tile == "?"
    for symbol in if is_blank { following } else { [tile] } {
      @laid.push(Placement { square, symbol, is_blank })
      @extend("{prefix}{symbol}|", next_square, direction)
      @laid.pop()
    }

    @rack.insert(at, tile)
  }
}

fn Search.is_legal(self) -> Bool {
  _ = @board.judge(@laid) catch _ { return false }
  true
}
