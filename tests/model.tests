// The rules of the game, written slowly and plainly. It has no masks, anchors, graph or packed
// rack, and calls none of the package's code.

pub data Tile { symbol: Text, is_blank: Bool }

// A row and a column.
pub type Spot = (Int, Int)
pub type Move = List<(Spot, Tile)>

pub data Model {
  rows: Int,
  columns: Int,
  start: Spot,
  // A letter factor and a word factor for each square.
  bonuses: Map<Spot, (Int, Int)>,
  points: Map<Text, Int>,
  words: Set<List<Text>>,
  rack_size: Int,
  full_rack_bonus: Int,
  tiles: Map<Spot, Tile> = Map(),
}

pub const across: Spot = (0, 1)
pub const down: Spot = (1, 0)

pub fn moved(spot: Spot, way: Spot, steps: Int) -> Spot {
  (spot.0 + way.0 * steps, spot.1 + way.1 * steps)
}

// Every legal move, with its score. It tries each word at each square, with each choice of blanks.
pub fn Model.moves(self, rack: [Text]) -> List<(Move, Int)> {
  var moves = List<(Move, Int)>()
  for word in @words {
    for first, _ in @bonuses {
      for way in [across, down] {
        spots = List.filled_by(word.size, n => moved(first, way, n))
        if not @fits(word, spots) { continue }
        var new = Move()
        for n, spot in spots {
          if not @tiles.has(spot) { new.push((spot, Tile { symbol: word[n], is_blank: false })) }
        }

        if @score(new) is none { continue }
        for move in with_blanks(new, rack) {
          moves.push_unique((move, @score(move) else panic("legal")))
        }
      }
    }
  }

  moves
}

fn Model.fits(self, word: [Text], spots: [Spot]) -> Bool {
  for n, spot in spots {
    if not @bonuses.has(spot) or (@tiles.get(spot) is some(tile) and tile.symbol != word[n]) {
      return false
    }
  }

  true
}

// Each way that the rack can supply a move's letters.
fn with_blanks(move: [(Spot, Tile)], rack: [Text]) -> List<Move> {
  (spot, tile) = move.last() else return [[]]
  var ways = List<Move>()
  for is_blank in [false, true] {
    var rest = copy rack
    _ = rest.remove(rack.find(if is_blank { "?" } else { tile.symbol }) else continue)
    for earlier in with_blanks(move[..move.size - 1], rest) {
      ways.push(earlier + [(spot, Tile { ..tile, is_blank })])
    }
  }

  ways
}

// Returns none for a move that isn't legal.
pub fn Model.score(self, move: Move) -> Int? {
  new = Set.of(move.map(((spot, _)) => spot))
  if not 1 <= move.size <= @rack_size or new.size != move.size { return none }
  if new.any(spot => not @bonuses.has(spot) or @tiles.has(spot)) { return none }

  after = @tiles_after(move)
  formed = runs_formed(after, move)
  is_one_word = formed.any(run => new.all(spot => run.has(spot)))
  is_joined = if @tiles.is_empty() {
    new.has(@start)
  } else {
    formed.any(run => run.any(spot => @tiles.has(spot)))
  }

  if not is_one_word or not is_joined { return none }
  if not formed.all(run => @words.has(run.map(spot => after[spot].symbol))) { return none }

  var total = if move.size == @rack_size { @full_rack_bonus } else { 0 }
  for run in formed {
    var sum = 0, factor = 1
    for spot in run {
      (letter_factor, word_factor) = if new.has(spot) { @bonuses[spot] } else { (1, 1) }
      if not after[spot].is_blank { sum += @points[after[spot].symbol] * letter_factor }
      factor *= word_factor
    }

    total += sum * factor
  }

  total
}

// The words of a legal move whose tiles are in reading order. The one with all its tiles is first.
pub fn Model.words_formed(self, move: Move) -> List<Text> {
  after = @tiles_after(move)
  runs_formed(after, move)
    .sorted_by(run => not move.all(((spot, _)) => run.has(spot)))
    .map(run => run.map(spot => after[spot].symbol).join(""))
}

fn Model.tiles_after(self, move: Move) -> Map<Spot, Tile> {
  var after = copy @tiles
  for (spot, tile) in move { after[spot] = tile }
  after
}

fn runs_formed(after: Map<Spot, Tile>, move: Move) -> List<List<Spot>> {
  var formed = List<List<Spot>>()
  for (spot, _) in move {
    for way in [across, down] {
      run = run_through(after, spot, way)
      if run.size > 1 { formed.push_unique(run) }
    }
  }

  formed
}

// The symbols that could go on a square, as far as the word that runs the given way is concerned.
pub fn Model.allowed(self, spot: Spot, way: Spot) -> List<Text> {
  if @tiles.has(spot) { return [] }
  var after = copy @tiles
  after[spot] = Tile { symbol: "", is_blank: false }
  run = run_through(after, spot, way)
  @points.keys().filter(symbol => {
    run.size == 1 or @words.has(run.map(at => if at == spot { symbol } else { after[at].symbol }))
  })
}

fn run_through(tiles: Map<Spot, Tile>, spot: Spot, way: Spot) -> List<Spot> {
  var at = spot, run = List<Spot>()
  while tiles.has(moved(at, way, -1)) { at = moved(at, way, -1) }
  while tiles.has(at) {
    run.push(at)
    at = moved(at, way, 1)
  }

  run
}
