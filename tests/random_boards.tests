// Makes random moves on both a board and the model. whole_games.tests does the same with a Game.
import random
import wordtiles { Alphabet, Board, Layout, Lexicon, Placement, Play, Rules }
import ./helpers { move_of, square }
import ./model { Model, Tile }

// Few symbols are in use, so that words often cross and tiles often repeat.
const symbols: List<Text> = ["C", "H", "CH", "A", "Á"]

// Alphabets of one page, of a few, and of so many that some letters are behind two escapes.
const alphabet_sizes = [5, 40, 130, 300, 1100]
const alphabet_size_weights = [8.0, 2.0, 6.0, 1.0, 0.5]

// The package's board and the model's, which are kept in the same position.
data Pair { board: Board, model: Model }

// The most rows and columns. A rack or a word has at most as many tiles as there could be columns.
data Limits {
  rows: Int = 7,
  columns: Int = 7,
  has_large_numbers: Bool = false,
  alphabet_size: Int? = none,
}

// A number of up to so many bits, which is often at the edge of what fewer could hold.
fn large_number(edit rng: random.Rng, bits: Int) -> Int {
  match rng.below(4) {
    0 => (1 << bits) - 1
    1 => (1 << rng.below(bits)) + rng.below(2)
    else => rng.between(1, (1 << bits) - 1)
  }
}

fn new_pair(edit rng: random.Rng, limits: Limits = Limits {}) -> Pair {
  (rows, columns) = (rng.between(1, limits.rows), rng.between(2, limits.columns))
  var model = Model {
    rows,
    columns,
    start: (rng.below(rows), rng.below(columns)),
    bonuses: Map(),
    points: Map(),
    words: Set(),
    rack_size: rng.between(2, limits.columns),
    full_rack_bonus: if limits.has_large_numbers {
      large_number(edit rng, 32)
    } else {
      rng.below(100)
    },
  }

  size = limits.alphabet_size
    else alphabet_sizes[rng.weighted(alphabet_size_weights) else panic("the weights are positive")]
  var all_symbols = symbols + List.filled_by(size - symbols.size, n => "x{n}")
  rng.shuffle(edit all_symbols)
  for symbol in all_symbols {
    model.points[symbol] = if limits.has_large_numbers {
      large_number(edit rng, 16)
    } else {
      rng.below(11)
    }
  }

  for _ in 0..rng.between(5, 50) {
    model.words.add(
      List.filled_by(1 + rng.below(rng.between(2, limits.columns)), _ => symbols[rng.below(5)])
    )
  }

  for row in 0..rows {
    for column in 0..columns {
      model.bonuses[(row, column)] = [(1, 1), (2, 1), (5, 1), (1, 2), (1, 3)][rng.below(5)]
    }
  }

  if limits.has_large_numbers { enlarge_bonuses(edit model, edit rng) }
  alphabet = Alphabet.new(all_symbols.map(symbol => (symbol[..], u16(model.points[symbol]))))
  words = model.words.map(word => word.join("|")) + [filler(all_symbols, edit rng)]
  rules = Rules { rack_size: model.rack_size, full_rack_bonus: u32(model.full_rack_bonus) }
  lexicon = Lexicon.new(alphabet, words.map(word => word[..]))
  var pair = Pair { board: Board.new(lexicon, layout_of(model), rules), model }
  if rng.chance(0.3) { pair.scatter_tiles(edit rng) }
  pair
}

// A board with more than three of the largest word bonuses could be refused for its scores.
fn enlarge_bonuses(edit model: Model, edit rng: random.Rng) {
  spots = model.bonuses.keys()
  for spot in spots {
    model.bonuses[spot] = (if rng.chance(0.6) { large_number(edit rng, 8) } else { 1 }, 1)
  }

  for _ in 0..3 {
    model.bonuses[spots[rng.below(spots.size)]] = (1, large_number(edit rng, 8))
  }
}

fn layout_of(model: Model) -> Layout {
  var text = ""
  for spot, factors in model.bonuses {
    if spot.1 == 0 { text.add("\n") }
    if spot == model.start { text.add("*") }
    text.add(match factors {
      (1, 1) => ". "
      (letter, 1) => "{letter}L "
      (_, word) => "{word}W "
    })
  }

  Layout.parse(text)
}

// A word that's too long for any of the boards. Letters get their pages by how common they are, so
// this spreads out those that are in use.
fn filler(all_symbols: [Text], edit rng: random.Rng) -> Text {
  var word = "A|".repeat(17)
  for symbol in all_symbols {
    if not symbols.has(symbol) { word.add("{symbol}|".repeat(rng.below(25))) }
  }

  word
}

// A given position may have islands, and words that aren't in the list.
fn Pair.scatter_tiles(edit self, edit rng: random.Rng) {
  var position = ""
  for row in 0..@model.rows {
    for column in 0..@model.columns {
      if rng.chance(0.8) {
        position.add(". ")
        continue
      }

      tile = random_tile(edit rng)
      @model.tiles[(row, column)] = tile
      position.add("{if tile.is_blank { "?" } else { "" }}{tile.symbol} ")
    }

    position.add("\n")
  }

  @board = @board.with_position(position)
}

fn random_tile(edit rng: random.Rng) -> Tile {
  Tile { symbol: symbols[rng.below(5)], is_blank: rng.chance(0.2) }
}

fn Pair.expect_same_masks(self) {
  for (row, column), _ in @model.bonuses {
    expect @board.allowed_at(square(row, column), :across)
      == @model.allowed((row, column), model.down)
    expect @board.allowed_at(square(row, column), :down)
      == @model.allowed((row, column), model.across)
  }
}

// Lists the plays for a random rack on both sides, and makes one of them.
fn Pair.take_turn(edit self, edit rng: random.Rng) -> Bool {
  size = @model.rack_size - Int(rng.chance(0.2))
  rack: List<Text> =
    List.filled_by(size, _ => if rng.chance(0.2) { "?" } else { symbols[rng.below(5)] })
  @play_from(rack, edit rng)
}

fn Pair.play_from(edit self, rack: [Text], edit rng: random.Rng) -> Bool {
  plays = @board.plays(rack.join(" "))
  expected = @model.moves(rack)
  expect plays.size == expected.size
  expect Set.of(plays.map(play => (move_of(@board.placements(play)), play.score)))
    == Set.of(expected)

  for play in plays {
    expect @board.words(play) == @model.words_formed(move_of(@board.placements(play)))
  }

  play = rng.choice(plays) else return false
  words = @board.words(play)
  for (spot, tile) in move_of(@board.placements(play)) { @model.tiles[spot] = tile }
  @board.play(play)
  expect @board.words(play) == words
  true
}

test "plays, words, scores and masks agree with the model, move after move" (seed: u64) {
  set_time_limit(120s)
  var rng = random.new(seed)
  var pair = new_pair(edit rng), earlier = List<Pair>()
  for _ in 0..8 {
    if rng.chance(0.25) and earlier.pop() is some(before) {
      expect pair.board.take_back() is not none
      expect pair.board.position() == before.board.position()
      pair.model = before.model
    } else {
      before = copy pair
      if pair.take_turn(edit rng) { earlier.push(before) }
    }

    pair.expect_same_masks()
  }
}

// Makes the play on a copy, and returns none if the board refuses it.
fn Pair.position_after(self, play: Play) -> Text? {
  var board = copy @board
  board.play(play) catch _ { return none }
  board.position()
}

// The words that a play should have, if it can be made now, or led here from the position before.
fn Pair.words_due(self, before: Pair?, play: Play) -> List<Text>? {
  from = if @position_after(play) is not none {
    self
  } else if before?.position_after(play) == @board.position() {
    try before
  } else {
    return none
  }

  from.model.words_formed(move_of(from.board.placements(play)))
}

test "a play from any position or game has its listed words, or is refused" (seed: u64) {
  set_time_limit(120s)
  var rng = random.new(seed)
  var pair = new_pair(edit rng, Limits { alphabet_size: 5 }), earlier = List<Pair>()
  var kept = rng.sample(new_pair(edit rng).board.plays("A ?"), 10)
  word_list = pair.model.words.map(word => word.join(""))
  for _ in 0..8 {
    kept.extend(rng.sample(pair.board.plays("A ?"), 10))
    before = copy pair
    if rng.chance(0.3) and earlier.pop() is some(undone) {
      kept.push(pair.board.take_back() else panic("a play was made"))
      pair.model = undone.model
    } else if rng.choice(kept.filter(play => pair.position_after(play) is not none)) is some(play) {
      for (spot, tile) in move_of(pair.board.placements(play)) { pair.model.tiles[spot] = tile }
      pair.board.play(play)
      earlier.push(before)
    }

    for play in kept {
      due = pair.words_due(earlier.last(), play)
      words = pair.board.words(play) catch _ {
        expect due is none
        continue
      }

      expect words.all(word => word_list.has(word))
      expect due?.sorted() == words.sorted()
    }
  }
}

// A search keeps the letters of a long play differently from those of a short one.
test "plays of up to 16 tiles agree with the model" (seed: u64) {
  set_time_limit(120s)
  var rng = random.new(seed)
  var pair = new_pair(edit rng, Limits { rows: 2, columns: 16 })
  pair.play_longest_words(edit rng)
}

fn Pair.play_longest_words(edit self, edit rng: random.Rng) {
  longest_first = @model.words.keys().sorted_by(word => -word.size)
  for word in longest_first.first_items(6) {
    var rack = copy word.first_items(@model.rack_size)
    for _ in 0..rng.below(3) { rack[rng.below(rack.size)] = "?" }
    if @play_from(rack, edit rng) { @expect_same_masks() }
  }
}

// Past each of these the code takes another way: one page, the table of pairs (8 pages), a cell's
// masks in one vector (16), and every escape on the first page (33).
test "boards agree with the model, where one more tile needs one more page" {
  set_time_limit(120s)
  alphabet_size = each(32, 249, 497, 1024) + each(0, 1)
  var rng = random.new(u64(alphabet_size * 4 + each(0..4)))
  var pair = new_pair(edit rng, Limits { alphabet_size })
  for _ in 0..4 { _ = pair.take_turn(edit rng) }
  pair.expect_same_masks()
}

test "scores agree with the model, for points and bonuses up to their limits" (seed: u64) {
  set_time_limit(120s)
  var rng = random.new(seed)
  var small = new_pair(edit rng, Limits { has_large_numbers: true })
  for _ in 0..4 { _ = small.take_turn(edit rng) }
  var wide = new_pair(edit rng, Limits { rows: 2, columns: 16, has_large_numbers: true })
  wide.play_longest_words(edit rng)
}

test "tiles that are laid at random are judged as the model judges them" (seed: u64) {
  set_time_limit(120s)
  var rng = random.new(seed)
  var pair = new_pair(edit rng)
  for _ in 0..200 {
    var placements = List<Placement>()
    var spot = (rng.below(pair.model.rows), rng.below(pair.model.columns))
    way = if rng.chance(0.5) { model.across } else { model.down }
    for _ in 0..rng.between(1, 3) {
      tile = random_tile(edit rng)
      placements.push(Placement {
        square: square(spot.0, spot.1),
        symbol: tile.symbol,
        is_blank: tile.is_blank,
      })

      spot = model.moved(
        spot,
        if rng.chance(0.9) { way } else { (way.1, way.0) },
        [1, 1, 1, 2, -1, 0][rng.below(6)],
      )
    }

    expected = pair.model.score(move_of(placements))
    play = pair.board.judge(placements) catch _ {
      expect expected is none
      continue
    }

    expect expected == play.score
    pair.board.play(play)
    for (at, tile) in move_of(placements) { pair.model.tiles[at] = tile }
  }
}
