// Plays random games from the deal to the end, with refusals, undos and saves along the way.
import random
import wordtiles { Game, Placement, Rules, Square, TurnError }
import ./game_model { GameModel, tiles_of }
import ./helpers { laid, move_of, square }
import ./json_store { through_floats, with_one_value_lost }
import ./model { Model, Move, Tile }
import ./small_game { a_on_start, empty_board, usual_tiles, usual_words, view }

const order: List<Text> = ["A", "C", "CH", "H", "T", "?"]

// What a game starts from.
data Table {
  rules: Rules,
  is_given_a: Bool,
  is_a_blank: Bool,
  players: Int,
  bag: List<Text>,
  seed: u64?,
}

fn random_tiles(edit rng: random.Rng, count: Int) -> List<Text> {
  List.filled_by(count, _ => order[[0, 0, 0, 1, 2, 3, 4, 4, 5][rng.below(9)]])
}

fn random_table(edit rng: random.Rng, seed: u64?) -> Table {
  (players, rack_size) = (rng.between(1, 4), rng.between(1, 4))
  var bag = random_tiles(edit rng, players * rack_size + rng.below(9))

  // Trades are rare unless there are many blanks.
  if rng.chance(0.5) {
    for _ in 0..4 { bag.insert(rng.below(bag.size), "?") }
  }

  Table {
    rules: Rules { rack_size, full_rack_bonus: 10 },
    is_given_a: rng.chance(0.4),
    is_a_blank: rng.chance(0.4),
    players,
    bag,
    seed,
  }
}

fn Table.game(self) -> Game {
  var board = empty_board(rules: @rules)
  if @is_given_a {
    board = board.with_position(a_on_start.replace("A", if @is_a_blank { "?A" } else { "A" }))
  }

  Game.new(board, @players, @bag.join(" "), @seed)
}

fn Table.model(self) -> GameModel {
  var board = Model {
    rows: 5,
    columns: 5,
    start: (2, 2),
    bonuses: Map.of_pairs(
      List.filled_by(25, n => ((n / 5, n % 5), (1, if n == 12 { 2 } else { 1 })))
    ),
    points: Map.of(usual_tiles, ((symbol, points)) => ("{symbol}", Int(points))),
    words: Set.of(
      "A|CH A|H A|T C|A|T CH|A|T H|A H|A|T T|A T|A|T".words()
        .map(word => word.split('|').map(symbol => "{symbol}"))
    ),
    rack_size: @rules.rack_size,
    full_rack_bonus: @rules.full_rack_bonus,
  }

  if @is_given_a {
    board.tiles[(2, 2)] = Tile { symbol: "A", is_blank: @is_a_blank }
  }

  var game = GameModel { board, order, bag: @bag, given: board.tiles.keys() }
  game.deal(@players)
  game
}

type Action = play(wordtiles.Play) | lay(List<Placement>) | swap(List<Text>) | pass | trade(Square)

// Many of these are illegal, or need tiles that the player lacks.
fn random_action(edit rng: random.Rng, game: Game) -> Action {
  rack = game.rack(game.player_on_turn() else 0)
  other_plays = game.board.plays(random_tiles(edit rng, game.board.rules.rack_size).join(" "))
  blanks =
    List.filled_by(25, n => square(n / 5, n % 5)).filter(at => game.board.at(at)?.is_blank == true)
  if rng.chance(0.3) and rng.choice(blanks) is some(at) { return :trade(at) }
  match rng.below(11) {
    0..=3 if rng.choice(game.plays()) is some(play) => :play(play)
    4 if rng.choice(other_plays) is some(play) => :play(play)
    5 if rng.choice(other_plays) is some(play) => :lay(game.board.placements(play))
    6 => {
      entries = rng.sample(rack, 2).join(" ").replace("?", "?A")
      :lay(laid(rng.below(5), rng.below(5), :down, entries))
    }
    7 => :swap(rng.sample(rack, rng.below(5)))
    8 => :swap(random_tiles(edit rng, rng.below(3)))
    9 => :trade(square(rng.between(-1, 5), rng.between(-1, 5)))
    else => :pass
  }
}

fn act(edit game: Game, action: Action) {
  match action {
    :play(play) => game.play(play)
    :lay(placements) => game.lay(placements)
    :swap(tiles) => game.swap(tiles.join(" "))
    :pass => game.pass()
    :trade(at) => game.trade(at)
  }
}

fn expect_same(game: Game, plain: GameModel) {
  expect game.is_over() == plain.is_over and game.bag_size() == plain.bag.size
  expect game.scores() == plain.scores.map(score => i128(score))
  expect game.player_on_turn() == if plain.is_over { none } else { some(plain.on_turn) }
  for player, rack in plain.racks {
    expect game.rack(player) == plain.in_order(rack)
    others = plain.racks[..player] + plain.racks[player + 1..]
    expect game.unseen(player) == plain.in_order(plain.bag + others.flat_map(tiles => tiles))
    is_best = plain.scores.all(score => score <= plain.scores[player])
    expect game.winners().has(player) == (plain.is_over and is_best)
  }

  for spot, _ in plain.board.bonuses {
    placed = game.board.at(square(spot.0, spot.1))
    expect placed.map(tile => move_of([tile])[0].1) == plain.board.tiles.get(spot)
  }

  offered = game.plays().map(play => (move_of(game.board.placements(play)), play.score))
  open = if plain.is_over { [] } else { plain.board.moves(plain.racks[plain.on_turn]) }
  expect offered.size == open.size and Set.of(offered) == Set.of(open)
}

// Takes a turn on both sides, and returns whether it was allowed.
fn take_on_both(edit game: Game, edit plain: GameModel, action: Action) -> Bool {
  player = plain.on_turn
  move = match action {
    :play(play) => move_of(game.board.placements(play))
    :lay(placements) => move_of(placements)
    :trade(at) if plain.board.tiles.get((at.row, at.column)) is some(tile) => {
      move_of([Placement { square: at, symbol: tile.symbol }])
    }
    else => Move()
  }

  before = copy plain
  (kind, used, score) = match action {
    :play(_) | :lay(_) => (wordtiles.TurnKind.play, tiles_of(move), plain.play(move))
    :swap(tiles) => (wordtiles.TurnKind.swap, tiles, plain.swap(tiles))
    :pass => (wordtiles.TurnKind.pass, List<Text>(), plain.pass())
    :trade(at) => (wordtiles.TurnKind.trade, tiles_of(move), plain.trade((at.row, at.column)))
  }

  act(edit game, action) catch e {
    expect score is none
    if e is TurnError(:not_held(tile)) { expect plain.lacks(tile, used) }
    return false
  }

  turn = game.turns[game.turns.size - 1]
  expect (turn.player, turn.kind, turn.tiles) == (player, kind, used) and turn.score == score
  expect move_of(turn.placements) == move
  expect turn.words == if kind is :play { before.board.words_formed(move) } else { [] }
  true
}

test "games with no seed agree with the model, turn after turn" (number: u64) {
  set_time_limit(120s)
  var rng = random.new(number)
  start = random_table(edit rng, none)
  var game = start.game(), plain = start.model(), earlier = List<GameModel>()
  for _ in 0..30 {
    expect_same(game, plain)
    if rng.chance(0.15) {
      expect (game.undo() is none) == earlier.is_empty()
      if earlier.pop() is some(before) { plain = before }
    } else {
      before = copy plain
      if take_on_both(edit game, edit plain, random_action(edit rng, game)) { earlier.push(before) }
    }
  }
}

// This counts the tiles on the board's squares, and doesn't go by what the turns say.
fn expect_every_tile(game: Game, start: Table) {
  var found = game.rack(0) + game.unseen(0)
  for n in 0..25 {
    placed = game.board.at(square(n / 5, n % 5)) else continue
    if n == 12 and start.is_given_a { continue }
    found.push(if placed.is_blank { "?" } else { placed.symbol })
  }

  expect found.sorted() == start.bag.sorted()
}

// The second game is dealt afresh each time, and takes just the turns that stand.
test "refusals, undos and saves leave no trace, and no tile is made or lost" (
  number: u64,
  seed: u64?,
) {
  set_time_limit(120s)
  var rng = random.new(number)
  start = random_table(edit rng, seed)
  var game = start.game(), standing = List<Action>()
  for _ in 0..40 {
    match rng.below(6) {
      0 => expect (game.undo() is none) == (standing.pop() is none)
      1 => game = Game.load(empty_board(rules: start.rules), game.save())
      else => {
        action = random_action(edit rng, game)
        standing.push(action)
        act(edit game, action) catch _ { _ = standing.pop() }
      }
    }

    var direct = start.game()
    for action in standing { act(edit direct, action) }
    expect view(game) == view(direct) and game.save() == direct.save()
    expect_every_tile(game, start)
  }
}

fn Table.game_under_way(self, edit rng: random.Rng) -> Game {
  var game = @game()
  for _ in 0..12 {
    act(edit game, random_action(edit rng, game)) catch _ {}
  }

  game
}

test "a save whose numbers were read as floats is the same game" (number: u64, seed: u64?) {
  var rng = random.new(number)
  start = random_table(edit rng, seed)
  game = start.game_under_way(edit rng)
  text = through_floats(game.save(), has_points: rng.chance(0.5))
  loaded = Game.load(empty_board(rules: start.rules), text)
  expect view(loaded) == view(game) and loaded.save() == game.save()
}

test "a save that has lost any one value is refused" (number: u64, seed: u64?) {
  set_time_limit(120s)
  var rng = random.new(number)
  start = random_table(edit rng, seed)
  game = start.game_under_way(edit rng)
  board = empty_board(rules: start.rules)
  for text in with_one_value_lost(game.save()) { expect Game.load(board, text) fails _ }
}

test "a damaged save is refused, or is some legal game" (number: u64) {
  var rng = random.new(number)
  start = random_table(edit rng, number)
  text = start.game_under_way(edit rng).save()
  for _ in 0..30 {
    at = rng.below(text.size)
    patch = ["", "0", "9", "-1", "99999999999999999", "?", " ", "A", "\""][rng.below(9)]
    damaged = "{text[..at]}{patch}{text[at + rng.below(2)..]}"
    var loaded = Game.load(empty_board(rules: start.rules), damaged) catch _ { continue }
    expect view(Game.load(empty_board(rules: start.rules), loaded.save())) == view(loaded)
    while loaded.undo() is not none {}
    expect loaded.scores().all(score => score == 0)
  }
}
