// The rules of a whole game, written slowly and plainly. It calls none of the package's code.
import ./model { Model, Move, Spot, Tile }

pub data GameModel {
  board: Model,
  // The symbols in order, and then ?.
  order: List<Text>,
  bag: List<Text>,
  // Where the board had tiles before the deal.
  given: List<Spot>,
  racks: List<List<Text>> = [],
  scores: List<Int> = [],
  on_turn: Int = 0,
  // How often each player has passed, swapped or traded since the latest play.
  idle_turns: List<Int> = [],
  is_over: Bool = false,
}

pub fn GameModel.deal(edit self, players: Int) {
  for player in 0..players {
    @racks.push([])
    @scores.push(0)
    @idle_turns.push(0)
    @refill(player)
  }
}

fn GameModel.refill(edit self, player: Int) {
  while @racks[player].size < @board.rack_size and not @bag.is_empty() {
    @racks[player].push(@bag.remove(0))
  }
}

pub fn GameModel.in_order(self, tiles: [Text]) -> List<Text> {
  @order.flat_map(symbol => tiles.filter(tile => tile == symbol))
}

pub fn tiles_of(move: Move) -> List<Text> {
  move.map(((_, tile)) => if tile.is_blank { "?" } else { tile.symbol })
}

// Whether the player on turn has fewer of this tile than they want to use.
pub fn GameModel.lacks(self, tile: Str, used: [Text]) -> Bool {
  @racks[@on_turn].count(held => held == tile) < used.count(other => other == tile)
}

fn GameModel.give_up(edit self, used: [Text]) {
  for tile in used {
    _ = @racks[@on_turn].remove(@racks[@on_turn].find(tile) else panic("held"))
  }

  @refill(@on_turn)
}

// Each of these four returns the turn's score, or none if it's refused.
pub fn GameModel.play(edit self, move: Move) -> Int? {
  used = tiles_of(move)
  if @is_over or used.any(tile => @lacks(tile, used)) { return none }
  score = try @board.score(move)
  for (spot, tile) in move { @board.tiles[spot] = tile }
  @scores[@on_turn] += score
  @give_up(used)
  for edit count in @idle_turns { count = 0 }
  if @racks[@on_turn].is_empty() and @bag.is_empty() { @finish(@on_turn) }
  @on_turn = (@on_turn + 1) % @racks.size
  score
}

pub fn GameModel.swap(edit self, used: [Text]) -> Int? {
  if @is_over or used.is_empty() or used.any(tile => @lacks(tile, used)) { return none }
  if @bag.size < @board.rack_size { return none }
  @give_up(used)
  @bag.extend(used)
  @pass()
}

pub fn GameModel.trade(edit self, spot: Spot) -> Int? {
  Tile { symbol, is_blank } = try @board.tiles.get(spot)
  if @is_over or not is_blank or @given.has(spot) { return none }
  held = try @racks[@on_turn].find(symbol)
  @racks[@on_turn][held] = "?"
  @board.tiles[spot] = Tile { symbol, is_blank: false }
  @pass()
}

pub fn GameModel.pass(edit self) -> Int? {
  if @is_over { return none }
  @idle_turns[@on_turn] += 1
  if @idle_turns.all(count => count >= 2) { @finish(none) }
  @on_turn = (@on_turn + 1) % @racks.size
  0
}

fn GameModel.finish(edit self, went_out: Int?) {
  @is_over = true
  for player, rack in @racks {
    for tile in rack {
      if tile == "?" { continue }
      @scores[player] -= @board.points[tile]
      if went_out is some(winner) { @scores[winner] += @board.points[tile] }
    }
  }
}
