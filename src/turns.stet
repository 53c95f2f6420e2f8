// What the player on turn can do. Each turn makes all of its checks before it changes anything.
part of game

pub type TurnKind = play | swap | pass | trade

pub data Turn {
  player: Int,
  kind: TurnKind,
  // The tiles that left the rack, with ? for a blank.
  tiles: List<Text> = [],
  score: Int = 0,
  // A play's tiles as the board gave them, or the one that a trade put on its square.
  placements: List<Placement> = [],
  // Only a play has these.
  words: List<Text> = [],
}

// The player's rack and the bag, as they were before a turn.
data Before { rack: List<Tile>, bag: Checkpoint }

pub type TurnError =
  | game_over
  | not_held(Text)
  | nothing_to_swap
  | bag_too_low
  | no_such_square(Square)
  | no_blank(Square)
  | given_blank(Square)

TurnError is Shown {
  fn text(self) -> Text {
    match self {
      :game_over => "the game is over"
      :not_held("?") => "the player is short of a blank"
      :not_held(symbol) => "the player is short of the tile '{symbol}'"
      :nothing_to_swap => "a swap needs at least one tile"
      :bag_too_low => "a swap needs at least a full rack in the bag"
      :no_such_square(square) => "{square} is off the board"
      :no_blank(square) => "there's no blank at {square}"
      :given_blank(square) => "the blank at {square} was there before the deal, and stays for good"
    }
  }
}

// Makes a play that `plays` listed, or that the board judged.
pub fn Game.play(edit self, play: Play) fails TurnError | IllegalPlay {
  claim if fails { identical(self, old self) }

  if @is_over() { fail :game_over }
  @board.check_kept_play(play)

  // A single tile that was kept from another position may have changed direction since. Judging it
  // afresh gives its words in the order that a loaded game would.
  @lay(@board.placements(play))
}

// Plays the tiles that the player has laid, given in any order.
pub fn Game.lay(edit self, placements: [Placement]) fails TurnError | IllegalPlay {
  claim if fails { identical(self, old self) }

  player = @player_on_turn() else fail :game_over

  // A tile that the player lacks is named first, whatever else is wrong.
  kept = @rack_without(player, @tiles_to_lay(placements))

  play = @board.judge(placements)
  in_order = @board.placements(play)
  turn = Turn {
    player,
    kind: :play,
    tiles: in_order.map(placed => if placed.is_blank { "?" } else { placed.symbol }),
    score: play.score,
    placements: in_order,
    words: @board.read_words(play),
  }

  @board.play(play)
  @end_turn(turn, kept, returned: [])
}

// Swaps some tiles, which are written as a rack is.
pub fn Game.swap(edit self, symbols: Str) fails TurnError {
  claim if fails { identical(self, old self) }

  player = @player_on_turn() else fail :game_over
  returned = tiles.parse_all(symbols, @board.lexicon.alphabet) catch e { fail :not_held(e.symbol) }
  if returned.is_empty() { fail :nothing_to_swap }
  kept = @rack_without(player, returned)
  if @bag_size() < @board.rules.rack_size { fail :bag_too_low }
  @end_turn(Turn { player, kind: :swap, tiles: @symbols_of(returned) }, kept, returned)
}

pub fn Game.pass(edit self) fails TurnError {
  claim if fails { identical(self, old self) }

  player = @player_on_turn() else fail :game_over
  @end_turn(Turn { player, kind: :pass }, @racks[player], returned: [])
}

// Gives the tile that a square's blank stands for, and takes the blank.
pub fn Game.trade(edit self, square: Square) fails TurnError {
  claim if fails { identical(self, old self) }

  // No word changes, and nor does any earlier turn.
  claim if succeeds and (old self).board.is_valid() { @board.has_traded(old @board, square) }
  claim if succeeds {
    @turns.last() is some(turn) and turn.score == 0 and @turns == old @turns + [turn]
  }

  player = @player_on_turn() else fail :game_over
  if not @board.layout.has(square) { fail :no_such_square(square) }
  letter = @board.blank_at(square) else fail :no_blank(square)
  kept = @rack_without(player, [letter])
  if @given_blanks.has(square) { fail :given_blank(square) }

  symbol = tiles.symbol_of(letter, @board.lexicon.alphabet)
  turn = Turn { player, kind: :trade, tiles: [symbol], placements: [Placement { square, symbol }] }
  @board.trade(square)
  @end_turn(turn, kept + [tiles.blank], returned: [])
}

// The player draws as many tiles as their rack has lost, before any go back in the bag.
fn Game.end_turn(edit self, take turn: Turn, kept: [Tile], returned: [Tile]) {
  spec held = (old self).racks[(old turn).player]
  proved require 0 <= turn.player < @racks.size

  claim every tile: Tile {
    @count_of(tile)
      == (old self).count_of(tile)
        - held.count_of(tile)
        + kept.count_of(tile)
        + returned.count_of(tile)
  }

  checkpoint = @bag.checkpoint()
  refilled = (kept + @bag.draw(@racks[turn.player].size - kept.size)).sorted()
  @bag.add(returned)
  @past.push(Before { rack: replace(edit @racks[turn.player], refilled), bag: checkpoint })
  @turns.push(turn)
}

// Takes back the latest turn and returns it, or returns none if there's nothing to undo.
pub fn Game.undo(edit self) -> Turn? {
  turn = try @turns.pop()
  before = @past.pop() else panic("there's one for each turn")
  if turn.kind is :play | :trade { @board.undo_move() }
  @racks[turn.player] = before.rack
  @bag.roll_back(before.bag)
  turn
}

// The tiles that these would take from a rack, in the same order.
fn Game.tiles_to_lay(self, placements: [Placement]) -> List<Tile> fails IllegalPlay {
  claim if succeeds {
    result == placements.map(placed => placed.rack_tile(@board.lexicon.alphabet))
  }

  placements.map(placed => {
    letter = @board.lexicon.alphabet.letter(placed.symbol)
      else fail IllegalPlay.unknown_tile(placed.symbol)
    if placed.is_blank { tiles.blank } else { Tile(letter) }
  })
}

// What the player would have left.
fn Game.rack_without(self, player: Int, used: [Tile]) -> List<Tile> fails TurnError {
  require 0 <= player < @racks.size

  claim if succeeds {
    every tile: Tile {
      result.count_of(tile) + used.count_of(tile) == @racks[player].count_of(tile)
    }
  }

  var kept = copy @racks[player]
  for tile in used {
    at = kept.find(tile) else fail :not_held(tiles.symbol_of(tile, @board.lexicon.alphabet))
    _ = kept.remove(at)
  }

  kept
}
