// A whole game: the board, the bag, the players' racks and their turns.
part older_saves
part saved_format
part saving
part turns

import json { Json, QuotedInt }
import ./bag { Bag, Checkpoint }
import ./board { Board, IllegalPlay, Placement, Play }
import ./layout { Square }
import ./tiles { Tile }

const max_players = 4

// What a game was started with, which `save` needs.
data Deal { position: Text, players: Int, bag: Text, seed: u64? }

// Players count from 0, in the order that they take their turns.
pub type Game {
  pub readonly board: Board,
  pub readonly turns: List<Turn> = [],
  bag: Bag,
  // One for each player, and each in order.
  racks: List<List<Tile>>,
  // One for each turn.
  past: List<Before> = [],
  deal: Deal,
  // These were on the board before the deal. They aren't the bag's, so nobody can trade for them.
  given_blanks: Set<Square>,
}
  claim 1 <= @racks.size <= max_players and @past.size == @turns.size
  // No turn makes or loses a tile. An undo goes back to an earlier state (see proved.stet).
  claim every pub method except [undo] {
    every tile: Tile { @count_of(tile) == (old self).count_of(tile) }
  }
  // Nobody lays or gives a tile that they don't hold, or touches another player's rack.
  claim every pub method except [undo] {
    every player, rack in old @racks {
      if player == (old @turns).size % @racks.size {
        every tile: Tile {
          @board.played(tile) <= (old @board).played(tile) + rack.count_of(tile)
        }
      } else {
        @racks.get(player) == rack
      }
    }
  }
  // The only tile that ever leaves its square is a blank that was played in this game.
  claim every pub method except [undo] {
    @given_blanks == old @given_blanks
      and if (old self).board.is_valid() {
        every square: Square {
          (old @board).at(square) is none
            or @board.at(square) == (old @board).at(square)
            or ((old @board).has_blank(square) and not @given_blanks.has(square))
        }
      }
  }
  // The board's own claims rest on this.
  claim every pub method {
    if (old self).board.is_valid() { @board.is_valid() }
  }

pub type StartError = wrong_player_count | unknown_tile(Text) | bag_too_small

StartError is Shown {
  fn text(self) -> Text {
    match self {
      :wrong_player_count => "a game needs 1 to {max_players} players"
      :unknown_tile(symbol) => "'{symbol}' in the bag isn't a tile of the alphabet, or a ?"
      :bag_too_small => "the bag has too few tiles to fill the racks"
    }
  }
}

// Deals a full rack to each player. The bag is written as a rack is. With no seed, its tiles are
// drawn in that order. Any tiles on the board stay there for good.
pub fn Game.new(take board: Board, players: Int, bag: Str, seed: u64? = none) -> Game
    fails StartError {
  claim if succeeds {
    tiles.parse_all(bag, (old board).lexicon.alphabet) returns written
      and every tile: Tile { result.count_of(tile) == written.count_of(tile) }
  }

  claim if succeeds and (old board).is_valid() { result.board.is_valid() }
  claim if succeeds {
    every square: Square {
      result.given_blanks.has(square) == result.board.has_blank(square)
    }
  }

  if not 1 <= players <= max_players { fail :wrong_player_count }
  all = tiles.parse_all(bag, board.lexicon.alphabet) catch e { fail :unknown_tile(e.symbol) }
  if all.size < players * board.rules.rack_size { fail :bag_too_small }

  var undealt = Bag.new(all, seed), racks = List<List<Tile>>()
  for player in 0..players {
    invariant racks.size == player and every tile: Tile {
      undealt.tiles().count_of(tile) + racks.sum(rack => rack.count_of(tile)) == all.count_of(tile)
    }

    racks.push(undealt.draw(board.rules.rack_size).sorted())
  }

  board.forget_moves()
  deal = Deal { position: board.position(), players, bag, seed }
  given_blanks = board.blank_squares()
  Game { board, bag: undealt, racks, deal, given_blanks }
}

pub fn Game.player_count(self) -> Int { @racks.size }

// Returns none once the game is over.
pub fn Game.player_on_turn(self) -> Int? {
  if @is_over() { none } else { @turns.size % @racks.size }
}

// Whether a player has gone out, or everyone has had two turns since the latest play.
pub fn Game.is_over(self) -> Bool {
  two_rounds = 2 * @racks.size
  @player_out() is not none
    or (@turns.size >= two_rounds
      and @turns.last_items(two_rounds).all(turn => turn.kind is not :play))
}

// A rack is refilled as far as the bag allows, so it's only ever empty if the bag is.
fn Game.player_out(self) -> Int? { @racks.find_where(rack => rack.is_empty()) }

pub fn Game.bag_size(self) -> Int { @bag.tiles().size }

// A player's tiles, in the alphabet's order. Blanks come last, as ?.
pub fn Game.rack(self, player: Int) -> List<Text> {
  require 0 <= player < @player_count()

  @symbols_of(@racks[player])
}

// The tiles in the bag and on the other players' racks, in the same order as a rack's.
pub fn Game.unseen(self, player: Int) -> List<Text> {
  require 0 <= player < @player_count()

  var unseen = copy @bag.tiles()
  for other, rack in @racks {
    if other != player { unseen.extend(rack) }
  }

  @symbols_of(unseen.sorted())
}

// Lists every play that's open to the player on turn, in no particular order.
pub fn Game.plays(self) -> List<Play> {
  player = @player_on_turn() else return []
  @board.plays_for(@racks[player])
}

// One for each player. Once the game is over, these count the tiles that are left on the racks.
// Each play's score fits in an Int, but their total may not.
pub fn Game.scores(self) -> List<i128> {
  var scores = List.filled(@racks.size, i128(0))
  for turn in @turns { scores[turn.player] += turn.score }
  if not @is_over() { return scores }

  losses = @racks.map(rack => rack.sum(tile => tiles.points_of(tile, @board.lexicon.alphabet)))
  for player, loss in losses { scores[player] -= loss }
  if @player_out() is some(player) { scores[player] += losses.sum() }
  scores
}

// The players who have the highest score. There are none until the game is over.
pub fn Game.winners(self) -> List<Int> {
  if not @is_over() { return [] }
  scores = @scores()
  List.filled_by(scores.size, player => player).filter(player => scores[player] == scores.max())
}

fn Game.symbols_of(self, some_tiles: [Tile]) -> List<Text> {
  some_tiles.map(tile => tiles.symbol_of(tile, @board.lexicon.alphabet))
}

// How many of a tile are in the bag, on the racks, or were played in this game.
spec fn Game.count_of(self, tile: Tile) -> Int {
  @bag.tiles().count_of(tile) + @racks.sum(rack => rack.count_of(tile)) + @board.played(tile)
}
