// What the player on turn can do. Each turn makes all of its checks before it changes anything.
part of game

pub type TurnKind = play

pub data Turn {
  player: Int,
  kind: TurnKind,
  // The tiles that left the rack, with ? for a blank.
  tiles: List<Text> = [],
  score: Int = 0,
  // These two are only for a play, and are as the board gave them.
  placements: List<Placement> = [],
  words: List<Text> = [],
}

pub type TurnError = not_held(Text)

TurnError is Shown {
  fn text(self) -> Text {
    match self {
      :not_held("?") => "the player is short of a blank"
      :not_held(symbol) => "the player is short of the tile '{symbol}'"
    }
  }
}

// Makes a play that `plays` listed, or that the board judged.
pub fn Game.play(edit self, play: Play) fails TurnError | IllegalPlay {
  @board.confirm(play)

  // A single tile that was kept from another position may have changed direction since. Judging it
  // afresh gives its words in the order that a loaded game would.
  @lay(@board.placements(play))
}

// Plays the tiles that the player has laid, given in any order.
pub fn Game.lay(edit self, placements: [Placement]) fails TurnError | IllegalPlay {
  // A tile that the player lacks is named first, whatever else is wrong.
  _ = @rack_without(@needed_for(placements))

  play = @board.judge(placements)
  used = play.needs()
  kept = @rack_without(used)
  turn = Turn {
    player: @player_on_turn(),
    kind: :play,
    tiles: @symbols_of(used),
    score: play.score,
    placements: @board.placements(play),
    words: @board.words(play),
  }

  @board.play(play)
  @racks[turn.player] = (kept + @bag.draw(used.size)).sorted()
  @turns.push(turn)
}

fn Game.needed_for(self, placements: [Placement]) -> List<Tile> fails IllegalPlay {
  placements.map(placed => {
    letter = @board.lexicon.alphabet.letter(placed.symbol)
      else fail IllegalPlay.unknown_tile(placed.symbol)
    tiles.laid_as(letter, placed.is_blank)
  })
}

// What the player on turn would have left.
fn Game.rack_without(self, used: [Tile]) -> List<Tile> fails TurnError {
  var kept = copy @racks[@player_on_turn()]
  for tile in used {
    at = kept.find(tile) else fail :not_held(tiles.symbol_of(tile, @board.lexicon.alphabet))
    _ = kept.remove(at)
  }

  kept
}
