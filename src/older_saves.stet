// The first saved format, which is only read. Nothing shows whether its seed was rounded or lost.
//
// Readers still have saves like these, so these types must not change. Nor must `SavedSetup` and
// `SavedSquare`, which this format shares with today's.
part of game

data SavedGameV1 { setup: SavedSetup, start: SavedDealV1, turns: List<SavedTurnV1> }
SavedGameV1 is Json

data SavedDealV1 { position: Text, players: Int, bag: Text, seed: u64? }

type SavedTurnV1 = play(SavedPlayV1) | swap(Text) | pass | trade(SavedSquare)

data SavedPlayV1 { tiles: List<(Int, Int, Text, Bool)>, score: Int }

fn SavedGameV1.upgraded(self) -> SavedGame {
  SavedDealV1 { position, players, bag, seed } = @start

  // In this format, a CR by itself only separates squares.
  start = SavedDeal {
    position: position.replace("\r", " "),
    players,
    bag,
    seed: SavedSeed { number: seed },
  }

  SavedGame.new(@setup, start, @turns.map(SavedTurnV1.upgraded))
}

fn SavedTurnV1.upgraded(self) -> SavedTurn {
  match self {
    :play(play) => :play(SavedPlay { tiles: play.tiles, score: QuotedInt(play.score) })
    :swap(symbols) => :swap(symbols)
    :pass => :pass
    :trade(square) => :trade(square)
  }
}
