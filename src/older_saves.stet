// The first saved format, which is only read. Nothing shows whether its seed was rounded or lost.
part of game

data SavedGameV1 { setup: Setup, start: StartV1, turns: List<SavedTurnV1> }
SavedGameV1 is Json

data StartV1 { position: Text, players: Int, bag: Text, seed: u64? }

type SavedTurnV1 = play(SavedPlayV1) | swap(Text) | pass | trade(SavedSquare)

data SavedPlayV1 { tiles: List<(Int, Int, Text, Bool)>, score: Int }

fn SavedGameV1.upgraded(self) -> SavedGame {
  StartV1 { position, players, bag, seed } = @start

  // In this format, a CR by itself only separates squares.
  start = Start { position: position.replace("\r", " "), players, bag, seed: Seed { number: seed } }
  SavedGame.new(@setup, start, @turns.map(SavedTurnV1.upgraded))
}

fn SavedTurnV1.upgraded(self) -> SavedTurn {
  match self {
    :play(play) => :play(SavedPlay { tiles: play.tiles, score: QuotedInt(play.score) })
    :swap(symbols) => :swap(symbols)
    :pass => :pass
    :trade(square) => :trade(square)
  }
}
