// Writes a game as text, and reads it back. saved_format.stet has the types that are written.
//
// The text has how the game started, and its turns. Loading deals again and takes each turn, so a
// loaded game has passed every check, and has the same draws and undos ahead of it.
part of game

// A turn's number is its index in `turns`.
pub type LoadError =
  | not_a_saved_game(reason: Text)
  | board_not_empty
  | other_tiles
  | other_layout
  | other_rules
  | illegal_turn(turn: Int, reason: Text)
  | other_score(turn: Int, saved: Int, now: Int)

LoadError is Shown {
  fn text(self) -> Text {
    match self {
      :not_a_saved_game(reason) => "the text is cut short, or isn't a saved game: {reason}"
      :board_not_empty => "a game has to be loaded on an empty board"
      :other_tiles => "the game was saved with other tiles or points"
      :other_layout => "the game was saved with another layout"
      :other_rules => "the game was saved with other rules"
      :illegal_turn(turn, reason) => "turn {turn} is illegal on this board: {reason}"
      :other_score(turn, saved, now) => "turn {turn} scores {now} on this board, and not {saved}"
    }
  }
}

// Writes the game as text, which doesn't include the word list.
pub fn Game.save(self) -> Text {
  json.encode(SavedGame.new(SavedSetup.of(@board), SavedDeal.of(@deal), @turns.map(SavedTurn.of)))
}

// Takes what `save` wrote, and an empty board with the same tiles, words, layout and rules.
pub fn Game.load(board: Board, text: Str) -> Game fails LoadError {
  if not board.is_empty() { fail :board_not_empty }
  saved = SavedGame.parse(text) catch e { fail :not_a_saved_game("{e}") }
  saved.setup.check(board)

  var game = saved.start.game_on(board) catch e { fail :not_a_saved_game("{e}") }
  for index, turn in saved.turns {
    game.take_saved(turn) catch e { fail :illegal_turn(index, "{e}") }
    if turn is :play(play) and Int(play.score) != game.turns[index].score {
      fail :other_score(index, Int(play.score), game.turns[index].score)
    }
  }

  if saved.turns.map(SavedTurn.tile_count) != saved.tile_counts {
    fail :not_a_saved_game("it doesn't have as many turns and tiles as it was saved with")
  }

  game
}

// An app that reads numbers as floats may write 2 as 2.0. An older save is refused for that, since
// its seed may have been rounded on the way.
fn SavedGame.parse(text: Str) -> SavedGame {
  json.decode_saved<SavedGame>(text) catch e {
    if not json.parse(text).at("stet_version").has_value() { fail e }
    json.decode_saved<SavedGame>(json.normalize(text))
  }
}

fn SavedDeal.of(deal: Deal) -> SavedDeal {
  Deal { position, players, bag, seed } = deal
  SavedDeal { position, players, bag, seed: SavedSeed { number: seed } }
}

fn SavedDeal.game_on(self, board: Board) -> Game {
  Game.new(board.with_position(@position), @players, @bag, @seed.number)
}

fn SavedSetup.of(board: Board) -> SavedSetup {
  alphabet = board.lexicon.alphabet
  SavedSetup {
    tiles: List.filled_by(
      alphabet.symbols.size,
      letter => (alphabet.symbols[letter], alphabet.points[letter]),
    ),
    layout: board.layout.written(),
    rack_size: board.rules.rack_size,
    full_rack_bonus: board.rules.full_rack_bonus,
  }
}

// On any other board the turns so far might score the same, but the game would go on differently.
fn SavedSetup.check(self, board: Board) fails LoadError {
  alphabet = board.lexicon.alphabet
  if @tiles.size != alphabet.symbols.size { fail :other_tiles }
  for letter, (symbol, points) in @tiles {
    if alphabet.letter(symbol) != u16(letter) or alphabet.points[letter] != points {
      fail :other_tiles
    }
  }

  if @layout != board.layout.written() { fail :other_layout }
  if @rack_size != board.rules.rack_size or @full_rack_bonus != board.rules.full_rack_bonus {
    fail :other_rules
  }
}

fn SavedTurn.of(turn: Turn) -> SavedTurn {
  match turn.kind {
    :play => :play(SavedPlay {
      tiles: turn.placements.map(
        placed => (placed.square.row, placed.square.column, placed.symbol, placed.is_blank)
      ),
      score: QuotedInt(turn.score),
    })
    :swap => :swap(turn.tiles.join(" "))
    :pass => :pass
    :trade => {
      square = turn.placements[0].square
      :trade(SavedSquare { row: square.row, column: square.column })
    }
  }
}

fn Game.take_saved(edit self, turn: SavedTurn) fails TurnError | IllegalPlay {
  match turn {
    :play(play) => @lay(play.tiles.map(((row, column, symbol, is_blank)) => {
      Placement { square: Square { row, column }, symbol, is_blank }
    }))
    :swap(symbols) => @swap(symbols)
    :pass => @pass()
    :trade(square) => @trade(Square { row: square.row, column: square.column })
  }
}
