// Today's saved format, which is the second. Every type here is written into saves, and no type
// outside this file is, so the others are free to change. older_saves.stet has the first format.
//
// An app may parse the text and store it again. So no field is optional, and a number that a 64-bit
// float can't hold is in quotes.
part of game

data SavedGame {
  setup: SavedSetup,
  start: SavedDeal,
  // How many tiles each turn laid. A game that had lost a turn or a tile might still be legal.
  tile_counts: List<Int>,
  turns: List<SavedTurn>,
}

SavedGame is Json {
  is_saved = true
  version = 2
  fn upgrade(take old: SavedGameV1) -> SavedGame { old.upgraded() }
}

// All that makes a board, but for its words. Older saves are read with this type too, so give
// older_saves.stet its own copy before you change it.
data SavedSetup { tiles: List<(Text, u16)>, layout: Text, rack_size: Int, full_rack_bonus: u32 }

data SavedDeal { position: Text, players: Int, bag: Text, seed: SavedSeed }

// It's written as "none" or in digits, so a game with no seed differs from one that has lost it.
data SavedSeed { number: u64? }

SavedSeed is Shown {
  fn text(self) -> Text {
    if @number is some(number) { "{number}" } else { "none" }
  }
}

SavedSeed is FromText {
  fn read(text: Str) -> SavedSeed? {
    if text == "none" {
      SavedSeed { number: none }
    } else {
      SavedSeed { number: try text.to_u64() }
    }
  }
}

type SavedTurn = play(SavedPlay) | swap(Text) | pass | trade(SavedSquare)

// Each tile has its row, its column, its symbol and whether it's a blank.
data SavedPlay { tiles: List<(Int, Int, Text, Bool)>, score: QuotedInt }

// Older saves are read with this type too, so give older_saves.stet its own copy before you change
// it.
data SavedSquare { row: Int, column: Int }

fn SavedGame.new(
  take setup: SavedSetup,
  take start: SavedDeal,
  take turns: List<SavedTurn>,
) -> SavedGame {
  SavedGame { setup, start, tile_counts: turns.map(SavedTurn.tile_count), turns }
}

fn SavedTurn.tile_count(self) -> Int {
  if self is :play(play) { play.tiles.size } else { 0 }
}
