// Tiles that aren't on the board, as in a bag or on a player's rack.
//
// A blank stands for a letter only once it's on a square. There, a caller sees a tile as a
// `Placement`, and the board keeps it as a `BoardTile`.
import ./alphabet { Alphabet, max_letters }

// A letter of the alphabet, or a blank. Tiles sort into the alphabet's order, with blanks last.
pub type Tile = u32 where it <= max_letters

pub const blank: Tile = max_letters

pub data UnknownTile { symbol: Text }

// Reads any number of symbols with spaces between them, where ? is a blank. The spaces tell C H
// from CH.
pub fn parse_all(text: Str, alphabet: Alphabet) -> List<Tile> fails UnknownTile {
  text.words().map(symbol => {
    if symbol == "?" { return blank }
    Tile(alphabet.letter(symbol) else fail UnknownTile { symbol })
  })
}

pub fn symbol_of(tile: Tile, alphabet: Alphabet) -> Text {
  if tile == blank { "?" } else { alphabet.symbols[tile] }
}

pub fn points_of(tile: Tile, alphabet: Alphabet) -> Int {
  if tile == blank { 0 } else { alphabet.points[tile] }
}
