// Tiles that aren't on the board, as in a bag or on a player's rack.
import ./alphabet { Alphabet, Letter, max_letters }

// A letter of the alphabet, or a blank. Tiles sort into the alphabet's order, with blanks last.
pub type Tile = u32 where it <= max_letters

pub const blank: Tile = max_letters

// The tile that a player needs in order to lay a letter.
pub fn laid_as(letter: Letter, is_blank: Bool) -> Tile {
  if is_blank { blank } else { letter }
}

// Reads a symbol, or ? for a blank.
pub fn parse(symbol: Str, alphabet: Alphabet) -> Tile? {
  if symbol == "?" { blank } else { try alphabet.letter(symbol) }
}

pub fn symbol_of(tile: Tile, alphabet: Alphabet) -> Text {
  if tile == blank { "?" } else { alphabet.symbols[tile] }
}
