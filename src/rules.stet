// The numbers that differ from one game to another.
import ./alphabet { Alphabet }
import ./layout { Layout }

// A packed rack has a bit for each tile, in a u16.
pub const max_rack_size = 16

pub type RackSize = Int where 1 <= it <= max_rack_size

// A play that places `rack_size` tiles earns `full_rack_bonus`, which nothing multiplies.
pub data Rules { rack_size: RackSize = 7, full_rack_bonus: u32 = 50 }

internal fn Rules.bonus_for(self, tile_count: Int) -> Int {
  if tile_count == @rack_size { @full_rack_bonus } else { 0 }
}

// Returns a score that no play can beat, or none if that doesn't fit in an Int.
internal fn Rules.score_ceiling(self, alphabet: Alphabet, layout: Layout) -> Int? {
  var best_tile = 0
  for points in alphabet.points { best_tile = max(best_tile, Int(points)) }
  bonuses = layout.sites[..layout.first_cell(:down)].map(site => site.bonus)
  var best_letter_factor = 1
  for bonus in bonuses {
    best_letter_factor = max(best_letter_factor, Int(bonus.letter))
  }

  longest = max(layout.rows, layout.columns)
  tiles = min(@rack_size, longest)
  var best_word = best_tile * best_letter_factor * longest
  for factor in bonuses.map(bonus => bonus.word).sorted().last_items(tiles) {
    best_word = try best_word.checked_mul(factor)
  }

  // A play forms one word along its line, and at most one more for each tile.
  (try best_word.checked_mul(tiles + 1)).checked_add(@full_rack_bonus)
}
