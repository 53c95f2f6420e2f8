// The tiles that are yet to be drawn.
//
// Tiles are always drawn from the front. With a seed, each one that goes in changes places with a
// random one, or stays at the end. That's a step of the Fisher-Yates shuffle, so every order of the
// bag is equally likely at all times.
//
// A saved game has only its seed and its turns. So any change to how random numbers are used here
// would spoil the games that have been saved.
import random
import ./tiles { Tile }

pub type Bag {
  // Every tile that has gone in. Those that have been drawn stay at the front, for undoing.
  slots: List<Tile> = [],
  drawn: Size = 0,
  // The slot that each tile was put in.
  places: List<Size> = [],
  rng: random.Rng?,
}
  claim @drawn <= @slots.size and @places.size == @slots.size

// A bag's state at some moment. It's small, however many tiles there are.
pub type Checkpoint { added: Size, drawn: Size, rng: random.Rng? }

pub fn Bag.new(tiles: [Tile], seed: u64?) -> Bag {
  var bag = Bag { rng: seed.map(number => random.new(number)) }
  bag.add(tiles)
  bag
}

// In the order that they'd be drawn.
pub fn Bag.tiles(self) -> [Tile] { @slots[@drawn..] }

// Draws so many tiles, or all that are left.
pub fn Bag.draw(edit self, count: Size) -> List<Tile> {
  drawn = copy @tiles().first_items(count)
  @drawn += drawn.size
  drawn
}

pub fn Bag.add(edit self, tiles: [Tile]) {
  for tile in tiles { @add_one(tile) }
}

fn Bag.add_one(edit self, tile: Tile) {
  last = @slots.size
  place = if edit @rng is some(rng) { @drawn + rng.below(last - @drawn + 1) } else { last }
  @slots.push(tile)
  @slots.swap(place, last)
  @places.push(place)
}

pub fn Bag.checkpoint(self) -> Checkpoint {
  Checkpoint { added: @slots.size, drawn: @drawn, rng: @rng }
}

pub fn Bag.roll_back(edit self, checkpoint: Checkpoint) {
  require checkpoint.drawn <= checkpoint.added <= @slots.size

  for last in reverse checkpoint.added..@slots.size { @slots.swap(@places[last], last) }
  @slots.truncate(checkpoint.added)
  @places.truncate(checkpoint.added)
  @drawn = checkpoint.drawn
  @rng = checkpoint.rng
}
