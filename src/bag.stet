// The tiles that are yet to be drawn.
//
// Tiles are always drawn from the front. With a seed, each one that goes in changes places with a
// random one, or stays at the end. That's a step of the Fisher-Yates shuffle, so every order of the
// bag is equally likely at all times.
//
// A saved game has only its seed and its turns. So any change to how random numbers are used here
// would spoil the games that have been saved.
import random
import ./tiles { Tile }

pub type Bag {
  // Every tile that has gone in. Those that have been drawn stay at the front, for undoing.
  slots: List<Tile> = [],
  drawn: Size = 0,
  // The slot that each tile was put in.
  places: List<Size> = [],
  rng: random.Rng?,
}
  claim @drawn <= @slots.size and @places.size == @slots.size
  claim every last, place in @places { place <= last }

// A bag's state at some moment. It's small, however many tiles there are.
pub type Checkpoint { added: Size, drawn: Size, rng: random.Rng? }

pub fn Bag.new(tiles: [Tile], seed: u64?) -> Bag {
  claim every tile: Tile { result.tiles().count_of(tile) == tiles.count_of(tile) }

  var bag = Bag { rng: seed.map(number => random.new(number)) }
  bag.add(tiles)
  bag
}

// In the order that they'd be drawn.
pub fn Bag.tiles(self) -> [Tile] { @slots[@drawn..] }

// Draws so many tiles, or all that are left.
pub fn Bag.draw(edit self, count: Size) -> List<Tile> {
  claim result + @tiles() == (old self).tiles()
  claim result.size == min(count, (old self).tiles().size)
  claim @continues(old self)

  drawn = copy @tiles().first_items(count)
  @drawn += drawn.size
  drawn
}

pub fn Bag.add(edit self, tiles: [Tile]) {
  claim every tile: Tile {
    @tiles().count_of(tile) == (old self).tiles().count_of(tile) + tiles.count_of(tile)
  }

  claim @tiles().size == (old self).tiles().size + tiles.size
  claim every earlier: Bag {
    if (old self).continues(earlier) { @continues(earlier) }
  }

  for added in tiles { @add_one(added) }
}

fn Bag.add_one(edit self, tile: Tile) {
  claim @tiles().size == (old self).tiles().size + 1
  claim every other: Tile {
    @tiles().count_of(other) == (old self).tiles().count_of(other) + Int(other == tile)
  }

  claim every earlier: Bag {
    if (old self).continues(earlier) { @continues(earlier) }
  }

  last = @slots.size
  place = if edit @rng is some(rng) { @drawn + rng.below(last - @drawn + 1) } else { last }
  @slots.push(tile)
  @slots.swap(place, last)
  @places.push(place)
}

pub fn Bag.checkpoint(self) -> Checkpoint {
  Checkpoint { added: @slots.size, drawn: @drawn, rng: @rng }
}

pub fn Bag.roll_back(edit self, checkpoint: Checkpoint) {
  require checkpoint.drawn <= checkpoint.added <= @slots.size

  claim every earlier: Bag {
    if (old self).continues(earlier) and identical(earlier.checkpoint(), checkpoint) {
      identical(self, earlier)
    }
  }

  for last in reverse checkpoint.added..@slots.size {
    invariant rewound(@slots[..last], @places[..last], checkpoint.added)
      == rewound(old @slots, @places, checkpoint.added)

    @slots.swap(@places[last], last)
  }

  @slots.truncate(checkpoint.added)
  @places.truncate(checkpoint.added)
  @drawn = checkpoint.drawn
  @rng = checkpoint.rng
}

// Whether this bag came from the earlier one by drawing tiles and adding them.
pub spec fn Bag.continues(self, earlier: Bag) -> Bool {
  earlier.places.is_prefix_of(@places)
    and rewound(@slots, @places, earlier.slots.size) == earlier.slots
}

// The slots as they were when so many tiles had gone in.
spec fn rewound(slots: [Tile], places: [Size], added: Int) -> [Tile] {
  last = slots.size - 1
  place = places.last() else return slots
  if last < added or place > last { return slots }
  rewound(slots.swapped(place, last)[..last], places[..places.size - 1], added)
}
