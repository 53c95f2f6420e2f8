test "with no seed, tiles are drawn in the order that they went in" {
  var bag = Bag.new([3, 1, 2], none)
  expect bag.draw(2) == [3, 1]
  bag.add([1, 3])
  expect bag.draw(9) == [2, 1, 3]
  expect bag.draw(1) == []
}

// Saved games depend on this, so these numbers must never change.
test "a seed gives the same tiles on every machine, and in every release" {
  var bag = Bag.new([0, 1, 2, 3, 4, 5, 6, 7], 2027)
  expect bag.draw(3) == [1, 0, 3]
  bag.add([8, 9])
  expect bag.tiles() == [8, 5, 6, 2, 9, 7, 4]
}

test "every order is equally likely, at first and after tiles go back in" {
  var dealt = Map<List<Tile>, Int>(), refilled = Map<List<Tile>, Int>()
  for seed in 0..24_000 {
    var bag = Bag.new([0, 1, 2, 3], u64(seed))
    dealt.increment(bag.tiles())
    _ = bag.draw(2)
    left = copy bag.tiles()
    bag.add([4, 5])

    // Naming the two that were left by their rank leaves 24 orders here too.
    refilled.increment(bag.tiles().map(tile => {
      if tile >= 4 { tile } else { u32(left.count(other => other < tile)) }
    }))
  }

  // Each count should be 1,000, with a standard deviation of 31.
  for orders in [dealt, refilled] {
    expect orders.size == 24 and orders.all((_, count) => 875 <= count <= 1125)
  }
}

type Count = Int where 0 <= it <= 4
type Step = draw(Count) | add(List<Tile>) | save | roll_back

test "rolling back gives the bag as it was" (first: List<Tile>, seed: u64?, steps: List<Step>) {
  var bag = Bag.new(first, seed), saved = List<Bag>()
  for step in steps {
    match step {
      :draw(count) => _ = bag.draw(count)
      :add(added) => bag.add(added)
      :save => saved.push(bag)
      :roll_back => if saved.pop() is some(earlier) {
        bag.roll_back(earlier.checkpoint())
        expect (bag.slots, bag.drawn, bag.places) == (earlier.slots, earlier.drawn, earlier.places)
        expect bag.rng?.stand_in() == earlier.rng?.stand_in()
      }
    }
  }
}
