import random
import ./board { Board }
import ./lexicon { Lexicon }

fn random_grid(edit rng: random.Rng, rows: Int, columns: Int, entries: [Str]) -> Text {
  var grid = ""
  for _ in 0..rows {
    for _ in 0..columns { grid.add("{entries[rng.below(entries.size)]} ") }
    grid.add("\n")
  }

  grid
}

// `Board.new` relies on this to refuse a game whose scores could overflow.
test "no play beats the ceiling, even if every row of tiles is a word" (seed: u64) {
  var rng = random.new(seed)
  lexicon = Lexicon.new(Alphabet.new([("A", 65_535)]), ["AA", "AAA", "AAAA", "AAAAA"])
  for _ in 0..20 {
    (rows, columns) = (rng.between(1, 5), rng.between(1, 5))
    bonuses = rng.sample([".", ".", "2W", "255L", "255W"], rng.between(1, 5))
    layout = Layout.parse(random_grid(edit rng, rows, columns, bonuses))
    rules = Rules { rack_size: rng.between(1, 4), full_rack_bonus: u32(1) << rng.below(32) }
    board = Board.new(lexicon, layout, rules)
      .with_position(random_grid(edit rng, rows, columns, [".", "A", "A"]))

    ceiling = rules.score_ceiling(lexicon.alphabet, layout) else panic("the game was accepted")
    for play in board.plays("A ".repeat(rules.rack_size)) { expect play.score <= ceiling }
  }
}
