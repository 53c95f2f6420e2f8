// Scores at the limits that README.md gives. Each is worked out by hand.
import wordtiles { Alphabet, Board, Layout, Lexicon, Rules }

const most_points = 65_535
const most_bonus = 0xffff_ffff

// The only tile is A, and a word is so many of those.
fn board_of(word_sizes: [Int], layout: Str, rack_size: Int) -> Board {
  words = word_sizes.map(size => "A".repeat(size))
  lexicon = Lexicon.new(Alphabet.new([("A", most_points)]), words.map(word => word[..]))
  Board.new(lexicon, Layout.parse(layout), Rules { rack_size, full_rack_bonus: most_bonus })
}

// The scores of the plays that use the whole rack, which `judge` has to agree with.
fn full_rack_scores(board: Board, rack: Str) -> List<Int> {
  plays = board.plays(rack).filter(play => play.tile_count() == rack.words().count())
  for play in plays { expect board.judge(board.placements(play)) == play }
  plays.map(play => play.score - most_bonus)
}

test "every bonus counts in full, in both of its words" {
  factor = each(1..=255)
  on_letter = board_of([2], ". .\n. {factor}L", 1).with_position("A A\nA .")
  expect full_rack_scores(on_letter, "A") == [2 * most_points * (factor + 1)]
  expect full_rack_scores(on_letter, "?") == [2 * most_points]
  on_word = board_of([2], ". .\n. {factor}W", 1).with_position("A A\nA .")
  expect full_rack_scores(on_word, "A") == [4 * most_points * factor]
  expect full_rack_scores(on_word, "?") == [2 * most_points * factor]
}

test "16 tiles on the largest bonuses each finish a crossing word of 256" {
  last_row = "{"255L ".repeat(14)}255W 255W"
  board = board_of([16, 256], "{". ".repeat(16)}\n".repeat(255) + last_row, 16)
    .with_position("{"A ".repeat(16)}\n".repeat(255) + ". ".repeat(16))

  main = (14 * 255 + 2) * 255 * 255
  crossing = 14 * (255 + 255) + 2 * 256 * 255
  expect full_rack_scores(board, "A ".repeat(16)) == [most_points * (main + crossing)]
}

test "a word of 256 counts the old tiles, whether they're before or after the new ones" {
  before = each(0, 1, 2, 127, 254)
  after = 254 - before
  board = board_of([256], "{"255W ".repeat(before)}255L 255W {"255L ".repeat(after)}", 2)
    .with_position("{"A ".repeat(before)}. . {"A ".repeat(after)}")

  expect full_rack_scores(board, "A A") == [most_points * (255 + 255) * 255]
}

test "a score can take nearly all of 64 bits" {
  board = board_of([6], "255W 255W 255W 255W 255W 3W", 6)
  expect full_rack_scores(board, "A ".repeat(6)) == [6 * most_points * 255.pow(5) * 3]
}
