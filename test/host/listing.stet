// What test/small_stacks.py calls from its threads.
import wordtiles { Alphabet, Board, Layout, Lexicon }

// The one word fills a row that's given but for its two ends. Returns how many plays A, B has.
export fn plays_along(columns: Int) -> Int {
  row_board(columns).plays("A B").size catch e { panic("the row and the rack are valid, but {e}") }
}

fn row_board(columns: Int) -> Board {
  lexicon = Lexicon.new(Alphabet.new([("A", 1), ("B", 1)]), ["{"A".repeat(columns - 1)}B"])
  board = Board.new(lexicon, Layout.parse(". ".repeat(columns)))
  board.with_position(". {"A ".repeat(columns - 2)}.")
}
