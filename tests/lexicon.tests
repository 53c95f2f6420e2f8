import wordtiles { Alphabet, Board, Lexicon, Unspellable }
import ./helpers { laid, one_row_board, scored_plays }

fn welsh() -> Alphabet {
  Alphabet.new("A B C CH E G H N NG O R W".words().map(symbol => (symbol, u16(1))))
}

test "a lexicon knows its words by their tiles" {
  lexicon = Lexicon.new(welsh(), ["CHWECH", "BAN|GOR", "", "CHWECH"])
  expect lexicon.has("CHWECH") and lexicon.has("BAN|GOR") and lexicon.has("BANGOR")
  expect not lexicon.has(each("C|HWECH", "CHWE", "", "XYZ"))
}

test "a word that the alphabet can't spell is named, and not dropped" {
  expect Lexicon.new(welsh(), ["CHWECH", "BOX"]) fails Unspellable { word: "BOX", rest: "X" }
}

fn barred_board() -> Board { one_row_board("A B G L LL N NG O R", "BAN|GOR LLONG") }

test "a word is looked up as it reads, or with a bar as the tiles that it's cut into" {
  lexicon = barred_board().lexicon
  expect lexicon.has(each("BANGOR", "BAN|GOR", "B|A|N|G|O|R", "LLONG", "LL|ONG"))
  expect not lexicon.has(each("B|ANGOR", "LLON|G", "BANGO", ""))
}

test "a word that's listed with a bar is played only with its own tiles, and read with no bar" {
  board = barred_board()
  rack = "B A N G NG O R"
  expect scored_plays(board, rack) == [("B A N G O R", 6)]
  expect board.words(board.plays(rack)[0]) == ["BANGOR"]
}

fn refusal(tiles: Str) -> Text {
  _ = barred_board().judge(laid(0, 0, :across, tiles)) catch reason { return "{reason}" }
  "it's accepted"
}

test "a refusal shows the tiles of a word that reads the same as a listed one" {
  expect refusal("L L O NG") == "'L|L|O|NG' isn't in the word list"
  expect refusal("B A NG O R") == "'B|A|NG|O|R' isn't in the word list"
  expect refusal("O N G") == "'ONG' isn't in the word list"
}

test "a lookup doesn't try every way to cut its text" {
  lexicon = one_row_board("A AA", List.filled(200, "A").join("|")).lexicon
  expect lexicon.has("A".repeat(200))
  expect not lexicon.has("A".repeat(199)) and not lexicon.has("A".repeat(201))
}
