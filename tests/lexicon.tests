import wordtiles { Alphabet, Lexicon, Unspellable }

fn welsh() -> Alphabet {
  Alphabet.new("A B C CH E G H N NG O R W".words().map(symbol => (symbol, u16(1))))
}

test "a lexicon knows its words by their tiles" {
  lexicon = Lexicon.new(welsh(), ["CHWECH", "BAN|GOR", "", "CHWECH"])
  expect lexicon.has("CHWECH") and lexicon.has("BAN|GOR")
  expect not lexicon.has(each("C|HWECH", "BANGOR", "CHWE", "", "XYZ"))
}

test "a word that the alphabet can't spell is named, and not dropped" {
  expect Lexicon.new(welsh(), ["CHWECH", "BOX"]) fails Unspellable { word: "BOX", rest: "X" }
}
