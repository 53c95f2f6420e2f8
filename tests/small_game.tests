// The game that the tests of dealing, turns and saving start from.
import wordtiles { Alphabet, Board, Game, Layout, Lexicon, Play, Rules, Turn }
import ./helpers { laid, square }

pub const usual_tiles: [(Str, u16)] = [("A", 1), ("C", 3), ("CH", 5), ("H", 4), ("T", 2)]
pub const usual_words = "ACH AH AT CAT CHAT HA HAT TA TAT"
pub const usual_bag = "T CH A H C A ? T A"
pub const usual_rules = Rules { rack_size: 3, full_rack_bonus: 10 }
pub const usual_layout = """
  . . .   . .
  . . .   . .
  . . *2W . .
  . . .   . .
  . . .   . .
  """

pub fn empty_board(
  tiles: [(Str, u16)] = usual_tiles,
  words: Str = usual_words,
  layout: Str = usual_layout,
  rules: Rules = usual_rules,
) -> Board {
  Board.new(Lexicon.new(Alphabet.new(tiles), words.words().list()), Layout.parse(layout), rules)
}

pub const a_on_start = ". . . . .\n. . . . .\n. . A . .\n. . . . .\n. . . . .\n"

pub fn deal(bag: Str = usual_bag, seed: u64? = none) -> Game {
  Game.new(empty_board(), 2, bag, seed)
}

pub fn racks(game: Game) -> List<Text> {
  List.filled_by(game.player_count(), player => game.rack(player).join(" "))
}

pub fn after_two_plays() -> Game {
  var game = deal()
  game.lay(laid(2, 1, :across, "CH A T"))
  game.lay(laid(1, 2, :across, "H"))
  game
}

// Each seed, and the racks that it deals.
pub const deals: List<(u64?, List<Text>)> = [
  (12345678901234567891, ["A CH T", "A A T"]),
  (9007199254740993, ["A C H", "A A T"]),
  (18446744073709551615, ["A T ?", "A A CH"]),
  (0, ["A H ?", "A C T"]),
  (none, ["A CH T", "A C H"]),
]

pub fn after_a_pass(seed: u64?) -> Game {
  var game = deal(seed: seed)
  game.pass()
  game
}

// The first player has opened with a blank as CH, and then A and T.
pub fn opened_with_blank(bag: Str = "? A T CH H A T A C H T A C") -> Game {
  var game = deal(bag)
  game.lay(laid(2, 1, :across, "?CH A T"))
  game
}

pub fn after_a_trade() -> Game {
  var game = opened_with_blank()
  game.trade(square(2, 1))
  game
}

// All that a caller can read of a game.
pub data View {
  position: Text,
  plays: List<Play>,
  turns: List<Turn>,
  on_turn: Int?,
  racks: List<Text>,
  unseen: List<List<Text>>,
  bag_size: Int,
  scores: List<i128>,
  is_over: Bool,
  winners: List<Int>,
}

pub fn view(game: Game) -> View {
  View {
    position: game.board.position(),
    plays: game.plays(),
    turns: game.turns,
    on_turn: game.player_on_turn(),
    racks: racks(game),
    unseen: List.filled_by(game.player_count(), player => game.unseen(player)),
    bag_size: game.bag_size(),
    scores: game.scores(),
    is_over: game.is_over(),
    winners: game.winners(),
  }
}
