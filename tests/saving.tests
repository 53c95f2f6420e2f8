import wordtiles { Board, Game, Rules }
import ./helpers { laid }
import ./small_game {
  a_on_start, after_two_plays, deal, empty_board, racks, usual_bag, usual_layout, usual_tiles,
  usual_words, view,
}

fn reloaded(game: Game) -> Game { Game.load(empty_board(), game.save()) }

test "a loaded game goes on to the same end, and undoes to the deal" {
  var game = reloaded(after_two_plays())
  expect view(game) == view(after_two_plays())
  game.lay(laid(3, 2, :across, "T A ?T"))
  expect game.turns[2].words == ["TAT", "HAT", "TA"]
  expect game.scores() == [53, 1] and game.winners() == [0]
  expect game.turns.map(turn => turn.score) == [26, 5, 23]
  expect game.pass() fails :game_over

  _ = game.undo()
  expect view(game) == view(after_two_plays())
  for _ in 0..2 { _ = game.undo() }
  expect view(game) == view(deal()) and game.undo() is none
}

test "a game that's over is loaded with the tiles that its board was given" {
  var game = Game.new(empty_board().with_position(a_on_start), 1, "CH T A")
  game.lay(laid(2, 1, :across, "CH . T"))
  for _ in 0..2 { game.pass() }

  var loaded = reloaded(game)
  expect loaded.is_over() and loaded.scores() == [7]
  for _ in 0..3 { expect loaded.undo() is not none }
  expect loaded.board.position() == a_on_start and loaded.undo() is none
}

test "a swap in a loaded copy gives the same rack" (seed: u64) {
  var game = deal("{usual_bag} ".repeat(4), seed)
  for _ in 0..3 {
    var loaded = reloaded(game)
    rack = racks(game)[game.turns.size % 2]
    game.swap(rack)
    loaded.swap(rack)
    expect view(loaded) == view(game)
  }
}

test "text that's cut short anywhere is refused" {
  text = after_two_plays().save()
  for size in 0..text.size {
    expect Game.load(empty_board(), text[..size]) fails :not_a_saved_game(_)
  }
}

test "text that isn't a saved game is refused" {
  text = after_two_plays().save()
  damaged = each(
    "hello",
    `{}`,
    text + text,
    text.replace(`"players":2`, `"players":5`),
    text.replace(usual_bag, "T CH A"),
    text.replace(usual_bag, "{usual_bag} X"),
    text.replace(`"position":".`, `"position":"X`),
    text.replace(`"position":".`, `"position":"`),
    text.replace(`"turns"`, `"turn"`),
    text.replace(`"none"`, `""`),
    text.replace(`"none"`, `"18446744073709551616"`),
  )

  expect Game.load(empty_board(), damaged) fails :not_a_saved_game(_)
}

test "a turn that's illegal or scores differently is refused" {
  text = after_two_plays().save()
  expect Game.load(empty_board(words: usual_words.replace(" HA ", " ")), text) fails :illegal_turn(
    1,
    "'HA' isn't in the word list",
  )
  expect Game.load(empty_board(), text.replace(`"H",false`, `"T",false`)) fails :illegal_turn(
    1,
    "the player is short of the tile 'T'",
  )
  expect Game.load(empty_board(), text.replace(`"score":"5"`, `"score":"6"`)) fails :other_score(
    1,
    6,
    5,
  )

  var passed = deal()
  for _ in 0..4 { passed.pass() }
  expect Game.load(
    empty_board(),
    passed.save().replace(`["pass"`, `["pass","pass"`),
  ) fails :illegal_turn(4, "the game is over")
}

test "another board is refused, whether or not the turns so far would show it" {
  text = each(after_two_plays(), deal()).save()
  cheap_h: [(Str, u16)] = [("A", 1), ("C", 3), ("CH", 5), ("H", 3), ("T", 2)]
  for tiles in [copy cheap_h, usual_tiles.reversed(), usual_tiles + [("Z", 1)]] {
    expect Game.load(empty_board(tiles), text) fails :other_tiles
  }

  for layout in [usual_layout.replace("2W", "2L"), "{usual_layout}\n. . . . ."] {
    expect Game.load(empty_board(layout: layout), text) fails :other_layout
  }

  for rules in [Rules { rack_size: 4, full_rack_bonus: 10 }, Rules { rack_size: 3 }] {
    expect Game.load(empty_board(rules: rules), text) fails :other_rules
  }

  expect Game.load(empty_board().with_position(a_on_start), text) fails :board_not_empty
}

fn refusal(board: Board, text: Str) -> Text {
  _ = Game.load(board, text) catch reason { return "{reason}" }
  "it loads"
}

test "a board is refused for its tiles first, then its layout, its rules and its words" {
  var game = deal()
  game.lay(laid(2, 1, :across, "CH A T"))
  text = game.save()
  tiles: [(Str, u16)] = [("A", 2), ("C", 3), ("CH", 5), ("H", 4), ("T", 2)]
  (layout, rules) = (usual_layout.replace("2W", "3W"), Rules { rack_size: 4, full_rack_bonus: 10 })

  expect refusal(empty_board(tiles, "AT", layout, rules), text)
    == "the game was saved with other tiles or points"
  expect refusal(empty_board(usual_tiles, "AT", layout, rules), text)
    == "the game was saved with another layout"
  expect refusal(empty_board(words: "AT", rules: rules), text)
    == "the game was saved with other rules"
  expect refusal(empty_board(words: "AT"), text)
    == "turn 0 is illegal on this board: 'CHAT' isn't in the word list"
  expect Game.load(empty_board().with_position(a_on_start), "hello") fails :board_not_empty
}

test "the word list isn't saved, and may have grown" {
  text = after_two_plays().save()
  expect not text.contains("HAT")
  expect Game.load(empty_board(words: "{usual_words} TACH"), text).scores() == [26, 5]
}

test "any symbol is saved, and the board may spell it another way" {
  odd = each("\"", "\\", "\u{0}", "..", "*", "\u{301}", "𝔸")
  board = empty_board(tiles: [("É", 1), (odd, 2)], words: "É|{odd}|É")
  var game =
    Game.new(board.with_position(a_on_start.replace("A", "?{odd}")), 1, "É {odd} É ".repeat(3))
  game.swap(odd)
  game.play(game.plays()[0])
  expect view(Game.load(board, game.save())) == view(game)

  respelled = empty_board(tiles: [("E\u{301}", 1), (odd, 2)], words: "É|{odd}|É")
  expect Game.load(respelled, game.save()).scores() == game.scores()
}
