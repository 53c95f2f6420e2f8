// Saves that earlier releases wrote. Readers have texts like these, so each has to go on loading as
// the same game. Keep them as literal text: one that today's code made would change along with it.
import wordtiles { Game }
import ./json_store { through_floats }
import ./small_game { after_a_trade, deals, empty_board, racks, usual_layout, view }

const three_turns = [
  `{"setup":{"tiles":[["A",1],["C",3],["CH",5],["H",4],["T",2]],`,
  `"layout":". . . . .\n. . . . .\n. . *2W . .\n. . . . .\n. . . . .",`,
  `"rack_size":3,"full_rack_bonus":10},`,
  `"start":{"position":". . . . .\n. . . . .\n. . A . .\n. . . . .\n. . . . .\n","players":2,`,
  `"bag":"T CH A H C A ? T A T CH A H C A ? T A","seed":18446744073709551614},`,
  `"turns":[{"play":{"tiles":[[1,2,"T",false],[1,3,"A",false],[1,4,"T",true]],"score":16}},`,
  `{"swap":"A A"},"pass"]}`,
].join("")

test "a game that the first release saved still loads" {
  var game = Game.load(empty_board(), three_turns)
  expect racks(game) == ["C C CH", "A H T"] and game.scores() == [16, 0]
  while game.undo() is not none {}
  expect racks(game) == ["A T ?", "A A H"]
}

test "an older save with a CR between two squares is still the same game" {
  edited = three_turns.replace(`. . A . .`, `. .\rA . .`)
  expect edited != three_turns
  expect view(Game.load(empty_board(), edited)) == view(Game.load(empty_board(), three_turns))
}

const three_turns_in_second_format = [
  `{"stet_version":2,"setup":{"tiles":[["A",1],["C",3],["CH",5],["H",4],["T",2]],`,
  `"layout":". . . . .\n. . . . .\n. . *2W . .\n. . . . .\n. . . . .",`,
  `"rack_size":3,"full_rack_bonus":10},`,
  `"start":{"position":". . . . .\n. . . . .\n. . A . .\n. . . . .\n. . . . .\n","players":2,`,
  `"bag":"T CH A H C A ? T A T CH A H C A ? T A","seed":"18446744073709551614"},`,
  `"tile_counts":[3,0,0],`,
  `"turns":[{"play":{"tiles":[[1,2,"T",false],[1,3,"A",false],[1,4,"T",true]],"score":"16"}},`,
  `{"swap":"A A"},"pass"]}`,
].join("")

test "a game in the first format is saved in the second" {
  game = Game.load(empty_board(), three_turns)
  expect game.save() == three_turns_in_second_format
  expect view(Game.load(empty_board(), three_turns_in_second_format)) == view(game)
}

// The first format leaves the field out if there's no seed.
fn one_pass(seed: u64?) -> Text {
  [
    `{"setup":{"tiles":[["A",1],["C",3],["CH",5],["H",4],["T",2]],`,
    `"layout":". . . . .\n. . . . .\n. . *2W . .\n. . . . .\n. . . . .",`,
    `"rack_size":3,"full_rack_bonus":10},`,
    `"start":{"position":". . . . .\n. . . . .\n. . . . .\n. . . . .\n. . . . .\n","players":2,`,
    `"bag":"T CH A H C A ? T A"`,
    if seed is some(number) { `,"seed":` + "{number}" } else { "" },
    `},"turns":["pass"]}`,
  ].join("")
}

test "an older save loads, and keeps its seed once it's saved again" {
  (seed, dealt) = each(deals)
  loaded = Game.load(empty_board(), one_pass(seed))
  expect racks(loaded) == dealt and loaded.player_on_turn() == 1
  expect view(Game.load(empty_board(), through_floats(loaded.save()))) == view(loaded)
}

test "an older save is still refused if its seed was written as a float" {
  text = one_pass(5).replace(`"seed":5`, `"seed":1.2345678901234567e+19`)
  expect Game.load(empty_board(), text) fails :not_a_saved_game(_)
}

const play_and_trade = [
  `{"setup":{"tiles":[["A",1],["C",3],["CH",5],["H",4],["T",2]],`,
  `"layout":". . . . .\n. . . . .\n. . *2W . .\n. . . . .\n. . . . .",`,
  `"rack_size":3,"full_rack_bonus":10},`,
  `"start":{"position":". . . . .\n. . . . .\n. . . . .\n. . . . .\n. . . . .\n","players":2,`,
  `"bag":"? A T CH H A T A C H T A C"},`,
  `"turns":[{"play":{"tiles":[[2,1,"CH",true],[2,2,"A",false],[2,3,"T",false]],"score":16}},`,
  `{"trade":{"row":2,"column":1}}]}`,
].join("")

test "a trade that was saved in the first format still loads" {
  expect view(Game.load(empty_board(), play_and_trade)) == view(after_a_trade())
}

// An earlier release read a layout with only CR endings as one row.
const on_one_row = [
  `{"setup":{"tiles":[["A",1],["C",3],["CH",5],["H",4],["T",2]],`,
  `"layout":". . . . . . . . . . . . *2W . . . . . . . . . . . .",`,
  `"rack_size":3,"full_rack_bonus":10},`,
  `"start":{"position":". . . . . . . . . . . . . . . . . . . . . . . . .\n","players":2,`,
  `"bag":"T CH A H C A ? T A"},`,
  `"turns":[{"play":{"tiles":[[0,11,"CH",false],[0,12,"A",false],[0,13,"T",false]],"score":26}}]}`,
].join("")

test "a game whose layout was read as one row, for its CR endings, loads on just that row" {
  five_by_five = empty_board(layout: usual_layout.replace("\n", "\r"))
  expect Game.load(five_by_five, on_one_row) fails :other_layout

  game = Game.load(empty_board(layout: "{". ".repeat(12)}*2W{" .".repeat(12)}"), on_one_row)
  expect game.scores() == [26, 0] and racks(game) == ["A T ?", "A C H"]
  expect game.player_on_turn() == 1
}
