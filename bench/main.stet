// Times the package on whole games, with word lists as large as a tournament's.
//
// Usage: bench [ROUNDS [WORDS GAMES]]
//
// What it prints doesn't depend on the order of the plays, so two builds can be compared. The times
// go to the log.
import random
import sorted
import wordtiles { Alphabet, Board, Layout, Lexicon, Play }
import ./language { Language }

const layout = """
  3W .  .  2L .  .  .  3W .  .  .  2L .  .  3W
  .  2W .  .  .  3L .  .  .  3L .  .  .  2W .
  .  .  2W .  .  .  2L .  2L .  .  .  2W .  .
  2L .  .  2W .  .  .  2L .  .  .  2W .  .  2L
  .  .  .  .  2W .  .  .  .  .  2W .  .  .  .
  .  3L .  .  .  3L .  .  .  3L .  .  .  3L .
  .  .  2L .  .  .  2L .  2L .  .  .  2L .  .
  3W .  .  2L .  .  .  2W .  .  .  2L .  .  3W
  .  .  2L .  .  .  2L .  2L .  .  .  2L .  .
  .  3L .  .  .  3L .  .  .  3L .  .  .  3L .
  .  .  .  .  2W .  .  .  .  .  2W .  .  .  .
  2L .  .  2W .  .  .  2L .  .  .  2W .  .  2L
  .  .  2W .  .  .  2L .  2L .  .  .  2W .  .
  .  2W .  .  .  3L .  .  .  3L .  .  .  2W .
  3W .  .  2L .  .  .  3W .  .  .  2L .  .  3W
  """

const turns_per_game = 24
const rack_size = 7
const shortlist_size = 10

data Load { rounds: Size = 1, words: Size = 280_000, games: Size = 200 }

data BadUsage {}

BadUsage is Shown {
  fn text(self) -> Text { "usage: bench [ROUNDS [WORDS GAMES]]" }
}

// The time that one kind of work took, over all of its runs.
type Timer { total: Duration = 0s, runs: Int = 0 }

fn Timer.add_since(edit self, start: MonotonicTime) {
  @total += Clock.monotonic() - start
  @runs += 1
}

fn Timer.mean_micros(self) -> F64 { @total.float_seconds() * 1e6 / F64(max(@runs, 1)) }

fn Timer.in_micros(self) -> LogLine { "{@mean_micros().to_fixed(1)} us" }

fn Timer.in_millis(self) -> LogLine { "{(@mean_micros() / 1e3).to_fixed(1)} ms" }

type Tally {
  plays: Int = 0,
  points: Int = 0,
  // The bytes in all the symbols and words that were read.
  bytes_read: Int = 0,
  graph_size: Size = 0,
  round: Timer = Timer {},
  loading: Timer = Timer {},
  // By the number of blanks on the rack.
  listing: [Timer; 3] = [Timer {}; 3],
  ranking: Timer = Timer {},
  trying: Timer = Timer {},
}

// One rack in five has a blank, and one in twenty has two.
fn random_rack(language: Language, edit rng: random.Rng) -> Text {
  blanks = match rng.below(20) {
    0 => 2
    1..=4 => 1
    else => 0
  }

  tiles = List.filled_by(rack_size - blanks, _ => language.random_tile(edit rng))
  "? ".repeat(blanks) + tiles.join(" ")
}

fn take_turn(edit board: Board, rack: Str, edit tally: Tally) {
  var start = Clock.monotonic()
  plays = board.plays(rack)
  tally.listing[rack.count("?")].add_since(start)
  tally.plays += plays.size

  start = Clock.monotonic()
  shortlist = sorted.smallest(plays, shortlist_size, (a, b) => a.score > b.score)
  best = best_of(board, shortlist, plays)
  tally.ranking.add_since(start)

  start = Clock.monotonic()
  for play in shortlist {
    tally.points += play.score
    tally.bytes_read += board.placements(play).sum(placed => placed.symbol.size)
    tally.bytes_read += board.words(play).sum(word => word.size)
    board.play(play)
    _ = board.take_back()
  }

  if best is some(play) { board.play(play) }
  tally.trying.add_since(start)
}

// Breaks a tie by the tiles, so that a game goes the same way whatever order the plays are in.
fn best_of(board: Board, shortlist: [Play], plays: [Play]) -> Play? {
  top = try shortlist.first()?.score
  may_leave_some_out = shortlist.last()?.score == top
  tied = (if may_leave_some_out { plays } else { shortlist }).filter(play => play.score == top)
  if tied is [only] { return only }
  tied.min_by(play => {
    board.placements(play).map(placed => {
      (placed.square.row, placed.square.column, placed.symbol, placed.is_blank)
    })
  })
}

fn time_language(language: Language, load: Load) -> Duration {
  var rng = random.new(1)
  words = language.words(edit rng, load.words)
  symbols = language.symbols()
  tiles = symbols.map(symbol => (symbol[..], u16(rng.between(1, 10))))

  var tally = Tally {}
  for _ in 0..load.rounds {
    racks = List.filled_by(load.games * turns_per_game, _ => random_rack(language, edit rng))
    start = Clock.monotonic()
    lexicon = Lexicon.new(Alphabet.new(tiles), words.map(word => word[..]))
    tally.loading.add_since(start)
    tally.graph_size = lexicon.size_in_bytes()

    for game in racks.chunks(turns_per_game) {
      var board = Board.new(lexicon, Layout.parse(layout))
      for rack in game { take_turn(edit board, rack, edit tally) }
    }

    tally.round.add_since(start)
  }

  Console.print("{language.name}: {symbols.size} tiles, {tally.plays} plays, {tally.points} points")
  log_times(tally)
  tally.round.total
}

fn log_times(tally: Tally) {
  Log.line("  a round: {tally.round.in_millis()}")
  Log.line("  loading {tally.graph_size / 1000} kB of graph: {tally.loading.in_millis()}")
  for blanks, timer in tally.listing {
    Log.line("  listing, blanks = {blanks}: {timer.in_micros()}")
  }

  Log.line("  ranking: {tally.ranking.in_micros()}")
  Log.line("  trying the best, and reading {tally.bytes_read} bytes: {tally.trying.in_micros()}")
}

fn main() {
  load = match Env.args().map(arg => count_in(arg.to_int())) {
    [] => Load {}
    [rounds] => Load { rounds }
    [rounds, words, games] => Load { rounds, words, games }
    else => fail BadUsage {}
  }

  var total = 0s
  for each_language in language.languages() { total += time_language(each_language, load) }
  Log.line("all three: {total.ms() / load.rounds} ms a round")
}

fn count_in(number: Int?) -> Size {
  if number is some(count) and count > 0 and Size.of(count) is some(size) {
    size
  } else {
    fail BadUsage {}
  }
}
