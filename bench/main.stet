// Times the package on whole games, with a word list as large as a tournament's.
//
// Usage: bench [WORDS GAMES]
import random
import wordtiles { Alphabet, Board, Layout, Lexicon }
import ./language { Language }

const layout = """
  3W .  .  2L .  .  .  3W .  .  .  2L .  .  3W
  .  2W .  .  .  3L .  .  .  3L .  .  .  2W .
  .  .  2W .  .  .  2L .  2L .  .  .  2W .  .
  2L .  .  2W .  .  .  2L .  .  .  2W .  .  2L
  .  .  .  .  2W .  .  .  .  .  2W .  .  .  .
  .  3L .  .  .  3L .  .  .  3L .  .  .  3L .
  .  .  2L .  .  .  2L .  2L .  .  .  2L .  .
  3W .  .  2L .  .  .  2W .  .  .  2L .  .  3W
  .  .  2L .  .  .  2L .  2L .  .  .  2L .  .
  .  3L .  .  .  3L .  .  .  3L .  .  .  3L .
  .  .  .  .  2W .  .  .  .  .  2W .  .  .  .
  2L .  .  2W .  .  .  2L .  .  .  2W .  .  2L
  .  .  2W .  .  .  2L .  2L .  .  .  2W .  .
  .  2W .  .  .  3L .  .  .  3L .  .  .  2W .
  3W .  .  2L .  .  .  3W .  .  .  2L .  .  3W
  """

const turns_per_game = 24

data BadUsage {}

BadUsage is Shown {
  fn text(self) -> Text { "usage: bench [WORDS GAMES]" }
}

type Timings { times: List<Duration> = [], plays: Int = 0 }

fn Timings.summary(self) -> Text {
  if @times.is_empty() { return "never ran" }
  micros = @times.map(time => time.micros()).sorted()
  "mean {micros.sum() / micros.size} us, 99% within {micros[micros.size * 99 / 100]} us"
}

fn time_language(language: Language, word_count: Size, games: Size) {
  var rng = random.new(1)
  words = language.words(edit rng, word_count)
  symbols = language.symbols()
  alphabet = Alphabet.new(symbols.map(symbol => (symbol[..], u16(rng.between(1, 10)))))

  start = Clock.monotonic()
  lexicon = Lexicon.new(alphabet, words.map(word => word[..]))
  Console.print(
    "{language.name}: {symbols.size} tiles, {words.size} words, {lexicon.size_in_bytes() / 1000} kB, built in {(Clock.monotonic() - start).ms()} ms"
  )

  var board = Board.new(lexicon, Layout.parse(layout))
  var by_blanks = List.filled(3, Timings {}), moves = Timings {}
  for _ in 0..games {
    for _ in 0..turns_per_game {
      tiles = List.filled_by(7, _ => language.random_tile(edit rng))
      for blanks, edit timings in by_blanks {
        rack = "{"? ".repeat(blanks)}{tiles[blanks..].join(" ")}"
        before = Clock.monotonic()
        timings.plays += board.plays(rack).size
        timings.times.push(Clock.monotonic() - before)
      }

      best = board.plays(tiles.join(" ")).max_by(play => play.score) else continue
      before = Clock.monotonic()
      board.play(best)
      moves.times.push(Clock.monotonic() - before)
    }

    while board.take_back() is not none {}
  }

  for blanks, timings in by_blanks {
    Console.print(
      "  {blanks.with_noun("blank", "blanks")}: {timings.plays / timings.times.size} plays, {timings.summary()}"
    )
  }

  Console.print("  making a move: {moves.summary()}")
}

fn main() {
  (word_count, games) = match Env.args() {
    [] => (280_000, 40)
    [words, games] => (count_in(words.to_int()), count_in(games.to_int()))
    else => fail BadUsage {}
  }

  for each_language in language.languages() { time_language(each_language, word_count, games) }
}

fn count_in(number: Int?) -> Size {
  if number is some(count) and count > 0 and Size.of(count) is some(size) {
    size
  } else {
    fail BadUsage {}
  }
}
