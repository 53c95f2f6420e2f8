// Makes up a language, since the package comes with no word list. Like a real one, it has common
// and rare letters, vowels that alternate with consonants, and roots that take endings.
import random

pub data Language { name: Text, vowels: List<Text>, consonants: List<Text> }

const consonants = "S R N T L D C G P M H B F K W V Z X J Q"

pub fn languages() -> List<Language> {
  [
    language("plain", "E A I O U Y", consonants),
    language("digraphs", "E A I O U Y Á É Ö Ő", "{consonants} SZ NY GY CS ZS DZS"),
    language("tones", with_tones("E A I O U Y Â Ê Ô Ă Ơ Ư"), "{consonants} NG NH CH TR Đ"),
  ]
}

fn language(name: Str, vowels: Str, others: Str) -> Language {
  Language {
    name,
    vowels: vowels.words().map(v => "{v}"),
    consonants: others.words().map(c => "{c}"),
  }
}

fn with_tones(vowels: Str) -> Text {
  marks = ["", "\u{301}", "\u{300}", "\u{309}", "\u{303}", "\u{323}"]
  marks.flat_map(mark => vowels.words().map(vowel => "{vowel}{mark}")).join(" ")
}

pub fn Language.symbols(self) -> List<Text> { @vowels + @consonants }

pub fn Language.random_tile(self, edit rng: random.Rng) -> Text {
  @pick(edit rng, rng.chance(0.42))
}

// Earlier letters are commoner.
fn Language.pick(self, edit rng: random.Rng, is_vowel: Bool) -> Text {
  choices = if is_vowel { @vowels } else { @consonants }
  choices[min(rng.below(choices.size), rng.below(choices.size))]
}

fn Language.random_part(self, edit rng: random.Rng, size: Size) -> Text {
  var text = "", is_vowel = rng.chance(0.25)
  for _ in 0..size {
    text.add(@pick(edit rng, is_vowel))
    is_vowel = rng.chance(if is_vowel { 0.12 } else { 0.65 })
  }

  text
}

// How common roots of 2, 3, 4 and more tiles are.
const root_sizes = [0.15, 1.5, 5.0, 9.0, 13.0, 16.0, 16.0, 14.0, 11.0, 8.0, 5.0]

pub fn Language.words(self, edit rng: random.Rng, count: Size) -> List<Text> {
  var endings: List<Text> = [@consonants[0]]
  for size in [2, 3, 2, 3, 4] { endings.push(@random_part(edit rng, size)) }

  var words = Set<Text>()
  while words.size < count {
    root =
      @random_part(edit rng, 2 + (rng.weighted(root_sizes) else panic("the weights are positive")))
    words.add(root)
    for n, ending in endings {
      if words.size < count and rng.chance(0.7 / F64(n + 1)) { words.add(root + ending) }
    }
  }

  words.keys()
}
